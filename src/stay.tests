import ./samples { day, rolling, trip }

fn last(limits: [Limit], take trips: List<Trip>, entry: Str) -> Day? {
  last_permitted_day(limits, History(trips), day(entry))
}

test "the tightest limit ends the stay" {
  expect last([:per_visit(30), :yearly(90)], [], "2027-01-01") == day("2027-01-30")
  expect last([:per_visit(30), :yearly(90)], [trip("2027-01-01", "2027-03-11")], "2027-06-01")
    == day("2027-06-20")
}

test "a stay that reaches the new year gets that year's days too" {
  expect last([:yearly(10)], [], "2026-12-22") == day("2027-01-10")
  expect last([:yearly(10)], [], "2026-12-21") == day("2026-12-30")
}

test "old days leave a rolling window during the stay" {
  eighty_days = trip("2026-01-01", "2026-03-21")
  expect last([rolling(90, 180)], [eighty_days], "2026-06-19") == day("2026-06-28")
  expect last([rolling(90, 180)], [eighty_days], "2026-06-20") == day("2026-09-17")
}

test "someone with no days left can't enter" {
  expect last([:yearly(10)], [trip("2027-01-01", "2027-01-10")], "2027-01-11") is none
  expect last([:per_visit(0)], [], "2027-01-11") is none
}

test "someone with no days left may return on the day of exit, for that day" {
  expect last([:yearly(10)], [trip("2027-01-01", "2027-01-10")], "2027-01-10") == day("2027-01-10")
}

test "365 days a year lasts until the end of a leap year" {
  expect last([:yearly(365)], [], "2027-01-01") == day("2028-12-30")
}

test "no stay goes past the end of the calendar" {
  expect last([:per_visit(90)], [], "9999-12-30") == day("9999-12-31")
}

fn earliest(limits: [Limit], take trips: List<Trip>, from: Str, length: Int) -> Day? {
  earliest_entry(limits, History(trips), Trip { entry: day(from), exit: day(from) + length - 1 })
}

test "a stay that fits may begin as planned" {
  expect earliest([:per_visit(30)], [], "2027-02-01", 30) == day("2027-02-01")
}

test "a stay waits until old days leave the window as fast as it adds new ones" {
  eighty_days = trip("2026-01-01", "2026-03-21")
  expect earliest([rolling(90, 180)], [eighty_days], "2026-04-01", 11) == day("2026-06-20")
}

test "a stay longer than a year's days has to cross the new year" {
  expect earliest([:yearly(10)], [], "2027-02-01", 20) == day("2027-12-22")
  expect earliest([:yearly(10)], [trip("2027-01-01", "2027-01-01")], "2027-02-01", 20)
    == day("2028-12-22")
}

test "a stay that's too long for a limit can never begin" {
  expect earliest([:per_visit(30)], [], "2027-02-01", 31) is none
  expect earliest([:yearly(10)], [], "2027-02-01", 21) is none
  expect earliest([rolling(90, 180)], [], "2027-02-01", 91) is none
  expect earliest([:yearly(10)], [], "9999-02-01", 11) is none
}

test "six years at 365 days each have to wait for 2100, which isn't a leap year" {
  expect earliest([:yearly(365)], [], "2027-01-01", 6 * 365) == day("2096-01-02")
}
