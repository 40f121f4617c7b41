import ./samples { day, rolling, trip }

fn last(limits: [Limit], take trips: List<Trip>, entry: Str) -> Day? {
  last_permitted_day(limits, History(trips), day(entry))
}

test "the tightest limit ends the stay" {
  expect last([:per_visit(30), :yearly(90)], [], "2027-01-01") == day("2027-01-30")
  expect last([:per_visit(30), :yearly(90)], [trip("2027-01-01", "2027-03-11")], "2027-06-01")
    == day("2027-06-20")
}

test "a stay that reaches the new year gets that year's days too" {
  expect last([:yearly(10)], [], "2026-12-22") == day("2027-01-10")
  expect last([:yearly(10)], [], "2026-12-21") == day("2026-12-30")
}

test "old days leave a rolling window during the stay" {
  eighty_days = trip("2026-01-01", "2026-03-21")
  expect last([rolling(90, 180)], [eighty_days], "2026-06-19") == day("2026-06-28")
  expect last([rolling(90, 180)], [eighty_days], "2026-06-20") == day("2026-09-17")
}

test "someone with no days left can't enter" {
  expect last([:yearly(10)], [trip("2027-01-01", "2027-01-10")], "2027-01-11") is none
  expect last([:per_visit(0)], [], "2027-01-11") is none
}

test "someone with no days left may return on the day of exit, for that day" {
  expect last([:yearly(10)], [trip("2027-01-01", "2027-01-10")], "2027-01-10") == day("2027-01-10")
}

test "365 days a year lasts until the end of a leap year" {
  expect last([:yearly(365)], [], "2027-01-01") == day("2028-12-30")
}

test "no stay goes past the end of the calendar" {
  expect last([:per_visit(90)], [], "9999-12-30") == day("9999-12-31")
}
