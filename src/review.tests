import ./samples { date, day, enters, leaves, rolling, trip }

// Asks about ten days in February.
fn ask(crossings: [Crossing], take limits: List<Limit>) -> Review {
  of_visitor(crossings, Question { limits, planned: trip("2027-02-01", "2027-02-10") })
}

test "both counters agree on a plain history" {
  found = ask([enters("2026-12-30"), leaves("2027-01-05")], [:yearly(15)])
  expect found.years == [
    YearCount { year: 2026, old_days: 2, new_days: 2 },
    YearCount { year: 2027, old_days: 5, new_days: 5 },
  ]
  expect found.answer.verdict() == :approved and not found.is_misjudged()
  expect not ask([enters("2026-12-30"), leaves("2027-01-05")], [:yearly(14)]).is_misjudged()
}

test "a day that's counted twice is a misjudgment, and can cost the visitor a stay" {
  crossings = [
    enters("2027-01-01"),
    leaves("2027-01-03"),
    enters("2027-01-03"),
    leaves("2027-01-05"),
  ]
  roomy = ask(crossings, [:yearly(90)])
  expect roomy.years == [YearCount { year: 2027, old_days: 6, new_days: 5 }]
  expect roomy.is_misjudged() and not roomy.has_wrong_verdict()

  tight = ask(crossings, [:yearly(15)])
  expect tight.answer.verdict() == :approved and tight.has_wrong_verdict()
}

test "the old counter approves stays that break the other limits" (is_rolling: Bool) {
  other: Limit = if is_rolling { rolling(40, 90) } else { :per_visit(9) }
  found = ask([enters("2026-12-01"), leaves("2026-12-31")], [:yearly(90), other])
  expect found.old_approves and found.answer.verdict() == :refused and found.is_misjudged()
}

test "the old counter gets the lowest yearly limit, wherever it's listed" {
  var limits: List<Limit> = [:yearly(90), :per_visit(3), :yearly(10)]
  expect ask([], limits).old_approves

  limits.insert(each(0..4), :yearly(9))
  expect not ask([], limits).old_approves
}

test "without a yearly limit, the old counter approves any stay" {
  expect ask([], [:per_visit(0), rolling(0, 1)]).old_approves
}

test "either old verdict is wrong while a record is missing" {
  crossings = [enters("2025-06-01"), enters("2026-01-01"), leaves("2026-01-03")]
  found = ask(crossings, [:yearly(each(9, 10))])
  expect found.years == [YearCount { year: 2026, old_days: 3, new_days: none }]
  expect found.answer.verdict() == :undecided and found.is_misjudged()
}

test "a trip after the planned entry isn't the old counter's fault" {
  found = ask([enters("2027-03-01"), leaves("2027-03-02")], [:yearly(90)])
  expect found.answer.verdict() == :undecided and not found.is_misjudged()
}

test "a year that the old counter leaves out is still listed" {
  OldCounter.days_by_year.answer_next(Map())
  found = ask([enters("2026-03-01"), leaves("2026-03-02")], [:yearly(90)])
  expect found.years == [YearCount { year: 2026, old_days: 0, new_days: 2 }]
    and found.is_misjudged()
}

fn verdicts(crossings: [Crossing], limits: [Limit], trips: [Trip]) -> List<Verdict> {
  of_trips(crossings, limits, trips).map(found => found.answer.verdict())
}

test "trips that each fit can break a limit together, and the one that's listed first wins" {
  (spring, summer) = (trip("2027-03-01", "2027-03-06"), trip("2027-07-01", "2027-07-06"))
  expect verdicts([], [:yearly(11)], [spring, summer]) == [:approved, :refused]
  expect verdicts([], [:yearly(11)], [summer, spring]) == [:approved, :refused]
  expect verdicts([], [:yearly(12)], [summer, spring]) == [:approved, :approved]
}

test "a refused or undecided trip counts for nothing" {
  crossings = [enters("2027-01-10"), leaves("2027-01-10")]
  trips = [
    trip("2027-01-09", "2027-01-15"),
    trip("2027-01-10", "2027-01-20"),
    trip("2027-01-10", "2027-01-19"),
  ]
  expect verdicts(crossings, [:yearly(10)], trips) == [:undecided, :refused, :approved]
}

test "a repeated trip overlaps itself, unless it's a day trip" {
  (one_day, two_days) = (trip("2027-03-01", "2027-03-01"), trip("2027-03-01", "2027-03-02"))
  expect verdicts([], [:yearly(1)], [one_day, one_day]) == [:approved, :approved]
  expect verdicts([], [:yearly(9)], [two_days, two_days]) == [:approved, :refused]
}

test "the old counter knows nothing of the other planned trips" {
  trips = [trip("2027-03-01", "2027-03-06"), trip("2027-07-01", "2027-07-06")]
  found = of_trips([enters("2027-01-01"), leaves("2027-01-02")], [:yearly(8)], trips)[1]
  expect found.years == [YearCount { year: 2027, old_days: 2, new_days: 2 }]
  expect found.old_approves and found.is_misjudged()
}

// The visitor has been here since 20 December, and may stay 30 days in any 180.
fn on_new_year(earlier: [Crossing], trips: [Trip]) -> List<Review> {
  of_trips(earlier + [enters("2026-12-20")], [rolling(30, 180)], trips, day("2027-01-01"))
}

test "a coming trip is undecided until a row above it that's under way is approved" {
  coming = trip("2027-03-01", "2027-03-05")
  (too_long, shorter) = (trip("2026-12-20", "2027-01-31"), trip("2026-12-20", "2027-01-13"))
  found = on_new_year([], [coming, too_long, coming, shorter, coming, shorter])
  expect found.map(one => one.answer.verdict())
    == [:undecided, :refused, :undecided, :approved, :approved, :refused]
  expect found.map(one => one.days_left) == [none, :days(17), none, :days(17), none, none]
}

test "a trip that's under way doesn't excuse an older one with no exit" {
  trips = [trip("2026-12-20", "2027-01-05"), trip("2027-03-01", "2027-03-05")]
  (older, latest) = (date("2026-03-01"), date("2026-12-20"))
  found = on_new_year([enters("2026-03-01")], trips)
  expect found[0].answer == :missing_records([:no_exit(older)]) and found[0].days_left is none
  expect found[1].answer == :missing_records([:no_exit(older), :no_exit(latest)])
}

test "the years' counts go by finished trips, and are undecided while the last entry is a gap" {
  (current, past) = (trip("2026-12-20", "2027-01-05"), trip("2026-11-01", "2026-11-02"))
  found = on_new_year([enters("2026-10-01"), leaves("2026-10-05")], [past, current, past])
  expect found.map(one => one.years.map(count => count.new_days)) == [[none], [5], [5]]
  expect found.map(one => one.is_misjudged()) == [true, false, false]
}
