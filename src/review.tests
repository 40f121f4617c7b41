import ./samples { enters, leaves, rolling, trip }

// Asks about ten days in February.
fn ask(crossings: [Crossing], take limits: List<Limit>) -> Review {
  of_visitor(crossings, Question { limits, planned: trip("2027-02-01", "2027-02-10") })
}

test "both counters agree on a plain history" {
  found = ask([enters("2026-12-30"), leaves("2027-01-05")], [:yearly(15)])
  expect found.years == [
    YearCount { year: 2026, old_days: 2, new_days: 2 },
    YearCount { year: 2027, old_days: 5, new_days: 5 },
  ]
  expect found.answer.verdict() == :approved and not found.is_misjudged()
  expect not ask([enters("2026-12-30"), leaves("2027-01-05")], [:yearly(14)]).is_misjudged()
}

test "a day that's counted twice is a misjudgment, and can cost the visitor a stay" {
  crossings = [
    enters("2027-01-01"),
    leaves("2027-01-03"),
    enters("2027-01-03"),
    leaves("2027-01-05"),
  ]
  roomy = ask(crossings, [:yearly(90)])
  expect roomy.years == [YearCount { year: 2027, old_days: 6, new_days: 5 }]
  expect roomy.is_misjudged() and not roomy.has_wrong_verdict()

  tight = ask(crossings, [:yearly(15)])
  expect tight.answer.verdict() == :approved and tight.has_wrong_verdict()
}

test "the old counter approves stays that break the other limits" (is_rolling: Bool) {
  other: Limit = if is_rolling { rolling(40, 90) } else { :per_visit(9) }
  found = ask([enters("2026-12-01"), leaves("2026-12-31")], [:yearly(90), other])
  expect found.old_approves and found.answer.verdict() == :refused and found.is_misjudged()
}

test "the old counter gets the lowest yearly limit, wherever it's listed" {
  var limits: List<Limit> = [:yearly(90), :per_visit(3), :yearly(10)]
  expect ask([], limits).old_approves

  limits.insert(each(0..4), :yearly(9))
  expect not ask([], limits).old_approves
}

test "without a yearly limit, the old counter approves any stay" {
  expect ask([], [:per_visit(0), rolling(0, 1)]).old_approves
}

test "either old verdict is wrong while a record is missing" {
  crossings = [enters("2025-06-01"), enters("2026-01-01"), leaves("2026-01-03")]
  found = ask(crossings, [:yearly(each(9, 10))])
  expect found.years == [YearCount { year: 2026, old_days: 3, new_days: none }]
  expect found.answer.verdict() == :undecided and found.is_misjudged()
}

test "a trip after the planned entry isn't the old counter's fault" {
  found = ask([enters("2027-03-01"), leaves("2027-03-02")], [:yearly(90)])
  expect found.answer.verdict() == :undecided and not found.is_misjudged()
}

test "a year that the old counter leaves out is still listed" {
  OldCounter.days_by_year.answer_next(Map())
  found = ask([enters("2026-03-01"), leaves("2026-03-02")], [:yearly(90)])
  expect found.years == [YearCount { year: 2026, old_days: 0, new_days: 2 }]
    and found.is_misjudged()
}
