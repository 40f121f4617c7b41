// These call the real Python module, and pin down its faults as well as what it gets right.
import ./samples { date, enters, leaves, whole }

test "records are paired in order of date" {
  crossings = [
    leaves("2026-05-09"),
    enters("2026-01-01"),
    enters("2026-05-01"),
    leaves("2026-01-03"),
  ]
  expect OldCounter.pair(crossings)
    == [whole("2026-01-01", "2026-01-03"), whole("2026-05-01", "2026-05-09")]
}

test "a day trip differs from leaving and returning by the order of its records" {
  expect OldCounter.pair([enters("2026-01-05"), leaves("2026-01-05")])
    == [whole("2026-01-05", "2026-01-05")]
  expect OldCounter.pair([leaves("2026-01-05"), enters("2026-01-05")]) == [
    Pair { entry: none, exit: date("2026-01-05") },
    Pair { entry: date("2026-01-05"), exit: none },
  ]
}

test "a later trip's exit doesn't close a trip that has none" {
  expect OldCounter.pair([enters("2026-01-01"), enters("2026-05-01"), leaves("2026-05-09")])
    == [Pair { entry: date("2026-01-01"), exit: none }, whole("2026-05-01", "2026-05-09")]
}

test "a trip is split at the new year" {
  expect OldCounter.days_by_year([whole("2023-12-30", "2025-01-03")])
    == Map.of_pairs([(2023, 2), (2024, 366), (2025, 3)])
}

test "a day that two trips share counts twice" {
  pairs = [whole("2026-01-01", "2026-01-05"), whole("2026-01-05", "2026-01-10")]
  expect OldCounter.days_by_year(pairs) == Map.of_pairs([(2026, 11)])
}

test "a trip with no exit counts as nothing" {
  expect OldCounter.days_by_year([Pair { entry: date("2026-01-01"), exit: none }]).is_empty()
}

test "a stay is judged by its own calendar years" {
  pairs = [whole("2026-01-01", "2026-01-08")]
  expect OldCounter.approves(pairs, date("2026-12-30"), date("2027-01-10"), 10)
  expect not OldCounter.approves(pairs, date("2026-12-29"), date("2027-01-10"), 10)
  expect not OldCounter.approves(pairs, date("2026-12-30"), date("2027-01-11"), 10)
  expect OldCounter.approves(pairs, date("2027-01-01"), date("2027-01-05"), 5)
  expect OldCounter.approves(pairs, date("2026-02-01"), date("2029-01-01"), none)
}

test "each of several stays is judged as if it were the only one" {
  three_days = Stay { entry: date("2027-02-01"), exit: date("2027-02-03") }
  four_days = Stay { entry: date("2027-03-01"), exit: date("2027-03-04") }
  past = [whole("2027-01-01", "2027-01-02")]
  expect OldCounter.approves_each(past, [three_days, four_days, three_days], 5)
    == [true, false, true]
}
