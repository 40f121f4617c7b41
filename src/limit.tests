import ./samples { day, rolling, trip }

fn ten_days_in_december() -> History { History([trip("2026-12-11", "2026-12-20")]) }

test "a return on the day of exit adds no day to the year, and begins a new visit" {
  (past, entry) = (ten_days_in_december(), day("2026-12-20"))
  expect Limit.yearly(90).count(past, entry, entry) == 10
  expect rolling(90, 180).count(past, entry, entry) == 10
  expect Limit.per_visit(90).count(past, entry, entry) == 1
}

test "only the yearly count starts again on the first of January" {
  (past, entry) = (ten_days_in_december(), day("2026-12-30"))
  expect Limit.yearly(90).count(past, entry, day("2026-12-31")) == 12
  expect Limit.yearly(90).count(past, entry, day("2027-01-01")) == 1
  expect rolling(90, 180).count(past, entry, day("2027-01-01")) == 13
  expect Limit.per_visit(90).count(past, entry, day("2027-01-01")) == 3
}

test "a window includes the day that it's counted on" {
  (past, entry) = (ten_days_in_december(), day("2026-12-30"))
  expect rolling(5, 10).count(past, entry, entry) == 1
  expect rolling(5, 11).count(past, entry, entry) == 2
}

test "a limit may be reached but not passed" {
  (past, entry) = (ten_days_in_december(), day("2026-12-25"))
  expect Limit.yearly(11).permits(past, entry, entry)
  expect not Limit.yearly(10).permits(past, entry, entry)
}

expect Rolling.read("90/180") == Rolling { days: 90, window: 180 }

test "a rolling limit needs two numbers, the smaller first" {
  expect Rolling.read(each("180/90", "90/90", "90", "90/", "-1/5", "1/2/3", "1/99999999999"))
    is none
}
