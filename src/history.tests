import ./samples { day, trip }

test "a day counts once when someone leaves and returns on it" {
  history = History([
    trip("2026-01-01", "2026-01-05"),
    trip("2026-01-05", "2026-01-05"),
    trip("2026-01-05", "2026-01-10"),
  ])
  expect history.days_in(day("2026-01-01"), day("2027-01-01")) == 10
}

test "only the days in the period count" {
  history = History([trip("2026-03-01", "2026-03-10"), trip("2026-01-01", "2026-01-05")])
  expect history.days_in(day("2026-01-05"), day("2026-03-03")) == 3
  expect history.days_in(day("2020-01-01"), day("2026-01-01")) == 0
  expect history.days_in(day("2026-03-11"), day("2030-01-01")) == 0
  expect history.last_exit() == day("2026-03-10")
}

test "a first-time visitor has no days" {
  expect History([]).days_in(calendar.first_day, calendar.last_day) == 0
  expect History([]).last_exit() is none
}
