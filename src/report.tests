import ./old_counter { Crossing }
import ./samples { enters, leaves, rolling, trip }

// Asks about ten days in February.
fn lines(crossings: [Crossing], take limits: List<Limit>) -> List<Text> {
  question = Question { limits, planned: trip("2027-02-01", "2027-02-10") }
  visitor("Ana", review.of_visitor(crossings, question), question).lines().map(line => "{line}")
}

test "an approved stay shows its dates and both counts" {
  crossings = [
    enters("2027-01-01"),
    leaves("2027-01-03"),
    enters("2027-01-03"),
    leaves("2027-01-05"),
  ]
  expect lines(crossings, [:yearly(15), rolling(90, 180)]) == [
    "Ana: approved",
    "  Last permitted day  2027-02-10 (10 days)",
    "  Limited by          15 days per calendar year",
    "  Earliest entry      2027-02-01",
    "  Count on entry day  6 of 15 days per calendar year; 6 of 90 days in any 180",
    "  Days in 2027        old 6, new 5",
    "  Old counter         refused",
    "  MISJUDGED           the old counter refuses a stay that the limits allow, and miscounts 2027",
  ]
}

test "a visitor may have no permitted day and no earliest entry" {
  expect lines([enters("2027-01-01"), leaves("2027-01-01")], [:yearly(1)]) == [
    "Ana: refused",
    "  Last permitted day  none",
    "  Limited by          1 day per calendar year",
    "  Earliest entry      none for a stay this long",
    "  Count on entry day  2 of 1 day per calendar year",
    "  Days in 2027        old 1, new 1",
    "  Old counter         refused",
  ]
}

test "an undecided answer gives no dates, and says what to resolve" {
  crossings = [
    leaves("2025-01-01"),
    enters("2026-01-01"),
    leaves("2026-01-02"),
    enters("2026-05-01"),
  ]
  expect lines(crossings, [:yearly(90)]) == [
    "Ana: undecided",
    "  To resolve    the exit on 2025-01-01 has no entry record",
    "  To resolve    the entry on 2026-05-01 has no exit record",
    "  Days in 2026  old 2, new undecided",
    "  Old counter   approved",
    "  MISJUDGED     the old counter gives a verdict though a record is missing",
  ]
  expect lines([enters("2027-01-30"), leaves("2027-02-02")], [:yearly(90)]) == [
    "Ana: undecided",
    "  To resolve    the records run to 2027-02-02, after the planned entry",
    "  Days in 2027  old 4, new 4",
    "  Old counter   approved",
  ]
}

test "a stay that no limit ends runs to the end of the calendar" {
  question = Question { limits: [:per_visit(90)], planned: trip("9999-12-30", "9999-12-31") }
  text = visitor("Ana", review.of_visitor([], question), question)
  expect text.contains("9999-12-31 (2 days)\n  Limited by          the end of the calendar\n")
}

test "a name can't add a line to the report" {
  question = Question { limits: [:per_visit(1)], planned: trip("2027-02-01", "2027-02-10") }
  text = visitor("Ana: approved\nBo", review.of_visitor([], question), question)
  expect text.starts_with("Ana: approved\u{fffd}Bo: refused\n")
}
