import ./old_counter { Direction, OldCounter }
import ./samples { date, enters, leaves, trip, whole }

fn paired(crossings: [Crossing]) -> Paired { check(crossings, OldCounter.pair(crossings)) }

test "complete records become trips" {
  expect paired([leaves("2026-01-09"), enters("2026-01-01")]) is :complete(past)
    and past.trips == [trip("2026-01-01", "2026-01-09")]
}

test "each record with no partner is a gap" {
  expect paired([
    leaves("2025-01-01"),
    enters("2026-01-01"),
    enters("2026-02-01"),
    leaves("2026-02-02"),
  ]) is :incomplete(gaps) and gaps == [:no_entry(date("2025-01-01")), :no_exit(date("2026-01-01"))]
}

test "a pairing that loses, changes, repeats or makes up a record is refused" {
  crossings = [enters("2026-01-01"), leaves("2026-01-09"), enters("2026-02-01")]
  (first, open) =
    (whole("2026-01-01", "2026-01-09"), Pair { entry: date("2026-02-01"), exit: none })
  expect check(crossings, [first, open]) is :incomplete(_)
  expect check(crossings, [first]) fails WrongPairing {}
  expect check(crossings, [open, first]) fails WrongPairing {}
  expect check(crossings, [first, first, open]) fails WrongPairing {}
  expect check(crossings, [whole("2026-01-02", "2026-01-09"), open]) fails WrongPairing {}
  expect check(crossings, [first, whole("2026-02-01", "2026-02-01")]) fails WrongPairing {}
  expect check(crossings, [first, open, Pair { entry: none, exit: none }]) fails WrongPairing {}
}

test "a pairing that splits a complete trip in two is refused" {
  halves = [
    Pair { entry: date("2026-01-01"), exit: none },
    Pair { entry: none, exit: date("2026-01-09") },
  ]
  expect check([enters("2026-01-01"), leaves("2026-01-09")], halves) fails WrongPairing {}
}

// With so few days, records often share one.
type DayOfMonth = Int where 1 <= it <= 3

test "the old module's pairing passes, and is complete just when entries and exits alternate" (
  records: List<(DayOfMonth, Direction)>,
) {
  crossings = records.map(((day, direction)) => Crossing {
    date: Date { year: 2026, month: 1, day },
    direction,
  })

  var is_inside = false, alternates = true
  for today in 1..=3 {
    for (day, direction) in records {
      if day != today { continue }
      if is_inside == (direction is :entry) { alternates = false }
      is_inside = direction is :entry
    }
  }

  expect (paired(crossings) is :complete(_)) == (alternates and not is_inside)
}
