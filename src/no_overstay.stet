// The harm that the limits are there to prevent, stated without their day-by-day rule: once a
// permitted stay has been taken, no window and no calendar year that it touches holds too many
// days.
part of stay

pub proof fn no_window_is_overfilled(
  limits: [Limit],
  trips: [Trip],
  taken: Trip,
  rolling: Rolling,
  from: Int,
) {
  require is_permitted(limits, trips, taken.entry, taken.exit), limits.has(:rolling(rolling))
  require every trip in trips { trip.exit <= taken.entry }
  require taken.entry < from + rolling.window
  claim days_with_stay(trips, taken.entry, taken.exit, from, from + rolling.window) <= rolling.days

  last = min(taken.exit, from + rolling.window - 1)
  counted_by_last_day(trips, taken, from, from + rolling.window, last + 1 - rolling.window, last)
}

pub proof fn no_year_is_overfilled(
  limits: [Limit],
  trips: [Trip],
  taken: Trip,
  days: YearlyDays,
  from: Day,
  to: Day,
) {
  require is_permitted(limits, trips, taken.entry, taken.exit), limits.has(:yearly(days))
  require every trip in trips { trip.exit <= taken.entry }
  require calendar.year_of(from) == calendar.year_of(to), from <= to
  require from <= taken.exit, taken.entry <= to
  claim days_with_stay(trips, taken.entry, taken.exit, from, to + 1) <= days

  last = min(taken.exit, to)

  // That day is in the period's year, so its count takes in the whole period.
  calendar.years_are_in_order(from, last)

  // Nothing later counts.
  counted_by_last_day(trips, taken, from, to + 1, calendar.new_year(last), last)
}

// A period holds no more days than were counted, from `start`, on the stay's last day in it.
proof fn counted_by_last_day(
  trips: [Trip],
  taken: Trip,
  from: Int,
  until: Int,
  start: Int,
  last: Int,
) {
  require every trip in trips { trip.exit <= taken.entry }
  require start <= from, min(taken.exit, until - 1) <= last <= taken.exit
  claim days_with_stay(trips, taken.entry, taken.exit, from, until)
    <= days_with_stay(trips, taken.entry, last, start, min(until, last + 1))
}
