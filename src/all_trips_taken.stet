// The harm that judging trips together is there to prevent, stated without the day-by-day rule.
// Once a visitor has taken all their approved trips, no window and no calendar year that one of
// them touches holds too many days.
part of review

spec fn finished_trips(situation: Situation) -> [Trip] {
  paired = if situation.last_entry?.as_of is some(now) { now.earlier } else { situation.paired }
  if paired is :complete(past) { past.trips } else { [] }
}

spec fn all_taken(situation: Situation, limits: [Limit], trips: [Trip]) -> [Trip] {
  finished_trips(situation) + approved_among(situation, limits, trips)
}

pub proof fn approved_trips_never_overlap(situation: Situation, limits: [Limit], trips: [Trip]) {
  spec approved = approved_among(situation, limits, trips)
  claim every at, one in approved {
    every other in approved[..at] { one.exit <= other.entry or other.exit <= one.entry }
  }

  decreases trips.size

  if not trips.is_empty() {
    approved_trips_never_overlap(situation, limits, trips[..trips.size - 1])
  }
}

proof fn approved_trips_follow_records(situation: Situation, limits: [Limit], trips: [Trip]) {
  claim every one in approved_among(situation, limits, trips) {
    every recorded in finished_trips(situation) { recorded.exit <= one.entry }
  }

  decreases trips.size

  if not trips.is_empty() {
    approved_trips_follow_records(situation, limits, trips[..trips.size - 1])
  }
}

pub proof fn approved_trips_overfill_no_window(
  situation: Situation,
  limits: [Limit],
  trips: [Trip],
  taken: Trip,
  rolling: Rolling,
  from: Int,
  to: Day,
) {
  require approved_among(situation, limits, trips).has(taken), limits.has(:rolling(rolling))
  require taken.entry <= to < from + rolling.window
  claim days_present(all_taken(situation, limits, trips), from, to + 1) <= rolling.days
  decreases to - taken.entry

  all = all_taken(situation, limits, trips)
  if not was_present(all, to) {
    approved_trips_overfill_no_window(situation, limits, trips, taken, rolling, from, to - 1)
  } else if from <= to {
    day_is_within_limit(situation, limits, trips, taken, :rolling(rolling), to)
  }
}

pub proof fn approved_trips_overfill_no_year(
  situation: Situation,
  limits: [Limit],
  trips: [Trip],
  taken: Trip,
  days: YearlyDays,
  from: Day,
  to: Day,
) {
  require approved_among(situation, limits, trips).has(taken), limits.has(:yearly(days))
  require calendar.year_of(from) == calendar.year_of(to), from <= to, taken.entry <= to
  claim days_present(all_taken(situation, limits, trips), from, to + 1) <= days
  decreases to - taken.entry

  all = all_taken(situation, limits, trips)
  if was_present(all, to) {
    day_is_within_limit(situation, limits, trips, taken, :yearly(days), to)
  } else if from < to {
    approved_trips_overfill_no_year(situation, limits, trips, taken, days, from, to - 1)
  }
}

// From the first approved trip on, each day in the country is a day of an approved trip.
proof fn day_is_within_limit(
  situation: Situation,
  limits: [Limit],
  trips: [Trip],
  taken: Trip,
  one: Limit,
  day: Day,
) {
  spec all = all_taken(situation, limits, trips)

  require approved_among(situation, limits, trips).has(taken), limits.has(one)
  require taken.entry <= day, was_present(all, day)

  claim match one {
    :per_visit(_) => true
    :yearly(days) => days_present(all, calendar.new_year(day), day + 1) <= days
    :rolling(rolling) => days_present(all, day + 1 - rolling.window, day + 1) <= rolling.days
  }

  approved_trips_can_all_be_taken(situation, limits, trips)
  approved_trips_follow_records(situation, limits, trips)
  approved = approved_among(situation, limits, trips)
  if approved.first_where(trip => trip.entry <= day <= trip.exit) is some(trip) {
    prove limit.is_satisfied(one, all, trip.entry, day)
  }
}
