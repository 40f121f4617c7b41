// The harm that --today must never do, stated without the rule for which row is under way.
part of review

import ./stay

// Nothing is approved for a visitor who's still here, unless each day since they came is counted.
pub proof fn days_so_far_are_counted(situation: Situation, limits: [Limit], trips: [Trip]) {
  spec approved = approved_among(situation, limits, trips)
  claim if situation.last_entry is some(last) and not approved.is_empty() {
    last.as_of is some(now)
      and (every day in last.day..now.today + 1 { was_present(approved, day) })
      and every one in approved { last.day <= one.entry }
  }

  decreases trips.size

  if not trips.is_empty() {
    days_so_far_are_counted(situation, limits, trips[..trips.size - 1])
  }
}

// A visitor who stays on until `exit` keeps every limit exactly if they have that many days left.
pub proof fn days_left_are_exact(
  found: Review,
  crossings: [Crossing],
  today: Day,
  limits: [Limit],
  above: [Trip],
  planned: Trip,
  exit: Day,
) {
  require is_judged(found, crossings, today, limits, above, planned), today <= exit
  claim if found.days_left is some(left) {
    stay.is_permitted(limits, finished_trips(found.situation), planned.entry, exit)
      == (left is :days(count) and exit <= today + count)
  }

  approved_trips_can_all_be_taken(found.situation, limits, above)
}

// If no row so far both begins with a last entry and takes in today, the answer is the one for all
// the records as they stand, in which such an entry is a gap.
pub proof fn other_rows_are_judged_as_before(
  found: Review,
  crossings: [Crossing],
  today: Day?,
  limits: [Limit],
  above: [Trip],
  planned: Trip,
) {
  spec paired = found.situation.paired
  spec approved = approved_among(found.situation, limits, above)

  require is_judged(found, crossings, today, limits, above, planned)
  require if today is some(day)
      and pairing.in_order(crossings).last() is some(last)
      and last.direction is :entry {
    every row in above + [planned] {
      row.entry != time.epoch_day(last.date) or day < row.entry or row.exit < day
    }
  }

  claim found.answer.verdict() == answer.right_verdict(paired, limits, approved, planned)
  claim answer.has_right_details(found.answer, paired, Question { limits, planned }, approved)
  claim found.days_left is none
}
