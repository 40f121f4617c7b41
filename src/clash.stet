// How long a stay may last, and how soon it may begin, beside the trips that are already approved.
//
// Here `trips` and `known` have both the recorded trips and the approved ones.
import ./calendar { Day, last_day }
import ./history { History, Trip }
import ./limit { Limit, is_satisfied }
import ./stay { is_permitted }

pub spec fn are_permitted(limits: [Limit], trips: [Trip], approved: [Trip]) -> Bool {
  every other in approved { is_permitted(limits, trips, other.entry, other.exit) }
}

// Taking `added` as well would overlap the other trip, or push it over a limit.
pub spec fn is_spoiled(other: Trip, limits: [Limit], trips: [Trip], added: Trip) -> Bool {
  added.overlaps(other) or not is_permitted(limits, trips + [added], other.entry, other.exit)
}

pub spec fn is_approvable(limits: [Limit], trips: [Trip], approved: [Trip], added: Trip) -> Bool {
  is_permitted(limits, trips, added.entry, added.exit)
    and every other in approved { not is_spoiled(other, limits, trips, added) }
}

fn spoils(limits: [Limit], known: History, other: Trip, added: Trip) -> Bool {
  proved require is_permitted(limits, known.trips, other.entry, other.exit)
  claim result == is_spoiled(other, limits, known.trips, added)

  added.overlaps(other) or not limits.all(one => one.survives(known, other, added))
}

// `found` has just the approved trips that `added` would spoil, earliest first.
pub spec fn are_spoiled_trips(
  found: [Trip],
  limits: [Limit],
  trips: [Trip],
  approved: [Trip],
  added: Trip,
) -> Bool {
  is_permutation(found, approved.filter(other => is_spoiled(other, limits, trips, added)))
    and every at in 1..found.size {
      (found[at - 1].entry, found[at - 1].exit) <= (found[at].entry, found[at].exit)
    }
}

pub fn spoiled_trips(limits: [Limit], known: History, approved: [Trip], added: Trip) -> List<Trip> {
  proved require are_permitted(limits, known.trips, approved)
  claim are_spoiled_trips(result, limits, known.trips, approved, added)

  spoiled = approved.filter(other => spoils(limits, known, other, added))
  prove spoiled == approved.filter(other => is_spoiled(other, limits, known.trips, added))
  spoiled.sorted_by(other => (other.entry, other.exit))
}

// A stay from `entry` would be approved exactly if it ends by `found`.
pub spec fn is_last_permitted_day(
  found: Day?,
  limits: [Limit],
  trips: [Trip],
  approved: [Trip],
  entry: Day,
) -> Bool {
  (if found is some(last) { entry <= last }) and every exit in entry..last_day + 1 {
    is_approvable(limits, trips, approved, Trip { entry, exit })
      == (found is some(last) and exit <= last)
  }
}

// Returns none if even a day trip would be refused.
pub fn last_permitted_day(limits: [Limit], known: History, approved: [Trip], entry: Day) -> Day? {
  proved require are_permitted(limits, known.trips, approved)
  claim is_last_permitted_day(result, limits, known.trips, approved, entry)

  within_limits = try stay.last_permitted_day(limits, known, entry)

  // A longer stay spoils all that a shorter one does, so the first refused exit can be bisected.
  var low: Int = entry, high: Int = within_limits + 1
  while low < high {
    invariant entry <= low <= high <= within_limits + 1
    invariant low == entry
      or is_approvable(limits, known.trips, approved, Trip { entry, exit: low - 1 })
    invariant high > last_day
      or not is_approvable(limits, known.trips, approved, Trip { entry, exit: high })

    exit = low + (high - low) / 2
    if approved.any(other => spoils(limits, known, other, Trip { entry, exit })) {
      high = exit
    } else {
      low = exit + 1
    }
  }

  prove every exit in entry..last_day + 1 {
    is_approvable(limits, known.trips, approved, Trip { entry, exit }) == (exit < low)
  } by {
    shorter_stay_is_approvable(
      limits,
      known.trips,
      approved,
      Trip { entry, exit: min(exit, low) },
      Trip { entry, exit: max(exit, low - 1) },
    )
  }

  if low == entry { none } else { low - 1 }
}

proof fn shorter_stay_is_approvable(
  limits: [Limit],
  trips: [Trip],
  approved: [Trip],
  shorter: Trip,
  longer: Trip,
) {
  require shorter.entry == longer.entry, shorter.exit <= longer.exit
  claim if is_approvable(limits, trips, approved, longer) {
    is_approvable(limits, trips, approved, shorter)
  }
}

// Approving a trip keeps every promise, including its own.
pub proof fn approval_keeps_promises(
  limits: [Limit],
  trips: [Trip],
  approved: [Trip],
  added: Trip,
) {
  require is_approvable(limits, trips, approved, added)
  claim are_permitted(limits, trips + [added], approved + [added])

  // Its own days were counted already, when it was judged.
  prove every day in added.entry..added.exit + 1 {
    every one in limits { is_satisfied(one, trips + [added], added.entry, day) }
  }
}

// The planned stay would be approved if it were put off until `found`, and not any sooner.
pub spec fn is_earliest_entry(
  found: Day?,
  limits: [Limit],
  trips: [Trip],
  approved: [Trip],
  planned: Trip,
) -> Bool {
  nights = planned.exit - planned.entry
  is_allowed = if found is some(entry) {
    planned.entry <= entry <= last_day - nights
      and is_approvable(limits, trips, approved, Trip { entry, exit: entry + nights })
  } else {
    true
  }

  is_allowed
    and is_refused_until(found else last_day + 1 - nights, limits, trips, approved, planned)
}

spec fn is_refused_until(
  until: Int,
  limits: [Limit],
  trips: [Trip],
  approved: [Trip],
  planned: Trip,
) -> Bool {
  nights = planned.exit - planned.entry
  every entry in planned.entry..min(until, last_day + 1 - nights) {
    not is_approvable(limits, trips, approved, Trip { entry, exit: entry + nights })
  }
}

// Returns none if there's no such day before the calendar ends.
pub fn earliest_entry(limits: [Limit], known: History, approved: [Trip], planned: Trip) -> Day? {
  proved require are_permitted(limits, known.trips, approved)
  claim is_earliest_entry(result, limits, known.trips, approved, planned)

  nights = planned.exit - planned.entry
  var moved = planned
  loop {
    invariant planned.entry <= moved.entry and moved.exit == moved.entry + nights
    invariant is_refused_until(moved.entry, limits, known.trips, approved, planned)

    entry = try stay.earliest_entry(limits, known, moved)
    moved = Trip { entry, exit: entry + nights }
    spoiled = approved.first_where(other => spoils(limits, known, other, moved)) else return entry

    // One trip often bars many days in a row, and it's much quicker to ask about just that one.
    while spoils(limits, known, spoiled, moved) {
      if moved.exit == last_day { return none }
      moved = Trip { entry: moved.entry + 1, exit: moved.exit + 1 }
    }
  }
}
