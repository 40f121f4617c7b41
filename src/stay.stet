// How long a stay may last, and how soon it may begin.
//
// Here `trips` and `known` have both the recorded trips and any approved ones.
part no_overstay

import ./calendar { Day, last_day }
import ./history { History, Trip }
import ./limit { Limit, Rolling, YearlyDays, days_with_stay, is_satisfied }

pub spec fn is_permitted_day(limits: [Limit], trips: [Trip], entry: Int, day: Int) -> Bool {
  every one in limits { is_satisfied(one, trips, entry, day) }
}

// The stay `entry..=exit` satisfies every limit on each of its days.
pub spec fn is_permitted(limits: [Limit], trips: [Trip], entry: Int, exit: Int) -> Bool {
  every day in entry..exit + 1 { is_permitted_day(limits, trips, entry, day) }
}

fn permits_day(limits: [Limit], known: History, entry: Day, day: Day) -> Bool {
  require entry <= day
  claim result == is_permitted_day(limits, known.trips, entry, day)

  limits.all(one => one.permits(known, entry, day))
}

pub spec fn broken_limits(limits: [Limit], trips: [Trip], entry: Int, day: Int) -> [Limit] {
  claim result.is_empty() == is_permitted_day(limits, trips, entry, day)

  limits.filter(one => not is_satisfied(one, trips, entry, day))
}

pub fn broken_on(limits: [Limit], known: History, entry: Day, day: Day) -> List<Limit> {
  require entry <= day
  claim result == broken_limits(limits, known.trips, entry, day)

  limits.filter(one => not one.permits(known, entry, day))
}

// A stay from `entry` is permitted exactly if it ends by `found`.
pub spec fn is_last_permitted_day(found: Day?, limits: [Limit], trips: [Trip], entry: Int) -> Bool {
  (if found is some(last) { entry <= last }) and every exit in entry..last_day + 1 {
    is_permitted(limits, trips, entry, exit) == (found is some(last) and exit <= last)
  }
}

// Returns none if even the day of entry would break a limit.
pub fn last_permitted_day(limits: [Limit], known: History, entry: Day) -> Day? {
  claim is_last_permitted_day(result, limits, known.trips, entry)

  for day in entry..last_day + 1 {
    if not permits_day(limits, known, entry, day) {
      return if day == entry { none } else { day - 1 }
    }
  }

  last_day
}

// The planned stay is permitted if it's put off until `found`, and not if it begins any sooner.
pub spec fn is_earliest_entry(found: Day?, limits: [Limit], trips: [Trip], planned: Trip) -> Bool {
  nights = planned.exit - planned.entry
  is_allowed = if found is some(entry) {
    planned.entry <= entry <= last_day - nights
      and is_permitted(limits, trips, entry, entry + nights)
  } else {
    true
  }

  is_allowed and every earlier in planned.entry..(found else last_day + 1 - nights) {
    not is_permitted(limits, trips, earlier, earlier + nights)
  }
}

// Finds the first day, from the planned entry on, on which a stay as long as the planned one may
// begin. Returns none if there's none before the calendar ends.
pub fn earliest_entry(limits: [Limit], known: History, planned: Trip) -> Day? {
  claim is_earliest_entry(result, limits, known.trips, planned)

  length = planned.length()
  spec nights = length - 1

  // Without this, each visitor's search would run to the end of the calendar.
  if limits.first_where(one => one.rules_out(length)) is some(ruling) {
    prove every earlier in planned.entry..last_day + 1 - nights {
      not is_permitted(limits, known.trips, earlier, earlier + nights)
    } by {
      limit.ruled_out_stay_breaks_limit(ruling, known.trips, earlier, earlier + nights)
    }

    return none
  }

  var entry: Int = planned.entry, day: Int = planned.entry
  while entry + length - 1 <= last_day {
    invariant planned.entry <= entry <= day <= entry + length

    // The days so far stay permitted when the entry moves later, so the search never goes back.
    invariant is_permitted(limits, known.trips, entry, day - 1)

    if day == entry + length { return entry }
    if permits_day(limits, known, entry, day) {
      day += 1
    } else {
      proof later_entry_is_permitted(limits, known.trips, entry, day - 1)
      entry += 1
      day = max(day, entry)
    }
  }

  none
}

proof fn later_entry_is_permitted(limits: [Limit], trips: [Trip], entry: Int, exit: Int) {
  require is_permitted(limits, trips, entry, exit)
  claim is_permitted(limits, trips, entry + 1, exit)

  // It holds for each limit on each day.
  prove every day in entry..exit + 1 {
    every one in limits { is_satisfied(one, trips, entry + 1, day) }
  } by {
    // A later entry leaves fewer days to count.
    limit.later_entry_is_satisfied(one, trips, entry, day)
  }
}
