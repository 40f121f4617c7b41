// How long a stay may last, and how soon it may begin.
import ./calendar { Day, last_day }
import ./history { History, Trip }
import ./limit { Limit, is_satisfied }

pub spec fn is_permitted_day(limits: [Limit], trips: [Trip], entry: Int, day: Int) -> Bool {
  every one in limits { is_satisfied(one, trips, entry, day) }
}

// The stay `entry..=exit` satisfies every limit on each of its days.
pub spec fn is_permitted(limits: [Limit], trips: [Trip], entry: Int, exit: Int) -> Bool {
  every day in entry..exit + 1 { is_permitted_day(limits, trips, entry, day) }
}

fn permits_day(limits: [Limit], past: History, entry: Day, day: Day) -> Bool {
  require entry <= day
  claim result == is_permitted_day(limits, past.trips, entry, day)

  limits.all(one => one.permits(past, entry, day))
}

// Returns none if even the day of entry would break a limit.
pub fn last_permitted_day(limits: [Limit], past: History, entry: Day) -> Day? {
  claim if result is some(last) { entry <= last }
  claim every exit in entry..last_day + 1 {
    is_permitted(limits, past.trips, entry, exit) == (result is some(last) and exit <= last)
  }

  for day in entry..last_day + 1 {
    invariant is_permitted(limits, past.trips, entry, day - 1)

    if not permits_day(limits, past, entry, day) {
      return if day == entry { none } else { day - 1 }
    }
  }

  last_day
}
