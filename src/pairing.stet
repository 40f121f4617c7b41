// Checks the old module's pairing against the records, and turns it into trips or gaps.
import time { Date }
import ./history { History, Trip }
import ./old_counter { Crossing, Pair }

// A record that has no partner.
pub type Gap = no_exit(entry: Date) | no_entry(exit: Date)

pub type Paired = complete(History) | incomplete(List<Gap>)

// The pairs aren't the visitor's records, each once and in order.
pub data WrongPairing {}

// Crossings of one day keep the order that they were recorded in.
pub fn in_order(crossings: [Crossing]) -> List<Crossing> {
  claim is_permutation(result, crossings)
  claim every at in 1..result.size {
    result[at - 1].date.day_number() <= result[at].date.day_number()
  }

  crossings.sorted_by(crossing => crossing.date.day_number())
}

// The records go entry, exit, entry, exit, with none left over, and those are the trips.
pub spec fn are_trips_of(ordered: [Crossing], trips: [Trip]) -> Bool {
  ordered.size == 2 * trips.size and every at, trip in trips {
    ordered[2 * at].direction is :entry
      and time.epoch_day(ordered[2 * at].date) == trip.entry
      and ordered[2 * at + 1].direction is :exit
      and time.epoch_day(ordered[2 * at + 1].date) == trip.exit
  }
}

pub spec fn has_an_exit_for_each_entry(crossings: [Crossing]) -> Bool {
  crossings.count(one => one.direction is :entry) == crossings.count(one => one.direction is :exit)
}

proof fn trips_are_balanced(ordered: [Crossing], trips: [Trip]) {
  require are_trips_of(ordered, trips)
  claim has_an_exit_for_each_entry(ordered)
  decreases trips.size

  if trips.is_empty() { return }
  last = trips.size - 1
  trips_are_balanced(ordered[..2 * last], trips[..last])
}

pub fn check(crossings: [Crossing], pairs: [Pair]) -> Paired {
  claim if succeeds and result is :complete(past) { are_trips_of(in_order(crossings), past.trips) }
  claim if succeeds and result is :complete(_) { has_an_exit_for_each_entry(crossings) }

  ordered = in_order(crossings)
  var trips = List<Trip>(), gaps = List<Gap>(), at: Size = 0
  for pair in pairs {
    invariant if gaps.is_empty() { are_trips_of(ordered[..at], trips) }

    if pair.entry is some(date) {
      if ordered.get(at) != Crossing { date, direction: :entry } { fail WrongPairing {} }
      at += 1
    }

    if pair.exit is some(date) {
      if ordered.get(at) != Crossing { date, direction: :exit } { fail WrongPairing {} }
      at += 1
    }

    match (pair.entry, pair.exit) {
      (some(entry), some(exit)) =>
        trips.push(Trip { entry: entry.day_number(), exit: exit.day_number() })
      (some(entry), none) => gaps.push(:no_exit(entry))
      (none, some(exit)) => gaps.push(:no_entry(exit))
      (none, none) => fail WrongPairing {}
    }
  }

  if at != ordered.size { fail WrongPairing {} }
  if not gaps.is_empty() { return :incomplete(gaps) }

  proof trips_are_balanced(ordered, trips)
  :complete(History(trips))
}
