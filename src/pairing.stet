// Checks the old module's pairing against the records, and turns it into trips or gaps.
import time { Date }
import ./history { History, Trip }
import ./old_counter { Crossing, Pair }

// A record that has no partner.
pub type Gap = no_exit(entry: Date) | no_entry(exit: Date)

pub type Paired = complete(History) | incomplete(List<Gap>)

// The pairs aren't the visitor's records, each once and in order, or they split a trip in two.
pub data WrongPairing {}

// Crossings of one day keep the order that they were recorded in.
pub fn in_order(crossings: [Crossing]) -> List<Crossing> {
  claim is_permutation(result, crossings)
  claim every at in 1..result.size {
    result[at - 1].date.day_number() <= result[at].date.day_number()
  }

  claim keeps_ties(result, crossings, (a, b) => a.date.day_number() < b.date.day_number())

  crossings.sorted_by(crossing => crossing.date.day_number())
}

// The records go entry, exit, entry, exit, with none left over, and those are the trips.
pub spec fn are_trips_of(ordered: [Crossing], trips: [Trip]) -> Bool {
  ordered.size == 2 * trips.size and every at, trip in trips {
    ordered[2 * at].direction is :entry
      and time.epoch_day(ordered[2 * at].date) == trip.entry
      and ordered[2 * at + 1].direction is :exit
      and time.epoch_day(ordered[2 * at + 1].date) == trip.exit
  }
}

pub spec fn has_an_exit_for_each_entry(crossings: [Crossing]) -> Bool {
  crossings.count(one => one.direction is :entry) == crossings.count(one => one.direction is :exit)
}

// Of the first `count` records, each entry that no exit follows and each exit that follows no
// entry.
pub spec fn gaps_in(ordered: [Crossing], count: Int) -> [Gap] {
  decreases count

  if count <= 0 { return [] }
  earlier = gaps_in(ordered, count - 1)
  record = ordered.get(count - 1) else return earlier
  match record.direction {
    :entry if not is_trip_at(ordered, count - 1) => earlier + [Gap.no_exit(record.date)]
    :exit if not is_trip_at(ordered, count - 2) => earlier + [Gap.no_entry(record.date)]
    else => earlier
  }
}

spec fn is_trip_at(ordered: [Crossing], at: Int) -> Bool {
  0 <= at < ordered.size - 1
    and ordered[at].direction is :entry
    and ordered[at + 1].direction is :exit
}

// The records alone settle the result, whatever the old module says.
pub spec fn is_pairing_of(ordered: [Crossing], paired: Paired) -> Bool {
  match paired {
    :complete(past) =>
      gaps_in(ordered, ordered.size).is_empty() and are_trips_of(ordered, past.trips)
    :incomplete(gaps) => not gaps.is_empty() and gaps == gaps_in(ordered, ordered.size)
  }
}

spec fn records_in(pair: Pair) -> [Crossing] {
  (if pair.entry is some(date) { [Crossing { date, direction: :entry }] } else { [] })
    + if pair.exit is some(date) { [Crossing { date, direction: :exit }] } else { [] }
}

spec fn records_of(pairs: [Pair]) -> [Crossing] { pairs.flat_map(pair => records_in(pair)) }

// The pairs are the records, each once and in order. No pair is empty, and no trip is split in two.
pub spec fn is_faithful(pairs: [Pair], ordered: [Crossing]) -> Bool {
  records_of(pairs) == ordered
    and (every pair in pairs { pair.entry is not none or pair.exit is not none })
    and every at in 1..pairs.size {
      pairs[at - 1].exit is not none or pairs[at].entry is not none
    }
}

proof fn records_around(pairs: [Pair], at: Int) {
  require 0 <= at < pairs.size
  claim records_of(pairs[..at + 1]) == records_of(pairs[..at]) + records_in(pairs[at])
  claim records_of(pairs)
    == records_of(pairs[..at]) + records_in(pairs[at]) + records_of(pairs[at + 1..])
  claim if at + 1 < pairs.size {
    records_of(pairs[at + 1..]) == records_in(pairs[at + 1]) + records_of(pairs[at + 2..])
  } else {
    records_of(pairs[at + 1..]).is_empty()
  }
}

// A last pair with no exit holds just the last record.
pub proof fn earlier_pairs_are_faithful(pairs: [Pair], ordered: [Crossing]) {
  require is_faithful(pairs, ordered), pairs.last() is some(last) and last.exit is none
  claim ordered.size > 0 and is_faithful(pairs[..pairs.size - 1], ordered[..ordered.size - 1])
}

// The last record is an entry just if the last pair has no exit.
pub proof fn last_pair_has_last_record(pairs: [Pair], ordered: [Crossing]) {
  require is_faithful(pairs, ordered)
  claim (pairs.last() is some(last) and last.exit is none) == (ordered.last()?.direction == :entry)
}

proof fn trips_are_balanced(ordered: [Crossing], trips: [Trip]) {
  require are_trips_of(ordered, trips)
  claim has_an_exit_for_each_entry(ordered)
  decreases trips.size

  if trips.is_empty() { return }
  last = trips.size - 1
  trips_are_balanced(ordered[..2 * last], trips[..last])
}

pub fn check(crossings: [Crossing], pairs: [Pair]) -> Paired {
  claim succeeds == is_faithful(pairs, in_order(crossings))
  claim if succeeds { is_pairing_of(in_order(crossings), result) }
  claim if succeeds and result is :complete(_) { has_an_exit_for_each_entry(crossings) }

  ordered = in_order(crossings)
  var trips = List<Trip>(), gaps = List<Gap>(), at: Size = 0
  for index, pair in pairs {
    invariant if gaps.is_empty() { are_trips_of(ordered[..at], trips) }
    invariant at <= ordered.size and not is_trip_at(ordered, at - 1)
    invariant gaps == gaps_in(ordered, at)
    invariant is_faithful(pairs[..index], ordered[..at])
    invariant if index > 0 and pairs[index - 1].exit is none {
      at > 0 and ordered[at - 1].direction is :entry
    }

    proof records_around(pairs, index)

    if pair.entry is some(date) {
      if ordered.get(at) != Crossing { date, direction: :entry } { fail WrongPairing {} }
      at += 1
    }

    if pair.exit is some(date) {
      if ordered.get(at) != Crossing { date, direction: :exit } { fail WrongPairing {} }
      at += 1
    }

    match (pair.entry, pair.exit) {
      (some(entry), some(exit)) =>
        trips.push(Trip { entry: entry.day_number(), exit: exit.day_number() })
      (some(entry), none) => {
        // Staff would be sent to look for an exit that's already in the records.
        if ordered.get(at)?.direction == :exit { fail WrongPairing {} }
        gaps.push(:no_exit(entry))
      }
      (none, some(exit)) => gaps.push(:no_entry(exit))
      (none, none) => fail WrongPairing {}
    }
  }

  if at != ordered.size { fail WrongPairing {} }
  if not gaps.is_empty() { return :incomplete(gaps) }

  proof trips_are_balanced(ordered, trips)
  :complete(History(trips))
}
