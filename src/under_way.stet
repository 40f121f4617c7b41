// Judges the rows of a visitor who may be in the country today.
//
// Their last record is an entry with no exit. It stops being a gap for the row that's under way,
// and for the rows below an approved one. For any other row, nobody knows when they'll leave.
import time
import ./answer { Answer, Question, Verdict }
import ./calendar { Day, DayCount }
import ./history { Trip }
import ./limit { Limit }
import ./old_counter { Crossing, Pair }
import ./pairing { Paired }

// A last record that's an entry. `earlier` is what the records before it pair into.
pub data OpenEntry { day: Day, today: Day, earlier: Paired }

pub fn OpenEntry.starts(self, trip: Trip) -> Bool {
  claim result == (trip.entry == @day and trip.entry <= @today <= trip.exit)

  trip.entry == @day and @day <= @today and @today <= trip.exit
}

// All of a visitor's records. There's no open entry unless today's date is given.
pub type Situation { pub readonly paired: Paired, pub readonly open: OpenEntry? }
  claim @open is none or @paired is :incomplete(_)

// The records and today's date alone settle it, whatever the old module says.
pub spec fn is_situation_of(ordered: [Crossing], today: Day?, situation: Situation) -> Bool {
  pairing.is_pairing_of(ordered, situation.paired) and match situation.open {
    some(open) => today == open.today
      and ordered.last() is some(last)
      and last.direction is :entry
      and time.epoch_day(last.date) == open.day
      and pairing.is_pairing_of(ordered[..ordered.size - 1], open.earlier)
    none => today is none or ordered.last()?.direction != :entry
  }
}

pub fn Situation.new(crossings: [Crossing], pairs: [Pair], today: Day?) -> Situation {
  claim succeeds == pairing.is_faithful(pairs, pairing.in_order(crossings))
  claim if succeeds { is_situation_of(pairing.in_order(crossings), today, result) }

  paired = pairing.check(crossings, pairs)
  if today is some(day) and pairs.last() is some(last) and last.exit is none {
    entry = last.entry else panic("the check refuses an empty pair")
    ordered = pairing.in_order(crossings)
    proof pairing.earlier_pairs_are_faithful(pairs, ordered)
    prove pairing.in_order(ordered[..ordered.size - 1]) == ordered[..ordered.size - 1]
    earlier = pairing.check(ordered[..ordered.size - 1], pairs[..pairs.size - 1])
    return Situation { paired, open: OpenEntry { day: entry.day_number(), today: day, earlier } }
  }

  Situation { paired, open: none }
}

// The open entry, if it's the start of this row's trip or of an approved one.
pub fn Situation.explained(self, approved: [Trip], planned: Trip) -> read OpenEntry? {
  claim (result is not none)
    == (@open is some(open)
      and (open.starts(planned) or any trip in approved { open.starts(trip) }))

  open = try @open
  if open.starts(planned) or approved.any(trip => open.starts(trip)) { open } else { none }
}

// Once such a row is approved, another with the same entry date is an ordinary row.
pub spec fn is_under_way(open: OpenEntry, approved: [Trip], planned: Trip) -> Bool {
  open.starts(planned) and not any trip in approved { open.starts(trip) }
}

// The row's records, without an entry that's the start of its own trip or of an approved one.
pub spec fn records_for(situation: Situation, approved: [Trip], planned: Trip) -> Paired {
  if situation.open is some(open)
      and (open.starts(planned) or any trip in approved { open.starts(trip) }) {
    open.earlier
  } else {
    situation.paired
  }
}

// The row would begin before the approved trip that's under way.
pub spec fn is_too_early(situation: Situation, approved: [Trip], planned: Trip) -> Bool {
  situation.open is some(open)
    and planned.entry < open.day
    and any trip in approved { open.starts(trip) }
}

pub spec fn right_verdict(
  situation: Situation,
  limits: [Limit],
  approved: [Trip],
  planned: Trip,
) -> Verdict {
  if is_too_early(situation, approved, planned) { return :undecided }
  answer.right_verdict(records_for(situation, approved, planned), limits, approved, planned)
}

pub spec fn has_right_details(
  found: Answer,
  situation: Situation,
  question: Question,
  approved: [Trip],
) -> Bool {
  if is_too_early(situation, approved, question.planned) {
    return found is :later_trip(last_record) and situation.open?.day == last_record
  }

  paired = records_for(situation, approved, question.planned)
  answer.has_right_details(found, paired, question, approved)
}

// While there's an open entry, no trip is approved unless the one that it starts is.
pub spec fn can_all_be_taken(situation: Situation, limits: [Limit], approved: [Trip]) -> Bool {
  open = situation.open else return answer.can_all_be_taken(situation.paired, limits, approved)
  answer.can_all_be_taken(open.earlier, limits, approved)
    and (approved.is_empty() or open.starts(approved[0]))
}

pub fn Situation.judge(self, question: Question, approved: [Trip]) -> Answer {
  proved require can_all_be_taken(self, question.limits, approved)
  claim result.verdict() == right_verdict(self, question.limits, approved, question.planned)
  claim has_right_details(result, self, question, approved)

  open = @explained(approved, question.planned)
    else return answer.for_visitor(@paired, question, approved)
  if question.planned.entry < open.day { return :later_trip(open.day) }
  answer.for_visitor(open.earlier, question, approved)
}

pub type DaysLeft = days(DayCount) | overstayed

// Only a row that's under way has days left, and only if it's decided.
pub spec fn has_right_days_left(
  left: DaysLeft?,
  found: Answer,
  situation: Situation,
  approved: [Trip],
  planned: Trip,
) -> Bool {
  open = situation.open else return left is none
  :decided(decision) = found else return left is none
  if not is_under_way(open, approved, planned) { return left is none }

  match left {
    some(:days(count)) => decision.last_permitted_day is some(last) and last == open.today + count
    some(:overstayed) => if decision.last_permitted_day is some(last) { last < open.today }
    none => false
  }
}

pub fn Situation.days_left(self, found: Answer, approved: [Trip], planned: Trip) -> DaysLeft? {
  claim has_right_days_left(result, found, self, approved, planned)

  open = try @open
  :decided(decision) = found else return none
  if not open.starts(planned) or approved.any(trip => open.starts(trip)) { return none }

  last = decision.last_permitted_day else return :overstayed
  if last < open.today { :overstayed } else { :days(last - open.today) }
}
