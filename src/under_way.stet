// Judges the rows of a visitor who may be in the country today.
//
// Their last record is an entry with no exit. It stops being a gap for the row that's under way,
// and for the rows below an approved one. For any other row, nobody knows when they'll leave.
import time
import ./answer { Answer, Question, Verdict }
import ./calendar { Day, DayCount }
import ./history { Trip }
import ./limit { Limit }
import ./old_counter { Crossing, Pair }
import ./pairing { Paired }

// A last record that's an entry. Without today's date it starts no trip, and `as_of` is none.
pub data LastEntry { day: Day, as_of: AsOf? }

// `earlier` is what the records before the last entry pair into.
pub data AsOf { today: Day, earlier: Paired }

pub fn LastEntry.starts(self, trip: Trip) -> Bool {
  claim result
    == (@as_of is some(now) and trip.entry == @day and trip.entry <= now.today <= trip.exit)

  now = @as_of else return false
  trip.entry == @day and @day <= now.today and now.today <= trip.exit
}

// All of a visitor's records.
pub type Situation { pub readonly paired: Paired, pub readonly last_entry: LastEntry? }
  claim @last_entry is none or @paired is :incomplete(_)

// The records and today's date alone settle it, whatever the old module says.
pub spec fn is_situation_of(ordered: [Crossing], today: Day?, situation: Situation) -> Bool {
  pairing.is_pairing_of(ordered, situation.paired) and match situation.last_entry {
    some(last) => ordered.last() is some(record)
      and record.direction is :entry
      and time.epoch_day(record.date) == last.day
      and last.as_of?.today == today
      and if last.as_of is some(now) {
        pairing.is_pairing_of(ordered[..ordered.size - 1], now.earlier)
      }
    none => ordered.last()?.direction != :entry
  }
}

pub fn Situation.new(crossings: [Crossing], pairs: [Pair], today: Day?) -> Situation {
  claim succeeds == pairing.is_faithful(pairs, pairing.in_order(crossings))
  claim if succeeds { is_situation_of(pairing.in_order(crossings), today, result) }

  paired = pairing.check(crossings, pairs)
  proof pairing.last_pair_has_last_record(pairs, pairing.in_order(crossings))
  some(Pair { entry: some(entry), exit: none }) = pairs.last()
    else return Situation { paired, last_entry: none }

  as_of = if today is some(day) {
    ordered = pairing.in_order(crossings)
    proof pairing.earlier_pairs_are_faithful(pairs, ordered)
    prove pairing.in_order(ordered[..ordered.size - 1]) == ordered[..ordered.size - 1]
    AsOf {
      today: day,
      earlier: pairing.check(ordered[..ordered.size - 1], pairs[..pairs.size - 1]),
    }
  } else {
    none
  }

  Situation { paired, last_entry: LastEntry { day: entry.day_number(), as_of } }
}

// The records, without a last entry that may be the start of a trip that's under way.
pub fn Situation.finished(self) -> read Paired {
  if @last_entry is some(last) and last.as_of is some(now) { now.earlier } else { @paired }
}

// The last record is an entry, and it starts neither this row's trip nor an approved one.
pub fn Situation.is_last_entry_a_gap(self, approved: [Trip], planned: Trip) -> Bool {
  claim result
    == (@last_entry is some(last)
      and not (last.starts(planned) or any trip in approved { last.starts(trip) }))

  last = @last_entry else return false
  not last.starts(planned) and not approved.any(trip => last.starts(trip))
}

// Once such a row is approved, another with the same entry date is an ordinary row.
pub spec fn is_under_way(last: LastEntry, approved: [Trip], planned: Trip) -> Bool {
  last.starts(planned) and not any trip in approved { last.starts(trip) }
}

// The row's records, without an entry that's the start of its own trip or of an approved one.
pub spec fn records_for(situation: Situation, approved: [Trip], planned: Trip) -> Paired {
  if situation.last_entry is some(last)
      and last.as_of is some(now)
      and (last.starts(planned) or any trip in approved { last.starts(trip) }) {
    now.earlier
  } else {
    situation.paired
  }
}

// The row would begin before the approved trip that's under way.
pub spec fn is_too_early(situation: Situation, approved: [Trip], planned: Trip) -> Bool {
  situation.last_entry is some(last)
    and planned.entry < last.day
    and any trip in approved { last.starts(trip) }
}

pub spec fn right_verdict(
  situation: Situation,
  limits: [Limit],
  approved: [Trip],
  planned: Trip,
) -> Verdict {
  if is_too_early(situation, approved, planned) { return :undecided }
  answer.right_verdict(records_for(situation, approved, planned), limits, approved, planned)
}

pub spec fn has_right_details(
  found: Answer,
  situation: Situation,
  question: Question,
  approved: [Trip],
) -> Bool {
  if is_too_early(situation, approved, question.planned) {
    return found is :later_trip(last_record) and situation.last_entry?.day == last_record
  }

  paired = records_for(situation, approved, question.planned)
  answer.has_right_details(found, paired, question, approved)
}

// While the last record is an entry, no trip is approved unless the one that it starts is.
pub spec fn can_all_be_taken(situation: Situation, limits: [Limit], approved: [Trip]) -> Bool {
  last =
    situation.last_entry else return answer.can_all_be_taken(situation.paired, limits, approved)
  now = last.as_of else return approved.is_empty()
  answer.can_all_be_taken(now.earlier, limits, approved)
    and (approved.is_empty() or last.starts(approved[0]))
}

pub fn Situation.judge(self, question: Question, approved: [Trip]) -> Answer {
  proved require can_all_be_taken(self, question.limits, approved)
  claim result.verdict() == right_verdict(self, question.limits, approved, question.planned)
  claim has_right_details(result, self, question, approved)

  if @is_last_entry_a_gap(approved, question.planned) {
    return answer.for_visitor(@paired, question, approved)
  }

  if @last_entry is some(last) and question.planned.entry < last.day {
    return :later_trip(last.day)
  }

  answer.for_visitor(@finished(), question, approved)
}

pub type DaysLeft = days(DayCount) | overstayed

// Only a row that's under way has days left, and only if it's decided.
pub spec fn has_right_days_left(
  left: DaysLeft?,
  found: Answer,
  situation: Situation,
  approved: [Trip],
  planned: Trip,
) -> Bool {
  last = situation.last_entry else return left is none
  now = last.as_of else return left is none
  :decided(decision) = found else return left is none
  if not is_under_way(last, approved, planned) { return left is none }

  match left {
    some(:days(count)) => decision.last_permitted_day is some(day) and day == now.today + count
    some(:overstayed) => if decision.last_permitted_day is some(day) { day < now.today }
    none => false
  }
}

pub fn Situation.days_left(self, found: Answer, approved: [Trip], planned: Trip) -> DaysLeft? {
  claim has_right_days_left(result, found, self, approved, planned)

  last = try @last_entry
  today = try last.as_of?.today
  :decided(decision) = found else return none
  if not last.starts(planned) or approved.any(trip => last.starts(trip)) { return none }

  day = decision.last_permitted_day else return :overstayed
  if day < today { :overstayed } else { :days(day - today) }
}
