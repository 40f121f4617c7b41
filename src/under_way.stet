// Judges the rows of a visitor who may be in the country today.
//
// Their last record is an entry with no exit. It stops being a gap for the row that's under way,
// and for the rows below an approved one. For any other row, nobody knows when they'll leave.
import time
import ./calendar { Day }
import ./old_counter { Crossing, Pair }
import ./pairing { Paired }

// A last record that's an entry. `earlier` is what the records before it pair into.
pub data OpenEntry { day: Day, today: Day, earlier: Paired }

// All of a visitor's records. There's no open entry unless today's date is given.
pub type Situation { pub readonly paired: Paired, pub readonly open: OpenEntry? }
  claim @open is none or @paired is :incomplete(_)

// The records and today's date alone settle it, whatever the old module says.
pub spec fn is_situation_of(ordered: [Crossing], today: Day?, situation: Situation) -> Bool {
  pairing.is_pairing_of(ordered, situation.paired) and match situation.open {
    some(open) => today == open.today
      and ordered.last() is some(last)
      and last.direction is :entry
      and time.epoch_day(last.date) == open.day
      and pairing.is_pairing_of(ordered[..ordered.size - 1], open.earlier)
    none => today is none or ordered.last()?.direction != :entry
  }
}

pub fn Situation.new(crossings: [Crossing], pairs: [Pair], today: Day?) -> Situation {
  claim succeeds == pairing.is_faithful(pairs, pairing.in_order(crossings))
  claim if succeeds { is_situation_of(pairing.in_order(crossings), today, result) }

  paired = pairing.check(crossings, pairs)
  if today is some(day) and pairs.last() is some(last) and last.exit is none {
    entry = last.entry else panic("the check refuses an empty pair")
    ordered = pairing.in_order(crossings)
    earlier = pairing.check(ordered[..ordered.size - 1], pairs[..pairs.size - 1])
    return Situation { paired, open: OpenEntry { day: entry.day_number(), today: day, earlier } }
  }

  Situation { paired, open: none }
}
