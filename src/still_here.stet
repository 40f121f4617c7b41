// Which answers get the "Still here?" line, stated by what they list and not by why they do.
part of review

// The last record is an entry, and the answer lists it, at the end of all that have no partner. Its
// date alone wouldn't tell it from an earlier entry on that day.
spec fn has_last_entry_as_gap(found: Answer, ordered: [Crossing]) -> Bool {
  opaque

  ordered.last() is some(last)
    and last.direction is :entry
    and found is :missing_records(gaps)
    and gaps == pairing.gaps_in(ordered, ordered.size)
    and gaps.last() == pairing.Gap.no_exit(last.date)
}

proof fn last_entry_is_listed_if_it_is_a_gap(
  found: Answer,
  ordered: [Crossing],
  today: Day?,
  situation: Situation,
  question: Question,
  approved: [Trip],
) {
  require under_way.is_situation_of(ordered, today, situation),
    under_way.has_right_details(found, situation, question, approved)
  claim has_last_entry_as_gap(found, ordered)
    == situation.is_last_entry_a_gap(approved, question.planned)
}
