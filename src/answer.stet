// The new counter's answer for one visitor.
import ./calendar { Day, last_day }
import ./clash { is_approvable }
import ./history { History, Trip }
import ./limit { Limit }
import ./pairing { Gap, Paired }
import ./stay

// What staff ask about each visitor.
pub data Question { limits: List<Limit>, planned: Trip }

pub type Answer =
  | decided(Decision)
  | missing_records(List<Gap>)
  | later_trip(last_record: Day)  // The planned stay isn't the visitor's next trip.

pub data Decision {
  is_approved: Bool,
  last_permitted_day: Day?,
  ended_by: List<Limit>,         // the limits that one more day would break on that day
  would_spoil: List<Trip> = [],  // the approved trips that it would overlap or push over a limit
  earliest_entry: Day?,
  counts_on_entry: List<(Limit, Int)>,
  overlaps_another: Bool = false,  // The planned stay itself overlaps an approved trip.
}

pub type Verdict = approved | refused | undecided

pub fn Answer.verdict(self) -> Verdict {
  match self {
    :decided(decision) => if decision.is_approved { :approved } else { :refused }
    :missing_records(_) | :later_trip(_) => :undecided
  }
}

// The verdict that the spec calls for, given the visitor's trips that are already approved.
pub spec fn right_verdict(
  paired: Paired,
  limits: [Limit],
  approved: [Trip],
  planned: Trip,
) -> Verdict {
  :complete(past) = paired else return :undecided
  if any trip in past.trips { trip.exit > planned.entry } { return :undecided }
  if is_approvable(limits, past.trips + approved, approved, planned) { :approved } else { :refused }
}

// All that staff are told besides the verdict.
pub spec fn has_right_details(
  found: Answer,
  paired: Paired,
  question: Question,
  approved: [Trip],
) -> Bool {
  match found {
    :decided(decision) => paired is :complete(past)
      and has_right_dates(decision, question, past.trips + approved, approved)
      and names_right_causes(decision, question, past.trips + approved, approved)
      and has_right_counts(decision, question, past.trips + approved)
      and decision.overlaps_another == any other in approved { question.planned.overlaps(other) }
    :missing_records(gaps) => paired is :incomplete(unpaired) and gaps == unpaired
    :later_trip(exit) => paired is :complete(past)
      and exit > question.planned.entry
      and (any trip in past.trips { trip.exit == exit })
      and every trip in past.trips { trip.exit <= exit }
  }
}

// If the visitor takes all these trips, every limit is satisfied on each day of each of them.
pub spec fn can_all_be_taken(paired: Paired, limits: [Limit], approved: [Trip]) -> Bool {
  :complete(past) = paired else return approved.is_empty()
  clash.are_permitted(limits, past.trips + approved, approved)
}

pub fn for_visitor(paired: Paired, question: Question, approved: [Trip] = []) -> Answer {
  proved require can_all_be_taken(paired, question.limits, approved)
  claim result.verdict() == right_verdict(paired, question.limits, approved, question.planned)
  claim has_right_details(result, paired, question, approved)

  match paired {
    :incomplete(gaps) => :missing_records(gaps)
    :complete(past) => {
      if past.last_exit() is some(exit) and exit > question.planned.entry {
        return :later_trip(exit)
      }

      if approved.is_empty() { return :decided(decide(past, question, approved)) }
      :decided(decide(History(past.trips + approved), question, approved))
    }
  }
}

spec fn has_right_dates(
  decision: Decision,
  question: Question,
  trips: [Trip],
  approved: [Trip],
) -> Bool {
  (limits, planned) = (question.limits, question.planned)
  clash.is_last_permitted_day(decision.last_permitted_day, limits, trips, approved, planned.entry)
    and clash.is_earliest_entry(decision.earliest_entry, limits, trips, approved, planned)
}

// The limits and the trips that are named are those that the first day too many would break.
spec fn names_right_causes(
  decision: Decision,
  question: Question,
  trips: [Trip],
  approved: [Trip],
) -> Bool {
  // The report blames the end of the calendar if nothing is named.
  is_unnamed = decision.ended_by.is_empty() and decision.would_spoil.is_empty()
  if decision.last_permitted_day == last_day { return is_unnamed }

  entry = question.planned.entry
  too_many = if decision.last_permitted_day is some(last) { last + 1 } else { entry }
  not is_unnamed
    and entry <= too_many
    and decision.ended_by == stay.broken_limits(question.limits, trips, entry, too_many)
    and clash.are_spoiled_trips(decision.would_spoil, question.limits, trips, approved, Trip {
      entry,
      exit: too_many,
    })
}

spec fn has_right_counts(decision: Decision, question: Question, trips: [Trip]) -> Bool {
  entry = question.planned.entry
  decision.counts_on_entry.size == question.limits.size and every at, one in question.limits {
    (named, count) = decision.counts_on_entry[at]
    named == one and count == limit.counted(one, trips, entry, entry)
  }
}

// `known` has both the recorded trips and the approved ones.
fn decide(known: History, question: Question, approved: [Trip]) -> Decision {
  proved require clash.are_permitted(question.limits, known.trips, approved)
  claim result.is_approved
    == is_approvable(question.limits, known.trips, approved, question.planned)
  claim has_right_dates(result, question, known.trips, approved)
  claim names_right_causes(result, question, known.trips, approved)
  claim has_right_counts(result, question, known.trips)

  // The counts never contradict the dates: entry is barred just if one is over its allowance, or if
  // even a day trip would spoil an approved one.
  claim (result.last_permitted_day is none)
    == ((any shown in result.counts_on_entry { shown.1 > shown.0.allowance() })
      or any other in approved {
        day_trip = Trip { entry: question.planned.entry, exit: question.planned.entry }
        clash.is_spoiled(other, question.limits, known.trips, day_trip)
      })

  (limits, entry) = (question.limits, question.planned.entry)
  last = clash.last_permitted_day(limits, known, approved, entry)
  first_refused = if last is some(day) { day + 1 } else { entry }

  Decision {
    is_approved: question.planned.exit < first_refused,
    last_permitted_day: last,
    ended_by: if last == last_day {
      []
    } else {
      stay.broken_on(limits, known, entry, first_refused)
    },
    would_spoil: if last == last_day {
      []
    } else {
      clash.spoiled_trips(limits, known, approved, Trip { entry, exit: first_refused })
    },
    earliest_entry: clash.earliest_entry(limits, known, approved, question.planned),
    counts_on_entry: limits.map(one => (one, one.count(known, entry, entry))),
    overlaps_another: approved.any(other => question.planned.overlaps(other)),
  }
}
