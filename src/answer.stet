// The new counter's answer for one visitor.
import ./calendar { Day, last_day }
import ./history { History, Trip }
import ./limit { Limit }
import ./pairing { Gap, Paired }
import ./stay { is_permitted }

// What staff ask about each visitor.
pub data Question { limits: List<Limit>, planned: Trip }

pub type Answer =
  | decided(Decision)
  | missing_records(List<Gap>)
  | later_trip(exit: Day)  // The planned stay isn't the visitor's next trip.

pub data Decision {
  is_approved: Bool,
  last_permitted_day: Day?,
  ended_by: List<Limit>,  // the limits that one more day would break
  earliest_entry: Day?,
  counts_on_entry: List<(Limit, Int)>,
}

pub type Verdict = approved | refused | undecided

pub fn Answer.verdict(self) -> Verdict {
  match self {
    :decided(decision) => if decision.is_approved { :approved } else { :refused }
    :missing_records(_) | :later_trip(_) => :undecided
  }
}

// The verdict that the spec calls for.
pub spec fn right_verdict(paired: Paired, question: Question) -> Verdict {
  :complete(past) = paired else return :undecided
  planned = question.planned
  if any trip in past.trips { trip.exit > planned.entry } { return :undecided }
  if is_permitted(question.limits, past.trips, planned.entry, planned.exit) {
    :approved
  } else {
    :refused
  }
}

pub fn for_visitor(paired: Paired, question: Question) -> Answer {
  claim result.verdict() == right_verdict(paired, question)
  claim if result is :decided(decision) {
    paired is :complete(past) and has_right_dates(decision, question, past.trips)
  }

  match paired {
    :incomplete(gaps) => :missing_records(gaps)
    :complete(past) => {
      if past.last_exit() is some(exit) and exit > question.planned.entry {
        return :later_trip(exit)
      }

      :decided(decide(past, question))
    }
  }
}

spec fn has_right_dates(decision: Decision, question: Question, trips: [Trip]) -> Bool {
  stay.is_last_permitted_day(
    decision.last_permitted_day, question.limits, trips, question.planned.entry,
  ) and stay.is_earliest_entry(decision.earliest_entry, question.limits, trips, question.planned)
}

fn decide(past: History, question: Question) -> Decision {
  claim result.is_approved
    == is_permitted(question.limits, past.trips, question.planned.entry, question.planned.exit)
  claim has_right_dates(result, question, past.trips)

  (limits, entry) = (question.limits, question.planned.entry)
  last = stay.last_permitted_day(limits, past, entry)
  first_refused = if last is some(day) { day + 1 } else { entry }
  Decision {
    is_approved: question.planned.exit < first_refused,
    last_permitted_day: last,
    ended_by: limits.filter(
      one => first_refused <= last_day and not one.permits(past, entry, first_refused)
    ),
    earliest_entry: stay.earliest_entry(limits, past, question.planned),
    counts_on_entry: limits.map(one => (one, one.count(past, entry, entry))),
  }
}
