// The new counter's answer for one visitor.
import ./calendar { Day, last_day }
import ./history { History, Trip }
import ./limit { Limit }
import ./pairing { Gap, Paired }
import ./stay { is_permitted }

// What staff ask about each visitor.
pub data Question { limits: List<Limit>, planned: Trip }

pub type Answer =
  | decided(Decision)
  | missing_records(List<Gap>)
  | later_trip(exit: Day)  // The planned stay isn't the visitor's next trip.

pub data Decision {
  is_approved: Bool,
  last_permitted_day: Day?,
  ended_by: List<Limit>,  // the limits that one more day would break
  earliest_entry: Day?,
  counts_on_entry: List<(Limit, Int)>,
}

pub type Verdict = approved | refused | undecided

pub fn Answer.verdict(self) -> Verdict {
  match self {
    :decided(decision) => if decision.is_approved { :approved } else { :refused }
    :missing_records(_) | :later_trip(_) => :undecided
  }
}

// The verdict that the spec calls for.
pub spec fn right_verdict(paired: Paired, question: Question) -> Verdict {
  :complete(past) = paired else return :undecided
  planned = question.planned
  if any trip in past.trips { trip.exit > planned.entry } { return :undecided }
  if is_permitted(question.limits, past.trips, planned.entry, planned.exit) {
    :approved
  } else {
    :refused
  }
}

// All that staff are told besides the verdict.
pub spec fn has_right_details(found: Answer, paired: Paired, question: Question) -> Bool {
  match found {
    :decided(decision) => paired is :complete(past)
      and has_right_dates(decision, question, past.trips)
      and names_right_limits(decision, question, past.trips)
      and has_right_counts(decision, question, past.trips)
    :missing_records(gaps) => paired is :incomplete(unpaired) and gaps == unpaired
    :later_trip(exit) => paired is :complete(past)
      and exit > question.planned.entry
      and (any trip in past.trips { trip.exit == exit })
      and every trip in past.trips { trip.exit <= exit }
  }
}

pub fn for_visitor(paired: Paired, question: Question) -> Answer {
  claim result.verdict() == right_verdict(paired, question)
  claim has_right_details(result, paired, question)

  match paired {
    :incomplete(gaps) => :missing_records(gaps)
    :complete(past) => {
      if past.last_exit() is some(exit) and exit > question.planned.entry {
        return :later_trip(exit)
      }

      :decided(decide(past, question))
    }
  }
}

spec fn has_right_dates(decision: Decision, question: Question, trips: [Trip]) -> Bool {
  stay.is_last_permitted_day(
    decision.last_permitted_day, question.limits, trips, question.planned.entry,
  ) and stay.is_earliest_entry(decision.earliest_entry, question.limits, trips, question.planned)
}

// The limits named are those that the first day too many would break.
spec fn names_right_limits(decision: Decision, question: Question, trips: [Trip]) -> Bool {
  if decision.last_permitted_day == last_day { return decision.ended_by.is_empty() }

  entry = question.planned.entry
  too_many = if decision.last_permitted_day is some(last) { last + 1 } else { entry }

  // The report blames the end of the calendar if no limit is named.
  not decision.ended_by.is_empty()
    and decision.ended_by == stay.broken_limits(question.limits, trips, entry, too_many)
}

spec fn has_right_counts(decision: Decision, question: Question, trips: [Trip]) -> Bool {
  entry = question.planned.entry
  decision.counts_on_entry.size == question.limits.size and every at, one in question.limits {
    (named, count) = decision.counts_on_entry[at]
    named == one and count == limit.counted(one, trips, entry, entry)
  }
}

fn decide(past: History, question: Question) -> Decision {
  claim result.is_approved
    == is_permitted(question.limits, past.trips, question.planned.entry, question.planned.exit)
  claim has_right_dates(result, question, past.trips)
  claim names_right_limits(result, question, past.trips)
  claim has_right_counts(result, question, past.trips)

  // The counts never contradict the dates: entry is barred just if one is over its allowance.
  claim (result.last_permitted_day is none)
    == any shown in result.counts_on_entry { shown.1 > shown.0.allowance() }

  (limits, entry) = (question.limits, question.planned.entry)
  last = stay.last_permitted_day(limits, past, entry)
  first_refused = if last is some(day) { day + 1 } else { entry }

  // The days before it are permitted, so that day itself is at fault.
  prove if last != last_day {
    not stay.is_permitted_day(limits, past.trips, entry, first_refused)
  }

  Decision {
    is_approved: question.planned.exit < first_refused,
    last_permitted_day: last,
    ended_by: if last == last_day {
      []
    } else {
      stay.broken_on(limits, past, entry, first_refused)
    },
    earliest_entry: stay.earliest_entry(limits, past, question.planned),
    counts_on_entry: limits.map(one => (one, one.count(past, entry, entry))),
  }
}
