// Puts one visitor's records through both counters, and finds where the old one goes wrong.
import time { Year }
import ./answer { Answer, Question, Verdict }
import ./calendar
import ./old_counter { Crossing, OldCounter }
import ./pairing { Paired }

// The new count is none while records are missing.
pub data YearCount { year: Year, old_days: Int, new_days: Int? }

pub data Review { paired: Paired, answer: Answer, old_approves: Bool, years: List<YearCount> }

pub fn of_visitor(crossings: [Crossing], question: Question) -> Review {
  claim if succeeds {
    result.answer.verdict() == answer.right_verdict(result.paired, question)
  }

  claim if succeeds {
    answer.has_right_details(result.answer, result.paired, question)
  }

  claim if succeeds and result.paired is :complete(past) {
    pairing.are_trips_of(pairing.in_order(crossings), past.trips)
  }

  // Nobody gets a verdict while they have more entries than exits, or fewer.
  claim if succeeds and result.answer is :decided(_) {
    pairing.has_an_exit_for_each_entry(crossings)
  }

  pairs = OldCounter.pair(crossings)
  paired = pairing.check(crossings, pairs)
  yearly_limit =
    question.limits.filter_map(one => if one is :yearly(days) { Int(days) } else { none }).min()
  (entry, exit) = (calendar.date(question.planned.entry), calendar.date(question.planned.exit))
  Review {
    answer: answer.for_visitor(paired, question),
    old_approves: OldCounter.approves(pairs, entry, exit, yearly_limit),
    years: count_years(paired, OldCounter.days_by_year(pairs)),
    paired,
  }
}

// Lists each year in which either counter finds a day.
fn count_years(paired: Paired, old_days: Map<Year, Int>) -> List<YearCount> {
  var years = Set.of(old_days.keys())
  if paired is :complete(past) {
    for trip in past.trips {
      for year in calendar.date(trip.entry).year..=calendar.date(trip.exit).year { years.add(year) }
    }
  }

  years.keys().sorted().map(year => YearCount {
    year,
    old_days: old_days.get(year) else 0,
    new_days: if paired is :complete(past) { past.days_in_year(year) } else { none },
  })
}

pub fn YearCount.is_miscounted(self) -> Bool { @new_days is some(days) and days != @old_days }

pub fn Review.old_verdict(self) -> Verdict {
  if @old_approves { :approved } else { :refused }
}

// The old counter has no "undecided", so it's wrong whenever records are missing. Its verdict isn't
// compared if staff asked about a stay that isn't the visitor's next.
pub fn Review.has_wrong_verdict(self) -> Bool {
  @answer is not :later_trip(_) and @old_verdict() != @answer.verdict()
}

pub fn Review.is_misjudged(self) -> Bool {
  @has_wrong_verdict() or @years.any(count => count.is_miscounted())
}
