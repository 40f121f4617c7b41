// Puts one visitor's records through both counters, and finds where the old one goes wrong.
part several_trips, all_trips_taken, days_so_far, still_here

import time { Year }
import ./answer { Answer, Question, Verdict }
import ./calendar { Day }
import ./clash
import ./history { History, Trip, days_present, days_present_in_year, was_present }
import ./limit { Limit, Rolling, YearlyDays }
import ./old_counter { Crossing, OldCounter, Stay }
import ./pairing { Paired }
import ./under_way { DaysLeft, Situation }

// The new count is none while records are missing.
pub data YearCount { year: Year, old_days: Int, new_days: Int? }

pub data Review {
  situation: ProofOnly<Situation>,
  answer: Answer,
  days_left: DaysLeft? = none,     // for a row that's under way
  lists_last_entry: Bool = false,  // for a row of the plans, which then says "Still here?"
  old_approves: Bool,
  years: List<YearCount>,
}

pub fn of_visitor(crossings: [Crossing], question: Question) -> Review {
  claim if succeeds {
    result.answer.verdict()
      == answer.right_verdict(result.situation.paired, question.limits, [], question.planned)
  }

  claim if succeeds {
    answer.has_right_details(result.answer, result.situation.paired, question, [])
      and result.days_left is none
      and not result.lists_last_entry
  }

  claim if succeeds {
    pairing.is_pairing_of(pairing.in_order(crossings), result.situation.paired)
  }

  // It fails only if the old module's pairs are wrong, and then it always does.
  claim last OldCounter.pair returned pairs
    and succeeds == pairing.is_faithful(pairs, pairing.in_order(crossings))

  // Nobody gets a verdict while they have more entries than exits, or fewer.
  claim if succeeds and result.answer is :decided(_) {
    pairing.has_an_exit_for_each_entry(crossings)
  }

  claim if succeeds {
    last OldCounter.days_by_year returned old_days
      and has_right_years(result.years, result.situation.paired, old_days)
  }

  // The old counter is asked about this visitor, this stay and the lowest yearly limit.
  claim before OldCounter.pair(given) { given == crossings }
  claim before OldCounter.days_by_year(given) {
    last OldCounter.pair returned pairs and given == pairs
  }

  claim before OldCounter.approves(given, entry, exit, yearly_limit) {
    (last OldCounter.pair returned pairs and given == pairs)
      and time.epoch_day(entry) == question.planned.entry
      and time.epoch_day(exit) == question.planned.exit
      and is_lowest_yearly(yearly_limit, question.limits)
  }

  claim if succeeds {
    last OldCounter.approves returned approves and result.old_approves == approves
  }

  // The history is marked as misjudged exactly when the counters differ.
  claim if succeeds {
    last OldCounter.days_by_year returned old_days
      and result.is_misjudged()
        == counters_differ(result.situation.paired, question, [], old_days, result.old_approves)
  }

  pairs = OldCounter.pair(crossings)
  situation = Situation(crossings, pairs, today: none)
  (entry, exit) = (calendar.date(question.planned.entry), calendar.date(question.planned.exit))
  Review {
    answer: answer.for_visitor(situation.paired, question),
    old_approves: OldCounter.approves(pairs, entry, exit, lowest_yearly(question.limits)),
    years: count_years(situation.paired, OldCounter.days_by_year(pairs)),
    situation: proof_only(situation),
  }
}

// What it means to misjudge a history, in terms of the trips and not of the new counter's answers.
spec fn counters_differ(
  paired: Paired,
  question: Question,
  approved: [Trip],
  old_days: Map<Year, Int>,
  old_approves: Bool,
) -> Bool {
  :complete(past) = paired else return true
  if is_miscount(past.trips, old_days) { return true }

  planned = question.planned
  (every trip in past.trips { trip.exit <= planned.entry })
    and old_approves
      != clash.is_approvable(question.limits, past.trips + approved, approved, planned)
}

spec fn is_miscount(trips: [Trip], old_days: Map<Year, Int>) -> Bool {
  any year: Year {
    (old_days.get(year) else 0) != days_present_in_year(trips, year)
  }
}

spec fn is_lowest_yearly(found: Int?, limits: [Limit]) -> Bool {
  lowest = found else return every one in limits { one is not :yearly(_) }
  (any one in limits { one is :yearly(days) and days == lowest }) and every one in limits {
    if one is :yearly(days) { lowest <= days }
  }
}

// The old counter takes just one yearly limit.
fn lowest_yearly(limits: [Limit]) -> Int? {
  claim is_lowest_yearly(result, limits)

  limits.filter_map(one => if one is :yearly(days) { Int(days) } else { none }).min()
}

// Each count is right, and the years are in order with none repeated. A year that isn't listed has
// no days by either counter.
pub spec fn has_right_years(years: [YearCount], paired: Paired, old_days: Map<Year, Int>) -> Bool {
  (every count in years { is_right_count(count, paired, old_days) })
    and (every at in 1..years.size { years[at - 1].year < years[at].year })
    and every year: Year {
      (any count in years { count.year == year }) or has_no_days(year, paired, old_days)
    }
}

spec fn is_right_count(count: YearCount, paired: Paired, old_days: Map<Year, Int>) -> Bool {
  count.old_days == (old_days.get(count.year) else 0) and match paired {
    :complete(past) =>
      count.new_days is some(days) and days == days_present_in_year(past.trips, count.year)
    :incomplete(_) => count.new_days is none
  }
}

spec fn has_no_days(year: Year, paired: Paired, old_days: Map<Year, Int>) -> Bool {
  not old_days.has(year)
    and if paired is :complete(past) { days_present_in_year(past.trips, year) == 0 }
}

// Lists each year in which either counter finds a day.
fn count_years(paired: Paired, old_days: Map<Year, Int>) -> List<YearCount> {
  claim has_right_years(result, paired, old_days)

  var years = Set.of(old_days.keys())
  if paired is :complete(past) {
    years.add_all(past.years())
    prove every year: Year {
      years.has(year) or days_present_in_year(past.trips, year) == 0
    } by {
      if not years.has(year) { history.untouched_year_has_no_days(past.trips, year) }
    }
  }

  listed = years.keys().sorted()
  counts = listed.map(year => YearCount {
    year,
    old_days: old_days.get(year) else 0,
    new_days: if paired is :complete(past) { past.days_in_year(year) } else { none },
  })

  prove every at, year in listed { counts[at].year == year }
  prove every year: Year {
    if years.has(year) { listed.has(year) }
  }

  prove every year: Year {
    if listed.has(year) {
      any count in counts { count.year == year }
    }
  }

  prove every year: Year { years.has(year) or has_no_days(year, paired, old_days) }
  counts
}

pub fn YearCount.is_miscounted(self) -> Bool { @new_days is some(days) and days != @old_days }

pub fn Review.old_verdict(self) -> Verdict {
  if @old_approves { :approved } else { :refused }
}

// The old counter has no "undecided", so it's wrong whenever records are missing. Its verdict isn't
// compared if staff asked about a stay that isn't the visitor's next.
pub fn Review.has_wrong_verdict(self) -> Bool {
  @answer is not :later_trip(_) and @old_verdict() != @answer.verdict()
}

pub fn Review.is_misjudged(self) -> Bool {
  @has_wrong_verdict() or @years.any(count => count.is_miscounted())
}
