// Reviews one visitor's planned trips in turn, each beside those that were approved before it.
part of review

// The trips that the spec approves, when these are judged in order.
pub spec fn approved_among(situation: Situation, limits: [Limit], trips: [Trip]) -> [Trip] {
  claim every one in result { trips.has(one) }

  planned = trips.last() else return []
  above = approved_among(situation, limits, trips[..trips.size - 1])
  is_approved = under_way.right_verdict(situation, limits, above, planned) is :approved
  if is_approved { above + [planned] } else { above }
}

// If a visitor takes all their approved trips, every limit is satisfied on each day of each of
// them.
pub proof fn approved_trips_can_all_be_taken(situation: Situation, limits: [Limit], trips: [Trip]) {
  claim under_way.can_all_be_taken(situation, limits, approved_among(situation, limits, trips))
  decreases trips.size

  planned = trips.last() else return
  approved_trips_can_all_be_taken(situation, limits, trips[..trips.size - 1])
  above = approved_among(situation, limits, trips[..trips.size - 1])
  if under_way.records_for(situation, above, planned) is :complete(past)
      and under_way.right_verdict(situation, limits, above, planned) is :approved {
    clash.approval_keeps_promises(limits, past.trips + above, above, planned)
  }
}

// The answer is settled by the visitor's own records, today's date and the trips that they listed
// above it.
pub spec fn is_judged(
  found: Review,
  crossings: [Crossing],
  today: Day?,
  limits: [Limit],
  above: [Trip],
  planned: Trip,
) -> Bool {
  opaque

  approved = approved_among(found.situation, limits, above)
  question = Question { limits, planned }
  under_way.is_situation_of(pairing.in_order(crossings), today, found.situation)
    and found.answer.verdict()
      == under_way.right_verdict(found.situation, limits, approved, planned)
    and under_way.has_right_details(found.answer, found.situation, question, approved)
    and under_way.has_right_days_left(
      found.days_left, found.answer, found.situation, approved, planned,
    )
    and found.lists_last_entry == has_last_entry_as_gap(found.answer, pairing.in_order(crossings))
}

pub spec fn are_judged(
  reviews: [Review],
  crossings: [Crossing],
  today: Day?,
  limits: [Limit],
  trips: [Trip],
) -> Bool {
  reviews.size == trips.size and every at, found in reviews {
    is_judged(found, crossings, today, limits, trips[..at], trips[at])
  }
}

// The years' counts are right, and the row is marked as misjudged exactly when the counters differ.
spec fn is_compared(
  found: Review,
  old_days: Map<Year, Int>,
  limits: [Limit],
  above: [Trip],
  planned: Trip,
) -> Bool {
  opaque

  approved = approved_among(found.situation, limits, above)
  paired = under_way.records_for(found.situation, approved, planned)
  differ = if under_way.is_too_early(found.situation, approved, planned) {
    paired is :complete(past) and is_miscount(past.trips, old_days)
  } else {
    counters_differ(paired, Question { limits, planned }, approved, old_days, found.old_approves)
  }

  has_right_years(found.years, paired, old_days) and found.is_misjudged() == differ
}

pub fn of_trips(
  crossings: [Crossing],
  limits: [Limit],
  trips: [Trip],
  today: Day? = none,
) -> List<Review> {
  claim if succeeds { are_judged(result, crossings, today, limits, trips) }

  // It fails only if the old module's pairs are wrong, and then it always does.
  claim last OldCounter.pair returned pairs
    and succeeds == pairing.is_faithful(pairs, pairing.in_order(crossings))

  // The old counter is asked about this visitor's records, each trip and the lowest yearly limit.
  claim before OldCounter.pair(given) { given == crossings }
  claim before OldCounter.days_by_year(given) {
    last OldCounter.pair returned pairs and given == pairs
  }

  claim before OldCounter.approves_each(given, stays, yearly_limit) {
    (last OldCounter.pair returned pairs and given == pairs)
      and is_lowest_yearly(yearly_limit, limits)
      and stays.size == trips.size
      and every at, asked in stays {
        time.epoch_day(asked.entry) == trips[at].entry
          and time.epoch_day(asked.exit) == trips[at].exit
      }
  }

  claim if succeeds {
    last OldCounter.approves_each returned approvals
      and every at, found in result { approvals.get(at) == found.old_approves }
  }

  claim if succeeds {
    last OldCounter.days_by_year returned old_days
      and every at, found in result { is_compared(found, old_days, limits, trips[..at], trips[at]) }
  }

  pairs = OldCounter.pair(crossings)
  situation = Situation(crossings, pairs, today)
  old_days = OldCounter.days_by_year(pairs)
  years = count_years(situation.finished(), old_days)
  stays =
    trips.map(trip => Stay { entry: calendar.date(trip.entry), exit: calendar.date(trip.exit) })
  old_verdicts = OldCounter.approves_each(pairs, stays, lowest_yearly(limits))

  var reviews = List<Review>(), approved = List<Trip>()
  for at, planned in trips {
    invariant approved == approved_among(situation, limits, trips[..at]) and reviews.size == at
    invariant every done, found in reviews {
      is_judged(found, crossings, today, limits, trips[..done], trips[done])
    }

    invariant every done, found in reviews {
      old_verdicts.get(done) == found.old_approves
        and is_compared(found, old_days, limits, trips[..done], trips[done])
    }

    proof approved_trips_can_all_be_taken(situation, limits, trips[..at])
    prove trips[..at + 1][..at] == trips[..at]
    question = Question { limits: copy limits, planned }
    found = situation.judge(question, approved)
    proof last_entry_is_listed_if_it_is_a_gap(
      found,
      pairing.in_order(crossings),
      today,
      situation,
      question,
      approved,
    )
    is_approved = found.verdict() is :approved
    lists_last_entry = situation.is_last_entry_a_gap(approved, planned)
    reviews.push(Review {
      situation: proof_only(situation),
      days_left: situation.days_left(found, approved, planned),
      lists_last_entry,
      answer: found,
      old_approves: old_verdicts.get(at) else panic("Python gives a verdict for each stay"),
      years: if lists_last_entry { without_new_counts(years) } else { years },
    })

    if is_approved { approved.push(planned) }
  }

  reviews
}

// The new counter gives no counts while a record is missing.
fn without_new_counts(years: [YearCount]) -> List<YearCount> {
  years.map(count => YearCount { ..count, new_days: none })
}
