// Reviews one visitor's planned trips in turn, each beside those that were approved before it.
part of review

// The trips that the spec approves, when these are judged in order.
pub spec fn approved_among(paired: Paired, limits: [Limit], trips: [Trip]) -> [Trip] {
  planned = trips.last() else return []
  above = approved_among(paired, limits, trips[..trips.size - 1])
  is_approved = answer.right_verdict(paired, limits, above, planned) is :approved
  if is_approved { above + [planned] } else { above }
}

// If a visitor takes all their approved trips, every limit is satisfied on each day of each of
// them.
pub proof fn approved_trips_can_all_be_taken(paired: Paired, limits: [Limit], trips: [Trip]) {
  claim answer.can_all_be_taken(paired, limits, approved_among(paired, limits, trips))
  decreases trips.size

  planned = trips.last() else return
  approved_trips_can_all_be_taken(paired, limits, trips[..trips.size - 1])
  above = approved_among(paired, limits, trips[..trips.size - 1])
  if paired is :complete(past)
      and answer.right_verdict(paired, limits, above, planned) is :approved {
    clash.approval_keeps_promises(limits, past.trips + above, above, planned)
    prove past.trips + above + [planned] == past.trips + (above + [planned])
  }
}

// The answer is settled by the visitor's own records and the trips that they listed above it.
pub spec fn is_judged(
  found: Review,
  crossings: [Crossing],
  limits: [Limit],
  above: [Trip],
  planned: Trip,
) -> Bool {
  opaque

  approved = approved_among(found.paired, limits, above)
  pairing.is_pairing_of(pairing.in_order(crossings), found.paired)
    and found.answer.verdict() == answer.right_verdict(found.paired, limits, approved, planned)
    and answer.has_right_details(found.answer, found.paired, Question { limits, planned }, approved)
}

pub spec fn are_judged(
  reviews: [Review],
  crossings: [Crossing],
  limits: [Limit],
  trips: [Trip],
) -> Bool {
  reviews.size == trips.size
    and every at, found in reviews { is_judged(found, crossings, limits, trips[..at], trips[at]) }
}

// The years' counts are right, and the row is marked as misjudged exactly when the counters differ.
spec fn is_compared(
  found: Review,
  old_days: Map<Year, Int>,
  limits: [Limit],
  above: [Trip],
  planned: Trip,
) -> Bool {
  opaque

  approved = approved_among(found.paired, limits, above)
  question = Question { limits, planned }
  has_right_years(found.years, found.paired, old_days)
    and found.is_misjudged()
      == counters_differ(found.paired, question, approved, old_days, found.old_approves)
}

pub fn of_trips(crossings: [Crossing], limits: [Limit], trips: [Trip]) -> List<Review> {
  claim if succeeds { are_judged(result, crossings, limits, trips) }

  // It fails only if the old module's pairs are wrong, and then it always does.
  claim last OldCounter.pair returned pairs
    and succeeds == pairing.is_faithful(pairs, pairing.in_order(crossings))

  // The old counter is asked about this visitor's records, each trip and the lowest yearly limit.
  claim before OldCounter.pair(given) { given == crossings }
  claim before OldCounter.days_by_year(given) {
    last OldCounter.pair returned pairs and given == pairs
  }

  claim before OldCounter.approves_each(given, stays, yearly_limit) {
    (last OldCounter.pair returned pairs and given == pairs)
      and is_lowest_yearly(yearly_limit, limits)
      and stays.size == trips.size
      and every at, asked in stays {
        (asked.entry is some(entry) and time.epoch_day(entry) == trips[at].entry)
          and (asked.exit is some(exit) and time.epoch_day(exit) == trips[at].exit)
      }
  }

  claim if succeeds {
    last OldCounter.approves_each returned approvals
      and every at, found in result { approvals.get(at) == found.old_approves }
  }

  claim if succeeds {
    last OldCounter.days_by_year returned old_days
      and every at, found in result { is_compared(found, old_days, limits, trips[..at], trips[at]) }
  }

  pairs = OldCounter.pair(crossings)
  paired = pairing.check(crossings, pairs)
  old_days = OldCounter.days_by_year(pairs)
  years = count_years(paired, old_days)
  stays =
    trips.map(trip => Pair { entry: calendar.date(trip.entry), exit: calendar.date(trip.exit) })
  old_verdicts = OldCounter.approves_each(pairs, stays, lowest_yearly(limits))

  var reviews = List<Review>(), approved = List<Trip>()
  for at, planned in trips {
    invariant approved == approved_among(paired, limits, trips[..at]) and reviews.size == at
    invariant every done, found in reviews {
      is_judged(found, crossings, limits, trips[..done], trips[done])
    }

    invariant every done, found in reviews {
      old_verdicts.get(done) == found.old_approves
        and is_compared(found, old_days, limits, trips[..done], trips[done])
    }

    proof approved_trips_can_all_be_taken(paired, limits, trips[..at])
    prove trips[..at + 1][..at] == trips[..at]
    found = answer.for_visitor(paired, Question { limits: copy limits, planned }, approved)
    if found.verdict() is :approved { approved.push(planned) }
    reviews.push(Review {
      paired: proof_only(paired),
      answer: found,
      old_approves: old_verdicts.get(at) else panic("Python gives a verdict for each stay"),
      years,
    })
  }

  reviews
}
