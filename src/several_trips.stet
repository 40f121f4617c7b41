// Reviews one visitor's planned trips in turn, each beside those that were approved before it.
part of review

// The trips that the spec approves, when these are judged in order.
pub spec fn approved_among(paired: Paired, limits: [Limit], trips: [Trip]) -> [Trip] {
  planned = trips.last() else return []
  above = approved_among(paired, limits, trips[..trips.size - 1])
  is_approved = answer.right_verdict(paired, limits, above, planned) is :approved
  if is_approved { above + [planned] } else { above }
}

// If a visitor takes all their approved trips, every limit is satisfied on each day of each of
// them.
pub proof fn approved_trips_can_all_be_taken(paired: Paired, limits: [Limit], trips: [Trip]) {
  claim answer.can_all_be_taken(paired, limits, approved_among(paired, limits, trips))
  decreases trips.size

  planned = trips.last() else return
  approved_trips_can_all_be_taken(paired, limits, trips[..trips.size - 1])
  above = approved_among(paired, limits, trips[..trips.size - 1])
  if paired is :complete(past)
      and answer.right_verdict(paired, limits, above, planned) is :approved {
    clash.approval_keeps_promises(limits, past.trips + above, above, planned)
    prove past.trips + above + [planned] == past.trips + (above + [planned])
  }
}

// The answer is settled by the visitor's own records and the trips that they listed above it.
pub spec fn is_judged(
  found: Review,
  crossings: [Crossing],
  limits: [Limit],
  above: [Trip],
  planned: Trip,
) -> Bool {
  opaque

  approved = approved_among(found.paired, limits, above)
  pairing.is_pairing_of(pairing.in_order(crossings), found.paired)
    and found.answer.verdict() == answer.right_verdict(found.paired, limits, approved, planned)
    and answer.has_right_details(found.answer, found.paired, Question { limits, planned }, approved)
}

pub spec fn are_judged(
  reviews: [Review],
  crossings: [Crossing],
  limits: [Limit],
  trips: [Trip],
) -> Bool {
  reviews.size == trips.size
    and every at, found in reviews { is_judged(found, crossings, limits, trips[..at], trips[at]) }
}

pub fn of_trips(crossings: [Crossing], limits: [Limit], trips: [Trip]) -> List<Review> {
  claim if succeeds { are_judged(result, crossings, limits, trips) }

  pairs = OldCounter.pair(crossings)
  paired = pairing.check(crossings, pairs)
  years = count_years(paired, OldCounter.days_by_year(pairs))
  stays =
    trips.map(trip => Pair { entry: calendar.date(trip.entry), exit: calendar.date(trip.exit) })
  old_verdicts = OldCounter.approves_each(pairs, stays, lowest_yearly(limits))

  var reviews = List<Review>(), approved = List<Trip>()
  for at, planned in trips {
    invariant approved == approved_among(paired, limits, trips[..at]) and reviews.size == at
    invariant every done, found in reviews {
      is_judged(found, crossings, limits, trips[..done], trips[done])
    }

    proof approved_trips_can_all_be_taken(paired, limits, trips[..at])
    prove trips[..at + 1][..at] == trips[..at]
    found = answer.for_visitor(paired, Question { limits: copy limits, planned }, approved)
    if found.verdict() is :approved { approved.push(planned) }
    reviews.push(Review {
      paired: proof_only(paired),
      answer: found,
      old_approves: old_verdicts.get(at) else panic("Python gives a verdict for each stay"),
      years,
    })
  }

  reviews
}
