// Reviews one visitor's planned trips in turn, each beside those that were approved before it.
part of review

// The trips that the spec approves, when these are judged in order.
pub spec fn approved_among(paired: Paired, limits: [Limit], trips: [Trip]) -> [Trip] {
  planned = trips.last() else return []
  above = approved_among(paired, limits, trips[..trips.size - 1])
  is_approved = answer.right_verdict(paired, limits, above, planned) is :approved
  if is_approved { above + [planned] } else { above }
}

// The answer is settled by the visitor's own records and the trips that they listed above it.
pub spec fn is_judged(
  found: Review,
  crossings: [Crossing],
  question: Question,
  above: [Trip],
) -> Bool {
  approved = approved_among(found.paired, question.limits, above)
  pairing.is_pairing_of(pairing.in_order(crossings), found.paired)
    and found.answer.verdict()
      == answer.right_verdict(found.paired, question.limits, approved, question.planned)
    and answer.has_right_details(found.answer, found.paired, question, approved)
}

pub fn of_trips(crossings: [Crossing], limits: [Limit], trips: [Trip]) -> List<Review> {
  claim if succeeds {
    result.size == trips.size and every at, found in result {
      is_judged(found, crossings, Question { limits, planned: trips[at] }, trips[..at])
    }
  }

  pairs = OldCounter.pair(crossings)
  paired = pairing.check(crossings, pairs)
  years = count_years(paired, OldCounter.days_by_year(pairs))
  stays =
    trips.map(trip => Pair { entry: calendar.date(trip.entry), exit: calendar.date(trip.exit) })
  old_verdicts = OldCounter.approves_each(pairs, stays, lowest_yearly(limits))

  var reviews = List<Review>(), approved = List<Trip>()
  for at, planned in trips {
    found = answer.for_visitor(paired, Question { limits: copy limits, planned }, approved)
    if found.verdict() is :approved { approved.push(planned) }
    reviews.push(Review {
      paired: proof_only(paired),
      answer: found,
      old_approves: old_verdicts[at],
      years,
    })
  }

  reviews
}
