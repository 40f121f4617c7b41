// Judges the rows of the plans. A visitor's rows are taken together, so that their records go
// through the old module once, and only one visitor's days are in memory at a time.
import ./calendar { Day }
import ./history { Trip }
import ./limit { Limit }
import ./plans { Plan }
import ./review { Review }
import ./roster { Visitor }

// The old module's pairs aren't this visitor's records.
pub data WrongPairing { name: Text }

pub spec fn trips_of(rows: [Plan], visitor: Int) -> [Trip] {
  rows.filter_map(row => if row.visitor == visitor { row.trip } else { none })
}

// Returns a review for each row, in their order.
pub fn judge(
  rows: [Plan],
  visitors: [Visitor],
  limits: [Limit],
  today: Day? = none,
) -> List<Review> {
  proved require every row in rows { row.visitor < visitors.size }

  // No row below it, and no other visitor's, has any bearing on a row's answer.
  claim if succeeds {
    result.size == rows.size and every at, row in rows {
      above = trips_of(rows[..at], row.visitor)
      review.is_judged(result[at], visitors[row.visitor].crossings, today, limits, above, row.trip)
    }
  }

  // A row's place is its position among its own visitor's trips.
  var trips = List.filled(visitors.size, List<Trip>()), places = List<Size>()
  for at, row in rows {
    invariant trips.size == visitors.size and places.size == at
    invariant every visitor, own in trips { own == trips_of(rows[..at], visitor) }
    invariant every done, place in places {
      place == trips_of(rows[..done], rows[done].visitor).size
    }

    places.push(trips[row.visitor].size)
    trips[row.visitor].push(row.trip)
  }

  var reviews = List<List<Review>>()
  for at, visitor in visitors {
    invariant reviews.size == at and every done, own in reviews {
      review.are_judged(own, visitors[done].crossings, today, limits, trips[done])
    }

    reviews.push(judge_visitor(visitor, limits, trips[at], today))
  }

  List.filled_by(rows.size, at => {
    proof row_is_at_its_place(rows, at)
    reviews[rows[at].visitor][places[at]]
  })
}

proof fn row_is_at_its_place(rows: [Plan], at: Int) {
  require 0 <= at < rows.size

  spec own = trips_of(rows, rows[at].visitor)
  spec above = trips_of(rows[..at], rows[at].visitor)
  claim above.size < own.size and own[..above.size] == above and own[above.size] == rows[at].trip
}

fn judge_visitor(visitor: Visitor, limits: [Limit], trips: [Trip], today: Day?) -> List<Review> {
  claim if succeeds {
    review.are_judged(result, visitor.crossings, today, limits, trips)
  }

  if trips.is_empty() { return [] }
  review.of_trips(visitor.crossings, limits, trips, today) catch _ {
    fail WrongPairing { name: visitor.name }
  }
}
