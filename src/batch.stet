// Judges the rows of the plans. A visitor's rows are taken together, so that their records go
// through the old module once, and only one visitor's days are in memory at a time.
import ./answer { Question }
import ./history { Trip }
import ./limit { Limit }
import ./plans { Plan }
import ./review { Review }
import ./roster { Visitor }

// The old module's pairs aren't this visitor's records.
pub data WrongPairing { name: Text }

pub spec fn trips_of(rows: [Plan], visitor: Int) -> [Trip] {
  rows.filter_map(row => if row.visitor == visitor { row.trip } else { none })
}

// Returns a review for each row, in their order.
pub fn judge(rows: [Plan], visitors: [Visitor], limits: [Limit]) -> List<Review> {
  require every row in rows { row.visitor < visitors.size }

  // No row below it, and no other visitor's, has any bearing on a row's answer.
  claim if succeeds {
    result.size == rows.size and every at, row in rows {
      review.is_judged(
        result[at],
        visitors[row.visitor].crossings,
        Question { limits, planned: row.trip },
        trips_of(rows[..at], row.visitor),
      )
    }
  }

  // A row's place is its position among its own visitor's trips.
  var trips = List.filled(visitors.size, List<Trip>()), places = List<Size>()
  for row in rows {
    places.push(trips[row.visitor].size)
    trips[row.visitor].push(row.trip)
  }

  var reviews = List<List<Review>>()
  for at, visitor in visitors { reviews.push(judge_visitor(visitor, limits, trips[at])) }

  List.filled_by(rows.size, at => reviews[rows[at].visitor][places[at]])
}

fn judge_visitor(visitor: Visitor, limits: [Limit], trips: [Trip]) -> List<Review> {
  if trips.is_empty() { return [] }
  review.of_trips(visitor.crossings, limits, trips) catch _ {
    fail WrongPairing { name: visitor.name }
  }
}
