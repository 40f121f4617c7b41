import ./model
import ./samples { date, day, rolling, trip }

fn ask(take trips: List<Trip>, take limits: List<Limit>, planned: Trip) -> Answer {
  for_visitor(:complete(History(trips)), Question { limits, planned })
}

test "a decision names each limit that ends the stay" {
  limits: List<Limit> = [:per_visit(5), :yearly(15), rolling(90, 180)]
  expect ask([trip("2027-01-01", "2027-01-10")], limits, trip("2027-02-01", "2027-02-06"))
    == :decided(Decision {
      is_approved: false,
      last_permitted_day: day("2027-02-05"),
      ended_by: [:per_visit(5), :yearly(15)],
      earliest_entry: none,
      counts_on_entry: [(:per_visit(5), 1), (:yearly(15), 11), (rolling(90, 180), 11)],
    })
}

test "a trip with no exit leaves the answer undecided, however old it is" {
  gaps: List<Gap> = [:no_exit(date("1990-01-01"))]
  question = Question { limits: [:per_visit(90)], planned: trip("2027-02-01", "2027-02-01") }
  expect for_visitor(:incomplete(gaps), question) == :missing_records(gaps)
}

test "the planned stay may begin on the day of the last exit, but no sooner" {
  past = trip("2027-01-01", "2027-01-10")
  expect ask([past], [:yearly(90)], trip("2027-01-10", "2027-01-20")).verdict() == :approved
  expect ask([past], [:yearly(90)], trip("2027-01-09", "2027-01-20")) == :later_trip(past.exit)
}

test "a decision counts the approved trips' days, and names the trips that end the stay" {
  past = History([trip("2027-01-01", "2027-01-05")])
  approved = [trip("2027-03-10", "2027-03-19"), trip("2027-02-01", "2027-02-03")]
  limits: List<Limit> = [:per_visit(10), :yearly(90)]
  question = Question { limits, planned: trip("2027-03-01", "2027-03-12") }
  expect for_visitor(:complete(past), question, approved) == :decided(Decision {
    is_approved: false,
    last_permitted_day: day("2027-03-10"),
    ended_by: [:per_visit(10)],
    would_spoil: [approved[0]],
    earliest_entry: none,
    counts_on_entry: [(:per_visit(10), 1), (:yearly(90), 9)],
    overlaps_another: true,
  })
}

type Few = Int where 0 <= it <= 9

// The trips begin just before a new year, and the planned stay follows the last of them.
test "the answer matches a slow model" (
  gaps_and_nights: [(Few, Few); 3],
  wait: Few,
  nights: Few,
  per_visit: Few?,
  yearly: Few,
  windows: [(Few, Few); 2],
) {
  var trips = List<Trip>(), today: Int = day("2027-12-12")
  for (gap, past_nights) in gaps_and_nights {
    trips.push(Trip { entry: today + gap, exit: today + gap + past_nights })
    today += gap + past_nights
  }

  var limits: List<Limit> = [:yearly(2 * yearly)]
  if per_visit is some(days) { limits.push(:per_visit(days + 1)) }
  for (days, spare) in windows { limits.push(rolling(days + 3, days + 4 + 2 * spare)) }

  entry = today + wait
  answer = ask(trips, limits, Trip { entry, exit: entry + nights })
  :decided(decision) = answer else panic("the records are complete")

  var permitted = 0
  while model.permits(trips, limits, entry, permitted + 1) { permitted += 1 }
  expect decision.last_permitted_day == if permitted == 0 { none } else { entry + permitted - 1 }
  expect decision.is_approved == (nights < permitted)

  // Once a new year has come with no past days on either side of it, waiting gains nothing.
  var earliest: Int? = none
  for later in entry..=day("2030-01-01") {
    if model.permits(trips, limits, later, nights + 1) {
      earliest = later
      break
    }
  }

  expect decision.earliest_entry == earliest
}
