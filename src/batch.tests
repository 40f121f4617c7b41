import ./old_counter { OldCounter }
import ./samples { enters, leaves, trip }

fn visitors() -> List<Visitor> {
  [
    Visitor { name: "Ana", crossings: [enters("2027-01-01"), leaves("2027-01-04")] },
    Visitor { name: "Bo" },
    Visitor { name: "Chidi", crossings: [enters("2027-01-01")] },
  ]
}

test "each row gets its own visitor's answer, and their records are paired once" {
  (march, may) = (trip("2027-03-01", "2027-03-05"), trip("2027-05-01", "2027-05-05"))
  rows = [
    Plan { visitor: 1, trip: may },
    Plan { visitor: 0, trip: may },
    Plan { visitor: 0, trip: march },
    Plan { visitor: 1, trip: march },
  ]
  expect judge(rows, visitors(), [:yearly(10)]).map(found => found.answer.verdict())
    == [:approved, :approved, :refused, :approved]
  expect OldCounter.pair.calls.size == 2
}

test "a wrong pairing names its visitor" {
  OldCounter.pair.answer_next([])
  rows = [Plan { visitor: 2, trip: trip("2027-03-01", "2027-03-05") }]
  expect judge(rows, visitors(), [:yearly(10)]) fails WrongPairing { name: "Chidi" }
}
