import ./old_counter { OldCounter }
import ./samples { date, day, enters, leaves, trip }

fn on_new_year(crossings: [Crossing]) -> Situation {
  Situation(crossings, OldCounter.pair(crossings), day("2027-01-01"))
}

test "the open entry is the last record by date, and the others pair up without it" {
  crossings = [enters("2026-12-20"), leaves("2026-10-30"), enters("2026-10-01")]
  open = on_new_year(crossings).open else panic("the last record is an entry")
  expect open.day == day("2026-12-20")
  expect open.earlier is :complete(past) and past.trips == [trip("2026-10-01", "2026-10-30")]
  expect Situation(crossings, OldCounter.pair(crossings), none).open is none
}

test "the records of one day are taken in their order" {
  (first, out, back) = (enters("2026-12-01"), leaves("2026-12-20"), enters("2026-12-20"))
  expect on_new_year([first, out, back]).open?.day == day("2026-12-20")
  expect on_new_year([first, back, out]).open is none
  expect on_new_year([]).open is none
}

test "an earlier entry with no exit is still a gap, even on the same day" {
  earlier = each("2026-03-01", "2026-12-20")
  open = on_new_year([enters(earlier), enters("2026-12-20")]).open else panic("there is one")
  expect open.earlier is :incomplete(gaps) and gaps == [:no_exit(date(earlier))]
}
