import ./old_counter { OldCounter }
import ./samples { date, day, enters, leaves, rolling, trip }

fn on_new_year(crossings: [Crossing]) -> Situation {
  Situation(crossings, OldCounter.pair(crossings), day("2027-01-01"))
}

fn earlier_records(crossings: [Crossing]) -> Paired? {
  on_new_year(crossings).last_entry?.as_of?.earlier
}

test "the last entry goes by date, and the other records pair up without it" {
  crossings = [enters("2026-12-20"), leaves("2026-10-30"), enters("2026-10-01")]
  expect on_new_year(crossings).last_entry?.day == day("2026-12-20")
  expect earlier_records(crossings) is some(:complete(past))
    and past.trips == [trip("2026-10-01", "2026-10-30")]
}

test "without today's date, the last entry is known but starts no trip" {
  crossings = [enters("2026-12-20"), leaves("2026-10-30"), enters("2026-10-01")]
  situation = Situation(crossings, OldCounter.pair(crossings), none)
  expect situation.last_entry is some(last) and last.day == day("2026-12-20") and last.as_of is none
  expect situation.is_last_entry_a_gap([], trip("2026-12-20", "2027-01-05"))
}

test "the records of one day are taken in their order" {
  (first, out, back) = (enters("2026-12-01"), leaves("2026-12-20"), enters("2026-12-20"))
  expect on_new_year([first, out, back]).last_entry?.day == day("2026-12-20")
  expect on_new_year([first, back, out]).last_entry is none
  expect on_new_year([]).last_entry is none
}

test "an earlier entry with no exit is still a gap, even on the same day" {
  earlier = each("2026-03-01", "2026-12-20")
  expect earlier_records([enters(earlier), enters("2026-12-20")]) is some(:incomplete(gaps))
    and gaps == [:no_exit(date(earlier))]
}

// The visitor spent 5 days here in October, and came back on 20 December.
fn ask(planned: Trip, approved: [Trip] = [], allowed: DayCount = 30) -> (Answer, DaysLeft?) {
  situation = on_new_year([enters("2026-10-01"), leaves("2026-10-05"), enters("2026-12-20")])
  found = situation.judge(Question { limits: [rolling(allowed, 180)], planned }, approved)
  (found, situation.days_left(found, approved, planned))
}

test "a row isn't under way unless it begins with the last entry and takes in today" {
  planned = each(
    trip("2026-12-19", "2027-01-05"),
    trip("2026-12-21", "2027-01-05"),
    trip("2026-12-20", "2026-12-31"),
  )
  expect ask(planned) == (:missing_records([:no_exit(date("2026-12-20"))]), none)
}

test "an entry that's dated after today starts no trip" {
  question = Question { limits: [:yearly(90)], planned: trip("2027-01-02", "2027-01-05") }
  expect on_new_year([enters("2027-01-02")]).judge(question, []).verdict() == :undecided
}

test "the days left run from tomorrow to the last permitted day" {
  (allowed, verdict, left) = each(
    (19, Verdict.approved, DaysLeft.days(1)),
    (18, :approved, :days(0)),
    (17, :refused, :overstayed),
    (5, :refused, :overstayed),
  )
  (found, found_left) = ask(trip("2026-12-20", "2027-01-01"), allowed: allowed)
  expect found.verdict() == verdict and found_left == left
}

test "the rows below an approved trip that's under way are ordinary ones" {
  (planned, verdict) = each(
    (trip("2027-02-01", "2027-02-08"), Verdict.approved),
    (trip("2027-02-01", "2027-02-09"), Verdict.refused),
    (trip("2026-12-20", "2027-01-05"), Verdict.refused),
  )
  (found, left) = ask(planned, [trip("2026-12-20", "2027-01-05")])
  expect found.verdict() == verdict and left is none
}

test "a row can't begin before the trip that's under way" {
  planned = trip(each("2026-10-02", "2026-12-19"), "2026-12-19")
  expect ask(planned, [trip("2026-12-20", "2027-01-05")]) == (:later_trip(day("2026-12-20")), none)
}
