import server/scenarios { CommandResult }
import ./main { cy, cys_trip, expect_run_with_plans }
import ./model { advice }
import ./old_counter { OldCounter }
import ./samples { date, day, enters, leaves, rolling, trip }

fn on_new_year(crossings: [Crossing]) -> Situation {
  Situation(crossings, OldCounter.pair(crossings), day("2027-01-01"))
}

fn earlier_records(crossings: [Crossing]) -> Paired? {
  on_new_year(crossings).last_entry?.as_of?.earlier
}

test "the last entry goes by date, and the other records pair up without it" {
  crossings = [enters("2026-12-20"), leaves("2026-10-30"), enters("2026-10-01")]
  expect on_new_year(crossings).last_entry?.day == day("2026-12-20")
  expect earlier_records(crossings) is some(:complete(past))
    and past.trips == [trip("2026-10-01", "2026-10-30")]
}

test "without today's date, the last entry is known but starts no trip" {
  crossings = [enters("2026-12-20"), leaves("2026-10-30"), enters("2026-10-01")]
  situation = Situation(crossings, OldCounter.pair(crossings), none)
  expect situation.last_entry is some(last) and last.day == day("2026-12-20") and last.as_of is none
  expect situation.is_last_entry_a_gap([], trip("2026-12-20", "2027-01-05"))
}

test "the records of one day are taken in their order" {
  (first, out, back) = (enters("2026-12-01"), leaves("2026-12-20"), enters("2026-12-20"))
  expect on_new_year([first, out, back]).last_entry?.day == day("2026-12-20")
  expect on_new_year([first, back, out]).last_entry is none
  expect on_new_year([]).last_entry is none
}

test "an earlier entry with no exit is still a gap, even on the same day" {
  earlier = each("2026-03-01", "2026-12-20")
  expect earlier_records([enters(earlier), enters("2026-12-20")]) is some(:incomplete(gaps))
    and gaps == [:no_exit(date(earlier))]
}

// The visitor spent 5 days here in October, and came back on 20 December.
fn ask(planned: Trip, approved: [Trip] = [], allowed: DayCount = 30) -> (Answer, DaysLeft?) {
  situation = on_new_year([enters("2026-10-01"), leaves("2026-10-05"), enters("2026-12-20")])
  found = situation.judge(Question { limits: [rolling(allowed, 180)], planned }, approved)
  (found, situation.days_left(found, approved, planned))
}

test "a row isn't under way unless it begins with the last entry and takes in today" {
  planned = each(
    trip("2026-12-19", "2027-01-05"),
    trip("2026-12-21", "2027-01-05"),
    trip("2026-12-20", "2026-12-31"),
  )
  expect ask(planned) == (:missing_records([:no_exit(date("2026-12-20"))]), none)
}

test "an entry that's dated after today starts no trip" {
  question = Question { limits: [:yearly(90)], planned: trip("2027-01-02", "2027-01-05") }
  expect on_new_year([enters("2027-01-02")]).judge(question, []).verdict() == :undecided
}

test "the days left run from tomorrow to the last permitted day" {
  (allowed, verdict, left) = each(
    (19, Verdict.approved, DaysLeft.days(1)),
    (18, :approved, :days(0)),
    (17, :refused, :overstayed),
    (5, :refused, :overstayed),
  )
  (found, found_left) = ask(trip("2026-12-20", "2027-01-01"), allowed: allowed)
  expect found.verdict() == verdict and found_left == left
}

test "the rows below an approved trip that's under way are ordinary ones" {
  (planned, verdict) = each(
    (trip("2027-02-01", "2027-02-08"), Verdict.approved),
    (trip("2027-02-01", "2027-02-09"), Verdict.refused),
    (trip("2026-12-20", "2027-01-05"), Verdict.refused),
  )
  (found, left) = ask(planned, [trip("2026-12-20", "2027-01-05")])
  expect found.verdict() == verdict and left is none
}

test "a row can't begin before the trip that's under way" {
  planned = trip(each("2026-10-02", "2026-12-19"), "2026-12-19")
  expect ask(planned, [trip("2026-12-20", "2027-01-05")]) == (:later_trip(day("2026-12-20")), none)
}

test "a trip that's under way has days left in place of an earliest entry" with scenarios {
  stdout = """
    Limits: 90 days in any 180

    Cy Okafor, 2026-12-20 to 2027-01-28 (40 days): approved
      Last permitted day  2027-02-17 (60 days)
      Limited by          90 days in any 180
      Days left           41
      Count on entry day  31 of 90 days in any 180
      Days in 2026        old 30, new 30
      Old counter         approved

    The old counter misjudges 0 of 1 trip.

    """
  options = "--plans plans.csv --today 2027-01-07 --rolling 90/180"
  expect_run_with_plans(cy, cys_trip, options, CommandResult { stdout })
}

test "coming trips are judged with the days of the trip that's under way" with scenarios {
  recorded = """
    visitor,date,direction
    Cy Okafor,2026-10-01,entry
    Cy Okafor,2026-10-30,exit
    Cy Okafor,2026-12-20,entry
    Emi Sato,,
    """
  planned = """
    visitor,entry,exit
    Cy Okafor,2026-12-20,2027-01-28
    Emi Sato,2027-02-01,2027-02-10
    Cy Okafor,2027-02-10,2027-03-11
    Cy Okafor,2027-02-10,2027-02-19
    Cy Okafor,2026-12-20,2027-01-31
    """
  stdout = """
    Limits: 90 days in any 180

    Cy Okafor, 2026-12-20 to 2027-01-28 (40 days): approved
      Last permitted day  2027-02-17 (60 days)
      Limited by          90 days in any 180
      Days left           41
      Count on entry day  31 of 90 days in any 180
      Days in 2026        old 30, new 30
      Old counter         approved

    Emi Sato, 2027-02-01 to 2027-02-10 (10 days): approved
      Last permitted day  2027-05-01 (90 days)
      Limited by          90 days in any 180
      Earliest entry      2027-02-01
      Count on entry day  1 of 90 days in any 180
      Old counter         approved

    Cy Okafor, 2027-02-10 to 2027-03-11 (30 days): refused
      Last permitted day  2027-03-01 (20 days)
      Limited by          90 days in any 180
      Earliest entry      2027-03-10
      Count on entry day  71 of 90 days in any 180
      Days in 2026        old 30, new 30
      Old counter         approved
      MISJUDGED           the old counter approves a stay that breaks a limit

    Cy Okafor, 2027-02-10 to 2027-02-19 (10 days): approved
      Last permitted day  2027-03-01 (20 days)
      Limited by          90 days in any 180
      Earliest entry      2027-02-10
      Count on entry day  71 of 90 days in any 180
      Days in 2026        old 30, new 30
      Old counter         approved

    Cy Okafor, 2026-12-20 to 2027-01-31 (43 days): refused
      Last permitted day  2026-12-20 (1 day)
      Limited by          the trip from 2026-12-20 to 2027-01-28
      Earliest entry      2027-05-09
      Count on entry day  31 of 90 days in any 180
      Days in 2026        old 30, new 30
      Old counter         approved
      MISJUDGED           the old counter approves a stay that overlaps another

    The old counter misjudges 2 of 5 trips.

    """
  options = "--plans plans.csv --today 2027-01-07 --rolling 90/180"
  expect_run_with_plans(recorded, planned, options, CommandResult { stdout })
}

test "the days left are 0 on the last permitted day, and overstayed after it" with scenarios {
  recorded = """
    visitor,date,direction
    Ana Ruiz,2026-12-20,entry
    Bo Lindqvist,2026-12-09,entry
    Dara Quinn,2026-12-08,entry
    """
  planned = """
    visitor,entry,exit
    Ana Ruiz,2026-12-20,2027-01-31
    Bo Lindqvist,2026-12-09,2027-01-07
    Dara Quinn,2026-12-08,2027-01-10
    """
  stdout = """
    Limits: 30 days per visit

    Ana Ruiz, 2026-12-20 to 2027-01-31 (43 days): refused
      Last permitted day  2027-01-18 (30 days)
      Limited by          30 days per visit
      Days left           11
      Count on entry day  1 of 30 days per visit
      Old counter         approved
      MISJUDGED           the old counter approves a stay that breaks a limit

    Bo Lindqvist, 2026-12-09 to 2027-01-07 (30 days): approved
      Last permitted day  2027-01-07 (30 days)
      Limited by          30 days per visit
      Days left           0
      Count on entry day  1 of 30 days per visit
      Old counter         approved

    Dara Quinn, 2026-12-08 to 2027-01-10 (34 days): refused
      Last permitted day  2027-01-06 (30 days)
      Limited by          30 days per visit
      Days left           overstayed
      Count on entry day  1 of 30 days per visit
      Old counter         approved
      MISJUDGED           the old counter approves a stay that breaks a limit

    The old counter misjudges 2 of 3 trips.

    """
  options = "--plans - --today 2027-01-07 --per-visit 30"
  expect_run_with_plans(recorded, planned, options, CommandResult { stdout })
}

test "a trip is under way from its first day, but only if the records have its entry"
    with scenarios {
  recorded = """
    visitor,date,direction
    Ana Ruiz,2027-01-07,entry
    Bo Lindqvist,2026-03-01,entry
    Bo Lindqvist,2026-04-29,exit
    Bo Lindqvist,2026-12-28,entry
    Dara Quinn,2027-01-03,entry
    Emi Sato,,
    """
  planned = """
    visitor,entry,exit
    Ana Ruiz,2027-01-07,2027-01-16
    Bo Lindqvist,2026-12-28,2027-01-10
    Dara Quinn,2027-01-02,2027-01-20
    Emi Sato,2027-01-05,2027-01-14
    """
  stdout = """
    Limits: 60 days per calendar year

    Ana Ruiz, 2027-01-07 to 2027-01-16 (10 days): approved
      Last permitted day  2027-03-07 (60 days)
      Limited by          60 days per calendar year
      Days left           59
      Count on entry day  1 of 60 days per calendar year
      Old counter         approved

    Bo Lindqvist, 2026-12-28 to 2027-01-10 (14 days): refused
      Last permitted day  none
      Limited by          60 days per calendar year
      Days left           overstayed
      Count on entry day  61 of 60 days per calendar year
      Days in 2026        old 60, new 60
      Old counter         refused

    Dara Quinn, 2027-01-02 to 2027-01-20 (19 days): undecided
      To resolve   the entry on 2027-01-03 has no exit record
      Still here?  {advice}
      Old counter  approved
      MISJUDGED    the old counter gives a verdict though a record is missing

    Emi Sato, 2027-01-05 to 2027-01-14 (10 days): approved
      Last permitted day  2027-03-05 (60 days)
      Limited by          60 days per calendar year
      Earliest entry      2027-01-05
      Count on entry day  1 of 60 days per calendar year
      Old counter         approved

    The old counter misjudges 1 of 4 trips.

    """
  options = "--plans plans.csv --today 2027-01-07 --yearly 60"
  expect_run_with_plans(recorded, planned, options, CommandResult { stdout })
}

test "without --today, a trip that's under way is undecided" with scenarios {
  stdout = """
    Limits: 90 days in any 180

    Cy Okafor, 2026-12-20 to 2027-01-28 (40 days): undecided
      To resolve    the entry on 2026-12-20 has no exit record
      Still here?   {advice}
      Days in 2026  old 30, new undecided
      Old counter   approved
      MISJUDGED     the old counter gives a verdict though a record is missing

    The old counter misjudges 1 of 1 trip.

    """
  options = "--plans plans.csv --rolling 90/180"
  expect_run_with_plans(cy, cys_trip, options, CommandResult { stdout })
}
