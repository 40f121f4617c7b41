// Whole reports on one stay, and then on plans. Those on trips under way are in under_way.tests.
import server/scenarios { CommandResult, run_command }
import ./main {
  emi, expect_run_with_plans, one_trip, plan_options, refusal, ten_day_stay, two_visitors,
  with_tool,
}
import ./model { advice }
import ./old_counter { OldCounter }

test "every visitor is reviewed under every limit" with scenarios {
  expected = """
    Planned stay: 10 days, 2027-02-01 to 2027-02-10
    Limits: 20 days per visit; 90 days per calendar year; 40 days in any 90; 100 days in any 365

    Ana: refused
      Last permitted day  2027-02-09 (9 days)
      Limited by          40 days in any 90
      Earliest entry      2027-02-20
      Count on entry day  1 of 20 days per visit; 1 of 90 days per calendar year; 32 of 40 days in any 90; 32 of 100 days in any 365
      Days in 2026        old 31, new 31
      Old counter         approved
      MISJUDGED           the old counter approves a stay that breaks a limit

    Bo: approved
      Last permitted day  2027-02-20 (20 days)
      Limited by          20 days per visit
      Earliest entry      2027-02-01
      Count on entry day  1 of 20 days per visit; 1 of 90 days per calendar year; 1 of 40 days in any 90; 1 of 100 days in any 365
      Old counter         approved

    The old counter misjudges 1 of 2 histories.

    """
  limits = "--yearly 90 --per-visit 20 --rolling 40/90 --rolling 100/365"
  with_tool(() => {
    expect run_command("in {ten_day_stay} {limits}") == CommandResult { stdout: expected }
    expect run_command("- {ten_day_stay} {limits}", input: two_visitors)
      == CommandResult { stdout: expected }
  })
}

test "--misjudged leaves out the histories that the counters agree on" with scenarios {
  with_tool(() => {
    text = run_command("in {ten_day_stay} --rolling 40/90 --misjudged").stdout
    expect text.contains("Ana: refused") and not text.contains("Bo:")
    expect text.ends_with("misjudges 1 of 2 histories.\n")
  })
}

test "--misjudged shows a miscount and a missing record, but not a stay that isn't the next"
    with scenarios {
  recorded = """
    visitor,date,direction
    Ana Ruiz,2027-01-01,entry
    Ana Ruiz,2027-01-05,exit
    Ana Ruiz,2027-01-05,entry
    Ana Ruiz,2027-01-10,exit
    Bo Lindqvist,2026-11-02,exit
    Dana Novak,2027-02-25,entry
    Dana Novak,2027-03-03,exit
    Emi Sato,,
    """
  stdout = """
    Planned stay: 10 days, 2027-03-01 to 2027-03-10
    Limits: 90 days per calendar year; 20 days per calendar year

    Ana Ruiz: approved
      Last permitted day  2027-03-10 (10 days)
      Limited by          20 days per calendar year
      Earliest entry      2027-03-01
      Count on entry day  11 of 90 days per calendar year; 11 of 20 days per calendar year
      Days in 2027        old 11, new 10
      Old counter         refused
      MISJUDGED           the old counter refuses a stay that the limits allow, and miscounts 2027

    Bo Lindqvist: undecided
      To resolve   the exit on 2026-11-02 has no entry record
      Old counter  approved
      MISJUDGED    the old counter gives a verdict though a record is missing

    The old counter misjudges 2 of 4 histories.

    """
  command = "- --entry 2027-03-01 --days 10 --yearly 90 --yearly 20 --misjudged"
  with_tool(() => {
    expect run_command(command, input: recorded) == CommandResult { stdout }
  })
}

test "a pairing that loses a trip gives no answers" with scenarios {
  OldCounter.pair.answer_next([])
  with_tool(() => {
    expect run_command("in {ten_day_stay} --yearly 9")
      == refusal(4, "the old module's pairing doesn't match the records of Ana")
  })
}

test "a visitor's approved trips count against their later rows, and nobody else's" with scenarios {
  recorded = """
    visitor,date,direction
    Ana Ruiz,2027-01-01,entry
    Ana Ruiz,2027-01-20,exit
    Bo Lindqvist,2026-10-13,entry
    Bo Lindqvist,2026-12-31,exit
    Emi Sato,,
    """
  planned = """
    visitor,entry,exit
    Ana Ruiz,2027-03-01,2027-04-09
    Emi Sato,2027-07-01,2027-07-14
    Ana Ruiz,2027-05-01,2027-06-09
    Ana Ruiz,2027-06-01,2027-06-20
    """
  stdout = """
    Limits: 90 days in any 180

    Ana Ruiz, 2027-03-01 to 2027-04-09 (40 days): approved
      Last permitted day  2027-05-09 (70 days)
      Limited by          90 days in any 180
      Earliest entry      2027-03-01
      Count on entry day  21 of 90 days in any 180
      Days in 2027        old 20, new 20
      Old counter         approved

    Emi Sato, 2027-07-01 to 2027-07-14 (14 days): approved
      Last permitted day  2027-09-28 (90 days)
      Limited by          90 days in any 180
      Earliest entry      2027-07-01
      Count on entry day  1 of 90 days in any 180
      Old counter         approved

    Ana Ruiz, 2027-05-01 to 2027-06-09 (40 days): refused
      Last permitted day  2027-05-30 (30 days)
      Limited by          90 days in any 180
      Earliest entry      2027-05-31
      Count on entry day  61 of 90 days in any 180
      Days in 2027        old 20, new 20
      Old counter         approved
      MISJUDGED           the old counter approves a stay that breaks a limit

    Ana Ruiz, 2027-06-01 to 2027-06-20 (20 days): approved
      Last permitted day  2027-07-20 (50 days)
      Limited by          90 days in any 180
      Earliest entry      2027-06-01
      Count on entry day  61 of 90 days in any 180
      Days in 2027        old 20, new 20
      Old counter         approved

    The old counter misjudges 1 of 4 trips.

    """
  options = "--plans plans.csv --rolling 90/180"
  expect_run_with_plans(recorded, planned, options, CommandResult { stdout })
}

test "a trip in spring can't spoil one that's promised for summer" with scenarios {
  recorded = """
    visitor,date,direction
    Emi Sato,,
    """
  planned = """
    visitor,entry,exit
    Emi Sato,2027-06-01,2027-07-30
    Emi Sato,2027-03-01,2027-04-09
    Emi Sato,2027-03-01,2027-03-30
    """
  stdout = """
    Limits: 90 days in any 180

    Emi Sato, 2027-06-01 to 2027-07-30 (60 days): approved
      Last permitted day  2027-08-29 (90 days)
      Limited by          90 days in any 180
      Earliest entry      2027-06-01
      Count on entry day  1 of 90 days in any 180
      Old counter         approved

    Emi Sato, 2027-03-01 to 2027-04-09 (40 days): refused
      Last permitted day  2027-03-30 (30 days)
      Limited by          the trip from 2027-06-01 to 2027-07-30
      Earliest entry      2027-10-29
      Count on entry day  1 of 90 days in any 180
      Old counter         approved
      MISJUDGED           the old counter approves a stay that breaks a limit

    Emi Sato, 2027-03-01 to 2027-03-30 (30 days): approved
      Last permitted day  2027-03-30 (30 days)
      Limited by          the trip from 2027-06-01 to 2027-07-30
      Earliest entry      2027-03-01
      Count on entry day  1 of 90 days in any 180
      Old counter         approved

    The old counter misjudges 1 of 3 trips.

    """
  options = "--plans plans.csv --rolling 90/180"
  expect_run_with_plans(recorded, planned, options, CommandResult { stdout })
}

test "trips may share a day, but not overlap" with scenarios {
  recorded = """
    visitor,date,direction
    Chidi Eze,,
    """
  planned = """
    visitor,entry,exit
    Chidi Eze,2027-03-10,2027-03-19
    Chidi Eze,2027-03-01,2027-03-10
    Chidi Eze,2027-03-15,2027-03-16
    Chidi Eze,2027-03-19,2027-03-20
    """
  stdout = """
    Limits: 10 days per visit; 20 days per calendar year

    Chidi Eze, 2027-03-10 to 2027-03-19 (10 days): approved
      Last permitted day  2027-03-19 (10 days)
      Limited by          10 days per visit
      Earliest entry      2027-03-10
      Count on entry day  1 of 10 days per visit; 1 of 20 days per calendar year
      Old counter         approved

    Chidi Eze, 2027-03-01 to 2027-03-10 (10 days): approved
      Last permitted day  2027-03-10 (10 days)
      Limited by          10 days per visit; the trip from 2027-03-10 to 2027-03-19
      Earliest entry      2027-03-01
      Count on entry day  1 of 10 days per visit; 1 of 20 days per calendar year
      Old counter         approved

    Chidi Eze, 2027-03-15 to 2027-03-16 (2 days): refused
      Last permitted day  none
      Limited by          the trip from 2027-03-10 to 2027-03-19
      Earliest entry      2027-03-19
      Count on entry day  1 of 10 days per visit; 15 of 20 days per calendar year
      Old counter         approved
      MISJUDGED           the old counter approves a stay that overlaps another

    Chidi Eze, 2027-03-19 to 2027-03-20 (2 days): approved
      Last permitted day  2027-03-20 (2 days)
      Limited by          20 days per calendar year
      Earliest entry      2027-03-19
      Count on entry day  1 of 10 days per visit; 19 of 20 days per calendar year
      Old counter         approved

    The old counter misjudges 1 of 4 trips.

    """
  options = "--plans plans.csv --per-visit 10 --yearly 20"
  expect_run_with_plans(recorded, planned, options, CommandResult { stdout })
}

test "a trip is undecided by the records and its own entry, and the plans may come from standard input"
    with scenarios {
  recorded = """
    visitor,date,direction
    Dana Novak,2026-03-09,entry
    Ana Ruiz,2027-02-01,entry
    Ana Ruiz,2027-02-10,exit
    """
  planned = """
    exit,reference,visitor,entry
    2027-03-05,A17,DANA  NOVAK,2027-03-01
    2027-02-20,A18,ana ruiz,2027-02-01
    2027-03-20,A19,Ana Ruiz,2027-03-01
    """
  stdout = """
    Limits: 30 days per calendar year

    Dana Novak, 2027-03-01 to 2027-03-05 (5 days): undecided
      To resolve   the entry on 2026-03-09 has no exit record
      Still here?  {advice}
      Old counter  approved
      MISJUDGED    the old counter gives a verdict though a record is missing

    Ana Ruiz, 2027-02-01 to 2027-02-20 (20 days): undecided
      To resolve    the records run to 2027-02-10, after the planned entry
      Days in 2027  old 10, new 10
      Old counter   approved

    Ana Ruiz, 2027-03-01 to 2027-03-20 (20 days): approved
      Last permitted day  2027-03-20 (20 days)
      Limited by          30 days per calendar year
      Earliest entry      2027-03-01
      Count on entry day  11 of 30 days per calendar year
      Days in 2027        old 10, new 10
      Old counter         approved

    The old counter misjudges 1 of 3 trips.

    """
  options = "--plans - --yearly 30"
  expect_run_with_plans(recorded, planned, options, CommandResult { stdout })
}

test "an approved trip that was never taken still counts" with scenarios {
  planned = """
    visitor,entry,exit
    Emi Sato,2026-10-01,2026-12-19
    Emi Sato,2027-02-01,2027-02-20
    """
  stdout = """
    Limits: 90 days in any 180

    Emi Sato, 2026-10-01 to 2026-12-19 (80 days): approved
      Last permitted day  2026-12-29 (90 days)
      Limited by          90 days in any 180
      Earliest entry      2026-10-01
      Count on entry day  1 of 90 days in any 180
      Old counter         approved

    Emi Sato, 2027-02-01 to 2027-02-20 (20 days): refused
      Last permitted day  2027-02-10 (10 days)
      Limited by          90 days in any 180
      Earliest entry      2027-03-20
      Count on entry day  81 of 90 days in any 180
      Old counter         approved
      MISJUDGED           the old counter approves a stay that breaks a limit

    The old counter misjudges 1 of 2 trips.

    """
  expect_run_with_plans(emi, planned, "{plan_options} --today 2027-01-07", CommandResult { stdout })
}

test "a trip that --misjudged hides still counts" with scenarios {
  recorded = """
    visitor,date,direction
    Bo Lindqvist,2027-01-04,entry
    Bo Lindqvist,2027-01-13,exit
    Emi Sato,,
    """
  planned = """
    visitor,entry,exit
    Bo Lindqvist,2027-12-22,2028-01-10
    Emi Sato,2027-05-01,2027-05-31
    Bo Lindqvist,2027-08-01,2027-08-15
    """
  stdout = """
    Limits: 30 days per calendar year

    Bo Lindqvist, 2027-08-01 to 2027-08-15 (15 days): refused
      Last permitted day  2027-08-10 (10 days)
      Limited by          the trip from 2027-12-22 to 2028-01-10
      Earliest entry      2028-01-10
      Count on entry day  11 of 30 days per calendar year
      Days in 2027        old 10, new 10
      Old counter         approved
      MISJUDGED           the old counter approves a stay that breaks a limit

    The old counter misjudges 1 of 2 trips.

    """
  options = "--plans plans.csv --yearly 30 --visitor 'bo lindqvist' --misjudged"
  expect_run_with_plans(recorded, planned, options, CommandResult { stdout })
}

test "plans with no rows give a report of no trips" with scenarios {
  stdout = "Limits: 90 days in any 180\n\nThe old counter misjudges 0 of 0 trips.\n"
  expect_run_with_plans(emi, "visitor,entry,exit\n", plan_options, CommandResult { stdout })
}

test "a pairing that loses a trip gives no answers for the plans" with scenarios {
  OldCounter.pair.answer_next([])
  expected = refusal(4, "the old module's pairing doesn't match the records of Emi Sato")
  expect_run_with_plans("{emi}Emi Sato,2026-01-01,entry\n", one_trip, plan_options, expected)
}
