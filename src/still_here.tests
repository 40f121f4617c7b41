import server/scenarios { CommandResult, run_command }
import ./main { cy, cys_trip, expect_run_with_plans, plan_options, with_tool }
import ./model { advice }

test "staff are told what to do if a visitor may still be here" with scenarios {
  recorded = """
    visitor,date,direction
    Cy Okafor,2026-10-01,entry
    Cy Okafor,2026-10-30,exit
    Cy Okafor,2026-12-20,entry
    Dana Novak,2026-03-09,entry
    Dana Novak,2026-12-28,entry
    """
  planned = """
    visitor,entry,exit
    Cy Okafor,2027-02-20,2027-03-11
    Cy Okafor,2026-12-20,2027-02-28
    Cy Okafor,2028-02-20,2028-03-11
    Dana Novak,2026-12-28,2027-01-10
    Dana Novak,2027-04-01,2027-04-05
    """
  stdout = """
    Limits: 90 days in any 180

    Cy Okafor, 2027-02-20 to 2027-03-11 (20 days): undecided
      To resolve    the entry on 2026-12-20 has no exit record
      Still here?   {advice}
      Days in 2026  old 30, new undecided
      Old counter   approved
      MISJUDGED     the old counter gives a verdict though a record is missing

    Cy Okafor, 2026-12-20 to 2027-02-28 (71 days): refused
      Last permitted day  2027-02-17 (60 days)
      Limited by          90 days in any 180
      Days left           41
      Count on entry day  31 of 90 days in any 180
      Days in 2026        old 30, new 30
      Old counter         approved
      MISJUDGED           the old counter approves a stay that breaks a limit

    Cy Okafor, 2028-02-20 to 2028-03-11 (21 days): undecided
      To resolve    the entry on 2026-12-20 has no exit record
      Still here?   {advice}
      Days in 2026  old 30, new undecided
      Old counter   approved
      MISJUDGED     the old counter gives a verdict though a record is missing

    Dana Novak, 2026-12-28 to 2027-01-10 (14 days): undecided
      To resolve   the entry on 2026-03-09 has no exit record
      Old counter  approved
      MISJUDGED    the old counter gives a verdict though a record is missing

    Dana Novak, 2027-04-01 to 2027-04-05 (5 days): undecided
      To resolve   the entry on 2026-03-09 has no exit record
      To resolve   the entry on 2026-12-28 has no exit record
      Still here?  {advice}
      Old counter  approved
      MISJUDGED    the old counter gives a verdict though a record is missing

    The old counter misjudges 5 of 5 trips.

    """
  expect_run_with_plans(recorded, planned, "{plan_options} --today 2027-01-07", CommandResult {
    stdout,
  })
}

test "an earlier entry on the same day isn't taken for the visitor's last record" with scenarios {
  listed = "  To resolve    the entry on 2026-12-20 has no exit record\n"
  (options, expected) =
    each(("--today 2027-01-07", listed), ("", "{listed}{listed}  Still here?   {advice}\n"))
  with_tool(() => {
    scenarios.write_file("records.csv", "{cy}\nCy Okafor,2026-12-20,entry\n")
    text = run_command("records.csv --plans - --yearly 90 {options}", input: cys_trip).stdout
    expect text.contains("undecided\n{expected}  Days in 2026")
  })
}

test "a row that begins before the last entry only asks \"Still here?\" until that trip is approved"
    with scenarios {
  planned = """
    visitor,entry,exit
    Cy Okafor,2026-11-10,2026-11-14
    Cy Okafor,2026-12-20,2027-01-07
    Cy Okafor,2026-11-10,2026-11-14
    """
  stdout = """
    Limits: 90 days in any 180

    Cy Okafor, 2026-11-10 to 2026-11-14 (5 days): undecided
      To resolve    the entry on 2026-12-20 has no exit record
      Still here?   {advice}
      Days in 2026  old 30, new undecided
      Old counter   approved
      MISJUDGED     the old counter gives a verdict though a record is missing

    Cy Okafor, 2026-12-20 to 2027-01-07 (19 days): approved
      Last permitted day  2027-02-17 (60 days)
      Limited by          90 days in any 180
      Days left           41
      Count on entry day  31 of 90 days in any 180
      Days in 2026        old 30, new 30
      Old counter         approved

    Cy Okafor, 2026-11-10 to 2026-11-14 (5 days): undecided
      To resolve    the records run to 2026-12-20, after the planned entry
      Days in 2026  old 30, new 30
      Old counter   approved

    The old counter misjudges 1 of 3 trips.

    """
  expect_run_with_plans(cy, planned, "{plan_options} --today 2027-01-07", CommandResult { stdout })
}
