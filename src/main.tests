// These run the real main, and the real Python module, on a simulated machine.
import server/scenarios { CommandResult, run_command }

pub const two_visitors = """
  visitor,date,direction
  Ana,2026-12-01,entry
  Bo,,
  Ana,2026-12-31,exit
  """

pub const emi = "visitor,date,direction\nEmi Sato,,\n"
pub const one_trip = "visitor,entry,exit\nEmi Sato,2027-03-01,2027-03-10\n"

// Cy's last record is an entry, and the trip begins with it.
pub const cy = """
  visitor,date,direction
  Cy Okafor,2026-10-01,entry
  Cy Okafor,2026-10-30,exit
  Cy Okafor,2026-12-20,entry
  """

pub const cys_trip = "visitor,entry,exit\nCy Okafor,2026-12-20,2027-01-28\n"

pub const ten_day_stay = "--entry 2027-02-01 --days 10"
pub const stay_in_march = "--entry 2027-03-01 --days 30 --rolling 90/180"
pub const plan_options = "--plans plans.csv --rolling 90/180"

// The machine starts with `two_visitors` in a file named "in".
pub fn with_tool(scene: fn()) {
  scenarios.run(main, autostart: false, files: [("in", two_visitors)], scene)
}

pub fn expect_run(recorded: Str, options: Str, expected: CommandResult) {
  with_tool(() => {
    scenarios.write_file("records.csv", recorded)
    expect run_command("records.csv {options}") == expected
  })
}

// The plans are both in plans.csv and on standard input.
pub fn expect_run_with_plans(recorded: Str, planned: Str, options: Str, expected: CommandResult) {
  with_tool(() => {
    scenarios.write_file("records.csv", recorded)
    scenarios.write_file("plans.csv", planned)
    expect run_command("records.csv {options}", input: planned) == expected
  })
}

pub fn refusal(exit_code: u8, message: Str) -> CommandResult {
  CommandResult { exit_code, stderr: "days-left: {message}\n" }
}

test "a trip with no exit isn't hidden by how its visitor's name was typed" with scenarios {
  typed = each("Ana  O'Neil", "Ana\u{a0}O'Neil", "Ana O'Neil\u{200b}", "Ana O’Neil")
  rows = """
    visitor,date,direction
    Ana O'Neil,2026-01-01,entry
    Ana O'Neil,2026-01-03,exit
    {typed},2026-06-01,entry
    """
  with_tool(() => {
    text = run_command("- {ten_day_stay} --yearly 90", input: rows).stdout
    expect text.contains("\nAna O'Neil: undecided\n") and text.ends_with("of 1 history.\n")
  })
}

const anas_first_trip = "visitor,date,direction\nAna,2026-10-01,entry\nAna,2026-10-10,exit\n"
const anas_plan = "visitor,entry,exit\nAna,2027-03-01,2027-03-30\n"

test "a record in the wrong cells gives no answers" with scenarios {
  expected = refusal(1, "line 4: the row has a date and a direction, but not in their own columns")
  pasted = "{anas_first_trip}\"Ana,2026-12-01,entry\",,\n\"Ana,2027-02-15,exit\",,\n"
  shifted = """
    visitor,date,direction,port,note
    Ana,2026-10-01,entry,,
    Ana,2026-10-10,exit,,
    Ana,,,2026-12-20,Entry
    """
  expect_run_with_plans(pasted, anas_plan, plan_options, expected)
  expect_run(shifted, stay_in_march, expected)
}

test "apostrophes, hyphens, control characters and spacing don't hide a trip" with scenarios {
  recorded = """
    visitor,date,direction
    Sean O'Brien,2026-10-01,entry
    Sean O'Brien,2026-10-10,exit
    Sean O\u{b4}Brien,2026-12-01,entry
    Sean O`Brien,2027-02-15,exit
    "Ruiz, Ana-Luz",2026-12-01,entry
    "Ruiz,Ana \u{2014} Luz",2027-02-15,exit
    """
  planned = """
    visitor,entry,exit
    Sean O\u{2bb}Brien,2027-03-01,2027-03-30
    "Ruiz , Ana\u{2212}Luz\u{7f}",2027-03-01,2027-03-13
    """
  stdout = """
    Limits: 90 days in any 180

    Sean O'Brien, 2027-03-01 to 2027-03-30 (30 days): refused
      Last permitted day  2027-03-03 (3 days)
      Limited by          90 days in any 180
      Earliest entry      2027-05-17
      Count on entry day  88 of 90 days in any 180
      Days in 2026        old 41, new 41
      Days in 2027        old 46, new 46
      Old counter         approved
      MISJUDGED           the old counter approves a stay that breaks a limit

    Ruiz, Ana-Luz, 2027-03-01 to 2027-03-13 (13 days): approved
      Last permitted day  2027-03-13 (13 days)
      Limited by          90 days in any 180
      Earliest entry      2027-03-01
      Count on entry day  78 of 90 days in any 180
      Days in 2026        old 31, new 31
      Days in 2027        old 46, new 46
      Old counter         approved

    The old counter misjudges 1 of 2 trips.

    """
  expect_run_with_plans(recorded, planned, plan_options, CommandResult { stdout })
}

test "a ditto mark for a name gives no answers" with scenarios {
  ditto = each(`""""`, "”")
  recorded = "{anas_first_trip}{ditto},2026-12-01,entry\n{ditto},2027-02-15,exit\n"
  expected = refusal(1, "line 4: the visitor's name has no letter or digit")
  expect_run_with_plans(recorded, anas_plan, plan_options, expected)
}

test "honest notes and names in any script are accepted" with scenarios {
  recorded = """
    visitor,date,direction,born,note
    Li Nan,,,1990-05-17,single entry
    Lin An,2026-12-01,entry,1985-02-03,"seen at the desk
    and stamped"
    Lin An,2027-02-15,exit,1985-02-03,"by train, at night"
    山田,,,,
    Cy Okafor,2026-12-20,entry,,

    """
  stdout = """
    Planned stay: 30 days, 2027-03-01 to 2027-03-30
    Limits: 90 days in any 180

    Li Nan: approved
      Last permitted day  2027-05-29 (90 days)
      Limited by          90 days in any 180
      Earliest entry      2027-03-01
      Count on entry day  1 of 90 days in any 180
      Old counter         approved

    Lin An: refused
      Last permitted day  2027-03-13 (13 days)
      Limited by          90 days in any 180
      Earliest entry      2027-05-17
      Count on entry day  78 of 90 days in any 180
      Days in 2026        old 31, new 31
      Days in 2027        old 46, new 46
      Old counter         approved
      MISJUDGED           the old counter approves a stay that breaks a limit

    山田: approved
      Last permitted day  2027-05-29 (90 days)
      Limited by          90 days in any 180
      Earliest entry      2027-03-01
      Count on entry day  1 of 90 days in any 180
      Old counter         approved

    Cy Okafor: undecided
      To resolve   the entry on 2026-12-20 has no exit record
      Old counter  approved
      MISJUDGED    the old counter gives a verdict though a record is missing

    The old counter misjudges 2 of 4 histories.

    """
  expect_run(recorded, stay_in_march, CommandResult { stdout })
}
