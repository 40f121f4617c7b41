import server/scenarios { CommandResult, run_command }
import ./main {
  emi, expect_run, expect_run_with_plans, one_trip, plan_options, refusal, ten_day_stay, with_tool,
}

test "--visitor reviews one visitor, who has to be in the records" with scenarios {
  with_tool(() => {
    text = run_command("in {ten_day_stay} --rolling 40/90 --visitor bo").stdout
    expect text.contains("Bo: approved") and not text.contains("Ana:")
    expect text.ends_with("misjudges 0 of 1 history.\n")
    expect run_command("in {ten_day_stay} --yearly 9 --visitor Anna")
      == refusal(2, "the records have no visitor named Anna")
  })
}

test "--visitor matches a whole name, as the records do, and keeps all of its rows" with scenarios {
  rows = """
    visitor,date,direction
    Zoëy,,
    Zoë,2026-01-01,entry
    Zoe,,
    zoë,2026-01-03,exit
    """
  with_tool(() => {
    text = run_command("- {ten_day_stay} --yearly 9 --visitor ZOE\u{308}", input: rows).stdout
    expect text.contains("\nZoë: refused\n") and text.contains("old 3, new 3")
    expect text.ends_with("of 1 history.\n")
  })
}

test "only the last --visitor counts" with scenarios {
  recorded = """
    visitor,date,direction
    Ana,,
    Bo,2027-01-01,entry
    Bo,2027-01-10,exit
    """
  stdout = """
    Planned stay: 21 days, 2027-03-01 to 2027-03-21
    Limits: 10 days per calendar year

    Bo: refused
      Last permitted day  none
      Limited by          10 days per calendar year
      Earliest entry      none for a stay this long
      Count on entry day  11 of 10 days per calendar year
      Days in 2027        old 10, new 10
      Old counter         refused

    The old counter misjudges 0 of 1 history.

    """
  options = "--entry 2027-03-01 --days 21 --yearly 10 --visitor Ana --visitor bo"
  expect_run(recorded, options, CommandResult { stdout })
}

test "--visitor may have no rows, but has to be in the records" with scenarios {
  (name, expected) = each(
    (
      "Bo",
      CommandResult {
        stdout: "Limits: 90 days in any 180\n\nThe old counter misjudges 0 of 0 trips.\n",
      },
    ),
    ("Bob", refusal(2, "the records have no visitor named Bob")),
  )
  expect_run_with_plans("{emi}Bo,,\n", one_trip, "{plan_options} --visitor {name}", expected)
}

test "a row of the plans is checked even if --visitor leaves it out" with scenarios {
  recorded = "visitor,date,direction\nAna,,\nBo,,\n"
  planned = "visitor,entry,exit\nAna,2027-03-01,2027-03-10\nBo,2027-03-10,2027-03-01\n"
  expected = refusal(1, "standard input: line 3: the exit is before the entry")
  expect_run_with_plans(recorded, planned, "--plans - --rolling 90/180 --visitor Ana", expected)
}
