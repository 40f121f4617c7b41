import server/scenarios { run_command }
import ./main {
  emi, expect_run_with_plans, one_trip, plan_options, refusal, ten_day_stay, two_visitors,
  with_tool,
}

test "records that can't be read give no answers" with scenarios {
  with_tool(() => {
    expect run_command("x {ten_day_stay} --yearly 9") == refusal(1, "\"x\": no such file or folder")
    expect run_command("- {ten_day_stay} --yearly 9", input: "{two_visitors}\nBo,2026-01-01,out")
      == refusal(1, "line 5: the direction must be entry or exit")
    expect run_command(
      "- {ten_day_stay} --yearly 9",
      input: "{two_visitors}\nBo,\"2026-01-01,entry",
    ) == refusal(1, "a quote isn't closed, on line 5")
    scenarios.write_file("latin1", [0xe9])
    expect run_command("latin1 {ten_day_stay} --yearly 9") == refusal(1, "the records aren't UTF-8")
  })
}

test "plans that can't be read give no answers, and the file and the line are named"
    with scenarios {
  unknown_name = "{one_trip}Emi Satoh,2027-04-01,2027-04-10\n"
  (planned, message) = each(
    (unknown_name, "line 3: the records have no visitor of that name"),
    (
      "visitor,entry,exit\nEmi Sato,2027-03-10,2027-03-09\n",
      "line 2: the exit is before the entry",
    ),
    ("{one_trip}\"Emi Sato,2027-04-01,2027-04-10", "a quote isn't closed, on line 3"),
  )
  (file, name) = each(("plans.csv", "plans.csv"), ("-", "standard input"))
  options = "--plans {file} --rolling 90/180 {each("", "--visitor 'Emi Sato'")}"
  expect_run_with_plans(emi, planned, options, refusal(1, "{name}: {message}"))
}

test "plans that are missing or aren't UTF-8 give no answers" with scenarios {
  with_tool(() => {
    expect run_command("in --plans x --yearly 9") == refusal(1, "\"x\": no such file or folder")
    scenarios.write_file("latin1", concat([one_trip, "Zo", [0xeb], ",2027-03-01,2027-03-10\n"]))
    expect run_command("in --plans latin1 --yearly 9")
      == refusal(1, "latin1: line 3: the row isn't UTF-8")
  })
}

test "the records are checked before the plans, and their file isn't named" with scenarios {
  recorded = "visitor,date,direction\nAna,,\n,,\n"
  planned = "visitor,entry,exit\nAna,2027-03-10,2027-03-01\n"
  expect_run_with_plans(
    recorded,
    planned,
    plan_options,
    refusal(1, "line 3: the visitor has no name"),
  )
}

test "a header that lacks a column is told which ones its file needs" with scenarios {
  needs = "line 1: the header needs the columns"
  (recorded, planned, message) = each(
    ("visitor,date\n", one_trip, "{needs} visitor, date and direction"),
    (emi, "visitor,entry\n", "plans.csv: {needs} visitor, entry and exit"),
  )
  expect_run_with_plans(recorded, planned, plan_options, refusal(1, message))
}
