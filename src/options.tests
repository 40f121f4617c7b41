import server/scenarios { run_command }
import ./main {
  cy, cys_trip, emi, expect_run, expect_run_with_plans, one_trip, plan_options, refusal,
  ten_day_stay, with_tool,
}

test "a question that makes no sense is refused" with scenarios {
  with_tool(() => {
    expect run_command("in {ten_day_stay}")
      == refusal(2, "give at least one of --per-visit, --yearly and --rolling")
    for stay in ["--entry 9999-12-31 --days 2", "--entry 0000-12-31 --days 2"] {
      expect run_command("in {stay} --yearly 9")
        == refusal(2, "the planned stay must lie in the years 1 to 9999")
    }

    expect run_command("in --entry 2027-02-01 --days 0 --yearly 9").exit_code == 2
    for bad in ["--yearly 366", "--per-visit -1", "--rolling 180/90"] {
      expect run_command("in {ten_day_stay} {bad}").exit_code == 2
    }
  })
}

test "without --plans, both --entry and --days are needed" with scenarios {
  (options, message) = each(
    ("--days 10 --yearly 9", "--entry is needed (see --help)"),
    ("--entry 2027-03-01 --yearly 9", "--days is needed (see --help)"),
  )
  expect_run(emi, options, refusal(2, message))
}

test "--plans takes the place of --entry and --days" with scenarios {
  (options, message) = each(
    ("{plan_options} --days 10", "--plans can't be given with --entry or --days"),
    ("{plan_options} --entry 2027-03-01", "--plans can't be given with --entry or --days"),
    ("{plan_options} --plans plans.csv", "--plans was given twice"),
    ("--plans=- {plan_options}", "--plans was given twice"),
    ("--plans plans.csv", "give at least one of --per-visit, --yearly and --rolling"),
  )
  expect_run_with_plans(emi, one_trip, options, refusal(2, message))
}

test "only --plans itself counts as giving it twice" with scenarios {
  with_tool(() => {
    scenarios.write_file("--plans", emi)
    options = "--visitor=--plans --visitor 'Emi Sato' --plans - --yearly 90 -- --plans"
    expect run_command(options, input: one_trip).stdout.ends_with("0 of 1 trip.\n")
  })
}

test "either file may be standard input, but not both" with scenarios {
  with_tool(() => {
    scenarios.write_file("plans.csv", one_trip)
    expect run_command("- {plan_options}", input: emi).stdout.ends_with("0 of 1 trip.\n")
    expect run_command("- --plans - --yearly 9", input: emi)
      == refusal(2, "the records and --plans can't both be -")
  })
}

test "--today goes with --plans" with scenarios {
  options = "{each("--entry 2027-03-01 --days 10 ", "")}--today 2027-01-07 --rolling 90/180"
  expect_run(cy, options, refusal(2, "--today can only be given with --plans"))
}

test "--today is one real date" with scenarios {
  (options, message) = each(
    ("--plans plans.csv --today 2027-01-07 --today 2027-01-08", "--today was given twice"),
    ("--plans plans.csv --today=2027-01-07 --today=2027-01-07", "--today was given twice"),
    ("--plans plans.csv --today 0000-12-31", "--today must lie in the years 1 to 9999"),
    (
      "--plans plans.csv --today 2027-02-30",
      "--today must be a date, such as 2026-01-02 (see --help)",
    ),
  )
  expect_run_with_plans(cy, cys_trip, "{options} --rolling 90/180", refusal(2, message))
}
