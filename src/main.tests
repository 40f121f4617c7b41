// Runs the real main, and the real Python module, on a simulated machine. The tests that use these
// helpers and samples are with their subjects, as in options.tests and whole_report.tests.
import server/scenarios { CommandResult, run_command }

pub const two_visitors = """
  visitor,date,direction
  Ana,2026-12-01,entry
  Bo,,
  Ana,2026-12-31,exit
  """

pub const emi = "visitor,date,direction\nEmi Sato,,\n"
pub const one_trip = "visitor,entry,exit\nEmi Sato,2027-03-01,2027-03-10\n"

// Cy's last record is an entry, and the trip begins with it.
pub const cy = """
  visitor,date,direction
  Cy Okafor,2026-10-01,entry
  Cy Okafor,2026-10-30,exit
  Cy Okafor,2026-12-20,entry
  """

pub const cys_trip = "visitor,entry,exit\nCy Okafor,2026-12-20,2027-01-28\n"

pub const ten_day_stay = "--entry 2027-02-01 --days 10"
pub const stay_in_march = "--entry 2027-03-01 --days 30 --rolling 90/180"
pub const plan_options = "--plans plans.csv --rolling 90/180"

// The machine starts with `two_visitors` in a file named "in".
pub fn with_tool(scene: fn()) {
  scenarios.run(main, autostart: false, files: [("in", two_visitors)], scene)
}

pub fn expect_run(recorded: Str, options: Str, expected: CommandResult) {
  with_tool(() => {
    scenarios.write_file("records.csv", recorded)
    expect run_command("records.csv {options}") == expected
  })
}

// The plans are both in plans.csv and on standard input.
pub fn expect_run_with_plans(recorded: Str, planned: Str, options: Str, expected: CommandResult) {
  with_tool(() => {
    scenarios.write_file("records.csv", recorded)
    scenarios.write_file("plans.csv", planned)
    expect run_command("records.csv {options}", input: planned) == expected
  })
}

pub fn refusal(exit_code: u8, message: Str) -> CommandResult {
  CommandResult { exit_code, stderr: "days-left: {message}\n" }
}
