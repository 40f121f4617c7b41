// days-left RECORDS --entry DATE --days N LIMIT...
// days-left RECORDS --plans FILE [--today DATE] LIMIT...
//
// Reads the options and the records, and prints a review of each visitor or each planned trip.
must only panic explicitly

import cli
import io
import system
import time { Date }
import ./answer { Question }
import ./batch
import ./calendar { Day, DayCount }
import ./history { Trip }
import ./limit { Limit, Rolling, YearlyDays }
import ./plans { Plan }
import ./records
import ./report
import ./review
import ./roster { Visitor }
import ./sheet { InvalidRow }

type StayLength = Int where 1 <= it <= calendar.total_days

// Says how long each visitor may stay on the next trip, and whom the old counter misjudges.
// RECORDS is a CSV file with the columns visitor, date and direction.
// Give --entry and --days, or else --plans, a CSV file with the columns visitor, entry and exit.
data Options {
  file: cli.FileOrDash,
  entry: Date?,               // the planned day of entry
  days: StayLength?,          // the planned stay's length, including the days of entry and exit
  plans: cli.FileOrDash?,     // judge each visitor's own trips, together
  today: Date?,               // with --plans, say how many days are left on trips under way
  per_visit: List<DayCount>,  // allow N days in one visit
  yearly: List<YearlyDays>,   // allow N days in a calendar year
  rolling: List<Rolling>,     // allow DAYS in any WINDOW days, as in 90/180
  visitor: Text?,             // review only this visitor
  misjudged: Bool,            // show only the histories or trips that the old counter misjudges
}

Options is cli.Cli {
  file as "RECORDS",
  entry as "--entry DATE",
  plans as "--plans FILE",
  today as "--today DATE",
  rolling as "--rolling DAYS/WINDOW",
  visitor as "--visitor NAME"
}

table Exit      | code: u8 {
  bad_input     | 1
  bad_usage     | 2
  output_lost   | 3
  wrong_pairing | 4
}

type Failure { exit: Exit, message: Text }

fn bad_input(message: Str) -> Failure { Failure { exit: :bad_input, message } }

fn bad_usage(message: Str) -> Failure { Failure { exit: :bad_usage, message } }

// No limit is dropped, made up or taken for another kind.
spec fn Options.has_just(self, limits: [Limit]) -> Bool {
  every one: Limit {
    limits.has(one) == match one {
      :per_visit(days) => @per_visit.has(days)
      :yearly(days) => @yearly.has(days)
      :rolling(rolling) => @rolling.has(rolling)
    }
  }
}

fn Options.limits(self) -> List<Limit> {
  claim if succeeds { @has_just(result) }
  claim fails == (@per_visit.size + @yearly.size + @rolling.size == 0)

  limits = @per_visit.map(days => Limit.per_visit(days))
    + @yearly.map(days => Limit.yearly(days))
    + @rolling.map(rolling => Limit.rolling(rolling))
  if limits.is_empty() {
    fail bad_usage("give at least one of --per-visit, --yearly and --rolling")
  }

  limits
}

fn Options.question(self) -> Question {
  claim if succeeds {
    @entry is some(date)
      and result.planned.entry == time.epoch_day(date)
      and result.planned.length() == @days
      and @has_just(result.limits)
  }

  claim succeeds
    == (@per_visit.size + @yearly.size + @rolling.size > 0
      and @entry is some(date)
      and @days is some(days)
      and date.year >= 1
      and time.epoch_day(date) + days - 1 <= calendar.last_day)

  date = @entry else fail bad_usage("--entry is needed (see --help)")
  days = @days else fail bad_usage("--days is needed (see --help)")
  limits = @limits()
  entry = date.day_number()
  exit = entry + days - 1
  if not calendar.is_real_date(date) or exit > calendar.last_day {
    fail bad_usage("the planned stay must lie in the years 1 to 9999")
  }

  Question { limits, planned: Trip { entry, exit } }
}

// std/cli keeps the last use of a repeated option. It can refuse repeats, but only of all options,
// and --visitor may be given twice.
fn times_given(option: Str) -> Int {
  var count = 0
  for word in Env.args() {
    if word == "--" { break }
    if word.cut('=').0 == option { count += 1 }
  }

  count
}

fn Options.plans_file(self) -> cli.FileOrDash? {
  file = try @plans
  if times_given("--plans") > 1 { fail bad_usage("--plans was given twice") }
  if @entry is not none or @days is not none {
    fail bad_usage("--plans can't be given with --entry or --days")
  }

  if file.file() is none and @file.file() is none {
    fail bad_usage("the records and --plans can't both be -")
  }

  file
}

fn Options.current_day(self) -> Day? {
  date = try @today
  if times_given("--today") > 1 { fail bad_usage("--today was given twice") }
  if @plans is none { fail bad_usage("--today can only be given with --plans") }
  if not calendar.is_real_date(date) { fail bad_usage("--today must lie in the years 1 to 9999") }
  date.day_number()
}

fn read_bytes(file: cli.FileOrDash) -> List<u8> {
  io.reader_or_stdin(file.path()).read_all() catch e { fail bad_input("{e}") }
}

fn read_visitors(file: cli.FileOrDash) -> List<Visitor> {
  bytes = read_bytes(file)
  text = bytes.utf8() else fail bad_input("the records aren't UTF-8")
  records.parse(text) catch e { fail bad_input("{e}") }
}

// Unlike those about the records, these messages name their file.
fn read_plans(file: cli.FileOrDash, visitors: [Visitor]) -> List<Plan> {
  claim if succeeds {
    every row in result { row.visitor < visitors.size }
  }

  name = file.file()?.text() else "standard input"
  bytes = read_bytes(file)
  plans.parse(decode_rows(bytes), visitors) catch e { fail bad_input("{name}: {e}") }
}

fn decode_rows(bytes: [u8]) -> Str {
  bytes.utf8() else {
    at = bytes.find_invalid_utf8() else panic("they aren't UTF-8")
    fail InvalidRow {
      line: bytes[..at].count(byte => byte == '\n') + 1,
      reason: "the row isn't UTF-8",
    }
  }
}

// An unknown name is more likely a slip than a first-time visitor, who would get every day.
fn find_visitor(visitors: [Visitor], name: Str) -> Size {
  visitors.find_where(visitor => visitor.is_named(name))
    else fail bad_usage("the records have no visitor named {name}")
}

fn choose(take visitors: List<Visitor>, wanted: Text?) -> List<Visitor> {
  name = wanted else return visitors
  [visitors[find_visitor(visitors, name)]]
}

fn wrong_pairing(name: Str) -> Failure {
  Failure {
    exit: :wrong_pairing,
    message: "the old module's pairing doesn't match the records of {name}",
  }
}

spec fn misjudged_so_far() -> Int {
  review.of_visitor.calls.count(call => call.result is some(found) and found.is_misjudged())
}

fn review_all(visitors: [Visitor], question: Question, only_misjudged: Bool) -> Text {
  // Each visitor is reviewed in turn, on their own records.
  claim before review.of_visitor(crossings, asked) {
    at = review.of_visitor.calls.size
    at < visitors.size and crossings == visitors[at].crossings and asked == question
  }

  claim if succeeds { review.of_visitor.calls.size == visitors.size }

  // Nobody is shown with another visitor's answer.
  claim before report.visitor(name, found, asked) {
    at = review.of_visitor.calls.size - 1
    (last review.of_visitor returned reviewed and found == reviewed)
      and 0 <= at < visitors.size
      and name == visitors[at].name
      and asked == question
  }

  // The summary counts every misjudged history, and --misjudged hides none of them.
  claim before report.summary(misjudged, total) {
    misjudged == misjudged_so_far() and total == visitors.size
  }

  claim before report.visitor(_, found, _) { found.is_misjudged() or not only_misjudged }
  claim if succeeds {
    report.visitor.calls.size == if only_misjudged { misjudged_so_far() } else { visitors.size }
  }

  var text = report.heading(question), misjudged = 0
  for at, visitor in visitors {
    invariant review.of_visitor.calls.size == at and misjudged == misjudged_so_far()
    invariant report.visitor.calls.size == if only_misjudged { misjudged } else { at }

    found = review.of_visitor(visitor.crossings, question) catch _ {
      fail wrong_pairing(visitor.name)
    }

    if found.is_misjudged() { misjudged += 1 } else if only_misjudged { continue }
    text.add("\n{report.visitor(visitor.name, found, question)}")
  }

  text + "\n" + report.summary(misjudged, visitors.size)
}

fn review_trips(
  rows: [Plan],
  visitors: [Visitor],
  limits: [Limit],
  today: Day?,
  only_misjudged: Bool,
) -> Text {
  proved require every row in rows { row.visitor < visitors.size }

  claim before batch.judge(given, among, under, on) {
    given == rows and among == visitors and under == limits and on == today
  }

  // Each answer is shown with its own row's name and dates.
  claim before report.planned_trip(name, found, planned) {
    last batch.judge returned reviews and any at, row in rows {
      reviews.get(at) == found and planned == row.trip and name == visitors[row.visitor].name
    }
  }

  // The summary counts every row, and --misjudged hides none of the misjudged ones.
  claim before report.trips_summary(misjudged, total) {
    last batch.judge returned reviews
      and misjudged == reviews.count(found => found.is_misjudged())
      and total == rows.size
      and report.planned_trip.calls.size == if only_misjudged { misjudged } else { total }
  }

  claim before report.planned_trip(_, found, _) { found.is_misjudged() or not only_misjudged }

  reviews = batch.judge(rows, visitors, limits, today) catch e { fail wrong_pairing(e.name) }
  var text = report.limits_line(limits), misjudged = 0
  for at, row in rows {
    invariant report.planned_trip.calls.size == if only_misjudged { misjudged } else { at }

    found = reviews[at]
    if found.is_misjudged() { misjudged += 1 } else if only_misjudged { continue }
    text.add("\n{report.planned_trip(visitors[row.visitor].name, found, row.trip)}")
  }

  text + "\n" + report.trips_summary(misjudged, rows.size)
}

fn review_plans(options: Options, file: cli.FileOrDash, today: Day?) -> Text {
  limits = options.limits()
  visitors = read_visitors(options.file)
  var rows = read_plans(file, visitors)
  if options.visitor is some(name) {
    chosen = find_visitor(visitors, name)
    rows.retain(row => row.visitor == chosen)
  }

  review_trips(rows, visitors, limits, today, options.misjudged)
}

fn run(options: Options) {
  today = options.current_day()
  text = if options.plans_file() is some(file) {
    review_plans(options, file, today)
  } else {
    question = options.question()
    review_all(choose(read_visitors(options.file), options.visitor), question, options.misjudged)
  }

  io.write_stdout(text) catch e {
    fail Failure { exit: :output_lost, message: "the output is incomplete: {e}" }
  }
}

fn main() -> u8 {
  options = cli.read<Options>("days-left") catch e { return cli.report(e) }
  run(options) catch failure {
    return io.report(failure.exit.code, "days-left: {system.unquoted_line(failure.message)}")
  }

  0
}
