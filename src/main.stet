// days-left RECORDS --entry DATE --days N LIMIT...
//
// Reads the options and the records, and prints a review of each visitor.
must only panic explicitly

import cli
import csv
import io
import system
import time { Date }
import ./answer { Question }
import ./calendar { DayCount }
import ./history { Trip }
import ./limit { Limit, Rolling, YearlyDays }
import ./records
import ./report
import ./review
import ./roster { Visitor }

type StayLength = Int where 1 <= it <= calendar.total_days

// Says how long each visitor may stay on the next trip, and whom the old counter misjudges.
// RECORDS is a CSV file with the columns visitor, date and direction.
data Options {
  file: cli.FileOrDash,
  entry: Date,                // the planned day of entry
  days: StayLength,           // the planned stay's length, including the days of entry and exit
  per_visit: List<DayCount>,  // allow N days in one visit
  yearly: List<YearlyDays>,   // allow N days in a calendar year
  rolling: List<Rolling>,     // allow DAYS in any WINDOW days, as in 90/180
  visitor: Text?,             // review only this visitor
  misjudged: Bool,            // show only the histories that the old counter misjudges
}

Options is cli.Cli {
  file as "RECORDS",
  entry as "--entry DATE",
  rolling as "--rolling DAYS/WINDOW",
  visitor as "--visitor NAME"
}

table Exit      | code: u8 {
  bad_records   | 1
  bad_usage     | 2
  output_lost   | 3
  wrong_pairing | 4
}

type Failure { exit: Exit, message: Text }

fn Options.question(self) -> Question {
  claim if succeeds {
    result.planned.entry == time.epoch_day(@entry) and result.planned.length() == @days
  }

  // No limit is dropped, made up or taken for another kind.
  claim if succeeds {
    every one: Limit {
      result.limits.has(one) == match one {
        :per_visit(days) => @per_visit.has(days)
        :yearly(days) => @yearly.has(days)
        :rolling(rolling) => @rolling.has(rolling)
      }
    }
  }

  claim fails
    == (@per_visit.size + @yearly.size + @rolling.size == 0
      or @entry.year < 1
      or time.epoch_day(@entry) + @days - 1 > calendar.last_day)

  limits = @per_visit.map(days => Limit.per_visit(days))
    + @yearly.map(days => Limit.yearly(days))
    + @rolling.map(rolling => Limit.rolling(rolling))
  if limits.is_empty() {
    fail Failure {
      exit: :bad_usage,
      message: "give at least one of --per-visit, --yearly and --rolling",
    }
  }

  entry = @entry.day_number()
  exit = entry + @days - 1
  if not records.is_real_date(@entry) or exit > calendar.last_day {
    fail Failure { exit: :bad_usage, message: "the planned stay must lie in the years 1 to 9999" }
  }

  Question { limits, planned: Trip { entry, exit } }
}

fn read_visitors(file: cli.FileOrDash) -> List<Visitor> {
  bytes = io.reader_or_stdin(file.path()).read_all() catch e {
    fail Failure { exit: :bad_records, message: "{e}" }
  }

  text = bytes.utf8() else fail Failure { exit: :bad_records, message: "the records aren't UTF-8" }
  records.parse(text) catch e {
    message = match e {
      records.InvalidRow(row) => "line {row.line}: {row.problem.message}"
      csv.ParseError(error) => "{error}"
    }

    fail Failure { exit: :bad_records, message }
  }
}

// An unknown name is more likely a slip than a first-time visitor, who would get every day.
fn choose(take visitors: List<Visitor>, wanted: Text?) -> List<Visitor> {
  name = wanted else return visitors
  visitors.retain(visitor => visitor.is_named(name))
  if visitors.is_empty() {
    fail Failure { exit: :bad_usage, message: "the records have no visitor named {name}" }
  }

  visitors
}

spec fn misjudged_so_far() -> Int {
  review.of_visitor.calls.count(call => call.result is some(found) and found.is_misjudged())
}

fn review_all(visitors: [Visitor], question: Question, only_misjudged: Bool) -> Text {
  // Each visitor is reviewed in turn, on their own records.
  claim before review.of_visitor(crossings, asked) {
    at = review.of_visitor.calls.size
    at < visitors.size and crossings == visitors[at].crossings and asked == question
  }

  claim if succeeds { review.of_visitor.calls.size == visitors.size }

  // Nobody is shown with another visitor's answer.
  claim before report.visitor(name, found, asked) {
    at = review.of_visitor.calls.size - 1
    (last review.of_visitor returned reviewed and found == reviewed)
      and 0 <= at < visitors.size
      and name == visitors[at].name
      and asked == question
  }

  // The summary counts every misjudged history, and --misjudged hides none of them.
  claim before report.summary(misjudged, total) {
    misjudged == misjudged_so_far() and total == visitors.size
  }

  claim before report.visitor(_, found, _) { found.is_misjudged() or not only_misjudged }
  claim if succeeds {
    report.visitor.calls.size == if only_misjudged { misjudged_so_far() } else { visitors.size }
  }

  var text = report.heading(question), misjudged = 0
  for at, visitor in visitors {
    invariant review.of_visitor.calls.size == at and misjudged == misjudged_so_far()
    invariant report.visitor.calls.size == if only_misjudged { misjudged } else { at }

    found = review.of_visitor(visitor.crossings, question) catch _ {
      fail Failure {
        exit: :wrong_pairing,
        message: "the old module's pairing doesn't match the records of {visitor.name}",
      }
    }

    if found.is_misjudged() { misjudged += 1 } else if only_misjudged { continue }
    text.add("\n{report.visitor(visitor.name, found, question)}")
  }

  text + "\n" + report.summary(misjudged, visitors.size)
}

fn run(options: Options) {
  question = options.question()
  visitors = choose(read_visitors(options.file), options.visitor)
  text = review_all(visitors, question, options.misjudged)
  io.write_stdout(text) catch e {
    fail Failure { exit: :output_lost, message: "the output is incomplete: {e}" }
  }
}

fn main() -> u8 {
  options = cli.read<Options>("days-left") catch e { return cli.report(e) }
  run(options) catch failure {
    return io.report(failure.exit.code, "days-left: {system.unquoted_line(failure.message)}")
  }

  0
}
