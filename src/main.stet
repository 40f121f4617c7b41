// days-left RECORDS --entry DATE --days N LIMIT...
// days-left RECORDS --plans FILE [--today DATE] LIMIT...
//
// Reads the options and the records, and prints a review of each visitor or each planned trip.
must only panic explicitly

import cli
import io
import system
import ./answer { Question }
import ./batch
import ./calendar { Day }
import ./failure { bad_usage, wrong_pairing }
import ./input
import ./limit { Limit }
import ./options { Options }
import ./plans { Plan }
import ./report
import ./review
import ./roster { Visitor }

// An unknown name is more likely a slip than a first-time visitor, who would get every day.
fn find_visitor(visitors: [Visitor], name: Str) -> Size {
  visitors.find_where(visitor => visitor.is_named(name))
    else fail bad_usage("the records have no visitor named {name}")
}

fn choose(take visitors: List<Visitor>, wanted: Text?) -> List<Visitor> {
  name = wanted else return visitors
  [visitors[find_visitor(visitors, name)]]
}

spec fn misjudged_so_far() -> Int {
  review.of_visitor.calls.count(call => call.result is some(found) and found.is_misjudged())
}

fn review_all(visitors: [Visitor], question: Question, only_misjudged: Bool) -> Text {
  // Each visitor is reviewed in turn, on their own records.
  claim before review.of_visitor(crossings, asked) {
    at = review.of_visitor.calls.size
    at < visitors.size and crossings == visitors[at].crossings and asked == question
  }

  claim if succeeds { review.of_visitor.calls.size == visitors.size }

  // Nobody is shown with another visitor's answer.
  claim before report.visitor(name, found, asked) {
    at = review.of_visitor.calls.size - 1
    (last review.of_visitor returned reviewed and found == reviewed)
      and 0 <= at < visitors.size
      and name == visitors[at].name
      and asked == question
  }

  // The summary counts every misjudged history, and --misjudged hides none of them.
  claim before report.summary(misjudged, total) {
    misjudged == misjudged_so_far() and total == visitors.size
  }

  claim before report.visitor(_, found, _) { found.is_misjudged() or not only_misjudged }
  claim if succeeds {
    report.visitor.calls.size == if only_misjudged { misjudged_so_far() } else { visitors.size }
  }

  var text = report.heading(question), misjudged = 0
  for at, visitor in visitors {
    invariant review.of_visitor.calls.size == at and misjudged == misjudged_so_far()
    invariant report.visitor.calls.size == if only_misjudged { misjudged } else { at }

    found = review.of_visitor(visitor.crossings, question) catch _ {
      fail wrong_pairing(visitor.name)
    }

    if found.is_misjudged() { misjudged += 1 } else if only_misjudged { continue }
    text.add("\n{report.visitor(visitor.name, found, question)}")
  }

  text + "\n" + report.summary(misjudged, visitors.size)
}

fn review_trips(
  rows: [Plan],
  visitors: [Visitor],
  limits: [Limit],
  today: Day?,
  only_misjudged: Bool,
) -> Text {
  proved require every row in rows { row.visitor < visitors.size }

  claim before batch.judge(given, among, under, on) {
    given == rows and among == visitors and under == limits and on == today
  }

  // Each answer is shown with its own row's name and dates.
  claim before report.planned_trip(name, found, planned) {
    last batch.judge returned reviews and any at, row in rows {
      reviews.get(at) == found and planned == row.trip and name == visitors[row.visitor].name
    }
  }

  // The summary counts every row, and --misjudged hides none of the misjudged ones.
  claim before report.trips_summary(misjudged, total) {
    last batch.judge returned reviews
      and misjudged == reviews.count(found => found.is_misjudged())
      and total == rows.size
      and report.planned_trip.calls.size == if only_misjudged { misjudged } else { total }
  }

  claim before report.planned_trip(_, found, _) { found.is_misjudged() or not only_misjudged }

  reviews = batch.judge(rows, visitors, limits, today) catch e { fail wrong_pairing(e.name) }
  var text = report.limits_line(limits), misjudged = 0
  for at, row in rows {
    invariant report.planned_trip.calls.size == if only_misjudged { misjudged } else { at }

    found = reviews[at]
    if found.is_misjudged() { misjudged += 1 } else if only_misjudged { continue }
    text.add("\n{report.planned_trip(visitors[row.visitor].name, found, row.trip)}")
  }

  text + "\n" + report.trips_summary(misjudged, rows.size)
}

fn run(given: Options) {
  text = match given.job() {
    :one_stay(question) => {
      visitors = choose(input.read_visitors(given.file), given.visitor)
      review_all(visitors, question, given.misjudged)
    }
    :plans(file, limits, today) => {
      visitors = input.read_visitors(given.file)
      var rows = input.read_plans(file, visitors)
      if given.visitor is some(name) {
        chosen = find_visitor(visitors, name)
        rows.retain(row => row.visitor == chosen)
      }

      review_trips(rows, visitors, limits, today, given.misjudged)
    }
  }

  io.write_stdout(text) catch e { fail failure.output_lost(e) }
}

fn main() -> u8 {
  given = cli.read<Options>("days-left") catch e { return cli.report(e) }
  run(given) catch e {
    return io.report(e.exit.code, "days-left: {system.unquoted_line(e.message)}")
  }

  0
}
