// Has every visitor or planned trip reviewed, and puts the report together from their blocks.
import ./answer { Question }
import ./batch
import ./calendar { Day }
import ./failure { wrong_pairing }
import ./limit { Limit }
import ./plans { Plan }
import ./report
import ./review
import ./roster { Visitor }

spec fn misjudged_so_far() -> Int {
  review.of_visitor.calls.count(call => call.result is some(found) and found.is_misjudged())
}

// Puts one question to every visitor, and gives each a block.
pub fn on_one_stay(visitors: [Visitor], question: Question, only_misjudged: Bool) -> Text {
  // Each visitor is reviewed in turn, on their own records.
  claim before review.of_visitor(crossings, asked) {
    at = review.of_visitor.calls.size
    at < visitors.size and crossings == visitors[at].crossings and asked == question
  }

  claim if succeeds { review.of_visitor.calls.size == visitors.size }

  // Nobody is shown with another visitor's answer.
  claim before report.visitor(name, found, asked) {
    at = review.of_visitor.calls.size - 1
    (last review.of_visitor returned reviewed and found == reviewed)
      and 0 <= at < visitors.size
      and name == visitors[at].name
      and asked == question
  }

  // The summary counts every misjudged history, and --misjudged hides none of them.
  claim before report.summary(misjudged, total, subject) {
    misjudged == misjudged_so_far() and total == visitors.size and subject is :histories
  }

  claim before report.visitor(_, found, _) { found.is_misjudged() or not only_misjudged }
  claim if succeeds {
    report.visitor.calls.size == if only_misjudged { misjudged_so_far() } else { visitors.size }
  }

  var text = report.heading(question), misjudged = 0
  for at, visitor in visitors {
    invariant review.of_visitor.calls.size == at and misjudged == misjudged_so_far()
    invariant report.visitor.calls.size == if only_misjudged { misjudged } else { at }

    found = review.of_visitor(visitor.crossings, question) catch _ {
      fail wrong_pairing(visitor.name)
    }

    if found.is_misjudged() { misjudged += 1 } else if only_misjudged { continue }
    text.add("\n{report.visitor(visitor.name, found, question)}")
  }

  text + "\n" + report.summary(misjudged, visitors.size, :histories)
}

// Gives each row of the plans a block.
pub fn on_plans(
  rows: [Plan],
  visitors: [Visitor],
  limits: [Limit],
  today: Day?,
  only_misjudged: Bool,
) -> Text {
  proved require every row in rows { row.visitor < visitors.size }

  claim before batch.judge(given, among, under, on) {
    given == rows and among == visitors and under == limits and on == today
  }

  // Each answer is shown with its own row's name and dates.
  claim before report.planned_trip(name, found, planned) {
    last batch.judge returned reviews and any at, row in rows {
      reviews.get(at) == found and planned == row.trip and name == visitors[row.visitor].name
    }
  }

  // The summary counts every row, and --misjudged hides none of the misjudged ones.
  claim before report.summary(misjudged, total, subject) {
    last batch.judge returned reviews
      and misjudged == reviews.count(found => found.is_misjudged())
      and total == rows.size
      and subject is :trips
      and report.planned_trip.calls.size == if only_misjudged { misjudged } else { total }
  }

  claim before report.planned_trip(_, found, _) { found.is_misjudged() or not only_misjudged }

  reviews = batch.judge(rows, visitors, limits, today) catch e { fail wrong_pairing(e.name) }
  var text = report.limits_line(limits), misjudged = 0
  for at, row in rows {
    invariant report.planned_trip.calls.size == if only_misjudged { misjudged } else { at }

    found = reviews[at]
    if found.is_misjudged() { misjudged += 1 } else if only_misjudged { continue }
    text.add("\n{report.planned_trip(visitors[row.visitor].name, found, row.trip)}")
  }

  text + "\n" + report.summary(misjudged, rows.size, :trips)
}
