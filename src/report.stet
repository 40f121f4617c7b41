// The words that staff read.
import printf
import unicode
import ./answer { Decision, Question }
import ./calendar { Day, date }
import ./history { Trip }
import ./limit { Limit }
import ./pairing { Gap }
import ./review { Review, YearCount }
import ./under_way { DaysLeft }

const still_here_advice =
  "use --today, and list that trip first, with an exit between today and its last permitted day"

pub fn heading(question: Question) -> Text {
  planned = question.planned
  "Planned stay: {days(planned.length())}, {describe_trip(planned)}\n"
    + limits_line(question.limits)
}

pub fn limits_line(limits: [Limit]) -> Text {
  "Limits: {limits.map(one => describe_limit(one)).join("; ")}\n"
}

pub fn visitor(name: Str, found: Review, question: Question) -> Text {
  block(name, found, question.planned.entry)
}

pub fn planned_trip(name: Str, found: Review, planned: Trip) -> Text {
  block("{name}, {describe_trip(planned)} ({days(planned.length())})", found, planned.entry)
}

fn block(title: Str, found: Review, entry: Day) -> Text {
  var rows: List<List<Text>> = match found.answer {
    :decided(decision) => decision_rows(decision, entry, found.days_left)
    :missing_records(gaps) => gaps.map(gap => row("To resolve", describe_gap(gap)))
    :later_trip(last_record) => [
      row("To resolve", "the records run to {date(last_record)}, after the planned entry"),
    ]
  }

  // The last gap above is the visitor's last entry, whose exit may not have happened yet.
  if found.lists_last_entry { rows.push(row("Still here?", still_here_advice)) }

  for count in found.years { rows.push(year_row(count)) }
  rows.push(row("Old counter", found.old_verdict().name))
  if found.is_misjudged() { rows.push(row("MISJUDGED", describe_faults(found))) }

  var text = "{printf.replace_control_chars(title)}: {found.answer.verdict().name}\n"
  for line in unicode.format_table(rows, []).lines() { text.add("  {line}\n") }
  text
}

// What the report has a block for.
pub table Subject | singular: Str {
  histories       | "history"
  trips           | "trip"
}

pub fn summary(misjudged: Int, total: Int, subject: Subject) -> Text {
  all = total.with_noun(subject.singular, subject.name)
  "The old counter misjudges {misjudged.with_commas()} of {all}.\n"
}

fn row(label: Str, value: Str) -> List<Text> { [label, value] }

fn days(count: Int) -> Text { count.with_noun("day") }

fn decision_rows(decision: Decision, entry: Day, days_left: DaysLeft?) -> List<List<Text>> {
  var causes = decision.ended_by.map(one => describe_limit(one))
    + decision.would_spoil.map(other => "the trip from {describe_trip(other)}")
  if causes.is_empty() { causes.push("the end of the calendar") }

  last = if decision.last_permitted_day is some(day) {
    "{date(day)} ({days(day - entry + 1)})"
  } else {
    "none"
  }

  earliest = if decision.earliest_entry is some(day) {
    "{date(day)}"
  } else {
    "none for a stay this long"
  }

  counts =
    decision.counts_on_entry.map(((one, count)) => "{count.with_commas()} of {describe_limit(one)}")
  [
    row("Last permitted day", last),
    row("Limited by", causes.join("; ")),
    match days_left {
      some(:days(count)) => row("Days left", count.with_commas())
      some(:overstayed) => row("Days left", "overstayed")
      none => row("Earliest entry", earliest)
    },
    row("Count on entry day", counts.join("; ")),
  ]
}

fn year_row(count: YearCount) -> List<Text> {
  new_days = if count.new_days is some(number) { "{number}" } else { "undecided" }
  row("Days in {count.year}", "old {count.old_days}, new {new_days}")
}

fn describe_trip(trip: Trip) -> Text { "{date(trip.entry)} to {date(trip.exit)}" }

fn describe_limit(one: Limit) -> Text {
  match one {
    :per_visit(count) => "{days(count)} per visit"
    :yearly(count) => "{days(count)} per calendar year"
    :rolling(rolling) => "{days(rolling.days)} in any {rolling.window.with_commas()}"
  }
}

fn describe_gap(gap: Gap) -> Text {
  match gap {
    :no_exit(entry) => "the entry on {entry} has no exit record"
    :no_entry(exit) => "the exit on {exit} has no entry record"
  }
}

fn describe_faults(found: Review) -> Text {
  var faults = List<Text>()
  if found.has_wrong_verdict() {
    faults.push(match found.answer.verdict() {
      :approved => "refuses a stay that the limits allow"
      :refused if found.answer is :decided(decision) and decision.overlaps_another =>
        "approves a stay that overlaps another"
      :refused => "approves a stay that breaks a limit"
      :undecided => "gives a verdict though a record is missing"
    })
  }

  years = found.years.filter(count => count.is_miscounted()).map(count => "{count.year}")
  if not years.is_empty() { faults.push("miscounts {years.join(", ")}") }
  "the old counter {faults.join(", and ")}"
}
