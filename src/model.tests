// A slow model of the whole report, written from the spec's words. It calls none of the program's
// code, and neither does its model of the old counter.
import time { Date }
import ./history { Trip }
import ./limit { Limit }
import ./old_counter { Crossing }

// Lists the dates present, and counts them afresh for each day of the stay.
pub fn permits(trips: [Trip], limits: [Limit], entry: Int, length: Int) -> Bool {
  var present = Set<Int>()
  for past in trips {
    for number in past.entry..=past.exit { present.add(number) }
  }

  for today in entry..entry + length {
    present.add(today)
    year = Date.from_day_number(today).year
    for one in limits {
      is_over = match one {
        :per_visit(days) => today - entry >= days
        :yearly(days) => present.count(other => other <= today and date(other).year == year) > days
        :rolling(rule) => present.count(other => 0 <= today - other < rule.window) > rule.days
      }

      if is_over { return false }
    }
  }

  true
}

fn overlap(one: Trip, other: Trip) -> Bool {
  not (one.exit <= other.entry or other.exit <= one.entry)
}

fn length_of(trip: Trip) -> Int { trip.exit - trip.entry + 1 }

// `trips` has the recorded trips and the approved ones.
fn spoils(trips: [Trip], limits: [Limit], added: Trip, other: Trip) -> Bool {
  overlap(added, other) or not permits(trips + [added], limits, other.entry, length_of(other))
}

fn approves(trips: [Trip], approved: [Trip], limits: [Limit], entry: Int, length: Int) -> Bool {
  added = Trip { entry, exit: entry + length - 1 }
  permits(trips, limits, entry, length)
    and not approved.any(other => spoils(trips, limits, added, other))
}

// Has each day once for each trip that it's in, as the old counter does.
fn days_of(trips: [Trip]) -> List<Int> {
  var days = List<Int>()
  for trip in trips {
    for number in trip.entry..=trip.exit { days.push(number) }
  }

  days
}

fn date(number: Int) -> Date { Date.from_day_number(number) }

fn in_year(days: [Int], year: Int) -> Int { days.count(number => date(number).year == year) }

fn old_approves(trips: [Trip], limits: [Limit], planned: Trip) -> Bool {
  days = days_of(trips) + days_of([planned])
  days_of([planned]).all(today => limits.all(one => match one {
    :yearly(allowed) => in_year(days, date(today).year) <= allowed
    else => true
  }))
}

pub fn describe(one: Limit) -> Text {
  match one {
    :per_visit(days) => "{days.with_noun("day")} per visit"
    :yearly(days) => "{days.with_noun("day")} per calendar year"
    :rolling(rule) => "{rule.days.with_noun("day")} in any {rule.window}"
  }
}

// For limits of a few days, waiting past the second new year after every trip gains nothing.
fn earliest_entry(trips: [Trip], approved: [Trip], limits: [Limit], planned: Trip) -> Text {
  var latest = planned.entry
  for other in approved { latest = max(latest, other.exit) }
  last = Date { year: date(latest).year + 2, month: 1, day: 1 }.day_number()
  for later in planned.entry..=last {
    if approves(trips, approved, limits, later, length_of(planned)) { return "{date(later)}" }
  }

  "none for a stay this long"
}

// Counts the days after today to which the stay could be stretched.
fn days_left(trips: [Trip], approved: [Trip], limits: [Limit], entry: Int, today: Int) -> Text {
  so_far = today - entry + 1
  if not approves(trips, approved, limits, entry, so_far) { return "overstayed" }

  var more = 0
  while approves(trips, approved, limits, entry, so_far + more + 1) { more += 1 }
  "{more}"
}

// `today` is none unless the row is under way.
fn decision(
  trips: [Trip],
  approved: [Trip],
  limits: [Limit],
  planned: Trip,
  today: Int?,
) -> List<(Text, Text)> {
  entry = planned.entry
  var length = 0
  while approves(trips, approved, limits, entry, length + 1) { length += 1 }
  last = if length == 0 { "none" } else { "{date(entry + length - 1)} ({length.with_noun("day")})" }
  broken = limits.filter(one => not permits(trips, [one], entry, length + 1))
  spoiled = approved
    .filter(other => spoils(trips, limits, Trip { entry, exit: entry + length }, other))
    .map(other => "the trip from {date(other.entry)} to {date(other.exit)}")

  present = Set.of(days_of(trips) + [entry]).keys().filter(number => number <= entry)
  counts = limits.map(one => {
    count = match one {
      :per_visit(_) => 1
      :yearly(_) => in_year(present, date(entry).year)
      :rolling(rule) => present.count(other => entry - other < rule.window)
    }

    "{count} of {describe(one)}"
  })

  [
    ("Last permitted day", last),
    ("Limited by", (broken.map(one => describe(one)) + spoiled.sorted()).join("; ")),
    if today is some(number) {
      ("Days left", days_left(trips, approved, limits, entry, number))
    } else {
      ("Earliest entry", earliest_entry(trips, approved, limits, planned))
    },
    ("Count on entry day", counts.join("; ")),
  ]
}

// Returns the complete trips, and a sentence for each record that has no partner.
fn pair_up(crossings: [Crossing]) -> (List<Trip>, List<Text>) {
  var trips = List<Trip>(), gaps = List<Text>(), at = 0
  while crossings.get(at) is some(record) {
    at += 1
    if record.direction is :exit {
      gaps.push("the exit on {record.date} has no entry record")
    } else if crossings.get(at) is some(next) and next.direction is :exit {
      trips.push(Trip { entry: record.date.day_number(), exit: next.date.day_number() })
      at += 1
    } else {
      gaps.push("the entry on {record.date} has no exit record")
    }
  }

  (trips, gaps)
}

pub const advice =
  "use --today, and list that trip first, with an exit between today and its last permitted day"

pub data Section { text: Text, is_approved: Bool, is_misjudged: Bool }

// One block of the report. The crossings are in the order in which they happened.
pub fn section(
  title: Str,
  crossings: [Crossing],
  limits: [Limit],
  planned: Trip,
  approved: [Trip] = [],
  today: Int? = none,
  is_in_plans: Bool = false,
) -> Section {
  last_entry = if crossings.last() is some(record) and record.direction is :entry {
    record.date.day_number()
  } else {
    none
  }

  is_taken = approved.any(other => last_entry == other.entry)
  is_under_way = last_entry == planned.entry
    and today is some(number)
    and planned.entry <= number <= planned.exit
    and not is_taken
  considered = crossings[..crossings.size - Int(is_under_way or is_taken)]
  (trips, gaps) = pair_up(considered)
  was_approved = old_approves(trips, limits, planned)
  var rows = List<(Text, Text)>(), faults = List<Text>(), verdict: Str = "undecided"
  if not gaps.is_empty() {
    for gap in gaps { rows.push(("To resolve", gap)) }
    if is_in_plans and last_entry is not none and considered.size == crossings.size {
      rows.push(("Still here?", advice))
    }

    faults.push("gives a verdict though a record is missing")
  } else if crossings.last() is some(last) and last.date.day_number() > planned.entry {
    rows.push(("To resolve", "the records run to {last.date}, after the planned entry"))
  } else {
    is_approved = approves(trips + approved, approved, limits, planned.entry, length_of(planned))
    verdict = if is_approved { "approved" } else { "refused" }
    rows =
      decision(trips + approved, approved, limits, planned, if is_under_way { today } else { none })
    if is_approved and not was_approved { faults.push("refuses a stay that the limits allow") }
    if was_approved and not is_approved {
      is_overlap = approved.any(other => overlap(planned, other))
      faults.push(
        "approves a stay that {if is_overlap { "overlaps another" } else { "breaks a limit" }}"
      )
    }
  }

  days = days_of(trips)
  var miscounted = List<Text>()
  for year in Set.of(days.map(number => date(number).year)) {
    (old_days, new_days) = (in_year(days, year), in_year(Set.of(days).keys(), year))
    shown = if gaps.is_empty() { "{new_days}" } else { "undecided" }
    rows.push(("Days in {year}", "old {old_days}, new {shown}"))
    if gaps.is_empty() and old_days != new_days { miscounted.push("{year}") }
  }

  if not miscounted.is_empty() { faults.push("miscounts {miscounted.join(", ")}") }
  rows.push(("Old counter", if was_approved { "approved" } else { "refused" }))
  if not faults.is_empty() {
    rows.push(("MISJUDGED", "the old counter {faults.join(", and ")}"))
  }

  width = rows.map(row => row.0.size).max() else panic("there's always a row")
  lines = rows.map(((label, value)) => "  {label.pad_end(width)}  {value}\n")
  Section {
    text: "{title}: {verdict}\n{lines.join("")}",
    is_approved: verdict == "approved",
    is_misjudged: not faults.is_empty(),
  }
}
