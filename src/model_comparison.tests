// Compares whole reports with the slow model's, on generated records, plans and limits.
import time { Date }
import server/scenarios { CommandResult, run_command }
import ./history { Trip }
import ./limit { Limit }
import ./main { expect_run_with_plans, with_tool }
import ./model { Section }
import ./old_counter { Crossing }
import ./samples { day, rolling }

type Few = Int where 0 <= it <= 9
type FewNights = Int where 0 <= it <= 4
type SomeTrips = List<(Few, Few)> where it.size <= 3
type UpToTwo = List<Few> where it.size <= 2

// Each trip is the days spent away before it, and its nights. One record may have been lost.
data Traveler { trips: SomeTrips, lost_record: Few? }

// The trips begin just before a new year, which is followed by a leap day.
fn Traveler.crossings(self) -> List<Crossing> {
  var crossings = List<Crossing>(), today: Int = day("2027-12-20")
  for (away, nights) in @trips {
    crossings.push(Crossing { date: Date.from_day_number(today + away), direction: :entry })
    today += away + nights
    crossings.push(Crossing { date: Date.from_day_number(today), direction: :exit })
  }

  if @lost_record is some(at) and at < crossings.size { crossings.remove(at) }
  crossings
}

const names: List<Text> = ["Ana", "Bo", "Chidi"]

// Lists the names, and then everyone's crossings, latest day first.
fn records_of(histories: [List<Crossing>]) -> Text {
  var rows = List<(Text, Crossing)>()
  for at, crossings in histories {
    for crossing in crossings { rows.push((names[at].upper_ascii(), crossing)) }
  }

  rows.sort_by(row => -row.1.date.day_number())
  "visitor,date,direction\n"
    + names.map(name => "{name},,\n").join("")
    + rows.map(((name, crossing)) => "{name},{crossing.date},{crossing.direction.name}\n").join("")
}

fn option_for(one: Limit) -> Text {
  match one {
    :per_visit(days) => "--per-visit {days}"
    :yearly(days) => "--yearly {days}"
    :rolling(rule) => "--rolling {rule}"
  }
}

fn options_for(limits: [Limit], only_misjudged: Bool) -> Text {
  var options = limits.map(one => option_for(one))
  if only_misjudged { options.push("--misjudged") }
  options.join(" ")
}

fn limits_of(per_visit: UpToTwo, yearly: UpToTwo, windows: UpToTwo) -> List<Limit> {
  var limits = per_visit.map(days => Limit.per_visit(days + 2))
    + yearly.map(days => Limit.yearly(2 * days + 1))
    + windows.map(days => rolling(days + 3, 2 * days + 8))
  if limits.is_empty() { limits.push(:yearly(12)) }
  limits
}

// The report from its line of limits on.
fn modeled_report(limits: [Limit], sections: [Section], noun: Str, only_misjudged: Bool) -> Text {
  var text = "Limits: {limits.map(one => model.describe(one)).join("; ")}\n"
  for section in sections {
    if section.is_misjudged or not only_misjudged { text.add("\n{section.text}") }
  }

  misjudged = sections.count(section => section.is_misjudged)
  text + "\nThe old counter misjudges {misjudged} of {sections.size} {noun}.\n"
}

test "the whole report matches a slow model" (
  travelers: [Traveler; 3],
  wait: Few,
  nights: Few,
  per_visit: UpToTwo,
  yearly: UpToTwo,
  windows: UpToTwo,
  only_misjudged: Bool,
) with scenarios {
  limits = limits_of(per_visit, yearly, windows)

  // This is Ana's next trip, but the others' records may run past it.
  entry = (travelers[0].crossings().last()?.date.day_number() else day("2027-12-25")) + wait
  planned = Trip { entry, exit: entry + nights }
  (first, last) = (Date.from_day_number(entry), Date.from_day_number(entry + nights))

  histories = travelers.map(traveler => traveler.crossings())
  var sections = List<Section>()
  for at, crossings in histories {
    sections.push(model.section(names[at], crossings, limits, planned))
  }

  stdout = "Planned stay: {(nights + 1).with_noun("day")}, {first} to {last}\n"
    + modeled_report(limits, sections, "histories", only_misjudged)
  command = "- --entry {first} --days {nights + 1} {options_for(limits, only_misjudged)}"
  with_tool(() => {
    expect run_command(command, input: records_of(histories)) == CommandResult { stdout }
  })
}

// Each row is a visitor's position and a trip.
fn expect_plans_as_modeled(
  histories: [List<Crossing>],
  rows: [(Int, Trip)],
  limits: [Limit],
  today: Int?,
  only_misjudged: Bool,
) {
  var planned = "visitor,entry,exit\n", approved = List.filled(2, List<Trip>())
  var sections = List<Section>()
  for (at, trip) in rows {
    (first, last) = (Date.from_day_number(trip.entry), Date.from_day_number(trip.exit))
    planned.add("{names[at].lower_ascii()},{first},{last}\n")

    title = "{names[at]}, {first} to {last} ({(trip.exit - trip.entry + 1).with_noun("day")})"
    section =
      model.section(title, histories[at], limits, trip, approved[at], today, is_in_plans: true)
    if section.is_approved { approved[at].push(trip) }
    sections.push(section)
  }

  var command = "--plans plans.csv {options_for(limits, only_misjudged)}"
  if today is some(number) { command.add(" --today {Date.from_day_number(number)}") }
  stdout = modeled_report(limits, sections, "trips", only_misjudged)
  expect_run_with_plans(records_of(histories), planned, command, CommandResult { stdout })
}

// A row's entry is `weeks` and `days` after the day on which the records begin.
data PlannedRow { is_for_bo: Bool, weeks: FewWeeks, days: Few, nights: FewNights }

type FewWeeks = Int where 0 <= it <= 4

test "the whole report on plans matches a slow model" (
  bo: Traveler,
  rows: [PlannedRow; 8],
  per_visit: UpToTwo,
  yearly: UpToTwo,
  windows: UpToTwo,
  only_misjudged: Bool,
) with scenarios {
  limits = limits_of(per_visit, yearly, windows)

  // Ana's records end before any row, so that hers are all decided.
  travelers = [Traveler { trips: [(0, 0)], lost_record: none }, bo]
  trips = rows.map(row => {
    entry = day("2027-12-20") + 7 * row.weeks + row.days
    (Int(row.is_for_bo), Trip { entry, exit: entry + row.nights })
  })

  histories = travelers.map(traveler => traveler.crossings())
  expect_plans_as_modeled(histories, trips, limits, today: none, only_misjudged: only_misjudged)
}

// A row begins on the day of Ana's last entry, or else some days before or after it.
data NearbyRow { is_for_bo: Bool, shift: Shift?, nights: Few }

type Shift = Int where -4 <= it <= 20

test "the whole report on a trip that's under way matches a slow model" (
  ana: Traveler,
  bo: Traveler,
  away: Few,
  elapsed: FewNights,
  rows: [NearbyRow; 8],
  per_visit: UpToTwo,
  yearly: UpToTwo,
  windows: UpToTwo,
  only_misjudged: Bool,
) with scenarios {
  earlier = ana.crossings()
  entered = (earlier.last()?.date.day_number() else day("2027-12-25")) + away
  open = Crossing { date: Date.from_day_number(entered), direction: :entry }
  trips = rows.map(row => {
    entry = entered + (row.shift else 0)
    (Int(row.is_for_bo), Trip { entry, exit: entry + row.nights })
  })

  limits = limits_of(per_visit, yearly, windows)
  today = entered + elapsed - 1
  expect_plans_as_modeled([earlier + [open], bo.crossings()], trips, limits, today, only_misjudged)
}
