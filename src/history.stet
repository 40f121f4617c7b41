// A visitor's trips, each with both its dates, and the count of the days that they cover.
import time { Date }
import ./calendar { Day, DayCount }

// Both the day of entry and the day of exit are days in the country.
pub data Trip { entry: Day, exit: Day } where entry <= exit

pub fn Trip.length(self) -> DayCount { @exit - @entry + 1 }

// Someone may leave and return on one day, so sharing just that day isn't overlapping.
pub fn Trip.overlaps(self, other: Trip) -> Bool {
  claim result == not (@exit <= other.entry or other.exit <= @entry)

  @entry < other.exit and other.entry < @exit
}

pub spec fn was_present(trips: [Trip], day: Int) -> Bool {
  any trip in trips { trip.entry <= day <= trip.exit }
}

// Counts the days in `from..until` that are in some trip. It goes by days and not by trips, so a
// day counts once however many trips share it.
pub spec fn days_present(trips: [Trip], from: Int, until: Int) -> Int {
  decreases until - from
  claim 0 <= result <= max(until - from, 0)

  if until <= from { return 0 }
  days_present(trips, from, until - 1) + Int(was_present(trips, until - 1))
}

pub proof fn days_add_up(trips: [Trip], from: Int, middle: Int, until: Int) {
  require from <= middle <= until
  claim days_present(trips, from, until)
    == days_present(trips, from, middle) + days_present(trips, middle, until)
}

// One more trip adds just those of its days that weren't counted already.
proof fn one_more_trip(trips: [Trip], added: Trip, from: Int, until: Int) {
  spec first = max(from, added.entry)
  spec end = min(until, added.exit + 1)
  claim days_present(trips + [added], from, until)
    == days_present(trips, from, until) + max(end - first, 0) - days_present(trips, first, end)

  decreases until - from

  if until <= from { return }
  one_more_trip(trips, added, from, until - 1)
}

// The trips may be recorded ones, or approved ones that are still to come. `totals[n]` is how many
// of the n days from `first` on are in a trip, which makes each count a subtraction.
pub type History { pub readonly trips: List<Trip>, first: Day, totals: List<DayCount> }
  claim @totals.size >= 1
  claim every trip in @trips {
    @first <= trip.entry and trip.exit < @first + @totals.size - 1
  }
  claim every at, total in @totals { total == days_present(@trips, @first, @first + at) }

pub fn History.new(take trips: List<Trip>) -> History {
  claim result.trips == old trips

  first = trips.map(trip => trip.entry).min() else return History { trips, first: 0, totals: [0] }
  var last = first
  for trip in trips { last = max(last, trip.exit) }

  var totals: List<DayCount> = [0]
  for is_present in presence(trips, first, last) {
    totals.push(totals[totals.size - 1] + Int(is_present))
  }

  History { trips, first, totals }
}

// Says for each day from first to last whether it's in a trip.
fn presence(trips: [Trip], first: Day, last: Day) -> List<Bool> {
  require first <= last, every trip in trips { first <= trip.entry and trip.exit <= last }
  claim result.size == last - first + 1
  claim every at, is_present in result { is_present == was_present(trips, first + at) }

  var marks = List.filled(last - first + 1, false)
  for trip in trips {
    for day in trip.entry..trip.exit + 1 { marks[day - first] = true }
  }

  marks
}

// Counts the days in the country from `from` up to, but not including, `until`.
pub fn History.days_in(self, from: Int, until: Int) -> DayCount {
  require from <= until
  claim result == days_present(@trips, from, until)

  @days_before(until) - @days_before(from)
}

// Counts the days that one more trip would add to `days_in`.
pub fn History.days_added(self, added: Trip, from: Int, until: Int) -> Int {
  claim result == days_present(@trips + [added], from, until) - days_present(@trips, from, until)

  proof one_more_trip(@trips, added, from, until)
  (first, end) = (max(from, added.entry), min(until, added.exit + 1))
  if first < end { end - first - @days_in(first, end) } else { 0 }
}

fn History.days_before(self, day: Int) -> DayCount {
  claim result == days_present(@trips, @first, day)

  @totals[day.clamp(@first, @first + @totals.size - 1) - @first]
}

pub fn History.last_exit(self) -> Day? { @trips.map(trip => trip.exit).max() }

pub spec fn days_present_in_year(trips: [Trip], year: time.Year) -> Int {
  days_present(
    trips,
    time.epoch_day(Date { year, month: 1, day: 1 }),
    time.epoch_day(Date { year, month: 12, day: 31 }) + 1,
  )
}

pub fn History.days_in_year(self, year: time.Year) -> DayCount {
  claim result == days_present_in_year(@trips, year)

  first = Date { year, month: 1, day: 1 }
  last = Date { year, month: 12, day: 31 }
  @days_in(first.day_number(), last.day_number() + 1)
}

// The calendar years that some trip touches.
pub fn History.years(self) -> Set<time.Year> {
  claim every year: time.Year {
    result.has(year) == any trip in @trips { touches(trip, year) }
  }

  var years = Set<time.Year>()
  for trip in @trips {
    for year in calendar.date(trip.entry).year..calendar.date(trip.exit).year + 1 {
      years.add(year)
    }
  }

  years
}

pub spec fn touches(trip: Trip, year: Int) -> Bool {
  calendar.year_of(trip.entry) <= year <= calendar.year_of(trip.exit)
}

pub proof fn untouched_year_has_no_days(trips: [Trip], year: time.Year) {
  require every trip in trips { not touches(trip, year) }
  claim days_present_in_year(trips, year) == 0
}
