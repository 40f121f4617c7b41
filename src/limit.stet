// The limits on a visitor's days, and how each one counts a day of a stay.
//
// Here `trips` and `known` have both the recorded trips and any approved ones.
import ./calendar { Day, DayCount }
import ./history { History, Trip, days_present, was_present }

// A limit has to allow fewer days than its period can have, or it would limit nobody. That also
// catches 180/90 written for 90/180.
pub type YearlyDays = Int where 0 <= it <= 365
pub data Rolling { days: DayCount, window: DayCount } where days < window

pub Rolling is Shown {
  fn text(self) -> Text { "{@days}/{@window}" }
}

pub Rolling is FromText {
  misfit = "must be DAYS/WINDOW with fewer days than the window has, as in 90/180"

  fn read(text: Str) -> Rolling? {
    (days_text, window_text) = text.cut('/')
    days = try DayCount.of(try days_text.to_int())
    window = try DayCount.of(try (try window_text).to_int())
    if days < window { Rolling { days, window } } else { none }
  }
}

pub type Limit = per_visit(DayCount) | yearly(YearlyDays) | rolling(Rolling)

// Counts the days in `from..until` that are in one of the trips, in the stay `entry..=exit`, or in
// both.
pub spec fn days_with_stay(trips: [Trip], entry: Int, exit: Int, from: Int, until: Int) -> Int {
  decreases until - from
  claim 0 <= result <= max(until - from, 0)

  if until <= from { return 0 }
  day = until - 1
  days_with_stay(trips, entry, exit, from, day)
    + Int(was_present(trips, day) or entry <= day <= exit)
}

// The days that count toward a limit on one day of a stay, including that day.
pub spec fn counted(limit: Limit, trips: [Trip], entry: Int, day: Int) -> Int {
  match limit {
    :per_visit(_) => day - entry + 1
    :yearly(_) => days_with_stay(trips, entry, day, calendar.new_year(day), day + 1)
    :rolling(rolling) => days_with_stay(trips, entry, day, day + 1 - rolling.window, day + 1)
  }
}

pub spec fn is_satisfied(limit: Limit, trips: [Trip], entry: Int, day: Int) -> Bool {
  match limit {
    :per_visit(days) => counted(limit, trips, entry, day) <= days
    :yearly(days) => counted(limit, trips, entry, day) <= days
    :rolling(rolling) => counted(limit, trips, entry, day) <= rolling.days
  }
}

// Every day from the entry on counts, so the other trips only matter before it.
pub proof fn split_at_entry(trips: [Trip], entry: Int, exit: Int, from: Int, until: Int) {
  require from <= until <= exit + 1
  claim days_with_stay(trips, entry, exit, from, until)
    == days_present(trips, from, min(entry, until)) + max(until - max(from, entry), 0)
}

pub fn Limit.allowance(self) -> DayCount {
  match self {
    :per_visit(days) => days
    :yearly(days) => days
    :rolling(rolling) => rolling.days
  }
}

// The first of the days that are counted on one day of a stay.
fn Limit.counts_from(self, entry: Day, day: Day) -> Int {
  match self {
    :per_visit(_) => entry
    :yearly(_) => calendar.start_of_year(day)
    :rolling(rolling) => day + 1 - rolling.window
  }
}

pub fn Limit.count(self, known: History, entry: Day, day: Day) -> Int {
  require entry <= day
  claim result == counted(self, known.trips, entry, day)

  from = @counts_from(entry, day)
  proof split_at_entry(known.trips, entry, day, from, day + 1)
  if from < entry { known.days_in(from, entry) + day + 1 - entry } else { day + 1 - from }
}

pub fn Limit.permits(self, known: History, entry: Day, day: Day) -> Bool {
  require entry <= day
  claim result == is_satisfied(self, known.trips, entry, day)

  @count(known, entry, day) <= @allowance()
}

// Says whether a trip that satisfies the limit still would if another were taken too.
pub fn Limit.survives(self, known: History, trip: Trip, added: Trip) -> Bool {
  proved require every day in trip.entry..trip.exit + 1 {
    is_satisfied(self, known.trips, trip.entry, day)
  }

  claim result == every day in trip.entry..trip.exit + 1 {
    is_satisfied(self, known.trips + [added], trip.entry, day)
  }

  if trip.entry <= added.entry or added.exit + @reach() < trip.entry {
    // The added days come too late, or too early, to be in any of the trip's counts.
    prove every day in trip.entry..trip.exit + 1 {
      is_satisfied(self, known.trips + [added], trip.entry, day)
    } by {
      // Each day's count is the one that satisfied the limit before.
      count_is_unchanged(self, known.trips, added, trip.entry, day)
    }

    return true
  }

  // A count grows during a trip, so the last day is the likeliest to be over.
  for day in reverse trip.entry..trip.exit + 1 {
    proof count_with_another(self, known.trips, added, trip.entry, day)
    more = known.days_added(added, @counts_from(trip.entry, day), trip.entry)
    if @count(known, trip.entry, day) + more > @allowance() { return false }
  }

  true
}

// A day in the country can count toward another trip's limit for this many days after it.
fn Limit.reach(self) -> DayCount {
  match self {
    :per_visit(_) => 0
    :yearly(_) => 365
    :rolling(rolling) => rolling.window - 1
  }
}

// Another trip changes a count only by its days before the entry.
proof fn count_with_another(limit: Limit, trips: [Trip], added: Trip, entry: Day, day: Day) {
  require entry <= day

  spec from = limit.counts_from(entry, day)
  claim counted(limit, trips + [added], entry, day) - counted(limit, trips, entry, day)
    == days_present(trips + [added], from, entry) - days_present(trips, from, entry)

  split_at_entry(trips, entry, day, from, day + 1)
}

proof fn count_is_unchanged(limit: Limit, trips: [Trip], added: Trip, entry: Day, day: Day) {
  require entry <= day, entry <= added.entry or added.exit + limit.reach() < entry
  claim counted(limit, trips + [added], entry, day) == counted(limit, trips, entry, day)
}

// True if a stay this long breaks the limit whenever it begins. A stay that crosses the new year
// can use two years' days, and with 365 a year it can cross more than one.
pub fn Limit.rules_out(self, length: Int) -> Bool {
  match self {
    :per_visit(days) => length > days
    :yearly(days) => days < 365 and length > 2 * days
    :rolling(rolling) => length > rolling.days
  }
}

pub proof fn ruled_out_stay_breaks_limit(limit: Limit, trips: [Trip], entry: Day, exit: Day) {
  require limit.rules_out(exit - entry + 1)
  claim any day in entry..exit + 1 { not is_satisfied(limit, trips, entry, day) }

  match limit {
    // These are broken by the stay's last day.
    :per_visit(_) | :rolling(_) => prove not is_satisfied(limit, trips, entry, exit)
    :yearly(days) => {
      // Count from the entry, or from the new year if one comes before the days run out.
      start = max(entry, calendar.new_year(entry + days))

      // From a new year, the days all lie in that year.
      if start > entry { calendar.same_year(entry + days, start + days) }

      // That's the first day too many.
      prove not is_satisfied(limit, trips, entry, start + days)
    }
  }
}

// Entering later can only lower a day's count.
pub proof fn later_entry_is_satisfied(limit: Limit, trips: [Trip], entry: Int, day: Int) {
  require is_satisfied(limit, trips, entry, day)
  claim is_satisfied(limit, trips, entry + 1, day)
}
