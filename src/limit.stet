// The limits on a visitor's days, and how each one counts a day of a stay.
import ./calendar { Day, DayCount }
import ./history { History, Trip, days_present, was_present }

pub type YearlyDays = DayCount where it <= 365
pub data Rolling { days: DayCount, window: DayCount } where days < window

pub type Limit = per_visit(DayCount) | yearly(YearlyDays) | rolling(Rolling)

// Counts the days in `from..until` that are in a past trip, in the stay `entry..=exit`, or in both.
pub spec fn days_with_stay(trips: [Trip], entry: Int, exit: Int, from: Int, until: Int) -> Int {
  decreases until - from
  claim 0 <= result <= max(until - from, 0)

  if until <= from { return 0 }
  day = until - 1
  days_with_stay(trips, entry, exit, from, day)
    + Int(was_present(trips, day) or entry <= day <= exit)
}

// The days that count toward a limit on one day of a stay, including that day.
pub spec fn counted(limit: Limit, trips: [Trip], entry: Int, day: Int) -> Int {
  match limit {
    :per_visit(_) => day - entry + 1
    :yearly(_) => days_with_stay(trips, entry, day, calendar.new_year(day), day + 1)
    :rolling(rolling) => days_with_stay(trips, entry, day, day + 1 - rolling.window, day + 1)
  }
}

pub spec fn is_satisfied(limit: Limit, trips: [Trip], entry: Int, day: Int) -> Bool {
  match limit {
    :per_visit(days) => counted(limit, trips, entry, day) <= days
    :yearly(days) => counted(limit, trips, entry, day) <= days
    :rolling(rolling) => counted(limit, trips, entry, day) <= rolling.days
  }
}

// Every day from the entry on counts, so the past trips only matter before it.
pub proof fn split_at_entry(trips: [Trip], entry: Int, exit: Int, from: Int, until: Int) {
  require from <= until <= exit + 1
  claim days_with_stay(trips, entry, exit, from, until)
    == days_present(trips, from, min(entry, until)) + max(until - max(from, entry), 0)
}

pub fn Limit.allowance(self) -> DayCount {
  match self {
    :per_visit(days) => days
    :yearly(days) => days
    :rolling(rolling) => rolling.days
  }
}

pub fn Limit.count(self, past: History, entry: Day, day: Day) -> Int {
  require entry <= day
  claim result == counted(self, past.trips, entry, day)

  from = match self {
    :per_visit(_) => entry
    :yearly(_) => calendar.start_of_year(day)
    :rolling(rolling) => day + 1 - rolling.window
  }

  proof split_at_entry(past.trips, entry, day, from, day + 1)
  if from < entry { past.days_in(from, entry) + day + 1 - entry } else { day + 1 - from }
}

pub fn Limit.permits(self, past: History, entry: Day, day: Day) -> Bool {
  require entry <= day
  claim result == is_satisfied(self, past.trips, entry, day)

  @count(past, entry, day) <= @allowance()
}
