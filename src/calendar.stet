// Days as consecutive numbers, and the calendar years that they fall in.
import time { Date }

pub type Day = time.DayNumber

pub const first_day: Day = -719_528  // 0000-01-01
pub const last_day: Day = 2_932_896  // 9999-12-31

pub const total_days = 3_652_425

pub type DayCount = Int where 0 <= it <= total_days

pub fn date(day: Day) -> Date { Date.from_day_number(day) }

// Python's dates, which the old module uses, have no year 0.
pub fn is_real_date(date: Date) -> Bool { date.year >= 1 }

pub fn read_date(text: Str) -> Date? {
  found = try Date.read(text)
  if is_real_date(found) { found } else { none }
}

pub spec fn year_of(day: Int) -> Int { time.date_of_epoch_day(day).year }

// The first of January on or before this day.
pub spec fn new_year(day: Int) -> Int {
  time.epoch_day(Date { year: year_of(day), month: 1, day: 1 })
}

pub fn start_of_year(day: Day) -> Day {
  claim result == new_year(day) and result <= day

  new_year_date = Date { year: date(day).year, month: 1, day: 1 }
  new_year_date.day_number()
}

// A year has at least 365 days.
pub proof fn same_year(day: Day, later: Day) {
  require new_year(day) <= later < new_year(day) + 365
  claim new_year(later) == new_year(day)
}

pub proof fn years_are_in_order(day: Day, later: Day) {
  require day <= later
  claim year_of(day) <= year_of(later)
}
