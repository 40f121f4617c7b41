// The command line, and which of its options go together.
import cli
import time { Date }
import ./answer { Question }
import ./calendar { Day, DayCount }
import ./failure { bad_usage }
import ./history { Trip }
import ./limit { Limit, Rolling, YearlyDays }

pub type StayLength = Int where 1 <= it <= calendar.total_days

// Says how long each visitor may stay on the next trip, and whom the old counter misjudges.
// RECORDS is a CSV file with the columns visitor, date and direction.
// Give --entry and --days, or else --plans, a CSV file with the columns visitor, entry and exit.
pub data Options {
  file: cli.FileOrDash,
  entry: Date?,               // the planned day of entry
  days: StayLength?,          // the planned stay's length, including the days of entry and exit
  plans: cli.FileOrDash?,     // judge each visitor's own trips, together
  today: Date?,               // with --plans, say how many days are left on trips under way
  per_visit: List<DayCount>,  // allow N days in one visit
  yearly: List<YearlyDays>,   // allow N days in a calendar year
  rolling: List<Rolling>,     // allow DAYS in any WINDOW days, as in 90/180
  visitor: Text?,             // review only this visitor
  misjudged: Bool,            // show only the histories or trips that the old counter misjudges
}

pub Options is cli.Cli {
  file as "RECORDS",
  entry as "--entry DATE",
  plans as "--plans FILE",
  today as "--today DATE",
  rolling as "--rolling DAYS/WINDOW",
  visitor as "--visitor NAME"
}

// What staff have asked for: one stay for every visitor, or each visitor's own trips.
pub type Job = one_stay(Question) | plans(file: cli.FileOrDash, limits: List<Limit>, today: Day?)

pub fn Options.job(self) -> Job {
  today = @current_day()
  file = @plans_file() else return :one_stay(@question())
  :plans(file, @limits(), today)
}

// No limit is dropped, made up or taken for another kind.
spec fn Options.has_just(self, limits: [Limit]) -> Bool {
  every one: Limit {
    limits.has(one) == match one {
      :per_visit(days) => @per_visit.has(days)
      :yearly(days) => @yearly.has(days)
      :rolling(rolling) => @rolling.has(rolling)
    }
  }
}

fn Options.limits(self) -> List<Limit> {
  claim if succeeds { @has_just(result) }
  claim fails == (@per_visit.size + @yearly.size + @rolling.size == 0)

  limits = @per_visit.map(days => Limit.per_visit(days))
    + @yearly.map(days => Limit.yearly(days))
    + @rolling.map(rolling => Limit.rolling(rolling))
  if limits.is_empty() {
    fail bad_usage("give at least one of --per-visit, --yearly and --rolling")
  }

  limits
}

fn Options.question(self) -> Question {
  claim if succeeds {
    @entry is some(date)
      and result.planned.entry == time.epoch_day(date)
      and result.planned.length() == @days
      and @has_just(result.limits)
  }

  claim succeeds
    == (@per_visit.size + @yearly.size + @rolling.size > 0
      and @entry is some(date)
      and @days is some(days)
      and date.year >= 1
      and time.epoch_day(date) + days - 1 <= calendar.last_day)

  date = @entry else fail bad_usage("--entry is needed (see --help)")
  days = @days else fail bad_usage("--days is needed (see --help)")
  limits = @limits()
  entry = date.day_number()
  exit = entry + days - 1
  if not calendar.is_real_date(date) or exit > calendar.last_day {
    fail bad_usage("the planned stay must lie in the years 1 to 9999")
  }

  Question { limits, planned: Trip { entry, exit } }
}

// std/cli keeps the last use of a repeated option. It can refuse repeats, but only of all options,
// and --visitor may be given twice.
fn times_given(option: Str) -> Int {
  var count = 0
  for word in Env.args() {
    if word == "--" { break }
    if word.cut('=').0 == option { count += 1 }
  }

  count
}

fn Options.plans_file(self) -> cli.FileOrDash? {
  file = try @plans
  if times_given("--plans") > 1 { fail bad_usage("--plans was given twice") }
  if @entry is not none or @days is not none {
    fail bad_usage("--plans can't be given with --entry or --days")
  }

  if file.file() is none and @file.file() is none {
    fail bad_usage("the records and --plans can't both be -")
  }

  file
}

fn Options.current_day(self) -> Day? {
  date = try @today
  if times_given("--today") > 1 { fail bad_usage("--today was given twice") }
  if @plans is none { fail bad_usage("--today can only be given with --plans") }
  if not calendar.is_real_date(date) { fail bad_usage("--today must lie in the years 1 to 9999") }
  date.day_number()
}
