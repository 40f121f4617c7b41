// Short ways to write the values that tests use.
import time { Date }
import ./calendar { Day, DayCount }
import ./history { Trip }
import ./limit { Limit, Rolling }
import ./old_counter { Crossing, Pair }

pub fn date(text: Str) -> Date { Date.read(text) else panic("a test's date is valid") }

pub fn enters(text: Str) -> Crossing { Crossing { date: date(text), direction: :entry } }

pub fn leaves(text: Str) -> Crossing { Crossing { date: date(text), direction: :exit } }

pub fn day(text: Str) -> Day { date(text).day_number() }

pub fn trip(entry: Str, exit: Str) -> Trip { Trip { entry: day(entry), exit: day(exit) } }

pub fn rolling(days: DayCount, window: DayCount) -> Limit { :rolling(Rolling { days, window }) }

pub fn whole(entry: Str, exit: Str) -> Pair { Pair { entry: date(entry), exit: date(exit) } }
