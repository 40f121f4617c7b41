// The consulate's older module, legacy/stay_counter.py. old_counter.py answers this port with it.
import time { Date }

pub type Direction = entry | exit
pub data Crossing { date: Date, direction: Direction }

// A trip as the old module pairs it. A side is none if its record is missing.
pub data Pair { entry: Date?, exit: Date? }

// A planned stay, which always has both its dates.
pub data Stay { entry: Date, exit: Date }

pub port OldCounter {
  // Pairs one visitor's records, in order of date. Those of one day keep the order given.
  pair(crossings: [Crossing]) readonly -> List<Pair>

  days_by_year(pairs: [Pair]) readonly -> Map<time.Year, Int>

  approves(pairs: [Pair], entry: Date, exit: Date, yearly_limit: Int?) readonly -> Bool

  // Asks that about each stay by itself. A long history is sent to Python just once.
  approves_each(pairs: [Pair], stays: [Stay], yearly_limit: Int?) readonly -> List<Bool>
}
