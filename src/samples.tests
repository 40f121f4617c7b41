// Short ways to write the values that tests use.
import time { Date }
import ./old_counter { Crossing }

pub fn date(text: Str) -> Date { Date.read(text) else panic("a test's date is valid") }

pub fn enters(text: Str) -> Crossing { Crossing { date: date(text), direction: :entry } }

pub fn leaves(text: Str) -> Crossing { Crossing { date: date(text), direction: :exit } }
