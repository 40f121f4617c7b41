// Puts stray quotes into the lines of a file, for the tests of both the records and the plans.

// The lines have four cells each.
pub type Column = Int where 0 <= it <= 3

pub table LineEnding | text: Str {
  lf                 | "\n"
  cr_lf              | "\r\n"
  cr                 | "\r"
  blank_line         | "\r\n\n"
}

// A line may have a quote before one of its cells, and one after one.
pub data Slips { opens: Column? = none, closes: Column? = none, ending: LineEnding = :lf }

// Moves the first `turn` columns to the end, and then makes each line's slips.
pub fn file_of(lines: [Text], turn: Column, slips: [Slips]) -> Text {
  var text = ""
  for at, line in lines {
    parts = line.split(',').map(cell => "{cell}")
    var cells = parts[turn..] + parts[..turn]
    if slips[at].opens is some(column) { cells[column].insert(0, "\"") }
    if slips[at].closes is some(column) { cells[column].add("\"") }
    text.add("{cells.join(",")}{slips[at].ending.text}")
  }

  text
}

// Every way for a quote in one line to be closed in a later one, by any line ending.
fn pairs_of_quotes(line_count: Size) -> List<List<Slips>> {
  var found = List<List<Slips>>()
  for first in 0..line_count {
    for last in first + 1..line_count {
      for place in 0..16 {
        for ending in LineEnding.all {
          var slips = List.filled(line_count, Slips {})
          for at in first..last { slips[at].ending = ending }
          slips[first].opens = place / 4
          slips[last].closes = place % 4
          found.push(slips)
        }
      }
    }
  }

  found
}

// One pair in a file of any size, or two that join their lines alike, so that the widths agree.
pub fn every_pair() -> List<List<Slips>> {
  [2, 3, 4].flat_map(count => pairs_of_quotes(count))
    + pairs_of_quotes(2).map(slips => slips + slips)
}

// Most files with many slips are refused, so this makes every choice of them, in the first two
// lines or more.
pub fn parts_of(slips: [Slips]) -> List<List<Slips>> {
  var found = List<List<Slips>>(), so_far: List<List<Slips>> = [[]]
  for at, line in slips {
    choices = [Slips {}, Slips { ..line, opens: none }, Slips { ..line, closes: none }, line]
    so_far = so_far.flat_map(above => choices.map(choice => above + [choice]))
    if at > 0 { found.extend(so_far) }
  }

  found
}
