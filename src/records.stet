// Reads the border records, a CSV file with the columns visitor, date and direction.
import time
import unicode
import ./calendar
import ./names
import ./old_counter { Crossing, Direction }
import ./roster { Roster, Row, Visitor }
import ./sheet { Columns, Sheet, lines_of }

table Problem   | message: Str {
  no_name       | "the visitor has no name"
  no_letter     | "the visitor's name has no letter or digit"
  bad_date      | "the date must be a real one, written as YYYY-MM-DD"
  bad_direction | "the direction must be entry or exit"
  wrong_cells   | "the row has a date and a direction, but not in their own columns"
}

spec fn is_read_from(row: Row, cells: [List<u8>], columns: Columns) -> Bool {
  [name, date, direction] = columns
  sheet.fit(columns, cells.size)
    and (any typed: Text {
      typed.bytes == cells[name] and row.name == unicode.trim(typed)
    })
    and row.key == names.key(row.name)
    and is_written_as(row.crossing, cells[date].trim(), cells[direction].trim())
}

spec fn is_written_as(found: Crossing?, date: [u8], direction: [u8]) -> Bool {
  crossing = found else return date.is_empty() and direction.is_empty()
  date == time.date_text(crossing.date) and match crossing.direction {
    :entry => direction.lower_ascii() == "entry"
    :exit => direction.lower_ascii() == "exit"
  }
}

spec fn are_read_from(rows: [Row], lines: [List<List<u8>>], columns: Columns) -> Bool {
  rows.size == lines.size and every at, row in rows { is_read_from(row, lines[at], columns) }
}

// Returns the visitors in the order in which they first appear.
pub fn parse(text: Str) -> List<Visitor> {
  claim if succeeds {
    last gather(text) returned gathered and result == gathered.by_key.values()
  }

  gather(text).by_key.values()
}

fn gather(text: Str) -> Roster {
  // The rows that were gathered are all the lines below the header, each once and in order.
  claim if succeeds {
    last Sheet.new returned file
      and lines_of(text).size > 0
      and are_read_from(result.rows, lines_of(text)[1..], file.columns)
  }

  var file = Sheet(text, ["visitor", "date", "direction"]), gathered = Roster()
  spec lines = file.remaining()
  while file.next_row() {
    invariant file.remaining() == lines[gathered.rows.size..]
    invariant are_read_from(gathered.rows, lines[..gathered.rows.size], file.columns)

    row = parse_row(file.cells(), file.columns) catch problem {
      fail file.invalid_row(problem.message)
    }

    gathered.add(row)
  }

  gathered
}

fn parse_row(cells: [Text], columns: Columns) -> Row {
  proved require sheet.fit(columns, cells.size)
  claim if succeeds {
    [name, date, direction] = columns
    result.name == unicode.trim(cells[name])
      and is_written_as(result.crossing, cells[date].bytes.trim(), cells[direction].bytes.trim())
  }

  [name, date, direction] = columns
  crossing = parse_crossing(cells[date].trim(), cells[direction].trim())
  if crossing is none and holds_a_record(cells) { fail Problem.wrong_cells }
  row = Row(unicode.trim(cells[name]), crossing)
  if row.key.is_empty() { fail Problem.no_name }

  // A ditto mark is no name. Unicode calls some apostrophes letters, but the key has none of those.
  if not row.key.chars.any(char => unicode.is_letter(char) or unicode.is_digit(char)) {
    fail Problem.no_letter
  }

  row
}

const separators = ascii_set(",;\t")

// A line that was pasted into one cell, or shifted into spare columns, would pass for a first-time
// visitor's. A birth date, or a note such as "single entry", isn't enough to suspect that.
fn holds_a_record(cells: [Text]) -> Bool {
  parts = cells.flat_map(cell => cell.split_in(separators).map(part => unicode.trim(part)))
  parts.any(part => calendar.read_date(part) is not none)
    and parts.any(part => Direction.from_name(part.lower_ascii()) is not none)
}

// A row with only a name lists a first-time visitor, and has no crossing.
fn parse_crossing(date_cell: Str, direction_cell: Str) -> Crossing? {
  claim if succeeds { is_written_as(result, date_cell, direction_cell) }

  if date_cell.is_empty() and direction_cell.is_empty() { return none }

  date = calendar.read_date(date_cell) else fail Problem.bad_date
  direction = Direction.from_name(direction_cell.lower_ascii()) else fail Problem.bad_direction
  Crossing { date, direction }
}
