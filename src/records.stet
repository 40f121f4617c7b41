// Reads the border records, a CSV file with the columns visitor, date and direction.
import csv
import time
import unicode
import ./calendar
import ./names
import ./old_counter { Crossing, Direction }
import ./quotes
import ./roster { Roster, Row, Visitor }

pub table Problem | message: Str {
  missing_column  | "the header needs the columns visitor, date and direction"
  no_name         | "the visitor has no name"
  no_letter       | "the visitor's name has no letter or digit"
  bad_date        | "the date must be a real one, written as YYYY-MM-DD"
  bad_direction   | "the direction must be entry or exit"
  wrong_cells     | "the row has a date and a direction, but not in their own columns"
}

pub data InvalidRow { line: Int, problem: Problem }

data Columns { name: Size, date: Size, direction: Size }

// The cells of each line that isn't blank, beginning with the header.
pub spec fn lines_of(text: [u8]) -> List<List<List<u8>>> {
  csv.table_of(csv.without_bom(text, true), ',')
}

spec fn is_read_from(row: Row, cells: [List<u8>], columns: Columns) -> Bool {
  columns.fit(cells.size)
    and (any typed: Text {
      typed.bytes == cells[columns.name] and row.name == unicode.trim(typed)
    })
    and row.key == names.key(row.name)
    and is_written_as(row.crossing, cells[columns.date].trim(), cells[columns.direction].trim())
}

spec fn is_written_as(found: Crossing?, date: [u8], direction: [u8]) -> Bool {
  crossing = found else return date.is_empty() and direction.is_empty()
  date == time.date_text(crossing.date) and match crossing.direction {
    :entry => direction.lower_ascii() == "entry"
    :exit => direction.lower_ascii() == "exit"
  }
}

spec fn Columns.fit(self, width: Int) -> Bool {
  @name < width and @date < width and @direction < width
}

spec fn are_read_from(rows: [Row], lines: [List<List<u8>>], columns: Columns) -> Bool {
  rows.size == lines.size and every at, row in rows { is_read_from(row, lines[at], columns) }
}

// Returns the visitors in the order in which they first appear.
pub fn parse(text: Str) -> List<Visitor> {
  // The rows that were gathered are all the lines below the header, each once and in order.
  claim if succeeds {
    last read_rows(_, columns) returned gathered
      and result == gathered.by_key.values()
      and lines_of(text).size > 0
      and are_read_from(gathered.rows, lines_of(text)[1..], columns)
  }

  quotes.check_header(text)
  var reader = csv.named_reader(text, ',')
  proof csv.table_splits_at_first_record(reader.names, csv.without_bom(text, true), ',')
  reader.rename_columns(name => name.trim().lower_ascii())
  columns = Columns {
    name: column(reader, "visitor"),
    date: column(reader, "date"),
    direction: column(reader, "direction"),
  }

  gathered = read_rows(edit reader, columns)
  quotes.check_joined_lines(text, max(columns.name, max(columns.date, columns.direction)))
  gathered.by_key.values()
}

fn read_rows(edit reader: csv.Reader, columns: Columns) -> Roster {
  proved require columns.fit(reader.names.size),
    not reader.is_exact(),
    reader.separator_byte() == ','
  spec lines = csv.table_of(old reader.remaining(), ',')
  claim if succeeds { are_read_from(result.rows, lines, columns) }

  var gathered = Roster()
  while quotes.next_row(edit reader) {
    invariant csv.table_of(reader.remaining(), ',') == lines[gathered.rows.size..]
    invariant are_read_from(gathered.rows, lines[..gathered.rows.size], columns)

    row = parse_row(reader.row, columns) catch problem {
      fail InvalidRow { line: reader.line, problem }
    }

    gathered.add(row)
  }

  gathered
}

fn parse_row(cells: [Text], columns: Columns) -> Row {
  proved require columns.fit(cells.size)
  claim if succeeds {
    result.name == unicode.trim(cells[columns.name])
      and is_written_as(
        result.crossing,
        cells[columns.date].bytes.trim(),
        cells[columns.direction].bytes.trim(),
      )
  }

  crossing = parse_crossing(cells[columns.date].trim(), cells[columns.direction].trim())
  if crossing is none and holds_a_record(cells) { fail Problem.wrong_cells }
  row = Row(unicode.trim(cells[columns.name]), crossing)
  if row.key.is_empty() { fail Problem.no_name }

  // A ditto mark is no name. Unicode calls some apostrophes letters, but the key has none of those.
  if not row.key.chars.any(char => unicode.is_letter(char) or unicode.is_digit(char)) {
    fail Problem.no_letter
  }

  row
}

const separators = ascii_set(",;\t")

// A line that was pasted into one cell, or shifted into spare columns, would pass for a first-time
// visitor's. A birth date, or a note such as "single entry", isn't enough to suspect that.
fn holds_a_record(cells: [Text]) -> Bool {
  parts = cells.flat_map(cell => cell.split_in(separators).map(part => unicode.trim(part)))
  parts.any(part => calendar.read_date(part) is not none)
    and parts.any(part => Direction.from_name(part.lower_ascii()) is not none)
}

fn column(reader: csv.Reader, name: Str) -> Size {
  reader.names.find_where(found => found == name)
    else fail InvalidRow { line: 1, problem: :missing_column }
}

// A row with only a name lists a first-time visitor, and has no crossing.
fn parse_crossing(date_cell: Str, direction_cell: Str) -> Crossing? {
  claim if succeeds { is_written_as(result, date_cell, direction_cell) }

  if date_cell.is_empty() and direction_cell.is_empty() { return none }

  date = calendar.read_date(date_cell) else fail Problem.bad_date
  direction = Direction.from_name(direction_cell.lower_ascii()) else fail Problem.bad_direction
  Crossing { date, direction }
}
