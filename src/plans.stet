// Reads the planned trips, a CSV file with the columns visitor, entry and exit.
import csv
import time { Date }
import unicode
import ./calendar { Day }
import ./history { Trip }
import ./names
import ./quotes
import ./records { lines_of }
import ./roster { Visitor }

pub table Problem   | message: Str {
  missing_column    | "the header needs the columns visitor, entry and exit"
  unknown_name      | "the records have no visitor of that name"
  bad_date          | "the entry and exit must be real dates, written as YYYY-MM-DD"
  exit_before_entry | "the exit is before the entry"
}

pub data InvalidRow { line: Int, problem: Problem }

// `visitor` is a position among the visitors of the records.
pub data Plan { visitor: Size, trip: Trip }

data Columns { name: Size, entry: Size, exit: Size }

spec fn Columns.fit(self, width: Int) -> Bool { @name < width and @entry < width and @exit < width }

spec fn is_written_as(day: Day, cell: [u8]) -> Bool {
  any date: Date { time.epoch_day(date) == day and cell == time.date_text(date) }
}

spec fn is_read_from(row: Plan, cells: [List<u8>], columns: Columns, visitors: [Visitor]) -> Bool {
  columns.fit(cells.size)
    and row.visitor < visitors.size
    and (any typed: Text {
      typed.bytes == cells[columns.name]
        and names.key(unicode.trim(typed)) == names.key(visitors[row.visitor].name)
    })
    and is_written_as(row.trip.entry, cells[columns.entry].trim())
    and is_written_as(row.trip.exit, cells[columns.exit].trim())
}

spec fn are_read_from(
  rows: [Plan],
  lines: [List<List<u8>>],
  columns: Columns,
  visitors: [Visitor],
) -> Bool {
  rows.size == lines.size
    and every at, row in rows { is_read_from(row, lines[at], columns, visitors) }
}

// Returns the rows in the file's order.
pub fn parse(text: Str, visitors: [Visitor]) -> List<Plan> {
  // The rows are all the lines below the header, each once and in order.
  claim if succeeds {
    last read_rows(_, columns, _) returned _
      and lines_of(text).size > 0
      and are_read_from(result, lines_of(text)[1..], columns, visitors)
  }

  claim if succeeds {
    every row in result { row.visitor < visitors.size }
  }

  quotes.check_header(text)
  var reader = csv.named_reader(text, ',')
  proof csv.table_splits_at_first_record(reader.names, csv.without_bom(text, true), ',')
  reader.rename_columns(name => name.trim().lower_ascii())
  columns = Columns {
    name: column(reader, "visitor"),
    entry: column(reader, "entry"),
    exit: column(reader, "exit"),
  }

  rows = read_rows(edit reader, columns, visitors)
  quotes.check_joined_lines(text, max(columns.name, max(columns.entry, columns.exit)))
  rows
}

fn read_rows(edit reader: csv.Reader, columns: Columns, visitors: [Visitor]) -> List<Plan> {
  proved require columns.fit(reader.names.size),
    not reader.is_exact(),
    reader.separator_byte() == ','
  spec lines = csv.table_of(old reader.remaining(), ',')
  claim if succeeds { are_read_from(result, lines, columns, visitors) }

  positions = positions_by_key(visitors)
  var rows = List<Plan>()
  while quotes.next_row(edit reader) {
    invariant csv.table_of(reader.remaining(), ',') == lines[rows.size..]
    invariant are_read_from(rows, lines[..rows.size], columns, visitors)

    row = parse_row(reader.row, columns, positions) catch problem {
      fail InvalidRow { line: reader.line, problem }
    }

    rows.push(row)
  }

  rows
}

fn positions_by_key(visitors: [Visitor]) -> Map<Text, Size> {
  claim every key, at in result { at < visitors.size and key == names.key(visitors[at].name) }

  var positions = Map<Text, Size>()
  for at, visitor in visitors { positions[names.key(visitor.name)] = at }
  positions
}

fn parse_row(cells: [Text], columns: Columns, positions: Map<Text, Size>) -> Plan {
  proved require columns.fit(cells.size)
  claim if succeeds {
    positions.get(names.key(unicode.trim(cells[columns.name]))) == result.visitor
      and is_written_as(result.trip.entry, cells[columns.entry].bytes.trim())
      and is_written_as(result.trip.exit, cells[columns.exit].bytes.trim())
  }

  key = names.key(unicode.trim(cells[columns.name]))
  visitor = positions.get(key) else fail Problem.unknown_name
  (entry, exit) = (parse_day(cells[columns.entry].trim()), parse_day(cells[columns.exit].trim()))
  if exit < entry { fail Problem.exit_before_entry }
  Plan { visitor, trip: Trip { entry, exit } }
}

fn parse_day(cell: Str) -> Day {
  claim if succeeds { is_written_as(result, cell) }

  date = calendar.read_date(cell) else fail Problem.bad_date
  date.day_number()
}

fn column(reader: csv.Reader, name: Str) -> Size {
  reader.names.find_where(found => found == name)
    else fail InvalidRow { line: 1, problem: :missing_column }
}
