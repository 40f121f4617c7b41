// Reads the planned trips, a CSV file with the columns visitor, entry and exit.
import time { Date }
import unicode
import ./calendar { Day }
import ./history { Trip }
import ./names
import ./roster { Visitor }
import ./sheet { Columns, Sheet, lines_of }

table Problem       | message: Str {
  unknown_name      | "the records have no visitor of that name"
  bad_date          | "the entry and exit must be real dates, written as YYYY-MM-DD"
  exit_before_entry | "the exit is before the entry"
}

// `visitor` is a position among the visitors of the records.
pub data Plan { visitor: Size, trip: Trip }

spec fn is_written_as(day: Day, cell: [u8]) -> Bool {
  any date: Date { time.epoch_day(date) == day and cell == time.date_text(date) }
}

spec fn is_read_from(row: Plan, cells: [List<u8>], columns: Columns, visitors: [Visitor]) -> Bool {
  [name, entry, exit] = columns
  sheet.fit(columns, cells.size)
    and row.visitor < visitors.size
    and (any typed: Text {
      typed.bytes == cells[name]
        and names.key(unicode.trim(typed)) == names.key(visitors[row.visitor].name)
    })
    and is_written_as(row.trip.entry, cells[entry].trim())
    and is_written_as(row.trip.exit, cells[exit].trim())
}

spec fn are_read_from(
  rows: [Plan],
  lines: [List<List<u8>>],
  columns: Columns,
  visitors: [Visitor],
) -> Bool {
  rows.size == lines.size
    and every at, row in rows { is_read_from(row, lines[at], columns, visitors) }
}

// Returns the rows in the file's order.
pub fn parse(text: Str, visitors: [Visitor]) -> List<Plan> {
  // The rows are all the lines below the header, each once and in order.
  claim if succeeds {
    last Sheet.new returned file
      and lines_of(text).size > 0
      and are_read_from(result, lines_of(text)[1..], file.columns, visitors)
  }

  claim if succeeds {
    every row in result { row.visitor < visitors.size }
  }

  var file = Sheet(text, ["visitor", "entry", "exit"]), rows = List<Plan>()
  spec lines = file.remaining()
  positions = positions_by_key(visitors)
  while file.next_row() {
    invariant file.remaining() == lines[rows.size..]
    invariant are_read_from(rows, lines[..rows.size], file.columns, visitors)

    row = parse_row(file.cells(), file.columns, positions) catch problem {
      fail file.invalid_row(problem.message)
    }

    rows.push(row)
  }

  rows
}

fn positions_by_key(visitors: [Visitor]) -> Map<Text, Size> {
  claim every key, at in result { at < visitors.size and key == names.key(visitors[at].name) }

  var positions = Map<Text, Size>()
  for at, visitor in visitors { positions[names.key(visitor.name)] = at }
  positions
}

fn parse_row(cells: [Text], columns: Columns, positions: Map<Text, Size>) -> Plan {
  proved require sheet.fit(columns, cells.size)
  claim if succeeds {
    [name, entry, exit] = columns
    positions.get(names.key(unicode.trim(cells[name]))) == result.visitor
      and is_written_as(result.trip.entry, cells[entry].bytes.trim())
      and is_written_as(result.trip.exit, cells[exit].bytes.trim())
  }

  [name, entry, exit] = columns
  visitor = positions.get(names.key(unicode.trim(cells[name]))) else fail Problem.unknown_name
  (first, last) = (parse_day(cells[entry].trim()), parse_day(cells[exit].trim()))
  if last < first { fail Problem.exit_before_entry }
  Plan { visitor, trip: Trip { entry: first, exit: last } }
}

fn parse_day(cell: Str) -> Day {
  claim if succeeds { is_written_as(result, cell) }

  date = calendar.read_date(cell) else fail Problem.bad_date
  date.day_number()
}
