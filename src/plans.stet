// Reads the planned trips, a CSV file with the columns visitor, entry and exit.
import csv
import time { Date }
import unicode
import ./calendar { Day }
import ./history { Trip }
import ./names
import ./records { lines_of }
import ./roster { Visitor }

pub table Problem   | message: Str {
  missing_column    | "the header needs the columns visitor, entry and exit"
  unknown_name      | "the records have no visitor of that name"
  bad_date          | "the entry and exit must be real dates, written as YYYY-MM-DD"
  exit_before_entry | "the exit is before the entry"
  hidden_trip       | "a quote is left open, and takes in a trip from a later line"
}

pub data InvalidRow { line: Int, problem: Problem }

// `visitor` is a position among the visitors of the records.
pub data Plan { visitor: Size, trip: Trip }

data Columns { name: Size, entry: Size, exit: Size }

spec fn Columns.fit(self, width: Int) -> Bool { @name < width and @entry < width and @exit < width }

// Returns the rows in the file's order.
pub fn parse(text: Str, visitors: [Visitor]) -> List<Plan> {
  var reader = csv.named_reader(text, ',')
  if hides_a_trip(reader.names.join(",")) { fail InvalidRow { line: 1, problem: :hidden_trip } }
  reader.rename_columns(name => name.trim().lower_ascii())
  columns = Columns {
    name: column(reader, "visitor"),
    entry: column(reader, "entry"),
    exit: column(reader, "exit"),
  }

  read_rows(edit reader, columns, visitors)
}

fn read_rows(edit reader: csv.Reader, columns: Columns, visitors: [Visitor]) -> List<Plan> {
  proved require columns.fit(reader.names.size)

  positions = positions_by_key(visitors)
  var rows = List<Plan>()
  while reader.next() {
    row = parse_row(reader.row, columns, positions) catch problem {
      fail InvalidRow { line: reader.line, problem }
    }

    rows.push(row)
  }

  rows
}

fn positions_by_key(visitors: [Visitor]) -> Map<Text, Size> {
  var positions = Map<Text, Size>()
  for at, visitor in visitors { positions[names.key(visitor.name)] = at }
  positions
}

fn parse_row(cells: [Text], columns: Columns, positions: Map<Text, Size>) -> Plan {
  proved require columns.fit(cells.size)

  if cells.any(cell => hides_a_trip(cell)) { fail Problem.hidden_trip }
  key = names.key(unicode.trim(cells[columns.name]))
  visitor = positions.get(key) else fail Problem.unknown_name
  (entry, exit) = (parse_day(cells[columns.entry].trim()), parse_day(cells[columns.exit].trim()))
  if exit < entry { fail Problem.exit_before_entry }
  Plan { visitor, trip: Trip { entry, exit } }
}

fn parse_day(cell: Str) -> Day {
  date = Date.read(cell) else fail Problem.bad_date
  if not records.is_real_date(date) { fail Problem.bad_date }
  date.day_number()
}

// As in the records, two stray quotes can make a row part of another's cell. It has two dates then.
fn hides_a_trip(text: Str) -> Bool {
  records.swallowed_cells(text).count(part => Date.read(part) is not none) >= 2
}

fn column(reader: csv.Reader, name: Str) -> Size {
  reader.names.find_where(found => found == name)
    else fail InvalidRow { line: 1, problem: :missing_column }
}
