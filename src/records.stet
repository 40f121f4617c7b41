// Reads the border records, a CSV file with the columns visitor, date and direction.
import csv
import time { Date }
import unicode
import ./old_counter { Crossing, Direction }
import ./roster { Roster, Row, Visitor }

pub table Problem | message: Str {
  missing_column  | "the header needs the columns visitor, date and direction"
  no_name         | "the visitor has no name"
  bad_date        | "the date must be a real one, written as YYYY-MM-DD"
  bad_direction   | "the direction must be entry or exit"
}

pub data InvalidRow { line: Int, problem: Problem }

// Python's dates, which the old module uses, have no year 0.
pub fn is_real_date(date: Date) -> Bool { date.year >= 1 }

// Returns the visitors in the order in which they first appear.
pub fn parse(text: Str) -> List<Visitor> {
  var reader = csv.named_reader(text, ',')
  reader.rename_columns(name => name.trim().lower_ascii())
  (name_at, date_at, direction_at) =
    (column(reader, "visitor"), column(reader, "date"), column(reader, "direction"))

  var gathered = Roster()
  while reader.next() {
    name = unicode.trim(reader.row[name_at])
    if name.is_empty() { fail InvalidRow { line: reader.line, problem: :no_name } }
    crossing = parse_crossing(
      reader.row[date_at].trim(),
      reader.row[direction_at].trim(),
    ) catch problem {
      fail InvalidRow { line: reader.line, problem }
    }

    gathered.add(Row(name, crossing))
  }

  gathered.by_key.values()
}

fn column(reader: csv.Reader, name: Str) -> Size {
  reader.names.find_where(found => found == name)
    else fail InvalidRow { line: 1, problem: :missing_column }
}

// A row with only a name lists a first-time visitor, and has no crossing.
fn parse_crossing(date_cell: Str, direction_cell: Str) -> Crossing? {
  if date_cell.is_empty() and direction_cell.is_empty() { return none }

  date = Date.read(date_cell) else fail Problem.bad_date
  if not is_real_date(date) { fail Problem.bad_date }
  direction = Direction.from_name(direction_cell.lower_ascii()) else fail Problem.bad_direction
  Crossing { date, direction }
}
