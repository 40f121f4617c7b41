// Finds stray quotes in the records and the plans. Two of them, such as ditto marks, make valid CSV
// in which the lines between them are one cell, so that one row swallows the next.
import csv

pub table Sign | message: Str {
  in_one_cell  | "a quote may be left open, since a cell has both a comma and a line break"
  in_every_row | "a quote may be left open, since a column has a line break in every row"
}

// The row begins on this line.
pub data OpenQuote { line: Int, sign: Sign }

pub OpenQuote is Shown {
  fn text(self) -> Text { "line {@line}: {@sign.message}" }
}

fn has_line_break(cell: Str) -> Bool { cell.has('\n') or cell.has('\r') }

fn check_row(reader: csv.Reader) {
  if reader.row.any(cell => cell.has(',') and has_line_break(cell)) {
    fail OpenQuote { line: reader.line, sign: :in_one_cell }
  }
}

pub fn check_header(text: Str) {
  var reader = csv.reader(text, ',')
  _ = next_row(edit reader)
}

// Reads and checks the next row, or returns false if there is none.
pub fn next_row(edit reader: csv.Reader) -> Bool {
  has_row = reader.next() catch e {
    // Quotes in different columns change the row's width too, but they're what staff have to mend.
    if e.kind is :wrong_cell_count { check_row(reader) }
    fail e
  }

  if has_row { check_row(reader) }
  has_row
}

// Quotes in one line's last cell and the next line's first have no comma between them. The row that
// they make is too wide, unless the header and all the other rows are joined in the same way. The
// header's first line then has all the columns that are needed, up to `last_needed`, and the join
// is in that line's last column.
pub fn check_joined_lines(text: Str, last_needed: Size) {
  var reader = csv.reader(text, ',')
  if not reader.next() { return }

  line = reader.line
  var joins = List<Size>()
  for column in last_needed..reader.row.size - 1 {
    if has_line_break(reader.row[column]) and can_join_into(reader.row.size, column + 1) {
      joins.push(column)
    }
  }

  while not joins.is_empty() and reader.next() {
    joins.retain(column => reader.row.get(column) is some(cell) and has_line_break(cell))
  }

  if not joins.is_empty() { fail OpenQuote { line, sign: :in_every_row } }
}

// Says whether lines of one width could be joined into a row this wide. The first line gives all
// its cells. Each later one adds a cell fewer, since its first is merged with the cell before it.
fn can_join_into(row_width: Size, line_width: Size) -> Bool {
  added_per_line = line_width - 1
  added_per_line > 0 and (row_width - line_width) % added_per_line == 0
}
