// Reads the rows of a CSV file that staff keep. The records and the plans both go through here, so
// that their headings are found, and stray quotes are caught, in the same way.
import csv
import ./quotes

// The row begins on this line.
pub data InvalidRow { line: Int, reason: Text }

pub InvalidRow is Shown {
  fn text(self) -> Text { "line {@line}: {@reason}" }
}

// Where the three headings that a file needs were found, in the order in which they were asked for.
pub type Columns = [Size; 3]

pub spec fn fit(columns: Columns, width: Int) -> Bool {
  columns[0] < width and columns[1] < width and columns[2] < width
}

// The cells of each line that isn't blank, beginning with the header.
pub spec fn lines_of(text: [u8]) -> List<List<List<u8>>> {
  csv.table_of(csv.without_bom(text, true), ',')
}

pub type Sheet { text: Str, reader: csv.Reader, pub readonly columns: Columns }
  claim fit(@columns, @reader.names.size)
  claim not @reader.is_exact() and @reader.separator_byte() == ','

// The lines that haven't been read yet.
pub spec fn Sheet.remaining(self) -> List<List<List<u8>>> { csv.table_of(@reader.remaining(), ',') }

// Reads the header. The headings are given in lower case.
pub fn Sheet.new(text: Str, headings: [Str; 3]) -> Sheet {
  claim if succeeds {
    lines_of(text).size > 0 and result.remaining() == lines_of(text)[1..]
  }

  quotes.check_header(text)
  var reader = csv.named_reader(text, ',')
  reader.rename_columns(name => name.trim().lower_ascii())
  columns = find_columns(reader.names, headings) else fail InvalidRow {
    line: 1,
    reason: "the header needs the columns {headings[0]}, {headings[1]} and {headings[2]}",
  }

  Sheet { text, reader, columns }
}

fn find_columns(names: [Text], headings: [Str; 3]) -> Columns? {
  [
    try names.find_where(name => name == headings[0]),
    try names.find_where(name => name == headings[1]),
    try names.find_where(name => name == headings[2]),
  ]
}

// Moves on to the next row, or returns false if there is none. Some stray quotes only show once
// every row has been read, so no row can be trusted until then.
pub fn Sheet.next_row(edit self) -> Bool {
  has_row = quotes.next_row(edit @reader)
  if not has_row {
    quotes.check_joined_lines(@text, max(@columns[0], max(@columns[1], @columns[2])))
  }

  has_row
}

pub fn Sheet.cells(self) -> [Text] { @reader.row }

pub fn Sheet.invalid_row(self, reason: Str) -> InvalidRow {
  InvalidRow { line: @reader.line, reason }
}
