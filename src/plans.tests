import csv
import ./quotes
import ./samples { trip }
import ./sheet { InvalidRow }
import ./stray_quotes { Slips }

const header = "visitor,entry,exit\n"

fn read(text: Str) -> List<Plan> {
  parse(text, [Visitor { name: "Ana O'Neil" }, Visitor { name: "Bo" }])
}

test "rows keep their order, and find their visitor however the name is typed" {
  expect read("{header}bo,2027-06-01,2027-06-09\n ANA  O’NEIL , 2027-03-01 , 2027-03-01 \n") == [
    Plan { visitor: 1, trip: trip("2027-06-01", "2027-06-09") },
    Plan { visitor: 0, trip: trip("2027-03-01", "2027-03-01") },
  ]
}

test "a spreadsheet's export is read by its column names" {
  expect read("\u{feff}Exit,Note, VISITOR ,Entry\r\n\r\n2027-03-09,\"a, b\",Bo,2027-03-01")
    == [Plan { visitor: 1, trip: trip("2027-03-01", "2027-03-09") }]
}

test "the header is required, and is enough" {
  expect read(header) == []
  expect read(each("", "visitor,entry\n", "visitor,date,direction\n")) fails InvalidRow {
    line: 1,
    reason: "the header needs the columns visitor, entry and exit",
  }
}

test "a row that can't be read is never skipped" {
  above = "{header}Bo,2027-01-01,2027-01-02\n"
  bad_date = each("", "2027-02-29", "1/2/2027", "0000-01-01")
  for dates in ["{bad_date},2027-03-01", "0001-01-01,{bad_date}"] {
    expect read("{above}Bo,{dates}") fails InvalidRow { line: 3, reason: Problem.bad_date.message }
  }

  for name in ["Bob", "", "\u{200b}"] {
    expect read("{above}{name},2027-03-01,2027-03-02") fails InvalidRow {
      line: 3,
      reason: Problem.unknown_name.message,
    }
  }

  expect read("{above}Bo,2027-03-02,2027-03-01") fails InvalidRow {
    line: 3,
    reason: Problem.exit_before_entry.message,
  }

  expect read("{above}Bo,2027-03-01\n") fails csv.ParseError { line: 3, .. }
}

test "wherever a quote is left open, it never takes in a later trip" {
  var lines: List<List<Text>> = [
    ["visitor", "entry", "exit", "port", "note"],
    ["Bo", "2027-01-01", "2027-01-02", "Air", ""],
    ["Bo", " 2027-02-01 ", " 2027-02-02 ", "", "late"],
    ["Bo", "2027-03-01", "2027-03-01", "Sea", ""],
  ]

  // Each column gets a turn at each place.
  turn = each(0..5)
  for edit cells in lines { cells = cells[turn..] + cells[..turn] }

  (opening_line, opening_cell) = (each(0..3), each(0..5))
  (closing_line, closing_cell) = (each(opening_line + 1..4), each(0..5))
  lines[opening_line][opening_cell].insert(0, "\"")
  lines[closing_line][closing_cell].add("\"")

  expect read(lines.map(cells => cells.join(",")).join(each("\n", "\r\n"))) fails _
}

// Returns a file that's accepted with a row missing, if there is one.
fn swallowing_file(turn: stray_quotes.Column, cases: [List<Slips>]) -> Text? {
  var lines: List<Text> = ["visitor,entry,exit,note"]
  for month in 1..=3 { lines.push("Bo,2027-0{month}-01,2027-0{month}-09,") }

  for slips in cases {
    text = stray_quotes.file_of(lines[..slips.size], turn, slips)
    rows = read(text) catch _ { continue }
    if rows.size != slips.size - 1 { return text }
  }

  none
}

test "no pair of stray quotes swallows a row of plans that are accepted" {
  expect swallowing_file(each(0..4), stray_quotes.every_pair()) == none
}

test "no mix of quotes and line endings swallows a row of plans that are accepted" (
  turn: stray_quotes.Column,
  slips: [Slips; 4],
) {
  expect swallowing_file(turn, stray_quotes.parts_of(slips)) == none
}

test "a note with a comma and a line break is refused" {
  note = "\"Was 2027-01-01 to 2027-01-09,{each("\n", "\r", "\r\n")}then moved\""
  (text, line) = each(
    ("visitor,entry,exit,note\nBo,2027-03-01,2027-03-09,{note}\n", 2),
    ("visitor,entry,exit,{note}\n", 1),
  )
  expect read(text) fails quotes.OpenQuote { line, sign: :in_one_cell }
}

test "a note may have several lines or a comma, and mention dates" {
  note = each("Promised on\n2026-12-01", "2027-01-01\n2027-01-09", "2027-01-01,2027-01-09")
  expect read("visitor,entry,exit,note\nBo,2027-03-01,2027-03-09,\"{note}\"\n").size == 1
}

test "damaged plans don't cause a panic" (position: u8, new_byte: u8?) {
  var bytes = copy "{header}\"Bo\",2027-01-01,2027-01-02\nBo,2027-03-01,2027-03-01\n".bytes
  at = Int(position) % bytes.size
  if new_byte is some(byte) { bytes[at] = byte } else { bytes.truncate(at) }
  _ = read(bytes.utf8_lossy()) catch _ { return }
}
