import csv
import ./samples { trip }
import ./sheet { InvalidRow }

const header = "visitor,entry,exit\n"

fn read(text: Str) -> List<Plan> {
  parse(text, [Visitor { name: "Ana O'Neil" }, Visitor { name: "Bo" }])
}

test "rows keep their order, and find their visitor however the name is typed" {
  expect read("{header}bo,2027-06-01,2027-06-09\n ANA  O’NEIL , 2027-03-01 , 2027-03-01 \n") == [
    Plan { visitor: 1, trip: trip("2027-06-01", "2027-06-09") },
    Plan { visitor: 0, trip: trip("2027-03-01", "2027-03-01") },
  ]
}

test "a spreadsheet's export is read by its column names" {
  expect read("\u{feff}Exit,Note, VISITOR ,Entry\r\n\r\n2027-03-09,\"a, b\",Bo,2027-03-01")
    == [Plan { visitor: 1, trip: trip("2027-03-01", "2027-03-09") }]
}

test "the header is required, and is enough" {
  expect read(header) == []
  expect read(each("", "visitor,entry\n", "visitor,date,direction\n")) fails InvalidRow {
    line: 1,
    reason: "the header needs the columns visitor, entry and exit",
  }
}

test "a row that can't be read is never skipped" {
  above = "{header}Bo,2027-01-01,2027-01-02\n"
  bad_date = each("", "2027-02-29", "1/2/2027", "0000-01-01")
  for dates in ["{bad_date},2027-03-01", "0001-01-01,{bad_date}"] {
    expect read("{above}Bo,{dates}") fails InvalidRow { line: 3, reason: Problem.bad_date.message }
  }

  for name in ["Bob", "", "\u{200b}"] {
    expect read("{above}{name},2027-03-01,2027-03-02") fails InvalidRow {
      line: 3,
      reason: Problem.unknown_name.message,
    }
  }

  expect read("{above}Bo,2027-03-02,2027-03-01") fails InvalidRow {
    line: 3,
    reason: Problem.exit_before_entry.message,
  }

  expect read("{above}Bo,2027-03-01\n") fails csv.ParseError { line: 3, .. }
}

test "damaged plans don't cause a panic" (position: u8, new_byte: u8?) {
  var bytes = copy "{header}\"Bo\",2027-01-01,2027-01-02\nBo,2027-03-01,2027-03-01\n".bytes
  at = Int(position) % bytes.size
  if new_byte is some(byte) { bytes[at] = byte } else { bytes.truncate(at) }
  _ = read(bytes.utf8_lossy()) catch _ { return }
}
