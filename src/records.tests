import csv
import time { Date }
import server/scenarios { CommandResult }
import ./main { expect_run, expect_run_with_plans, plan_options, refusal, stay_in_march }
import ./samples { enters, leaves }
import ./sheet { InvalidRow }

const header = "visitor,date,direction\n"

test "rows are grouped by visitor, and keep their order" {
  expect parse("{header}Bo,2026-02-01,exit\nAna,2026-01-01,entry\nBo,2026-01-01,entry\n") == [
    Visitor { name: "Bo", crossings: [leaves("2026-02-01"), enters("2026-01-01")] },
    Visitor { name: "Ana", crossings: [enters("2026-01-01")] },
  ]
}

// Each of these people's names is typed in several ways.
const spellings: List<List<Text>> = [
  ["Zoë", " ZOE\u{308}", "zoë "],
  ["Zoe", "ZOE", "zoe"],
  ["Ruiz, Ana", "RUIZ, ANA", "ruiz, ana"],
]

type OneOfThree = Int where 0 <= it <= 2

// With so few dates, rows often tie or repeat.
data Typed { person: OneOfThree, spelling: OneOfThree, crossing: (OneOfThree, Direction)? }

test "every row reaches its visitor, once and in its order" (rows: List<Typed>) {
  var text = "{header}", people = List<Int>(), expected = List<Visitor>()
  for row in rows {
    name = spellings[row.person][row.spelling]
    if not people.has(row.person) {
      people.push(row.person)
      expected.push(Visitor { name: name.trim() })
    }

    if row.crossing is some((days, direction)) {
      date = Date { year: 2026, month: 1, day: days + 1 }
      text.add("\"{name}\",{date},{direction.name}\n")
      at = people.find(row.person) else panic("they were just listed")
      expected[at].crossings.push(Crossing { date, direction })
    } else {
      text.add("\"{name}\",,\n")
    }
  }

  expect parse(text) == expected
  expect parse(text.trim_suffix("\n").replace("\n", "\r\n\r\n")) == expected
}

test "each cell is read whatever its case and the space around it" {
  expect parse("{header}Zoë,2026-01-01,entry\n ZOE\u{308} , 2026-01-02 , Exit\n")
    == [Visitor { name: "Zoë", crossings: [enters("2026-01-01"), leaves("2026-01-02")] }]
}

test "a spreadsheet's export is read by its column names" {
  expect parse("\u{feff}Date,Port,Direction,Visitor\r\n2026-01-01,Air,entry,\"Ruiz, Ana\"\r\n")
    == [Visitor { name: "Ruiz, Ana", crossings: [enters("2026-01-01")] }]
}

test "a row with only a name lists a first-time visitor" {
  expect parse("{header}Ana,,\n") == [Visitor { name: "Ana" }]
}

test "a row that can't be read is never skipped" {
  bad_date = each("", "2026-02-29", "1/2/2026", "0000-01-01")
  expect parse("{header}Ana,,\nAna,{bad_date},exit\n") fails InvalidRow {
    line: 3,
    reason: Problem.bad_date.message,
  }

  expect parse("{header}Ana,2026-01-01,\n") fails InvalidRow {
    line: 2,
    reason: Problem.bad_direction.message,
  }

  expect parse("{header} ,2026-01-01,entry\n") fails InvalidRow {
    line: 2,
    reason: Problem.no_name.message,
  }

  expect parse("{header}Ana,2026-01-01\n") fails csv.ParseError { line: 2, .. }
}

// The columns are port, visitor, date, direction and note.
type Column = Int where 0 <= it <= 4

// Where a word is typed, and how it's set off from what that cell already has.
data Placed { column: Column, separator: OneOfThree, padding: OneOfThree }

fn records_with(words: [(Str, Placed)]) -> Text {
  var cells: List<Text> = ["", "Ana", "", "", ""]
  for (word, place) in words {
    edit cell = cells[place.column]
    if not cell.is_empty() { cell.add([",", ";", "\t"][place.separator]) }
    padding = ["", "  ", "\u{a0}"][place.padding]
    cell.add("{padding}{word}{padding}")
  }

  "port,visitor,date,direction,note\n,Bo,,,\n{cells.map(cell => "\"{cell}\"").join(",")}\n"
}

test "wherever a record's date and direction are typed, it's counted or its row is refused" (
  date: Placed,
  direction: Placed,
  is_date_first: Bool,
) {
  var words: List<(Str, Placed)> = [
    (each("entry", "Entry", "EXIT"), direction),
    ("2026-12-20", date),
  ]
  if is_date_first { words.reverse() }

  visitors = parse(records_with(words)) catch e {
    expect e is InvalidRow(row) and row.line == 3
    return
  }

  expect visitors.sum(visitor => visitor.crossings.size) == 1
}

test "a first-time visitor's row may mention a date and a direction, unless both stand alone" (
  first: Placed,
  second: Placed,
) {
  (date, direction) = each(
    ("1990-05-17", "single entry"),
    ("1990-05-17", "1985-02-03"),
    ("born 1990-05-17", "entry"),
    ("2026-02-30", "entry"),
    ("0000-01-01", "entry"),
    ("entry", "exit"),
  )
  spare_columns: List<Column> = [0, 1, 4]
  visitors = parse(records_with([
    (date, Placed { ..first, column: each(spare_columns) }),
    (direction, Placed { ..second, column: each(spare_columns) }),
  ]))
  expect visitors.map(visitor => visitor.crossings) == [[], []]
}

test "the header is required" {
  expect parse(each("", "visitor,date\n", "Ana,2026-01-01,entry\n")) fails InvalidRow {
    line: 1,
    reason: "the header needs the columns visitor, date and direction",
  }
}

test "damaged records don't cause a panic" (position: u8, new_byte: u8?) {
  var bytes = copy "{header}\"A, b\",2026-01-01,entry\nBo,,\n".bytes
  at = Int(position) % bytes.size
  if new_byte is some(byte) { bytes[at] = byte } else { bytes.truncate(at) }
  _ = parse(bytes.utf8_lossy()) catch _ { return }
}

const anas_first_trip = "visitor,date,direction\nAna,2026-10-01,entry\nAna,2026-10-10,exit\n"
const anas_plan = "visitor,entry,exit\nAna,2027-03-01,2027-03-30\n"

test "a record in the wrong cells gives no answers" with scenarios {
  expected = refusal(1, "line 4: the row has a date and a direction, but not in their own columns")
  pasted = "{anas_first_trip}\"Ana,2026-12-01,entry\",,\n\"Ana,2027-02-15,exit\",,\n"
  shifted = """
    visitor,date,direction,port,note
    Ana,2026-10-01,entry,,
    Ana,2026-10-10,exit,,
    Ana,,,2026-12-20,Entry
    """
  expect_run_with_plans(pasted, anas_plan, plan_options, expected)
  expect_run(shifted, stay_in_march, expected)
}

test "a ditto mark for a name gives no answers" with scenarios {
  ditto = each(`""""`, "”")
  recorded = "{anas_first_trip}{ditto},2026-12-01,entry\n{ditto},2027-02-15,exit\n"
  expected = refusal(1, "line 4: the visitor's name has no letter or digit")
  expect_run_with_plans(recorded, anas_plan, plan_options, expected)
}

test "honest notes and names in any script are accepted" with scenarios {
  recorded = """
    visitor,date,direction,born,note
    Li Nan,,,1990-05-17,single entry
    Lin An,2026-12-01,entry,1985-02-03,"seen at the desk
    and stamped"
    Lin An,2027-02-15,exit,1985-02-03,"by train, at night"
    山田,,,,
    Cy Okafor,2026-12-20,entry,,

    """
  stdout = """
    Planned stay: 30 days, 2027-03-01 to 2027-03-30
    Limits: 90 days in any 180

    Li Nan: approved
      Last permitted day  2027-05-29 (90 days)
      Limited by          90 days in any 180
      Earliest entry      2027-03-01
      Count on entry day  1 of 90 days in any 180
      Old counter         approved

    Lin An: refused
      Last permitted day  2027-03-13 (13 days)
      Limited by          90 days in any 180
      Earliest entry      2027-05-17
      Count on entry day  78 of 90 days in any 180
      Days in 2026        old 31, new 31
      Days in 2027        old 46, new 46
      Old counter         approved
      MISJUDGED           the old counter approves a stay that breaks a limit

    山田: approved
      Last permitted day  2027-05-29 (90 days)
      Limited by          90 days in any 180
      Earliest entry      2027-03-01
      Count on entry day  1 of 90 days in any 180
      Old counter         approved

    Cy Okafor: undecided
      To resolve   the entry on 2026-12-20 has no exit record
      Old counter  approved
      MISJUDGED    the old counter gives a verdict though a record is missing

    The old counter misjudges 2 of 4 histories.

    """
  expect_run(recorded, stay_in_march, CommandResult { stdout })
}
