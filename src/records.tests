import csv
import time { Date }
import ./samples { enters, leaves }
import ./sheet { InvalidRow }

const header = "visitor,date,direction\n"

test "rows are grouped by visitor, and keep their order" {
  expect parse("{header}Bo,2026-02-01,exit\nAna,2026-01-01,entry\nBo,2026-01-01,entry\n") == [
    Visitor { name: "Bo", crossings: [leaves("2026-02-01"), enters("2026-01-01")] },
    Visitor { name: "Ana", crossings: [enters("2026-01-01")] },
  ]
}

// Each of these people's names is typed in several ways.
const spellings: List<List<Text>> = [
  ["Zoë", " ZOE\u{308}", "zoë "],
  ["Zoe", "ZOE", "zoe"],
  ["Ruiz, Ana", "RUIZ, ANA", "ruiz, ana"],
]

type OneOfThree = Int where 0 <= it <= 2

// With so few dates, rows often tie or repeat.
data Typed { person: OneOfThree, spelling: OneOfThree, crossing: (OneOfThree, Direction)? }

test "every row reaches its visitor, once and in its order" (rows: List<Typed>) {
  var text = "{header}", people = List<Int>(), expected = List<Visitor>()
  for row in rows {
    name = spellings[row.person][row.spelling]
    if not people.has(row.person) {
      people.push(row.person)
      expected.push(Visitor { name: name.trim() })
    }

    if row.crossing is some((days, direction)) {
      date = Date { year: 2026, month: 1, day: days + 1 }
      text.add("\"{name}\",{date},{direction.name}\n")
      at = people.find(row.person) else panic("they were just listed")
      expected[at].crossings.push(Crossing { date, direction })
    } else {
      text.add("\"{name}\",,\n")
    }
  }

  expect parse(text) == expected
  expect parse(text.trim_suffix("\n").replace("\n", "\r\n\r\n")) == expected
}

test "case, spaces and the way an accent was typed don't split a history" {
  expect parse("{header}Zoë,2026-01-01,entry\n ZOE\u{308} , 2026-01-02 , Exit\n")
    == [Visitor { name: "Zoë", crossings: [enters("2026-01-01"), leaves("2026-01-02")] }]
}

fn records_under(typed: [Text]) -> Text {
  "{header}" + typed.map(name => "\"{name}\",2026-01-01,entry\n").join("")
}

// The records and --visitor have to agree on it.
fn are_one_visitor(name: Str, other: Str) -> Bool {
  visitors = parse(records_under([name, other]))
  expect visitors[0].is_named(other) == (visitors.size == 1)
  visitors.size == 1
}

fn characters_where(is_wanted: fn(Char) -> Bool) -> List<Char> {
  var found = List<Char>()
  for code in 0..=0x10ffff {
    if Char.of(u32(code)) is some(char) and is_wanted(char) { found.push(char) }
  }

  found
}

test "no kind or amount of space splits a history" {
  for space in characters_where(char => char.is_space()) {
    for gap in ["{space}", "{space}{space}", " {space}", "{space}\u{200b} "] {
      expect are_one_visitor("Ana de Ruiz", "{gap}Ana{gap}de{gap}Ruiz{gap}")
    }
  }
}

fn is_invisible(char: Char) -> Bool {
  unicode.is_default_ignorable(char) or (unicode.category(char) is :control and not char.is_space())
}

test "no invisible character splits a history, or passes for a name" {
  name = "Zoe\u{308} Li".char_list()
  for unseen in characters_where(char => is_invisible(char)) {
    typed = "{unseen}" + name.map(char => "{char}{unseen}").join("")
    expect are_one_visitor("Zoë Li", typed)
    expect parse(records_under(["{unseen} {unseen}"])) fails InvalidRow {
      line: 2,
      reason: Problem.no_name.message,
    }
  }
}

// Unicode calls these letters. U+0374 is another way to type U+02B9, and U+A78B is a capital.
const letter_apostrophes = "\u{2b9}\u{2bb}\u{2bc}\u{374}\u{a78b}\u{a78c}"

fn can_name_someone(char: Char) -> Bool {
  // This accent's capital is the Greek letter iota, so the two are one name.
  if char == '\u{345}' { return true }

  label = unicode.category(char).label
  (label.starts_with("L") or label == "Nd")
    and not is_invisible(char)
    and not letter_apostrophes.chars.has(char)
}

test "of all characters, just the letters and digits make a name" {
  var wrong = List<Char>()
  for char in characters_where(char => unicode.category(char) is not :unassigned | :private_use) {
    is_accepted = (parse(records_under(["” {char}{char} -"])).size == 1) catch _ { false }
    if is_accepted != can_name_someone(char) { wrong.push(char) }
  }

  expect wrong.first_items(9) == []
}

test "the shape of an apostrophe or a hyphen doesn't split a history" {
  apostrophe = each("'", "\u{2018}", "\u{2019}", "\u{2bc}")
  hyphen = each("-", "\u{2010}", "\u{2011}", "\u{2013}")
  expect are_one_visitor("Ana O'Neil-Li", "Ana O{apostrophe}Neil{hyphen}Li")
}

test "a Turkish name is one visitor's in capitals too" {
  expect are_one_visitor("Işık Yılmaz", "IŞIK YILMAZ")
  expect are_one_visitor("Ali Çelik", "ALİ ÇELİK")
}

test "no letter's case splits a history" {
  var split = List<Text>()
  for letter in characters_where(char => unicode.is_upper(char) or unicode.is_lower(char)) {
    name = "A{letter}a"
    recased: List<Text> = [
      unicode.upper(name),
      unicode.lower(name),
      "A{unicode.upper_char(letter)}A",
      "a{unicode.lower_char(letter)}a",
      "A{unicode.title_char(letter)}a",
    ]
    for other in recased {
      if not (are_one_visitor(name, other) and are_one_visitor(name, unicode.nfd(other))) {
        split.push_unique("{letter}")
      }
    }
  }

  expect split == []
}

test "names that read differently are different visitors" {
  distinct_names: List<Text> = [
    "Ana Li", "An Ali", "AnaLi", "Ana-Li", "Ana'Li", "Aña Li", "Li Ana", "Ana Li 2", "安娜", "安妮",
  ]
  expect parse(records_under(distinct_names)).map(visitor => visitor.name) == distinct_names
}

test "a spreadsheet's export is read by its column names" {
  expect parse("\u{feff}Date,Port,Direction,Visitor\r\n2026-01-01,Air,entry,\"Ruiz, Ana\"\r\n")
    == [Visitor { name: "Ruiz, Ana", crossings: [enters("2026-01-01")] }]
}

test "a row with only a name lists a first-time visitor" {
  expect parse("{header}Ana,,\n") == [Visitor { name: "Ana" }]
}

test "a row that can't be read is never skipped" {
  bad_date = each("", "2026-02-29", "1/2/2026", "0000-01-01")
  expect parse("{header}Ana,,\nAna,{bad_date},exit\n") fails InvalidRow {
    line: 3,
    reason: Problem.bad_date.message,
  }

  expect parse("{header}Ana,2026-01-01,\n") fails InvalidRow {
    line: 2,
    reason: Problem.bad_direction.message,
  }

  expect parse("{header} ,2026-01-01,entry\n") fails InvalidRow {
    line: 2,
    reason: Problem.no_name.message,
  }

  expect parse("{header}Ana,2026-01-01\n") fails csv.ParseError { line: 2, .. }
}

// The columns are port, visitor, date, direction and note.
type Column = Int where 0 <= it <= 4

// Where a word is typed, and how it's set off from what that cell already has.
data Placed { column: Column, separator: OneOfThree, padding: OneOfThree }

fn records_with(words: [(Str, Placed)]) -> Text {
  var cells: List<Text> = ["", "Ana", "", "", ""]
  for (word, place) in words {
    edit cell = cells[place.column]
    if not cell.is_empty() { cell.add([",", ";", "\t"][place.separator]) }
    padding = ["", "  ", "\u{a0}"][place.padding]
    cell.add("{padding}{word}{padding}")
  }

  "port,visitor,date,direction,note\n,Bo,,,\n{cells.map(cell => "\"{cell}\"").join(",")}\n"
}

test "wherever a record's date and direction are typed, it's counted or its row is refused" (
  date: Placed,
  direction: Placed,
  is_date_first: Bool,
) {
  var words: List<(Str, Placed)> = [
    (each("entry", "Entry", "EXIT"), direction),
    ("2026-12-20", date),
  ]
  if is_date_first { words.reverse() }

  visitors = parse(records_with(words)) catch e {
    expect e is InvalidRow(row) and row.line == 3
    return
  }

  expect visitors.sum(visitor => visitor.crossings.size) == 1
}

test "a first-time visitor's row may mention a date and a direction, unless both stand alone" (
  first: Placed,
  second: Placed,
) {
  (date, direction) = each(
    ("1990-05-17", "single entry"),
    ("1990-05-17", "1985-02-03"),
    ("born 1990-05-17", "entry"),
    ("2026-02-30", "entry"),
    ("0000-01-01", "entry"),
    ("entry", "exit"),
  )
  spare_columns: List<Column> = [0, 1, 4]
  visitors = parse(records_with([
    (date, Placed { ..first, column: each(spare_columns) }),
    (direction, Placed { ..second, column: each(spare_columns) }),
  ]))
  expect visitors.map(visitor => visitor.crossings) == [[], []]
}

test "the header is required" {
  expect parse(each("", "visitor,date\n", "Ana,2026-01-01,entry\n")) fails InvalidRow {
    line: 1,
    reason: "the header needs the columns visitor, date and direction",
  }
}

test "damaged records don't cause a panic" (position: u8, new_byte: u8?) {
  var bytes = copy "{header}\"A, b\",2026-01-01,entry\nBo,,\n".bytes
  at = Int(position) % bytes.size
  if new_byte is some(byte) { bytes[at] = byte } else { bytes.truncate(at) }
  _ = parse(bytes.utf8_lossy()) catch _ { return }
}
