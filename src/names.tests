import server/scenarios { CommandResult, run_command }
import ./main { expect_run_with_plans, plan_options, ten_day_stay, with_tool }
import ./records
import ./sheet { InvalidRow }

// Lists every way that NOTES.md allows for typing each piece of a name, without the code's help.
const apostrophes =
  "'`\u{b4}\u{2b9}\u{2bb}\u{2bc}\u{2018}\u{2019}\u{201b}\u{2032}\u{a78b}\u{a78c}\u{ff07}"

const hyphens = "-\u{2010}\u{2011}\u{2012}\u{2013}\u{2014}\u{2212}\u{fe63}\u{ff0d}"
const spaces: List<Text> = [" ", "  ", "\t", "\u{b}", "\u{85}", "\u{a0}", "\u{3000} "]
const unseen: List<Text> = ["", "\u{0}", "\u{1f}", "\u{7f}", "\u{9f}", "\u{ad}", "\u{200b}"]

type Piece = n | i | i_with_accent | greek_vowel | apostrophe | hyphen | comma | space

fn Piece.spellings(self) -> List<Text> {
  match self {
    :n => ["n", "N"]
    :i => ["i", "I", "ı", "İ", "I\u{307}"]
    :i_with_accent => ["ị", "Ị", "ı\u{323}", "İ\u{323}", "I\u{323}\u{307}", "I\u{307}\u{323}"]
    :greek_vowel => ["ᾴ", "α\u{301}\u{345}", "α\u{345}\u{301}", "ΆΙ"]
    :apostrophe => apostrophes.char_list().map(char => "{char}")
    :hyphen => hyphens.char_list().map(char => "{char}")
    :comma => [","]
    :space => spaces
  }
}

// One piece of a name, and the choices that were made in typing it.
data Typed { piece: Piece, spelling: u8, invisible: u8, before: u8?, after: u8? }

fn pick(choices: [Text], choice: u8) -> Text { choices[Int(choice) % choices.size] }

fn padding(choice: u8?) -> Text { choice.map(at => pick(spaces, at)) else "" }

fn Typed.text(self) -> Text {
  var text = pick(@piece.spellings(), @spelling)
  if @piece is :hyphen | :comma { text = padding(@before) + text + padding(@after) }
  text.char_list().map(char => "{char}{pick(unseen, @invisible)}").join("")
}

fn plainly(pieces: [Piece]) -> Text { pieces.map(piece => piece.spellings()[0]).join("") }

test "names that differ only in the listed ways, in any mix, are one" (
  typed: List<Typed>,
  before: u8?,
  after: u8?,
) {
  name = padding(before) + typed.map(one => one.text()).join("") + padding(after)
  expect key(name) == key(plainly(typed.map(one => one.piece)))
}

test "each spelling of a piece is one name, whatever invisible characters it has" {
  for piece in Piece.all {
    for spelling in 0..piece.spellings().size {
      for invisible in 0..unseen.size {
        typed = Typed {
          piece,
          spelling: u8(spelling),
          invisible: u8(invisible),
          before: 0,
          after: 0,
        }

        expect key("n{typed.text()}n") == key(plainly([:n, piece, :n]))
      }
    }
  }
}

test "names that differ in any other way stay apart" {
  pieces = Piece.all.map(piece => plainly([piece])) + ["", "í", "/", ".", "\u{2015}"]
  keys = pieces.flat_map(first => pieces.map(second => key("a{first}b{second}c")))
  expect Set.of(keys).size == keys.size

  expect key("Li Nan") != key("Lin An")
  expect key("O' Brien") != key("O'Brien")
  expect key("Żak") != key("Zak") and key("Aiż") != key("Aiz")
}

fn records_under(typed: [Text]) -> Text {
  "visitor,date,direction\n" + typed.map(name => "\"{name}\",2026-01-01,entry\n").join("")
}

// The records and --visitor have to agree on it.
fn are_one_visitor(name: Str, other: Str) -> Bool {
  visitors = records.parse(records_under([name, other]))
  expect visitors[0].is_named(other) == (visitors.size == 1)
  visitors.size == 1
}

fn characters_where(is_wanted: fn(Char) -> Bool) -> List<Char> {
  var found = List<Char>()
  for code in 0..=0x10ffff {
    if Char.of(u32(code)) is some(char) and is_wanted(char) { found.push(char) }
  }

  found
}

test "no kind or amount of space splits a history" {
  for space in characters_where(char => char.is_space()) {
    for gap in ["{space}", "{space}{space}", " {space}", "{space}\u{200b} "] {
      expect are_one_visitor("Ana de Ruiz", "{gap}Ana{gap}de{gap}Ruiz{gap}")
    }
  }
}

// This is the tests' own rule. With the code's, one slip would change both.
fn is_unseen(char: Char) -> Bool {
  unicode.is_default_ignorable(char) or (unicode.category(char) is :control and not char.is_space())
}

test "no invisible character splits a history, or passes for a name" {
  name = "Zoe\u{308} Li".char_list()
  for hidden in characters_where(char => is_unseen(char)) {
    typed = "{hidden}" + name.map(char => "{char}{hidden}").join("")
    expect are_one_visitor("Zoë Li", typed)
    expect records.parse(records_under(["{hidden} {hidden}"])) fails InvalidRow {
      line: 2,
      reason: "the visitor has no name",
    }
  }
}

test "the shape of an apostrophe or a hyphen doesn't split a history" {
  (apostrophe, hyphen) = (each(apostrophes.char_list()), each(hyphens.char_list()))
  expect are_one_visitor("Ana O'Neil-Li", "Ana O{apostrophe}Neil{hyphen}Li")
}

test "a Turkish name is one visitor's in capitals too" {
  expect are_one_visitor("Işık Yılmaz", "IŞIK YILMAZ")
  expect are_one_visitor("Ali Çelik", "ALİ ÇELİK")
}

test "no letter's case splits a history" {
  var split = List<Text>()
  for letter in characters_where(char => unicode.is_upper(char) or unicode.is_lower(char)) {
    name = "A{letter}a"
    recased: List<Text> = [
      unicode.upper(name),
      unicode.lower(name),
      "A{unicode.upper_char(letter)}A",
      "a{unicode.lower_char(letter)}a",
      "A{unicode.title_char(letter)}a",
    ]
    for other in recased {
      if not (are_one_visitor(name, other) and are_one_visitor(name, unicode.nfd(other))) {
        split.push_unique("{letter}")
      }
    }
  }

  expect split == []
}

test "names that read differently are different visitors" {
  distinct_names: List<Text> = [
    "Ana Li", "An Ali", "AnaLi", "Ana-Li", "Ana'Li", "Aña Li", "Li Ana", "Ana Li 2", "安娜", "安妮",
  ]
  expect records.parse(records_under(distinct_names)).map(visitor => visitor.name) == distinct_names
}

// Unicode calls these letters. U+0374 is another way to type U+02B9, and U+A78B is a capital.
const letter_apostrophes = "\u{2b9}\u{2bb}\u{2bc}\u{374}\u{a78b}\u{a78c}"

fn can_name_someone(char: Char) -> Bool {
  // This accent's capital is the Greek letter iota, so the two are one name.
  if char == '\u{345}' { return true }

  label = unicode.category(char).label
  (label.starts_with("L") or label == "Nd")
    and not is_unseen(char)
    and not letter_apostrophes.chars.has(char)
}

test "of all characters, just the letters and digits make a name" {
  var wrong = List<Char>()
  for char in characters_where(char => unicode.category(char) is not :unassigned | :private_use) {
    is_accepted = (records.parse(records_under(["” {char}{char} -"])).size == 1) catch _ { false }
    if is_accepted != can_name_someone(char) { wrong.push(char) }
  }

  expect wrong.first_items(9) == []
}

test "a trip with no exit isn't hidden by how its visitor's name was typed" with scenarios {
  typed = each("Ana  O'Neil", "Ana\u{a0}O'Neil", "Ana O'Neil\u{200b}", "Ana O’Neil")
  rows = """
    visitor,date,direction
    Ana O'Neil,2026-01-01,entry
    Ana O'Neil,2026-01-03,exit
    {typed},2026-06-01,entry
    """
  with_tool(() => {
    text = run_command("- {ten_day_stay} --yearly 90", input: rows).stdout
    expect text.contains("\nAna O'Neil: undecided\n") and text.ends_with("of 1 history.\n")
  })
}

test "apostrophes, hyphens, control characters and spacing don't hide a trip" with scenarios {
  recorded = """
    visitor,date,direction
    Sean O'Brien,2026-10-01,entry
    Sean O'Brien,2026-10-10,exit
    Sean O\u{b4}Brien,2026-12-01,entry
    Sean O`Brien,2027-02-15,exit
    "Ruiz, Ana-Luz",2026-12-01,entry
    "Ruiz,Ana \u{2014} Luz",2027-02-15,exit
    """
  planned = """
    visitor,entry,exit
    Sean O\u{2bb}Brien,2027-03-01,2027-03-30
    "Ruiz , Ana\u{2212}Luz\u{7f}",2027-03-01,2027-03-13
    """
  stdout = """
    Limits: 90 days in any 180

    Sean O'Brien, 2027-03-01 to 2027-03-30 (30 days): refused
      Last permitted day  2027-03-03 (3 days)
      Limited by          90 days in any 180
      Earliest entry      2027-05-17
      Count on entry day  88 of 90 days in any 180
      Days in 2026        old 41, new 41
      Days in 2027        old 46, new 46
      Old counter         approved
      MISJUDGED           the old counter approves a stay that breaks a limit

    Ruiz, Ana-Luz, 2027-03-01 to 2027-03-13 (13 days): approved
      Last permitted day  2027-03-13 (13 days)
      Limited by          90 days in any 180
      Earliest entry      2027-03-01
      Count on entry day  78 of 90 days in any 180
      Days in 2026        old 31, new 31
      Days in 2027        old 46, new 46
      Old counter         approved

    The old counter misjudges 1 of 2 trips.

    """
  expect_run_with_plans(recorded, planned, plan_options, CommandResult { stdout })
}
