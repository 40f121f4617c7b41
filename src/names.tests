// Lists every way that NOTES.md allows for typing each piece of a name, without the code's help.
const apostrophes =
  "'`\u{b4}\u{2b9}\u{2bb}\u{2bc}\u{2018}\u{2019}\u{201b}\u{2032}\u{a78b}\u{a78c}\u{ff07}"

const hyphens = "-\u{2010}\u{2011}\u{2012}\u{2013}\u{2014}\u{2212}\u{fe63}\u{ff0d}"
const spaces: List<Text> = [" ", "  ", "\t", "\u{b}", "\u{85}", "\u{a0}", "\u{3000} "]
const unseen: List<Text> = ["", "\u{0}", "\u{1f}", "\u{7f}", "\u{9f}", "\u{ad}", "\u{200b}"]

type Piece = n | i | i_with_accent | greek_vowel | apostrophe | hyphen | comma | space

fn Piece.spellings(self) -> List<Text> {
  match self {
    :n => ["n", "N"]
    :i => ["i", "I", "ı", "İ", "I\u{307}"]
    :i_with_accent => ["ị", "Ị", "ı\u{323}", "İ\u{323}", "I\u{323}\u{307}", "I\u{307}\u{323}"]
    :greek_vowel => ["ᾴ", "α\u{301}\u{345}", "α\u{345}\u{301}", "ΆΙ"]
    :apostrophe => apostrophes.char_list().map(char => "{char}")
    :hyphen => hyphens.char_list().map(char => "{char}")
    :comma => [","]
    :space => spaces
  }
}

// One piece of a name, and the choices that were made in typing it.
data Typed { piece: Piece, spelling: u8, invisible: u8, before: u8?, after: u8? }

fn pick(choices: [Text], choice: u8) -> Text { choices[Int(choice) % choices.size] }

fn padding(choice: u8?) -> Text { choice.map(at => pick(spaces, at)) else "" }

fn Typed.text(self) -> Text {
  var text = pick(@piece.spellings(), @spelling)
  if @piece is :hyphen | :comma { text = padding(@before) + text + padding(@after) }
  text.char_list().map(char => "{char}{pick(unseen, @invisible)}").join("")
}

fn plainly(pieces: [Piece]) -> Text { pieces.map(piece => piece.spellings()[0]).join("") }

test "names that differ only in the listed ways, in any mix, are one" (
  typed: List<Typed>,
  before: u8?,
  after: u8?,
) {
  name = padding(before) + typed.map(one => one.text()).join("") + padding(after)
  expect key(name) == key(plainly(typed.map(one => one.piece)))
}

test "each spelling of a piece is one name, whatever invisible characters it has" {
  for piece in Piece.all {
    for spelling in 0..piece.spellings().size {
      for invisible in 0..unseen.size {
        typed = Typed {
          piece,
          spelling: u8(spelling),
          invisible: u8(invisible),
          before: 0,
          after: 0,
        }

        expect key("n{typed.text()}n") == key(plainly([:n, piece, :n]))
      }
    }
  }
}

test "names that differ in any other way stay apart" {
  pieces = Piece.all.map(piece => plainly([piece])) + ["", "í", "/", ".", "\u{2015}"]
  keys = pieces.flat_map(first => pieces.map(second => key("a{first}b{second}c")))
  expect Set.of(keys).size == keys.size

  expect key("Li Nan") != key("Lin An")
  expect key("O' Brien") != key("O'Brien")
  expect key("Żak") != key("Zak") and key("Aiż") != key("Aiz")
}
