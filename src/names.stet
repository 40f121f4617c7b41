// Which spellings are one visitor's name. Splitting a history between two of them would give that
// visitor too many days.
import unicode

// Names have the same key if they differ only in case, in how an accent was typed, in the kind or
// amount of space, in invisible characters, or in the shape of an apostrophe or a hyphen.
pub fn key(name: Str) -> Text {
  var plain = ""
  for char in name.chars {
    if not unicode.is_default_ignorable(char) { plain.push_char(plain_form(char)) }
  }

  unicode.name_key(unicode.words(plain).join(" "))
}

// Word processors and phones put these in place of what was typed.
fn plain_form(char: Char) -> Char {
  match char {
    '\u{2018}' | '\u{2019}' | '\u{2bc}' => '\''
    '\u{2010}' | '\u{2011}' | '\u{2013}' => '-'
    else => char
  }
}
