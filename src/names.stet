// Which spellings are one visitor's name. Splitting a history between two of them would give that
// visitor too many days.
import unicode

// Names have the same key if they differ only in case, in how an accent was typed, in the kind or
// amount of space, in invisible characters, or in the shape of an apostrophe or a hyphen.
pub fn key(name: Str) -> Text {
  var plain = ""
  for char in unicode.name_key(name).chars {
    if not unicode.is_default_ignorable(char) { plain.push_char(plain_form(char)) }
  }

  // İ has been folded to an i with a second dot.
  plain = plain.replace("i\u{307}", "i")

  // These changes may have left an accent beside a letter that it combines with.
  unicode.nfc(unicode.words(plain).join(" "))
}

fn plain_form(char: Char) -> Char {
  match char {
    // The capital I stands for ı in Turkish and for i elsewhere, so it has to match both.
    'ı' => 'i'
    // Word processors and phones put these in place of what was typed.
    '\u{2018}' | '\u{2019}' | '\u{2bc}' => '\''
    '\u{2010}' | '\u{2011}' | '\u{2013}' => '-'
    else => char
  }
}
