// Which spellings are one visitor's name. Splitting a history between two of them would give that
// visitor too many days.
import unicode

// Names have the same key if they differ only in case, in how an accent was typed, in the kind or
// amount of space, in space beside a comma or a hyphen, in invisible characters, or in the shape of
// an apostrophe or a hyphen.
pub fn key(name: Str) -> Text {
  // These go first, since one between two accents would keep them from being put in order.
  var visible = ""
  for char in name.chars {
    if not is_invisible(char) { visible.push_char(char) }
  }

  var plain = "", is_on_i = false
  for char in unicode.nfd(unicode.name_key(visible)).chars {
    form = plain_form(char)
    if unicode.category(form) is not :nonspacing_mark { is_on_i = form == 'i' }

    // İ has been folded to an i with a second dot, which may come after another accent.
    if not (is_on_i and form == '\u{307}') { plain.push_char(form) }
  }

  with_plain_spacing(plain)
}

// Leaves one space between words, or none beside a comma or a hyphen.
fn with_plain_spacing(name: Str) -> Text {
  var spaced = ""
  for word in unicode.words(name) {
    is_joined = spaced.bytes.last() is none | some(',' | '-') or word.get(0) is some(',' | '-')
    if not is_joined { spaced.push(' ') }
    spaced.add(word)
  }

  spaced
}

fn is_invisible(char: Char) -> Bool {
  unicode.is_default_ignorable(char) or (unicode.category(char) is :control and not char.is_space())
}

fn plain_form(char: Char) -> Char {
  match char {
    // The capital I stands for ı in Turkish and for i elsewhere, so it has to match both.
    'ı' => 'i'
    // Keyboards, word processors and phones put these in place of what was meant.
    '`' | '\u{b4}' | '\u{2b9}' | '\u{2bb}' | '\u{2bc}' | '\u{2018}' | '\u{2019}' => '\''
    '\u{201b}' | '\u{2032}' | '\u{a78c}' | '\u{ff07}' => '\''
    '\u{2010}'..='\u{2014}' | '\u{2212}' | '\u{fe63}' | '\u{ff0d}' => '-'
    else => char
  }
}
