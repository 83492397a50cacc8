import unicode

// The name of a material, a blend or a substance. Names with the same key mean the same thing.
pub type Name { pub readonly text: Text, pub readonly key: Text }

pub Name is Equal

pub fn Name.new(typed: Str) -> Name {
  Name { text: single_spaced(typed), key: unicode.name_key(single_spaced(as_read(typed))) }
}

fn single_spaced(text: Str) -> Text { unicode.words(text).join(" ") }

// Drops what a reader wouldn't take for a difference in spelling. Text that's pasted from a
// supplier's sheet is full of it, and it mustn't keep a substance from its limit.
fn as_read(typed: Str) -> Text {
  var plain = ""
  for char in unicode.nfkc(typed).chars {
    if not unicode.is_default_ignorable(char) { plain.push_char(on_keyboard(char)) }
  }

  plain
}

fn on_keyboard(char: Char) -> Char {
  match char {
    '\u{2018}' | '\u{2019}' | '\u{2032}' | '\u{2bc}' => '\''  // curly, a prime or a letter
    '\u{201c}' | '\u{201d}' => '"'
    '\u{2212}' => '-'  // a minus sign
    else => if unicode.category(char) is :dash_punctuation { '-' } else { char }
  }
}

test "case and spacing don't make a different name" {
  expect Name(" Clove \u{a0} BUD").key == Name("clove bud").key
  expect Name("Néroli").key == Name("NE\u{301}ROLI").key
  expect Name(" Clove  Bud").text == "Clove Bud"
}
