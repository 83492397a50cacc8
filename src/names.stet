import unicode

// The name of a material, a blend or a substance. Names with the same key mean the same thing.
pub type Name {
  pub readonly text: Text,
  pub readonly key: Text,
  pub readonly begins_with_dash: Bool,
}

pub Name is Equal

pub fn Name.new(typed: Str) -> Name {
  plain = as_read(typed)
  Name {
    text: unicode.words(typed).join(" "),
    key: unicode.name_key(without_footnote(without_breaks(plain))),
    begins_with_dash: unicode.trim(plain).starts_with("-"),
  }
}

// Suppliers break a name wherever they like, so its spaces and dashes are dropped. A run of them
// between two digits leaves one space, which keeps Base 1-2 apart from Base 12.
fn without_breaks(plain: Str) -> Text {
  var joined = "", is_after_digit = false, is_after_break = false
  for char in plain.chars {
    if char == '-' or char.is_space() {
      is_after_break = true
      continue
    }

    is_digit = unicode.is_digit(char)
    if is_after_digit and is_after_break and is_digit { joined.push(' ') }
    joined.push_char(char)
    is_after_digit = is_digit
    is_after_break = false
  }

  joined
}

// Suppliers star their allergens. Such marks only go from the end, since Base 1.5 isn't Base 15.
fn without_footnote(joined: Str) -> Str {
  unicode.split_suffix_where(joined, char => char is '*' | '†' | '‡' | '.' | ',' | ';' | ':').0
}

// Drops what a reader wouldn't take for a difference in spelling. Text that's pasted from a
// supplier's sheet is full of it, and it mustn't keep a substance from its limit.
fn as_read(typed: Str) -> Text {
  var plain = ""
  for char in unicode.nfkc(typed).chars {
    if not unicode.is_default_ignorable(char) { plain.push_char(on_keyboard(char)) }
  }

  plain
}

fn on_keyboard(char: Char) -> Char {
  match char {
    '\u{2018}' | '\u{2019}' | '\u{2032}' | '\u{2bc}' => '\''  // curly, a prime or a letter
    '\u{201c}' | '\u{201d}' => '"'
    '\u{2212}' | '\u{2d7}' | '\u{2796}' => '-'  // minus signs
    '\u{2043}' | '\u{2053}' => '-'              // a hyphen bullet and a swung dash
    else => if unicode.category(char) is :dash_punctuation { '-' } else { char }
  }
}

test "case and spacing don't make a different name" {
  expect Name(" Clove \u{a0} BUD").key == Name("clove bud").key
  expect Name("Néroli").key == Name("NE\u{301}ROLI").key
  expect Name(" Clove  Bud").text == "Clove Bud"
}
