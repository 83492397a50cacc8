import unicode

// The name of a material, a blend or a substance. Names with the same key mean the same thing.
pub type Name {
  pub readonly text: Text,  // as it was typed, but with single spaces
  pub readonly key: Text,

  // The key has no dashes, but one that follows a percentage may be the middle of a range, as in
  // "0.5% - 1% eugenol". range.stet and stray_percent.stet use this to refuse such a line.
  pub readonly begins_with_dash: Bool,
}

pub Name is Equal

pub fn Name.new(typed: Str) -> Name {
  // This comes first, since the later passes know only the plain form of each dash and mark.
  plain = as_read(typed)

  // Breaks go next, so that they don't split a run of quotation marks or of footnote marks.
  unbroken = without_breaks(plain)
  singly_quoted = with_quotes_merged(unbroken)
  unmarked = without_footnote(singly_quoted)

  // This takes accented letters apart, so it comes before `name_key`, which puts them in one form.
  undotted = with_one_i(unmarked)

  Name {
    text: unicode.words(typed).join(" "),
    key: unicode.name_key(undotted),
    begins_with_dash: unicode.trim(plain).starts_with("-"),
  }
}

// Drops what a reader wouldn't take for a difference in spelling. Text that's pasted from a
// supplier's sheet is full of it, and it mustn't keep a substance from its limit.
fn as_read(typed: Str) -> Text {
  var plain = "", is_word_start = true
  for char in unicode.nfkc(typed).chars {
    if unicode.is_default_ignorable(char) { continue }

    // NFKC writes an accent that was typed by itself as a space with that accent on it.
    is_lone_accent = is_word_start and char is '\u{300}' | '\u{301}' | '\u{30b}'
    plain.push_char(
      if is_lone_accent or is_quote(char) { '\'' } else if is_dash(char) { '-' } else { char }
    )
    is_word_start = char.is_space()
  }

  plain
}

// Suppliers break a name wherever they like, so its spaces and dashes are dropped. A run of them
// between two digits leaves one space, which keeps Base 1-2 apart from Base 12.
fn without_breaks(plain: Str) -> Text {
  var unbroken = "", is_after_digit = false, is_after_break = false
  for char in plain.chars {
    if char == '-' or char.is_space() {
      is_after_break = true
      continue
    }

    is_digit = unicode.is_digit(char)
    if is_after_digit and is_after_break and is_digit { unbroken.push(' ') }
    unbroken.push_char(char)
    is_after_digit = is_digit
    is_after_break = false
  }

  unbroken
}

// A run of quotation marks is one mark, even if it had breaks in it.
fn with_quotes_merged(name: Str) -> Text {
  var merged = ""
  for char in name.chars {
    if not (char == '\'' and merged.ends_with("'")) { merged.push_char(char) }
  }

  merged
}

// Suppliers star their allergens. Such marks only go from the end, since Base 1.5 isn't Base 15.
fn without_footnote(name: Str) -> Str {
  unicode.split_suffix_where(name, char => char is '*' | '†' | '‡' | '.' | ',' | ';' | ':').0
}

const dot_above: Char = '\u{307}'

// Turkish pairs İ with i and I with a dotless i, which `name_key` keeps apart. So no dot on an i
// counts, though its other accents do.
fn with_one_i(name: Str) -> Text {
  var same = "", is_on_i = false
  for char in unicode.nfd(name).replace("\u{131}", "i").chars {
    if unicode.category(char) is not :nonspacing_mark { is_on_i = char is 'I' | 'i' }
    if not (is_on_i and char == dot_above) { same.push_char(char) }
  }

  same
}

table is_quote(char: Char) -> Bool {
  '\'' or '"' or '\u{2018}'..='\u{201f}' or '\u{2e42}' => true     // straight, curly or low
  '\u{ab}' or '\u{bb}' or '\u{2039}' or '\u{203a}' => true         // angled
  '\u{300c}'..='\u{300f}' or '\u{301d}'..='\u{301f}' => true       // East Asian
  '\u{275b}'..='\u{2760}' or '\u{276e}' or '\u{276f}' => true      // ornaments
  '\u{1f676}'..='\u{1f678}'           => true                      // sans-serif ornaments
  '\u{2032}' or '\u{2035}' or '\u{2b9}' or '\u{2ba}' => true       // the primes that NFKC leaves
  '\u{2bb}'..='\u{2bd}' or '\u{2ee}'  => true                      // apostrophes that are letters
  '\u{55a}' or '\u{5f3}' or '\u{5f4}' => true                      // Armenian and Hebrew ones
  '\u{7f4}' or '\u{7f5}' or '\u{a78b}' or '\u{a78c}' => true       // N'Ko ones, and the saltillo
  '`' or '\u{2cb}' or '\u{2ce}' or '\u{2f4}' or '\u{2f5}' => true  // grave accents
  '\u{2ca}' or '\u{2cf}' or '\u{2f6}' => true                      // acute accents
  else                                => false
}

fn is_dash(char: Char) -> Bool {
  match char {
    '\u{2212}' | '\u{2d7}' | '\u{2796}' => true  // minus signs
    '\u{2043}' | '\u{2053}' => true              // a hyphen bullet and a swung dash
    else => unicode.category(char) is :dash_punctuation
  }
}
