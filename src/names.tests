import ./book { Mistake }
import ./dilution { Dilution }
import ./helpers { book_of }
import ./plan { Plan }

test "case and spacing don't make a different name" {
  expect Name(" Clove \u{a0} BUD").key == Name("clove bud").key
  expect Name("Néroli").key == Name("NE\u{301}ROLI").key
  expect Name(" Clove  Bud").text == "Clove Bud"
}

fn chars_with(property: Str) -> List<Char> {
  ranges = unicode.property_ranges(property) else panic("it's a property")
  var chars = List<Char>()
  for range in ranges.chunks(2) {
    for code in range[0]..=range[1] { chars.push(Char.of(u32(code)) else panic("it's a Char")) }
  }

  chars
}

// Each character in a row is a way to type the same thing, and no two rows are the same thing.
table Glyph  | ways: Str {
  e          | "eE\u{ff45}"
  accented_e | "éÉ"
  alpha      | "αΑ\u{1d6fc}"
  two        | "2²₂\u{ff12}"
  plus       | "+\u{ff0b}"
  hyphen     | "-\u{2010}\u{2011}\u{2012}\u{2013}\u{2014}\u{2015}\u{2212}\u{207b}\u{fe63}\u{ff0d}"
  quote      | "'\u{2018}\u{2019}\u{2032}\u{2bc}\u{ff07}\"\u{201c}\u{201d}\u{ff02}"
}

const unseen: List<Text> = [
  "",
  "\u{ad}",
  "\u{200b}",
  "\u{200d}",
  "\u{2060}",
  "\u{fe0f}",
  "\u{feff}",
]

// How a glyph is typed, and what can't be seen after it.
data Typing { way: u8, after: u8 }

fn typed(glyphs: [Glyph; 3], typings: [Typing; 3]) -> Text {
  var name = "y"
  for i, glyph in glyphs {
    ways = glyph.ways.char_list()
    name.push_char(ways[Int(typings[i].way) % ways.size])
    name.add(unseen[Int(typings[i].after) % unseen.size])
  }

  name
}

test "a substance counts toward a limit just when their names read the same" (
  declared: [Glyph; 3],
  typings: [[Typing; 3]; 2],
) {
  set_time_limit(120s)

  limited = [declared[0], each(Glyph.all), declared[2]]
  book = book_of(
    "scale 1 g|blend a|1 g m|material m|contains 2% {typed(declared, typings[0])}|"
      + "limit 1% {typed(limited, typings[1])}"
  )

  // Beside a quote, another quote adds no more to a name than a hyphen does.
  is_same = declared == limited
    or ((declared[0] == :quote or declared[2] == :quote)
      and [declared[1], limited[1]].all(glyph => glyph is :quote | :hyphen))
  expect Plan(book, Name("a"), 1).assessment.passes() == not is_same
}

test "no invisible character makes a different name, wherever it is" {
  (before, after) = each(("", "a é"), ("a", " é"), ("a ", " é"), ("a e", "\u{301}"), ("a é ", ""))
  for char in chars_with("Default_Ignorable_Code_Point") {
    expect Name("{before}{char}{after}").key == Name("a é").key
  }
}

test "a name that can't be seen is no name" {
  line = each("limit 1%", "material m|contains 1%", "blend a|1 g", "material", "blend")
  expect book_of("{line} {each(unseen)}") fails Mistake { .. }
}

table Symbol   | text: Str | is_digit: Bool {
  one          | "1"       | true
  raised_two   | "²"       | true
  arabic_three | "\u{663}" | true
  letter       | "e"       | false
  comma        | ","       | false
}

// All that Unicode calls a dash, three more that look like one, and each space that can be in a
// line.
fn break_chars() -> List<Char> {
  "\u{2043}\u{2d7}\u{2796}\t".char_list() + chars_with("Dash") + chars_with("Zs")
}

// The spaces and dashes in one place, as positions in `break_chars`.
type Gap = List<u8> where it.size <= 3

// Puts a gap after each symbol.
fn broken(symbols: [Symbol; 3], gaps: [Gap; 3]) -> Text {
  chars = break_chars()
  var name = ""
  for i, symbol in symbols {
    name.add(symbol.text)
    for pick in gaps[i] { name.push_char(chars[Int(pick) % chars.size]) }
  }

  name
}

// Each place where two names are matched.
type Meeting =
  | limit
  | base_limit
  | supplier
  | ingredient
  | make
  | more
  | allows
  | product
  | carrier
  | repeat(Repeat)

type Repeat = limits | entries | lines | products | allowances

// Returns whether a name that's written in two ways is taken for one, by what comes of it.
fn is_one_name(a: Str, b: Str, meeting: Meeting) -> Bool {
  start = "scale 1 g|limit 1% x|material m|contains 2% x"
  (text, make, more) = match meeting {
    :limit => ("limit 1% {a}|material n|contains 2% {b}|blend z|1 g n", "z", "m")
    :base_limit => ("limit 1% {a}|material {b}|contains 0% x|blend z|1 g {b}", "z", "m")
    :supplier => ("blend {a}|1 g m|material n|contains 100% {b}|blend z|1 g n", "z", "m")
    :ingredient => ("blend {a}|1 g m|blend z|1 g {b}", "z", "m")
    :make => ("blend {a}|1 g m", b, "m")
    :more => ("material {a}|blend z|1 g m", "z", b)
    :allows =>
      ("product p|allows 1% {a}|limit 5% {b}|material n|contains 2% {b}|blend z|1 g n", "z", "m")
    :product => ("product {a}|blend z|1 g m", "z", "m")
    :carrier => ("material {a}|blend z|1 g m", "z", "m")
    :repeat(:products) => ("product {a}|product {b}|blend z|1 g m", "z", "m")
    :repeat(:allowances) => ("product p|allows 1% {a}|allows 1% {b}|blend z|1 g m", "z", "m")
    :repeat(:limits) => ("limit 1% {a}|limit 1% {b}|blend z|1 g m", "z", "m")
    :repeat(:entries) => ("material {a}|blend {b}|blend z|1 g m", "z", "m")
    :repeat(:lines) => ("contains 1% {a}|contains 1% {b}|blend z|1 g m", "z", "m")
  }

  product: Name? = match meeting {
    :allows => Name("p")
    :product => Name(b)
    else => none
  }

  diluted: Dilution? = if meeting is :carrier {
    Dilution { strength: 99, carrier: Name(b) }
  } else {
    none
  }

  kind = if meeting is :product { "product" } else { "material or blend" }
  planned = Plan(
    book_of("{start}|{text}").for_product(product),
    Name(make),
    1,
    Name(more),
    diluted,
  ) catch e {
    expect e.message.starts_with("no {kind} is called") == (meeting is not :repeat(_))
    return meeting is :repeat(_)
  }

  meeting is not :repeat(_) and not planned.assessment.passes()
}

test "where its words break makes another name only between two digits" (
  symbols: [Symbol; 3],
  gaps: [[Gap; 3]; 2],
  meeting: Meeting,
) {
  set_time_limit(120s)

  if symbols.all(symbol => symbol == :comma) {
    expect book_of("material {broken(symbols, gaps[0])}") fails Mistake {
      message: "expected a name",
      ..,
    }

    return
  }

  is_same = [0, 1].all(i => {
    gaps[0][i].is_empty() == gaps[1][i].is_empty()
      or not (symbols[i].is_digit and symbols[i + 1].is_digit)
  })

  expect is_one_name(broken(symbols, gaps[0]), broken(symbols, gaps[1]), meeting) == is_same
}

test "every kind of space and dash is just a break" {
  gap = each(break_chars())
  expect Name("{gap}a{gap}b{gap}1{gap}c{gap}").key == Name("ab1c").key
  expect Name("{gap}1{gap}\u{200b}{gap}2{gap}").key == Name("1 2").key
  expect Name("1{gap}2").key != Name("12").key
}

test "a name of only spaces, dashes and footnote marks is refused as a missing one is" {
  line = each(
    "limit 1%",
    "material m|contains 1%",
    "blend a|1 g",
    "material",
    "blend",
    "product",
    "product p|allows 1%",
  )
  char = each(break_chars() + footnote_marks.char_list())
  _ = book_of(line) catch missing {
    expect book_of("{line} {char} -{char}") fails missing
    return
  }

  panic("the name is missing")
}

// The seven marks, two of their wide forms, and three full stops in one character.
const footnote_marks = "*†‡.,;:\u{ff1b}\u{ff0a}…"

// One of several marks, and what's before it that isn't part of any name.
data Stroke { way: u8, before: u8 }
type Run = List<Stroke> where it.size <= 3

fn run_of(marks: Str, run: Run) -> Text {
  ways = marks.char_list()
  fillers = unseen + [" ", "\u{a0}", "-"]
  var text = ""
  for stroke in run {
    text.add(fillers[Int(stroke.before) % fillers.size])
    text.push_char(ways[Int(stroke.way) % ways.size])
  }

  text
}

test "footnote marks make another name only if more of the name follows them" (
  around: [Symbol; 2],
  inner: Run,
  endings: [Run; 2],
  meeting: Meeting,
) {
  set_time_limit(120s)

  first = "y{around[0].text}{around[1].text}{run_of(footnote_marks, endings[0])}"
  second = "y{around[0].text}{run_of(footnote_marks, inner)}{around[1].text}"
    + run_of(footnote_marks, endings[1])
  expect is_one_name(first, second, meeting) == (inner.is_empty() or around[1] == :comma)
}

test "only the seven footnote marks are dropped, and only from the end" {
  mark = each("*†‡.,;:".char_list())
  expect Name("a {mark}{mark} ").key == Name("a").key
  expect Name("{mark}a").key != Name("a").key
  expect Name("a{each("¹", "§", "!", "?", "+", ")", "'", " by GC")}{mark}").key != Name("a").key
}

// All that Unicode calls a quotation mark, and the kinds that it leaves out.
fn quote_marks() -> Text {
  ornaments =
    "\u{275b}\u{275c}\u{275d}\u{275e}\u{275f}\u{2760}\u{276e}\u{276f}\u{1f676}\u{1f677}\u{1f678}"
  apostrophes = "\u{2bb}\u{2bc}\u{2bd}\u{2ee}\u{55a}\u{5f3}\u{5f4}\u{7f4}\u{7f5}\u{a78b}\u{a78c}"
  primes = "\u{2032}\u{2033}\u{2034}\u{2035}\u{2036}\u{2037}\u{2057}\u{2b9}\u{2ba}\u{374}"
  acutes = "´\u{2ca}\u{2cf}\u{2dd}\u{2f6}\u{384}\u{1ffd}"
  graves = "`\u{2cb}\u{2ce}\u{2f4}\u{2f5}\u{1fef}\u{ff40}"
  var marks = ornaments + apostrophes + primes + acutes + graves
  for char in chars_with("Quotation_Mark") { marks.push_char(char) }
  marks
}

test "any run of quotation marks is one mark, which isn't the same as none" (
  around: [Symbol; 2],
  runs: [Run; 2],
  meeting: Meeting,
) {
  set_time_limit(120s)

  both = runs.map(run => "y{around[0].text}{run_of(quote_marks(), run)}{around[1].text}")
  expect is_one_name(both[0], both[1], meeting) == (runs[0].is_empty() == runs[1].is_empty())
}

test "every kind of quotation mark is the same, anywhere in a name" {
  mark = each(quote_marks().char_list())
  expect Name("{mark}e{mark}1{mark} {mark}2{mark}*").key == Name("'e'1'2'").key
}

test "an acute or a grave is a quotation mark only if it's on no letter" {
  (accent, accented) = each(("\u{301}", "ó"), ("\u{300}", "ò"), ("\u{30b}", "ő"))
  expect Name("o{accent}").key == Name(accented).key
  expect Name(each("o'", "o")).key != Name(accented).key
  expect Name("{accent}o{each(" ", "\t", "\u{a0}")}{each(unseen)}{accent}").key == Name("'o'").key
}

// The last two have the dot apart, as some programs write İ and its lower case.
const ways_of_i: List<Text> = ["I", "i", "\u{130}", "\u{131}", "I\u{307}", "i\u{307}"]

table Accent | mark: Str {
  bare       | ""
  acute      | "\u{301}"
  circumflex | "\u{302}"
  diaeresis  | "\u{308}"
  dot_below  | "\u{323}"
}

test "every i is one letter, and any other accent on it counts" (
  typings: [Typing; 2],
  accent: Accent,
  meeting: Meeting,
) {
  set_time_limit(120s)

  accents = [accent, each(Accent.all)]
  both = [0, 1].map(i => {
    letter = ways_of_i[Int(typings[i].way) % ways_of_i.size]
    "y{letter}{unseen[Int(typings[i].after) % unseen.size]}{accents[i].mark}l"
  })

  expect is_one_name(unicode.nfc(both[0]), both[1], meeting) == (accents[0] == accents[1])
}

test "a name is the same in capitals, whatever its letters" {
  for letter in chars_with("Cased_Letter") {
    expect Name(unicode.upper("{letter}")).key == Name("{letter}").key
    expect Name(unicode.lower("{letter}")).key == Name("{letter}").key
  }
}

test "a dot or another accent still counts on any other letter" {
  (accented, plain) = each(("ż", "z"), ("Ė", "E"), ("ğ", "g"), ("Ş", "S"), ("ö", "o"), ("Ü", "U"))
  expect Name("i{accented}").key != Name("i{plain}").key
}
