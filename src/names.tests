import ./book { Mistake }
import ./helpers { book_of }
import ./plan { Plan }

// Each character in a row is a way to type the same thing, and no two rows are the same thing.
table Glyph  | ways: Str {
  e          | "eE\u{ff45}"
  accented_e | "éÉ"
  alpha      | "αΑ\u{1d6fc}"
  two        | "2²₂\u{ff12}"
  plus       | "+\u{ff0b}"
  hyphen     | "-\u{2010}\u{2011}\u{2012}\u{2013}\u{2014}\u{2015}\u{2212}\u{207b}\u{fe63}\u{ff0d}"
  apostrophe | "'\u{2018}\u{2019}\u{2032}\u{2bc}\u{ff07}"
  quote      | "\"\u{201c}\u{201d}\u{ff02}"
}

const unseen: List<Text> = [
  "",
  "\u{ad}",
  "\u{200b}",
  "\u{200d}",
  "\u{2060}",
  "\u{fe0f}",
  "\u{feff}",
]

// How a glyph is typed, and what can't be seen after it.
data Typing { way: u8, after: u8 }

fn typed(glyphs: [Glyph; 3], typings: [Typing; 3]) -> Text {
  var name = "y"
  for i, glyph in glyphs {
    ways = glyph.ways.char_list()
    name.push_char(ways[Int(typings[i].way) % ways.size])
    name.add(unseen[Int(typings[i].after) % unseen.size])
  }

  name
}

test "a substance counts toward a limit just when their names read the same" (
  declared: [Glyph; 3],
  typings: [[Typing; 3]; 2],
) {
  set_time_limit(120s)

  limited = [declared[0], each(Glyph.all), declared[2]]
  book = book_of(
    "scale 1 g;blend a;1 g m;material m;contains 2% {typed(declared, typings[0])};"
      + "limit 1% {typed(limited, typings[1])}"
  )
  expect Plan(book, Name("a"), 1).assessment.passes() == (declared != limited)
}

test "no invisible character makes a different name, wherever it is" {
  ranges = unicode.property_ranges("Default_Ignorable_Code_Point") else panic("it's a property")
  (before, after) = each(("", "a é"), ("a", " é"), ("a ", " é"), ("a e", "\u{301}"), ("a é ", ""))
  for range in ranges.chunks(2) {
    for code in range[0]..=range[1] {
      char = Char.of(u32(code)) else panic("it isn't a surrogate")
      expect Name("{before}{char}{after}").key == Name("a é").key
    }
  }
}

test "a name that can't be seen is no name" {
  line = each("limit 1%", "material m;contains 1%", "blend a;1 g", "material", "blend")
  expect book_of("{line} {each(unseen)}") fails Mistake { .. }
}
