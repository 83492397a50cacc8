import ./helpers { book_of, file_text }

const sample = """
  # The shop's book
  scale 0.01 g
  limit 0.5% Eugenol

  material Clove bud
    density 1.05 g/ml
    contains 72-88% eugenol
  material Jojoba
    contains nothing restricted
  material Attar

  blend Spice
    2 ml clove  BUD
    8g Jojoba

  product Soap
    allows 1% eugenol
  """

fn at(line: Int) -> Place { Place { file: "book", line } }

test "every kind of line is read" {
  book = book_of(each(sample, "\u{feff}" + sample.replace("\n", "\r\n")))
  expect book.resolution == 0.01
  expect book.limits.values() == [Limit { name: Name("Eugenol"), most: 0.5, place: at(3) }]
  expect book.entries.get(Name("clove bud").key)?.density == 1.05
  expect book.entries.values().map(entry => entry.makeup) == [
    :composition([
      Constituent { name: Name("eugenol"), range: Range { bottom: 72, top: 88 }, place: at(7) },
    ]),
    :composition([]),
    :no_data,
    :formula([
      Ingredient { name: Name("clove BUD"), amount: 2, unit: :ml, place: at(13) },
      Ingredient { name: Name("Jojoba"), amount: 8, unit: :g, place: at(14) },
    ]),
  ]
}

// Returns whether the book is refused at its last line, with these words in the message.
fn is_refused(text: Str, words: Str) -> Bool {
  _ = book_of(text) catch e {
    return e.place == at(file_text(text).count("\n") + 1) and e.message.contains(words)
  }

  false
}

test "a malformed line is refused" {
  expect is_refused(each("scale 0 g", "scale 1", "scale 1 mg", "scale 1 g or so"), "scale 0.01 g")
  expect is_refused(each("limit 1%", "limit 1 g a", "limit 1-2% a", "limit 101% a"), "limit 0.5%")
  expect is_refused(each("material", "blend"), "expected a name")
  expect is_refused("material a|density " + each("0 g/ml", "1", "0,9 g/ml"), "0.95 g/ml")
  expect is_refused("material a|contains " + each("", "b", "2-1% b", "1%", "1 g b"), "72-88%")
  expect is_refused("blend a|" + each("0 g b", "-1 g b", "1 oz b", "1 g", "1 000 g b"), "2.5 g")
  expect is_refused("material a|contains 1% b # by GC", "a line of its own")
  expect is_refused("material a\u{1b}[2J", "control character")
}

test "a hyphen after a percentage needs a top, and only one" {
  text = each(
    each("1% -b", "1% - b", "1%- % b", "1% - 2%", "1% - 2 b 3% c", "1% - <2% b"),
    each("<1% - 2% b", "1-2% - 3% b", "1% - 2% - 3% b", "1-2% - b", "1% - 2% - b"),
  )
  expect is_refused("material a|contains {text}", "72-88%")
}

test "a line in the wrong place is refused" {
  expect is_refused(each("1 g a", "blend a|limit 1% b|1 g b"), "expected scale")
  expect is_refused("material a|1 g b", "expected density")
  expect is_refused("blend a|contains 1% b", "a is a blend")
}

test "nothing may be said twice, or contradicted" {
  expect is_refused("scale 1 g|scale 1 g", "twice")
  expect is_refused("limit 1% a|limit 2% A", "already has a limit")
  expect is_refused("material a|blend A", "already described, at book:1")
  expect is_refused("blend a|density 1 g/ml|density 1 g/ml", "already has a density")
  expect is_refused("material a|contains 1% b|contains 2% B", "twice")
  expect is_refused("material a|contains 1% b|contains nothing restricted", "only 'contains'")
  expect is_refused("material a|contains nothing restricted|contains 1% b", "only 'contains'")
}

test "the tops of a material's ranges may pass 100%, but not the bottoms" {
  _ = book_of("material a|contains 50-70% b|contains 50-70% c")
  range = each("50.1-70%", "50.1% - 70%")
  expect is_refused("material a|contains 50-70% b|contains {range} c", "more than 100%")
}

test "a line can't hide behind a break that isn't LF" {
  line_break = each("\r", "\u{b}", "\u{c}", "\u{85}", "\u{2028}", "\u{2029}")
  (first, hidden) = each(
    ("# my limits", "limit 1% x"),
    ("limit 1% x", "material a"),
    ("material a|contains 1% x", "density 1 g/ml"),
  )
  expect is_refused("{first}{line_break}{hidden}", "LF or CR LF")

  // At either end of a line, it hides nothing.
  expect book_of("{line_break}limit 1% x{line_break}{line_break}|{line_break}").limits.has("x")
}

test "an entry doesn't carry on into the next file" {
  var book = book_of("blend a|1 g b")
  expect book.add_file("next", "1 g c") fails Mistake { .. }
}

test "a damaged book is read or refused" (position: u16, new_byte: u8?) {
  var bytes = copy sample.bytes
  index = Int(position) % bytes.size
  if new_byte is some(byte) { bytes[index] = byte } else { bytes.truncate(index) }
  _ = book_of(bytes.utf8_lossy()) catch e {
    expect e.place is not none
    return
  }
}

test "a product has its own limits, and may share a name with a material or a blend" {
  book = book_of("limit 1% x|{each("material", "blend")} a|product A|allows 2% X|product b")
  expect book.limits.values() == [Limit { name: Name("x"), most: 1, place: at(1) }]
  expect book.products.values().map(product => (product.name.text, product.limits.values()))
    == [("A", [Limit { name: Name("X"), most: 2, place: at(4) }]), ("b", [])]
}

test "a product takes only allows lines, which belong nowhere else" {
  expect is_refused("product p|" + each("contains 1% x", "density 1 g/ml", "1 g a"), "takes only")
  before = each("", "product p|") + each("material a", "blend a", "limit 1% y", "scale 1 g")
  expect is_refused("{before}|allows 1% x", "only a product")

  var book = book_of("product p")
  expect book.add_file("next", "allows 1% x") fails Mistake { .. }
}

test "a malformed or repeated product or allows line is refused" {
  expect is_refused(each("product", "product -"), "expected a name")
  text = each("", "1%", "1% -", "1 g a", "1-2% a", "<1% a", "101% a", "0.0000000001% a")
  expect is_refused("product p|allows {text}", "allows 0.5%")
  expect is_refused("product Body oil|product body-OIL", "already a product, at book:1")
  expect is_refused("product p|allows 1% a b|allows 2% AB", "already has a limit")
}

table Kind | first_line: Str | second_line: Str {
  material | "contains 1% x" | "density 1 g/ml"
  blend    | "1 g x"         | "density 1 g/ml"
  product  | "allows 1% x"   | "allows 2% y"
}

// How a line is commented out.
table Signs | text: Str {
  usual     | "# "
  joined    | "#"
  several   | "###"
  twice     | "# # "
  spaced    | " \t##\u{a0}\t"
}

// A line that ends no block.
table Aside | text: Str {
  blank     | ""
  bare      | "#"
  plural    | "# materials vary"
  capital   | "# Blend well"
  label     | "# product: soap"
  later     | "# my blend"
  limit     | "# limit 1% x"
}

data BodyLine { above: Aside, signs: Signs? }
data Section { kind: Kind, signs: Signs?, body: [BodyLine; 2] }
type Sections = List<Section> where it.size <= 4

test "a line stays in the block that it was written for, or is refused" (sections: Sections) {
  // `meant` has a blank line in place of each comment.
  var typed = List<Text>(), meant = List<Text>(), cut_off = List<Int>()
  for i, section in sections {
    heading = "{section.kind.name} n{i}"
    typed.push("{section.signs?.text else ""}{heading}")
    meant.push(if section.signs is none { heading } else { "" })
    for j, line in section.body {
      text = if j == 0 { section.kind.first_line } else { section.kind.second_line }
      typed.append([line.above.text, "{line.signs?.text else ""}{text}"])
      meant.append(["", if line.signs is none { text } else { "" }])
      if section.signs is not none and line.signs is none { cut_off.push(typed.size) }
    }
  }

  book = book_of(typed.join("\n")) catch e {
    expect e.place == cut_off.first().map(line => at(line)) and e.message.contains("comment")
    return
  }

  expect cut_off.is_empty()
  expect book == book_of(meant.join("\n"))
}

test "a comment of just a block's first word ends a block, and any block may follow it" {
  start = "blend a|1 g b|# {each(Kind.all).name}"
  expect is_refused("{start}|1 g c", "comment on line 3")
  _ = book_of("{start}|{each("scale 1 g", "limit 1% x", "material c", "blend c", "product c")}")
}
