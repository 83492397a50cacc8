// Reads a book's files, a line at a time. README.md describes the format. This is a part of
// book.stet because no other module can change a Book.
part of book

// What's wrong with the line that's being read.
type BadLine { message: Text }

fn bad(take message: Text) -> BadLine { BadLine { message } }

// What the last lines have been describing, by its key. One that's commented out has only the
// number of its first line.
type Block = outside | entry(Text) | product(Text) | commented_out(Int)

// Adds the lines of one file.
pub fn Book.add_file(edit self, file: Str, text: Str) {
  var block = Block.outside
  for index, typed in text.lines() {
    place = Place { file, line: index + 1 }
    if has_line_break(unicode.trim(typed)) {
      fail Mistake { message: "a line has to end with LF or CR LF", place }
    }

    line = unicode.words(typed).join(" ")
    if is_commented_first_line(line) { block = :commented_out(place.line) }
    if line.is_empty() or line.starts_with("#") { continue }
    @add_line(line, place, edit block) catch e { fail Mistake { message: e.message, place } }
  }
}

// An editor may start a new line at any of these. Taken as a space, it would make that line part of
// the comment or the name before it.
fn has_line_break(text: Str) -> Bool {
  text.chars.any(char => char is '\u{b}'..='\r' | '\u{85}' | '\u{2028}' | '\u{2029}')
}

// Whether a line is a block's first, commented out once or more, as in "# # blend Old trial".
fn is_commented_first_line(line: Str) -> Bool {
  (signs, rest) = unicode.split_prefix_where(line, char => char is '#' | ' ')
  signs.has('#') and first_word(rest).0 is "material" | "blend" | "product"
}

fn Book.add_line(edit self, line: Str, place: Place, edit block: Block) {
  // A trailing comment that became part of a substance's name would hide it from its limit.
  if line.has('#') {
    fail bad("a comment needs a line of its own, and a name can't have a #")
  }

  if line.char_list().any(char => char.is_unsafe_to_print()) {
    fail bad("the line has a control character")
  }

  (word, rest) = first_word(line)
  match word {
    "scale" => {
      @set_resolution(rest)
      block = :outside
    }
    "limit" => {
      add_limit(edit @limits, read_limit(word, rest, place))
      block = :outside
    }
    "material" => block = :entry(@add_entry(Entry { name: Name(rest), makeup: :no_data, place }))
    "blend" => block = :entry(@add_entry(Entry { name: Name(rest), makeup: :formula([]), place }))
    "product" => block = :product(@add_product(Name(rest), place))
    else => @add_to_block(block, line, place)
  }
}

// Returns a line's first word, and all that follows it.
fn first_word(line: Str) -> (Str, Str) {
  (word, rest) = line.cut(' ')
  (word, rest else "")
}

const outside_rule = "expected scale, limit, material, blend or product"

// Adds a line that belongs to the block above it.
fn Book.add_to_block(edit self, block: Block, line: Str, place: Place) {
  match block {
    :commented_out(first_line) =>
      fail bad("{outside_rule}, since a block ends at the comment on line {first_line}")
    :outside | :entry(_) if first_word(line).0 == "allows" =>
      fail bad("only a product has 'allows' lines")
    :outside => fail bad(outside_rule)
    :product(key) => {
      edit product = @products.get(key) else panic("the open product was added")
      product.add_line(line, place)
    }
    :entry(key) => {
      edit entry = @entries.get(key) else panic("the open entry was added")
      entry.add_line(line, place)
    }
  }
}

fn Product.add_line(edit self, line: Str, place: Place) {
  (word, rest) = first_word(line)
  if word != "allows" {
    fail bad("a product takes only lines like 'allows 0.5% eugenol'")
  }

  add_limit(edit @limits, read_limit(word, rest, place))
}

fn Entry.add_line(edit self, line: Str, place: Place) {
  (word, rest) = first_word(line)
  match word {
    "density" => @set_density(rest)
    "contains" => @add_constituent(rest, place)
    else => @add_ingredient(line, place)
  }
}

// Reads a text such as "0.01 g" that has nothing after its unit.
fn read_with_unit(text: Str, unit: Str) -> Amount? {
  measure = Measure.split(text)
  if measure.unit != unit or not measure.name.is_empty() { return none }
  read_amount(measure.number)
}

const amount_rule = "a number above 0 of up to 6 places"

fn Book.set_resolution(edit self, text: Str) {
  if @resolution is not none { fail bad("the scale is given twice") }
  @resolution = read_with_unit(text, "g")
    else fail bad("expected a line like 'scale 0.01 g', with {amount_rule}")
}

// `word` is the one that began the line.
fn read_limit(word: Str, text: Str, place: Place) -> Limit {
  measure = Measure.split(text)
  name = Name(measure.name)
  if read_percent(measure.number) is some(most) and measure.unit == "%" and name.key != "" {
    return Limit { name, most, place }
  }

  fail bad("expected a line like '{word} 0.5% eugenol', from 0 to 100% in up to 9 places")
}

fn add_limit(edit limits: Map<Text, Limit>, take limit: Limit) {
  if limits.has(limit.name.key) { fail bad("{limit.name.text} already has a limit") }
  limits[limit.name.key] = limit
}

// Returns the product's key.
fn Book.add_product(edit self, name: Name, place: Place) -> Text {
  if name.key.is_empty() { fail bad("expected a name") }
  if @products.get(name.key) is some(first) {
    fail bad("{name.text} is already a product, at {first.place.file}:{first.place.line}")
  }

  @products[name.key] = Product { name, place }
  name.key
}

// Returns the entry's key.
fn Book.add_entry(edit self, take entry: Entry) -> Text {
  key = entry.name.key
  if key.is_empty() { fail bad("expected a name") }
  if @entries.get(key) is some(first) {
    fail bad("{entry.name.text} is already described, at {first.place.file}:{first.place.line}")
  }

  @entries[key] = entry
  key
}

fn Entry.set_density(edit self, text: Str) {
  if @density is not none { fail bad("{@name.text} already has a density") }
  @density = read_with_unit(text, "g/ml")
    else fail bad("expected a line like 'density 0.95 g/ml', with {amount_rule}")
}

fn read_constituent(text: Str, place: Place) -> Constituent {
  (range, name) = read_range_and_name(text) else fail bad(
    "expected a line like 'contains 72-88% eugenol', from 0 to 100% in up to 9 places"
  )
  Constituent { name, range, place }
}

fn Entry.add_constituent(edit self, text: Str, place: Place) {
  is_nothing = text == "nothing restricted"
  match edit @makeup {
    :formula(_) => fail bad("only a material has a composition, and {@name.text} is a blend")
    :no_data =>
      @makeup = :composition(if is_nothing { [] } else { [read_constituent(text, place)] })
    :composition(listed) => {
      if is_nothing or listed.is_empty() {
        fail bad("'contains nothing restricted' has to be a material's only 'contains' line")
      }

      added = read_constituent(text, place)
      if listed.any(other => other.name.key == added.name.key) {
        fail bad("{added.name.text} is listed twice")
      }

      listed.push(added)
      if listed.sum(each => each.range.bottom.units) > hundred_percent {
        fail bad("the bottoms of the ranges add up to more than 100%")
      }
    }
  }
}

fn read_ingredient(line: Str, place: Place) -> Ingredient {
  measure = Measure.split(line)
  name = Name(measure.name)
  if read_amount(measure.number) is some(amount)
      and Unit.from_name(measure.unit) is some(unit)
      and name.key != "" {
    return Ingredient { name, amount, unit, place }
  }

  fail bad("expected a line like '2.5 g Rose' or '3 ml Rose', with {amount_rule}")
}

fn Entry.add_ingredient(edit self, line: Str, place: Place) {
  match edit @makeup {
    :formula(ingredients) => ingredients.push(read_ingredient(line, place))
    :no_data | :composition(_) =>
      fail bad("expected density, contains, scale, limit, material, blend or product")
  }
}
