// Turns a blend's lines, in grams and milliliters, into proportions by weight.
import ./book { Book, Entry, Ingredient, Mistake, Place }
import ./names { Name }
import ./quantities { Amount }

// In trillionths of a gram, so that an amount times a density is never rounded.
pub type Mass = Int where it > 0

pub data Portion { name: Name, mass: Mass }

// What a line of a formula weighs. If it needs a density and has none, this is 0, which no Mass is.
pub spec fn exact_mass(book: Book, line: Ingredient) -> Int {
  if line.unit is :g { return line.amount.units * 1_000_000 }
  entry = book.entries.get(line.name.key) else return 0
  density = entry.density else return 0
  line.amount.units * density.units
}

// Whether `found` is the name under which the book describes what was asked for.
pub spec fn is_name_for(book: Book, asked: Name, found: Name) -> Bool {
  book.entries.get(asked.key) is some(entry) and entry.name == found
}

spec fn Portion.is_for(self, book: Book, line: Ingredient) -> Bool {
  is_name_for(book, line.name, @name) and @mass == exact_mass(book, line)
}

// `place` is that of the line that uses the name, if it's in the book.
pub fn find(book: Book, name: Name, place: Place? = none) -> read Entry {
  book.entries.get(name.key)
    else fail Mistake { message: "no material or blend is called {name.text}", place }
}

fn portion(book: Book, ingredient: Ingredient) -> Portion {
  claim if succeeds { result.is_for(book, ingredient) }

  place = ingredient.place
  entry = find(book, ingredient.name, place)
  grams_per_unit: Amount = match ingredient.unit {
    :g => 1
    :ml => entry.density
      else fail Mistake { message: "{entry.name.text} is in ml, but has no density", place }
  }

  mass = ingredient.amount.units.checked_mul(grams_per_unit.units)
    else fail Mistake { message: "that's over nine tonnes, so scale the formula down", place }
  Portion { name: entry.name, mass }
}

// Returns a portion for each line of a blend's formula.
pub fn portions(book: Book, blend: Entry) -> List<Portion> {
  claim if succeeds {
    blend.makeup is :formula(lines)
      and result.size == lines.size
      and every i in 0..lines.size { result[i].is_for(book, lines[i]) }
  }

  place = blend.place
  :formula(ingredients) = blend.makeup
    else fail Mistake { message: "{blend.name.text} is a material, and not a blend", place }
  if ingredients.is_empty() {
    fail Mistake { message: "{blend.name.text} has no ingredients", place }
  }

  ingredients.map(ingredient => portion(book, ingredient))
}
