// Turns a blend's lines, in grams and milliliters, into proportions by weight.
import ./book { Book, Entry, Ingredient, Mistake, Place }
import ./names { Name }
import ./quantities { Amount }

// In trillionths of a gram, so that an amount times a density is never rounded.
pub type Mass = Int where it > 0

pub data Portion { name: Name, mass: Mass }

// Whether `mass` is what a line of a formula weighs, by the density of the thing that it names.
pub spec fn weighs(book: Book, line: Ingredient, mass: Int) -> Bool {
  match line.unit {
    :g => mass == line.amount.units * 1_000_000
    :ml => book.entries.get(line.name.key) is some(entry)
      and entry.density is some(density)
      and mass == line.amount.units * density.units
  }
}

// Whether there's a portion for each line of a blend, in order, with that line's thing and weight.
pub spec fn are_portions(book: Book, blend: Entry, found: [Portion]) -> Bool {
  blend.makeup is :formula(lines) and found.size == lines.size and every i in 0..lines.size {
    found[i].name.key == lines[i].name.key and weighs(book, lines[i], found[i].mass)
  }
}

// `place` is that of the line that uses the name, if it's in the book.
pub fn find(book: Book, name: Name, place: Place? = none) -> read Entry {
  book.entries.get(name.key)
    else fail Mistake { message: "no material or blend is called {name.text}", place }
}

fn portion(book: Book, ingredient: Ingredient) -> Portion {
  claim if succeeds {
    result.name.key == ingredient.name.key and weighs(book, ingredient, result.mass)
  }

  place = ingredient.place
  entry = find(book, ingredient.name, place)
  grams_per_unit: Amount = match ingredient.unit {
    :g => 1
    :ml => entry.density
      else fail Mistake { message: "{entry.name.text} is in ml, but has no density", place }
  }

  mass = ingredient.amount.units.checked_mul(grams_per_unit.units)
    else fail Mistake { message: "that's over nine tonnes, so scale the formula down", place }
  Portion { name: entry.name, mass }
}

// Returns a portion for each line of a blend's formula.
pub fn portions(book: Book, blend: Entry) -> List<Portion> {
  claim if succeeds { are_portions(book, blend, result) }

  place = blend.place
  :formula(ingredients) = blend.makeup
    else fail Mistake { message: "{blend.name.text} is a material, and not a blend", place }
  if ingredients.is_empty() {
    fail Mistake { message: "{blend.name.text} has no ingredients", place }
  }

  ingredients.map(ingredient => portion(book, ingredient))
}
