// Turns a blend's lines, in grams and milliliters, into proportions by weight.
import ./book { Book, Entry, Ingredient, Mistake, Place }
import ./names { Name }
import ./quantities { Amount }

// In trillionths of a gram, so that an amount times a density is never rounded.
pub type Mass = Int where it > 0

pub data Portion { name: Name, mass: Mass }

// `place` is that of the line that uses the name, if it's in the book.
pub fn find(book: Book, name: Name, place: Place? = none) -> read Entry {
  book.entries.get(name.key)
    else fail Mistake { message: "no material or blend is called {name.text}", place }
}

fn portion(book: Book, ingredient: Ingredient) -> Portion {
  place = ingredient.place
  entry = find(book, ingredient.name, place)
  grams_per_unit: Amount = match ingredient.unit {
    :g => 1
    :ml => entry.density
      else fail Mistake { message: "{entry.name.text} is in ml, but has no density", place }
  }

  mass = ingredient.amount.units.checked_mul(grams_per_unit.units)
    else fail Mistake { message: "that's over nine tonnes, so scale the formula down", place }
  Portion { name: entry.name, mass }
}

// Returns a portion for each line of a blend's formula.
pub fn portions(book: Book, blend: Entry) -> List<Portion> {
  place = blend.place
  :formula(ingredients) = blend.makeup
    else fail Mistake { message: "{blend.name.text} is a material, and not a blend", place }
  if ingredients.is_empty() {
    fail Mistake { message: "{blend.name.text} has no ingredients", place }
  }

  ingredients.map(ingredient => portion(book, ingredient))
}
