// The formula book, which is all that the blender supplies, and the limits in it that apply.
part book_reading

import unicode
import ./names { Name }
import ./quantities { Amount, Measure, Percent, hundred_percent, read_amount, read_percent }
import ./range { Range, read_range_and_name }

pub data Place { file: Text, line: Int }

// Something that the blender has to correct. It has no place if no one line is at fault.
pub data Mistake { message: Text, place: Place? = none }

pub data Limit { name: Name, most: Percent, place: Place }

// A line of a supplier's composition.
pub data Constituent { name: Name, range: Range, place: Place }

pub type Unit = g | ml

// A line of a formula.
pub data Ingredient { name: Name, amount: Amount, unit: Unit, place: Place }

// An empty composition is a statement that there's nothing to declare, which `no_data` is not.
pub type Makeup = no_data | composition(List<Constituent>) | formula(List<Ingredient>)

// A material or a blend.
pub data Entry { name: Name, makeup: Makeup, place: Place, density: Amount? = none }

// Something that's sold, with the limits on its `allows` lines.
pub data Product { name: Name, place: Place, limits: Map<Text, Limit> = Map() }

// `limits` are those that apply: the `limit` lines, with those of the chosen product if there is
// one.
pub type Book {
  pub readonly resolution: Amount? = none,
  pub readonly limits: Map<Text, Limit> = Map(),
  pub readonly entries: Map<Text, Entry> = Map(),
  pub readonly products: Map<Text, Product> = Map(),
  pub readonly chosen_product: Name? = none,
}
  // The maps are by the names' keys.
  claim every key, limit in @limits { limit.name.key == key }
  claim every key, entry in @entries { entry.name.key == key }
  claim every key, product in @products { product.name.key == key }
  claim every _, product in @products {
    every key, limit in product.limits { limit.name.key == key }
  }

pub fn Book.new() -> Book { Book {} }

// The figure that applies, of a `limit` line's and a product's.
spec fn lower_figure(general: Percent?, allowed: Percent?) -> Percent? {
  first = general else return allowed
  if allowed is some(second) and second < first { second } else { first }
}

// Returns the book with a product's limits applied as well, or as it is if none is asked for.
pub fn Book.for_product(take self, name: Name?) -> Book {
  claim fails == (name is some(asked) and not @products.has(asked.key))
  claim if succeeds and name is none { identical(result, self) }
  claim if succeeds {
    identical(result, Book { ..self, limits: result.limits, chosen_product: result.chosen_product })
  }

  // **The lower figure applies,** and no other product's figures come into it.
  claim if succeeds and name is some(asked) {
    @products.get(asked.key) is some(product)
      and result.chosen_product == product.name
      and every key: Text {
        result.limits.get(key)?.most
          == lower_figure(@limits.get(key)?.most, product.limits.get(key)?.most)
      }
  }

  // **No `limit` line is lost or loosened.**
  claim if succeeds {
    every key, line in @limits {
      result.limits.get(key) is some(kept) and kept.name == line.name and kept.most <= line.most
    }
  }

  asked = name else return self
  product = @products.get(asked.key)
    else fail Mistake { message: "no product is called {asked.text}" }
  var limits = @limits
  for key, allowed in product.limits {
    edit limit = limits.get_or_insert(key, allowed)
    limit.most = min(limit.most, allowed.most)
  }

  Book { ..self, limits, chosen_product: product.name }
}

// Returns the names of the limits that match no material, blend or declared substance.
pub fn Book.unmatched_limits(self) -> List<Text> {
  var known = Set.of(@entries.keys())
  for _, entry in @entries {
    if entry.makeup is :composition(listed) { known.extend(listed.map(each => each.name.key)) }
  }

  @limits.values().filter(limit => not known.has(limit.name.key)).map(limit => limit.name.text)
}
