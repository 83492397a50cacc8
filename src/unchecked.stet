// Finds what the check leaves out, so that none of it passes in silence.
import ./book { Book, Constituent }
import ./meaning { is_bottle }
import ./names { Name }
import ./quantities { Percent }
import ./trace { means_entry }

pub data Unchecked {
  substances: List<Name>,  // declared, but with no limit
  limits: List<Text>,      // on nothing that's in the book
  bottles: List<Name>,     // named by a supplier, but with lines that weren't traced
  own_limit: Percent?,     // on the blend that's being made, unless it's a finished product
  products: List<Name>,    // all that the book has, unless one was chosen
}

spec fn has_key(names: [Name], key: Text) -> Bool {
  any name in names { name.key == key }
}

// Whether each name that a material's supplier lists has a limit, or is one of these.
spec fn has_unlimited(book: Book, material: Text, names: [Name]) -> Bool {
  if book.entries.get(material) is some(entry) and entry.makeup is :composition(listed) {
    every each in listed {
      book.limits.has(each.name.key) or has_key(names, each.name.key)
    }
  } else {
    true
  }
}

// Whether a bottle has a line that's passed over when a supplier names it.
spec fn hides_lines(book: Book, key: Text) -> Bool {
  is_bottle(book, key)
    and book.entries.get(key)?.makeup is some(:composition(lines))
    and any line in lines { line.name.key != key }
}

// Whether each other bottle that a material's supplier lists is one of these, if it hides lines.
spec fn has_untraced(book: Book, material: Text, names: [Name]) -> Bool {
  if book.entries.get(material) is some(entry) and entry.makeup is :composition(listed) {
    every each in listed {
      if each.name.key != material and hides_lines(book, each.name.key) {
        has_key(names, each.name.key)
      }
    }
  } else {
    true
  }
}

// Whether this has all that's on a material's lines and isn't checked.
pub spec fn Unchecked.covers(self, book: Book, material: Text) -> Bool {
  has_unlimited(book, material, @substances) and has_untraced(book, material, @bottles)
}

// `reached` has the keys of the materials and blends that are on the sheet or in the chosen oil.
pub fn Unchecked.new(book: Book, blend: Name, reached: [Text], is_finished: Bool) -> Unchecked {
  claim every material in reached { result.covers(book, material) }
  claim result.own_limit == if is_finished { none } else { book.limits.get(blend.key)?.most }

  products = if book.chosen_product is none { book.products.values() } else { [] }
  Unchecked {
    substances: without_limit(book, reached),
    limits: book.unmatched_limits(),
    bottles: untraced_bottles(book, reached),
    own_limit: if is_finished { none } else { book.limits.get(blend.key)?.most },
    products: products.map(product => product.name),
  }
}

// Returns the names that suppliers declare, and that no limit names.
fn without_limit(book: Book, reached: [Text]) -> List<Name> {
  claim every material in reached { has_unlimited(book, material, result) }

  once_each(reached.flat_map(material => {
    unlimited = declared_by(book, material).filter(each => not book.limits.has(each.name.key))
    unlimited.map(each => spelling(book, each))
  }))
}

// A name that's traced is spelled as it's described, and any other as the supplier has it.
fn spelling(book: Book, line: Constituent) -> Name {
  if means_entry(book, line) { book.entries[line.name.key].name } else { line.name }
}

// Returns the bottles that another material's supplier names, and whose lines are left out.
fn untraced_bottles(book: Book, reached: [Text]) -> List<Name> {
  claim every material in reached { has_untraced(book, material, result) }

  once_each(reached.flat_map(material => {
    others = declared_by(book, material).filter(each => each.name.key != material)
    others.filter_map(each => untraced_bottle(book, each))
  }))
}

// Returns the bottle that a line names, if it lists itself and something more.
fn untraced_bottle(book: Book, line: Constituent) -> Name? {
  entry = try book.entries.get(line.name.key)
  if means_entry(book, line) or declared_by(book, line.name.key).size < 2 { return none }
  entry.name
}

// Returns a material's `contains` lines, and none for any other name.
fn declared_by(book: Book, key: Text) -> [Constituent] {
  if book.entries.get(key) is some(entry) and entry.makeup is :composition(listed) {
    listed
  } else {
    []
  }
}

// Keeps the first spelling of each name.
fn once_each(names: [Name]) -> List<Name> {
  claim every name in names { has_key(result, name.key) }

  var first = Map<Text, Name>()
  for name in names {
    invariant every key, kept in first { kept.key == key }

    _ = first.get_or_insert(name.key, name)
  }

  first.values()
}
