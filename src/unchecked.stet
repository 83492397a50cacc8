// Finds what the check leaves out, so that none of it passes in silence.
import ./book { Book }
import ./names { Name }
import ./quantities { Percent }
import ./trace { means_entry }

pub data Unchecked {
  substances: List<Name>,  // declared, but with no limit
  limits: List<Text>,      // on nothing that's in the book
  bottles: List<Name>,     // named by a supplier, but with lines that weren't traced
  own_limit: Percent?,     // on the blend that's being made
}

// `reached` has the keys of the materials and blends that are in the blend or the chosen oil.
pub fn Unchecked.new(book: Book, blend: Name, reached: [Text]) -> Unchecked {
  Unchecked {
    substances: without_limit(book, reached),
    limits: book.unmatched_limits(),
    bottles: untraced_bottles(book, reached),
    own_limit: book.limits.get(blend.key)?.most,
  }
}

// A name that's traced is spelled as it's described, and any other as it's first declared.
fn without_limit(book: Book, reached: [Text]) -> List<Name> {
  var names = Map<Text, Name>()
  for material in reached {
    :composition(listed) = book.entries[material].makeup else continue
    for each in listed {
      key = each.name.key
      if book.limits.has(key) or names.has(key) { continue }
      names[key] = if means_entry(book, each) { book.entries[key].name } else { each.name }
    }
  }

  names.values()
}

// Returns the bottles that another material's supplier names, and that list more than themselves.
fn untraced_bottles(book: Book, reached: [Text]) -> List<Name> {
  var names = Map<Text, Name>()
  for material in reached {
    :composition(listed) = book.entries[material].makeup else continue
    for each in listed {
      key = each.name.key
      if key == material or names.has(key) or means_entry(book, each) { continue }
      bottle = book.entries.get(key) else continue
      if bottle.makeup is :composition(lines) and lines.size > 1 { names[key] = bottle.name }
    }
  }

  names.values()
}
