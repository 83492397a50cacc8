// Refuses a second percentage that was read as part of a name, where it would keep a substance from
// its limit.
import unicode
import ./book { Book, Mistake, Place }
import ./names { Name }

// Whether a name has a % that only a slip could have put there, as in "to 88% eugenol". The sign
// may be the plain, the wide, the small or the Arabic one.
spec fn is_stray(book: Book, name: Name) -> Bool {
  (not book.entries.has(name.key)
      or (reads_as_top(name) and not book.entries[name.key].name.begins_with_dash))
    and (name.text.contains("%")
      or name.text.contains("\u{ff05}")
      or name.text.contains("\u{fe6a}")
      or name.text.contains("\u{66a}"))
}

pub spec fn has_stray_percentage(book: Book) -> Bool {
  (any _, limit in book.limits { is_stray(book, limit.name) })
    or (any _, product in book.products {
      any _, limit in product.limits { is_stray(book, limit.name) }
    })
    or any _, entry in book.entries {
      entry.makeup is :composition(listed) and any each in listed { is_stray(book, each.name) }
    }
}

// This has to wait for the whole book, since any file may describe a name such as
// "Oakmoss 10% in DPG".
pub fn check_names(book: Book) {
  claim fails == has_stray_percentage(book)

  for _, limit in book.limits { check_name(book, limit.name, limit.place) }
  for _, product in book.products {
    for _, limit in product.limits { check_name(book, limit.name, limit.place) }
  }

  for _, entry in book.entries {
    if entry.makeup is :composition(listed) {
      for each in listed { check_name(book, each.name, each.place) }
    }
  }
}

const percent_signs: List<Text> = ["%", "\u{ff05}", "\u{fe6a}", "\u{66a}"]

fn check_name(book: Book, name: Name, place: Place) {
  if not percent_signs.any(sign => name.text.contains(sign)) { return }

  // Keys have no dashes, but "limit 0.5% - 1% eugenol" isn't about a dilution called "1% eugenol".
  is_described = book.entries.get(name.key) is some(entry)
    and (entry.name.begins_with_dash or not reads_as_top(name))
  if not is_described {
    fail Mistake {
      message: "the name '{name.text}' has a %, but no material or blend is called that",
      place,
    }
  }
}

// Whether a name begins with a dash and then a percentage, as the top of a range does.
fn reads_as_top(name: Name) -> Bool {
  (figure, _) = unicode.split_prefix_where(name.key, char => not unicode.is_letter(char))
  name.begins_with_dash and percent_signs.any(sign => figure.contains(sign))
}
