// What the book's names mean, for claims to use. None of this is built, and none of it may be
// shared with the code that it judges.
import ./book { Book }

// Whether a material lists its own name, and so is a bottle of the substance of that name.
pub spec fn is_bottle(book: Book, key: Text) -> Bool {
  book.entries.get(key) is some(entry)
    and entry.makeup is :composition(listed)
    and any each in listed { each.name.key == key }
}

// Whether a name on a supplier's line is just a substance, with nothing further to trace.
pub spec fn is_substance(book: Book, key: Text) -> Bool {
  not book.entries.has(key) or is_bottle(book, key)
}

// Whether `position` is that of the book's limit on a name, or is none since it has no limit.
pub spec fn is_limit_on(book: Book, key: Text, position: Size?) -> Bool {
  if position is some(at) {
    book.limits.entry_list().get(at) is some(limit) and limit.key == key
  } else {
    not book.limits.has(key)
  }
}
