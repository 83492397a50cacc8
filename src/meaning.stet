// What the book's names mean, for claims to use. None of this is built, and none of it may be
// shared with the code that it judges.
import ./book { Book }

// Whether a material lists its own name, and so is a bottle of the substance of that name.
pub spec fn is_bottle(book: Book, key: Text) -> Bool {
  book.entries.get(key) is some(entry)
    and entry.makeup is :composition(listed)
    and any each in listed { each.name.key == key }
}

// Whether a name on a supplier's line is just a substance, with nothing further to trace.
pub spec fn is_substance(book: Book, key: Text) -> Bool {
  not book.entries.has(key) or is_bottle(book, key)
}

// Whether `position` is that of the book's limit on a name, or is none since it has no limit.
pub spec fn is_limit_on(book: Book, key: Text, position: Size?) -> Bool {
  if position is some(at) {
    book.limits.entry_list().get(at) is some(limit) and limit.key == key
  } else {
    not book.limits.has(key)
  }
}

// Whether one material or blend is named on a line of another.
pub spec fn has_part(book: Book, key: Text, part: Text) -> Bool {
  entry = book.entries.get(key) else return false
  match entry.makeup {
    :no_data => false
    :composition(listed) => not is_substance(book, part)
      and any each in listed { each.name.key == part }
    :formula(lines) => any line in lines { line.name.key == part }
  }
}

// Whether something is a material with no data, or has one at most `depth` levels down.
pub spec fn lacks_data_within(book: Book, key: Text, depth: Int) -> Bool {
  decreases max(depth, 0)

  (book.entries.get(key) is some(entry) and entry.makeup is :no_data)
    or (depth > 0 and any part, _ in book.entries {
      has_part(book, key, part) and lacks_data_within(book, part, depth - 1)
    })
}

// Unlike an Int in an `any`, this has no upper limit.
pub spec data Depth { levels: Int }

// The same, at any depth.
pub spec fn lacks_data(book: Book, key: Text) -> Bool {
  any depth: Depth { lacks_data_within(book, key, depth.levels) }
}

pub proof fn lacks_data_at(book: Book, key: Text, depth: Depth) {
  require lacks_data_within(book, key, depth.levels)
  claim lacks_data(book, key)
}

// What has a part that lacks data lacks it too.
pub proof fn lack_spreads(book: Book, key: Text, part: Text) {
  require has_part(book, key, part), lacks_data(book, part)
  claim lacks_data(book, key)

  prove every depth: Depth {
    if lacks_data_within(book, part, depth.levels) { lacks_data(book, key) }
  } by {
    prove lacks_data_within(book, part, max(depth.levels, 0))
    lacks_data_at(book, key, Depth { levels: max(depth.levels, 0) + 1 })
  }
}

// Something lacks data just when it's a material with none, or one of its parts lacks it.
pub proof fn lacks_data_by_parts(book: Book, key: Text) {
  claim lacks_data(book, key)
    == ((book.entries.get(key) is some(entry) and entry.makeup is :no_data)
      or any part, _ in book.entries { has_part(book, key, part) and lacks_data(book, part) })

  prove every part, _ in book.entries {
    if has_part(book, key, part) and lacks_data(book, part) { lacks_data(book, key) }
  } by {
    lack_spreads(book, key, part)
  }
}

// Whether `target` is a material or a blend itself, or is in it at most `depth` levels down.
pub spec fn reaches_within(book: Book, key: Text, target: Text, depth: Int) -> Bool {
  decreases max(depth, 0)

  key == target
    or (depth > 0 and any part, _ in book.entries {
      has_part(book, key, part) and reaches_within(book, part, target, depth - 1)
    })
}

// The same, at any depth.
pub spec fn reaches(book: Book, key: Text, target: Text) -> Bool {
  any depth: Depth { reaches_within(book, key, target, depth.levels) }
}

// All else that something reaches, one of its parts does.
pub proof fn reached_by_part(book: Book, key: Text, target: Text) {
  require reaches(book, key, target), key != target
  claim any part, _ in book.entries { has_part(book, key, part) and reaches(book, part, target) }
}
