// What it means for a trace to be right. Only claims use this.
part of trace

// Whether the item at a position has this name, and is a substance or else an entry of the book.
spec fn is_at(items: [Item], position: Int, key: Text, as_substance: Bool) -> Bool {
  items.get(position) is some(item)
    and item.key == key
    and (item.contents is :substance) == as_substance
}

// Whether there's a part for each of a supplier's lines, at the top of its range.
spec fn declares(book: Book, parts: [Declared], listed: [Constituent], items: [Item]) -> Bool {
  parts.size == listed.size and every i in 0..listed.size {
    parts[i].top == listed[i].range.top
      and is_at(items, parts[i].item, listed[i].name.key, is_substance(book, listed[i].name.key))
  }
}

// Whether an item has each line that the book gives it, in order, as one of the earlier items.
spec fn has_its_lines(book: Book, item: Item, earlier: [Item]) -> Bool {
  entry = book.entries.get(item.key) else return false
  match entry.makeup {
    :no_data => item.contents is :no_data
    :composition(listed) =>
      item.contents is :composition(parts) and declares(book, parts, listed, earlier)
    :formula(lines) => item.contents is :formula(parts)
      and parts.size == lines.size
      and every i in 0..lines.size {
        parts[i].mass == exact_mass(book, lines[i])
          and is_at(earlier, parts[i].item, lines[i].name.key, false)
      }
  }
}

// Whether an item says just what the book does. A bottle counts toward its limit by the substance
// that it lists, and all else by its own weight.
spec fn follows_book(book: Book, item: Item, earlier: [Item]) -> Bool {
  if item.contents is :substance {
    is_substance(book, item.key) and is_limit_on(book, item.key, item.limit)
  } else if is_bottle(book, item.key) {
    has_its_lines(book, item, earlier) and item.limit is none
  } else {
    has_its_lines(book, item, earlier) and is_limit_on(book, item.key, item.limit)
  }
}

spec fn all_follow_book(book: Book, items: [Item]) -> Bool {
  every at in 0..items.size { follows_book(book, items[at], items[..at]) }
}

// Whether a trace has these roots, and says just what the book does about all that's in them.
pub spec fn Trace.is_of(self, book: Book, roots: [Name]) -> Bool {
  all_follow_book(book, @items)
    and @roots.size == roots.size
    and every i in 0..roots.size { is_at(@items, @roots[i], roots[i].key, false) }
}

spec fn has_missing_data(items: [Item]) -> Bool {
  any item in items { item.contents is :no_data }
}

// Missing data is found, since each part of an item is an earlier item.
proof fn lack_is_traced(book: Book, items: [Item], position: Int, key: Text, depth: Int) {
  require all_follow_book(book, items), is_at(items, position, key, false)
  require lacks_data_within(book, key, depth)
  decreases position
  claim has_missing_data(items)

  prove every at in 0..position {
    if items[at].contents is not :substance and lacks_data_within(book, items[at].key, depth - 1) {
      has_missing_data(items)
    }
  } by {
    lack_is_traced(book, items, at, items[at].key, depth - 1)
  }
}

spec fn has_entry(items: [Item], key: Text) -> Bool {
  any item in items { item.key == key and item.contents is not :substance }
}

// All that an item reaches is in the trace, for the same reason.
proof fn reach_is_traced(book: Book, items: [Item], position: Int, key: Text, target: Text) {
  require all_follow_book(book, items), is_at(items, position, key, false)
  require reaches(book, key, target)
  decreases position
  claim has_entry(items, target)

  if key != target {
    prove every at in 0..position {
      if items[at].contents is not :substance and reaches(book, items[at].key, target) {
        has_entry(items, target)
      }
    } by {
      reach_is_traced(book, items, at, items[at].key, target)
    }
  }
}

pub proof fn Trace.has_all_reached(self, book: Book, roots: [Name]) {
  require @is_of(book, roots)
  claim every root in roots {
    every key: Text {
      if reaches(book, root.key, key) { has_entry(@items, key) }
    }
  }

  prove every i in 0..roots.size {
    every key: Text {
      if reaches(book, roots[i].key, key) { has_entry(@items, key) }
    }
  } by {
    reach_is_traced(book, @items, @roots[i], roots[i].key, key)
  }
}
