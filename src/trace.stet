// Follows names through the book, to find all that some ingredients are made of.
part trace_rules

import ./book { Book, Constituent, Entry, Mistake }
import ./formula { Mass, exact_mass }
import ./meaning {
  Depth, has_part, is_bottle, is_limit_on, is_substance, lacks_data, lacks_data_within, reaches,
}
import ./names { Name }
import ./quantities { Percent }

// `item` is a position in the trace.
pub data Weighed { item: Size, mass: Mass }
pub data Declared { item: Size, top: Percent }

pub type Contents = substance | no_data | composition(List<Declared>) | formula(List<Weighed>)

// `limit` is the position in the book of the limit that the item's whole weight counts toward.
pub data Item { name: Text, key: Text, limit: Size?, contents: Contents }

// Each item is listed once, after all that it's made of. `roots` are those that were asked for.
pub data Trace { items: List<Item>, roots: List<Size> }

pub fn Trace.of(book: Book, roots: [Name]) -> Trace {
  // **Nothing is left out,** however deep it lies, and every range counts at its top.
  claim if succeeds { result.is_of(book, roots) }

  // **Missing data is found** wherever a root has it, and nowhere else.
  claim if succeeds {
    has_missing_data(result.items) == any root in roots { lacks_data(book, root.key) }
  }

  var tracer = Tracer.new(book)
  var positions = List<Size>()
  for at, root in roots {
    invariant tracer.is_sound(book) and positions.size == at
    invariant every i in 0..at { is_at(tracer.items, positions[i], roots[i].key, false) }
    invariant if has_missing_data(tracer.items) {
      any i in 0..at { lacks_data(book, roots[i].key) }
    }

    positions.push(tracer.trace(book, formula.find(book, root)))
  }

  prove every i in 0..roots.size {
    every depth: Depth {
      if lacks_data_within(book, roots[i].key, depth.levels) { has_missing_data(tracer.items) }
    }
  } by {
    lack_is_traced(book, tracer.items, positions[i], roots[i].key, depth.levels)
  }

  Trace { items: take tracer.items, roots: positions }
}

// Returns the names of the materials that have no composition data.
pub fn Trace.without_data(self) -> List<Text> {
  claim result.is_empty() == every item in @items { item.contents is not :no_data }

  @items.filter(item => item.contents is :no_data).map(item => item.name)
}

// Returns the keys of the materials and blends that were reached.
pub fn Trace.entry_keys(self) -> List<Text> {
  claim every key: Text {
    if has_entry(@items, key) { result.has(key) }
  }

  @items.filter(item => item.contents is not :substance).map(item => item.key)
}

// The maps give positions, by the names' keys.
type Tracer {
  limits: Map<Text, Size>,
  items: List<Item> = [],
  entries: Map<Text, Size> = Map(),
  substances: Map<Text, Size> = Map(),
}

spec fn Tracer.is_sound(self, book: Book) -> Bool {
  all_follow_book(book, @items)
    and (every key: Text { is_limit_on(book, key, @limits.get(key)) })
    and (every key, position in @entries { is_at(@items, position, key, false) })
    and (every key, position in @substances { is_at(@items, position, key, true) })
}

fn Tracer.new(book: Book) -> Tracer {
  claim result.is_sound(book) and result.items.is_empty()

  keys = book.limits.keys()
  Tracer { limits: Map.of_pairs(List.filled_by(keys.size, position => (keys[position], position))) }
}

// An entry that's being traced, with the keys of its parts that are still to do, last first.
type Visit { key: Text, pending: List<Text> }

// Adds an entry, after all that it's made of, and returns its position. It keeps a stack of its
// own, so that blends can nest to any depth.
fn Tracer.trace(edit self, book: Book, root: Entry) -> Size {
  proved require @is_sound(book) and book.entries.get(root.name.key) == root
  claim if succeeds and has_missing_data(@items) {
    has_missing_data(old @items) or lacks_data(book, root.name.key)
  }

  claim if succeeds {
    @is_sound(book)
      and (old @items).is_prefix_of(@items)
      and is_at(@items, result, root.name.key, false)
  }

  var path: List<Visit> = [Visit { key: root.name.key, pending: parts_of(book, root).reversed() }]
  var started = Set.of([root.name.key])
  while not @entries.has(root.name.key) {
    // Items are only ever added, and each says what the book does.
    invariant @is_sound(book) and (old @items).is_prefix_of(@items)

    // The path leads down from the root, so data that's missing on it is missing from the root.
    invariant every each in path {
      (if lacks_data(book, each.key) { lacks_data(book, root.name.key) })
        and every part in each.pending { has_part(book, each.key, part) }
    }

    edit visit = path[path.size - 1]
    if visit.pending.pop() is some(key) {
      if @entries.has(key) { continue }
      if not started.add(key) { fail contains_itself(book, path, key) }
      prove if lacks_data(book, key) { lacks_data(book, visit.key) } by {
        meaning.lack_spreads(book, visit.key, key)
      }

      path.push(Visit { key, pending: parts_of(book, book.entries[key]).reversed() })
    } else {
      prove if book.entries.get(visit.key)?.makeup is some(:no_data) { lacks_data(book, visit.key) }

      @add_entry(book, book.entries[visit.key])
      _ = path.pop()
    }
  }

  @entries[root.name.key]
}

fn contains_itself(book: Book, path: [Visit], key: Str) -> Mistake {
  entry = book.entries[key]
  start =
    path.find_where(visit => visit.key == key) else panic("an unfinished entry is on the path")
  circle = path[start..].map(visit => book.entries[visit.key].name.text).join(" > ")
  name = entry.name.text
  Mistake { message: "{name} contains itself: {circle} > {name}", place: entry.place }
}

// Returns the keys of the materials and blends that an entry has in it.
fn parts_of(book: Book, entry: Entry) -> List<Text> {
  proved require book.entries.get(entry.name.key) == entry
  claim if succeeds {
    every part in result { has_part(book, entry.name.key, part) }
  }

  match entry.makeup {
    :no_data => []
    :composition(listed) =>
      listed.filter(each => means_entry(book, each)).map(each => each.name.key)
    :formula(_) => formula.portions(book, entry).map(portion => portion.name.key)
  }
}

// A material such as Geraniol that lists its own name is a bottle of that substance, with
// impurities. In any composition that name means the substance, and not the bottle.
fn lists_itself(entry: Entry) -> Bool {
  entry.makeup is :composition(listed) and listed.any(each => each.name.key == entry.name.key)
}

pub fn means_entry(book: Book, constituent: Constituent) -> Bool {
  claim result == not is_substance(book, constituent.name.key)

  book.entries.get(constituent.name.key) is some(entry) and not lists_itself(entry)
}

// The entry's parts have been added already.
fn Tracer.add_entry(edit self, book: Book, entry: Entry) {
  proved require @is_sound(book) and book.entries.get(entry.name.key) == entry
  claim if succeeds { @is_sound(book) and (old @items).is_prefix_of(@items) }
  claim if succeeds and has_missing_data(@items) {
    has_missing_data(old @items) or entry.makeup is :no_data
  }

  contents: Contents = match entry.makeup {
    :no_data => :no_data
    :composition(listed) => :composition(@declare(book, listed))
    :formula(_) => :formula(formula.portions(book, entry)
      .map(portion => Weighed { item: @entries[portion.name.key], mass: portion.mass }))
  }

  limit = if lists_itself(entry) { none } else { @limits.get(entry.name.key) }
  _ = @add(book, Item { name: entry.name.text, key: entry.name.key, limit, contents })
}

fn Tracer.declare(edit self, book: Book, listed: [Constituent]) -> List<Declared> {
  proved require @is_sound(book)
  claim @is_sound(book) and (old @items).is_prefix_of(@items)
  claim declares(book, result, listed, @items)
    and has_missing_data(@items) == has_missing_data(old @items)

  var parts = List<Declared>()
  for each in listed {
    item = if means_entry(book, each) {
      @entries[each.name.key]
    } else {
      @add_substance(book, each.name)
    }

    parts.push(Declared { item, top: each.range.top })
  }

  parts
}

fn Tracer.add_substance(edit self, book: Book, name: Name) -> Size {
  proved require @is_sound(book) and is_substance(book, name.key)
  claim @is_sound(book)
    and (old @items).is_prefix_of(@items)
    and is_at(@items, result, name.key, true)
  claim has_missing_data(@items) == has_missing_data(old @items)

  if @substances.get(name.key) is some(position) { return position }
  @add(book, Item {
    name: name.text,
    key: name.key,
    limit: @limits.get(name.key),
    contents: :substance,
  })
}

// Returns the item's position.
fn Tracer.add(edit self, book: Book, take item: Item) -> Size {
  proved require @is_sound(book) and follows_book(book, item, @items)
  claim @is_sound(book) and @items == old @items + [old item] and result == old @items.size

  position = @items.size
  edit positions = if item.contents is :substance { @substances } else { @entries }
  positions[item.key] = position
  @items.push(item)
  position
}
