// Follows names through the book, to find all that some ingredients are made of.
import ./book { Book, Constituent, Entry, Mistake }
import ./formula { Mass }
import ./names { Name }
import ./quantities { Percent }

// `item` is a position in the trace.
pub data Weighed { item: Size, mass: Mass }
pub data Declared { item: Size, top: Percent }

pub type Contents = substance | no_data | composition(List<Declared>) | formula(List<Weighed>)

// `limit` is the position in the book of the limit that the item's whole weight counts toward.
pub data Item { name: Text, limit: Size?, contents: Contents }

// Each item is listed once, after all that it's made of. `roots` are those that were asked for.
pub data Trace { items: List<Item>, roots: List<Size> }

pub fn Trace.of(book: Book, roots: [Name]) -> Trace {
  var tracer = Tracer { limits: Map.of_pairs(numbered(book.limits.keys())) }
  positions = roots.map(root => tracer.trace(book, formula.find(book, root)))
  Trace { items: take tracer.items, roots: positions }
}

fn numbered(keys: [Text]) -> List<(Text, Size)> {
  List.filled_by(keys.size, position => (keys[position], position))
}

// Returns the names of the materials that have no composition data.
pub fn Trace.without_data(self) -> List<Text> {
  claim result.is_empty() == every item in @items { item.contents is not :no_data }

  @items.filter(item => item.contents is :no_data).map(item => item.name)
}

// Returns the names of the substances that suppliers declare, and that no limit names.
pub fn Trace.without_limit(self) -> List<Text> {
  @items.filter(item => item.contents is :substance and item.limit is none).map(item => item.name)
}

// The maps give positions, by the names' keys.
type Tracer {
  limits: Map<Text, Size>,
  items: List<Item> = [],
  entries: Map<Text, Size> = Map(),
  substances: Map<Text, Size> = Map(),
}

// An entry that's being traced, with the keys of its parts that are still to do, last first.
type Visit { key: Text, pending: List<Text> }

// Adds an entry, after all that it's made of, and returns its position. It keeps a stack of its
// own, so that blends can nest to any depth.
fn Tracer.trace(edit self, book: Book, root: Entry) -> Size {
  var path: List<Visit> = [Visit { key: root.name.key, pending: parts_of(book, root).reversed() }]
  var started = Set.of([root.name.key])
  while not @entries.has(root.name.key) {
    edit visit = path[path.size - 1]
    if visit.pending.pop() is some(key) {
      if @entries.has(key) { continue }
      if not started.add(key) { fail contains_itself(book, path, key) }
      path.push(Visit { key, pending: parts_of(book, book.entries[key]).reversed() })
    } else {
      @add_entry(book, book.entries[visit.key])
      _ = path.pop()
    }
  }

  @entries[root.name.key]
}

fn contains_itself(book: Book, path: [Visit], key: Str) -> Mistake {
  entry = book.entries[key]
  start =
    path.find_where(visit => visit.key == key) else panic("an unfinished entry is on the path")
  circle = path[start..].map(visit => book.entries[visit.key].name.text).join(" > ")
  name = entry.name.text
  Mistake { message: "{name} contains itself: {circle} > {name}", place: entry.place }
}

// Returns the keys of the materials and blends that an entry has in it.
fn parts_of(book: Book, entry: Entry) -> List<Text> {
  match entry.makeup {
    :no_data => []
    :composition(listed) =>
      listed.filter(each => means_entry(book, each)).map(each => each.name.key)
    :formula(_) => formula.portions(book, entry).map(portion => portion.name.key)
  }
}

// A material such as Geraniol that lists its own name is a bottle of that substance, with
// impurities. In any composition that name means the substance, and not the bottle.
fn lists_itself(entry: Entry) -> Bool {
  entry.makeup is :composition(listed) and listed.any(each => each.name.key == entry.name.key)
}

fn means_entry(book: Book, constituent: Constituent) -> Bool {
  book.entries.get(constituent.name.key) is some(entry) and not lists_itself(entry)
}

// The entry's parts have been added already.
fn Tracer.add_entry(edit self, book: Book, entry: Entry) {
  contents: Contents = match entry.makeup {
    :no_data => :no_data
    :composition(listed) => :composition(listed.map(each => @declare(book, each)))
    :formula(_) => :formula(formula.portions(book, entry)
      .map(portion => Weighed { item: @entries[portion.name.key], mass: portion.mass }))
  }

  limit = if lists_itself(entry) { none } else { @limits.get(entry.name.key) }
  @entries[entry.name.key] = @items.size
  @items.push(Item { name: entry.name.text, limit, contents })
}

fn Tracer.declare(edit self, book: Book, constituent: Constituent) -> Declared {
  name = constituent.name
  item = if means_entry(book, constituent) { @entries[name.key] } else { @add_substance(name) }
  Declared { item, top: constituent.range.top }
}

fn Tracer.add_substance(edit self, name: Name) -> Size {
  if @substances.get(name.key) is some(position) { return position }
  position = @items.size
  @substances[name.key] = position
  @items.push(Item { name: name.text, limit: @limits.get(name.key), contents: :substance })
  position
}
