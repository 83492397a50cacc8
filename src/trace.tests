import ./helpers { book_of }

fn trace_a(text: Str) -> Trace { Trace.of(book_of(text), [Name("a")]) }

const gram = 1_000_000_000_000

test "what two routes share is listed once, before them, with the top of its range" {
  trace =
    trace_a("limit 1% y|limit 1% x|material m|contains 1-2% x|blend b|1 g m|blend a|1 g b|3 g m")
  expect trace.roots == [3]
  expect trace.items == [
    Item { name: "x", key: "x", limit: 1, contents: :substance },
    Item {
      name: "m",
      key: "m",
      limit: none,
      contents: :composition([Declared { item: 0, top: 2 }]),
    },
    Item {
      name: "b",
      key: "b",
      limit: none,
      contents: :formula([Weighed { item: 1, mass: gram }]),
    },
    Item {
      name: "a",
      key: "a",
      limit: none,
      contents: :formula([Weighed { item: 2, mass: gram }, Weighed { item: 1, mass: 3 * gram }]),
    },
  ]
}

test "a root may be given twice, or be part of an earlier one" {
  trace = Trace.of(book_of("material m|blend a|1 g m"), [Name("a"), Name("m"), Name("a")])
  expect trace.roots == [1, 0, 1] and trace.items.size == 2
}

test "missing data is found in a base and in a supplier's mixture, and only if it's used" {
  expect trace_a("material m|material unused|blend b|1 g m|blend a|1 g b").without_data() == ["m"]
  expect trace_a("material m|material a|contains <1% M").without_data() == ["m"]
  expect trace_a("material m|material a|contains nothing restricted").without_data().is_empty()
}

test "a limit can name a material or a base" {
  trace = trace_a("limit 1% a|limit 1% m|material m|contains nothing restricted|blend a|1 g m")
  expect trace.items.map(item => item.limit) == [1, 0]
}

test "two bottles may each have the other's substance as an impurity" {
  trace = trace_a(
    "limit 1% a|material a|contains 98% a|contains 2% b|material b|contains 70% b|contains 30% a"
  )
  expect trace.items.map(item => (item.name, item.limit)) == [("a", 0), ("b", none), ("a", none)]
}

test "a circle is refused" {
  expect trace_a("blend a|1 g a") fails Mistake { message: "a contains itself: a > a", .. }
  expect trace_a("blend a|1 g b|blend b|1 g c|material c|contains 1% b") fails Mistake {
    message: "b contains itself: b > c > b",
    ..,
  }
}

test "a mistake deep in a base is refused" {
  expect trace_a("blend a|1 g b|blend b|1 g c") fails Mistake {
    message: "no material or blend is called c",
    ..,
  }
}
