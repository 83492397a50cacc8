import ./helpers { book_of }
import ./names { Name }

// Returns, for each limit, a text such as "1 2 / 3".
fn expanded(text: Str, roots: [Str]) -> List<Text> {
  book = book_of(text)
  Fractions.expand(Trace.of(book, roots.map(root => Name(root))), book.limits.size)
    .map(shares => "{shares.parts.map(part => "{part}").join(" ")} / {shares.whole}")
}

const shelf = """
  limit 1% x
  material m|contains 10-50% x
  material n|contains 20% x
  material oil|contains nothing restricted
  blend third|1 g m|2 g oil

  """

test "thirds of thirds are exact" {
  expect expanded(shelf + "blend a|1 g third|2 g oil", ["a", "third", "oil"]) == ["1 3 0 / 18"]
}

test "a substance that arrives by several routes is added up" {
  // (1/6 + 1/2 + 1/5) / 3
  expect expanded(shelf + "blend a|1 g third|1 g m|1 g n", ["a"]) == ["13 / 45"]
}

test "a supplier's mixture is expanded too, at the top of every range" {
  expect expanded(shelf + "material a|contains 1-10% m|contains <1% x", ["a"]) == ["3 / 50"]
}

test "a limit on a material or a base counts all of it, and an absent one counts nothing" {
  expect expanded(shelf + "limit 1% m|limit 1% third|limit 1% y|blend a|1 g third|1 g m", ["a"])
    == ["1 / 3", "2 / 3", "1 / 2", "0 / 1"]
}

test "a bottle of a substance counts for what it declares, and only once" {
  expect expanded("limit 1% x|material x|contains 98-99% x", ["x"]) == ["99 / 100"]
}

test "shares stay exact when they're too small for any float" {
  var text = shelf + "blend b0|1 g m"
  for depth in 1..=400 { text.add("|blend b{depth}|1 g b{depth - 1}|9 g oil") }
  expect expanded(text, ["b400"]) == ["1 / 2{"0".repeat(400)}"]
}
