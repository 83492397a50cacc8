import ./helpers { book_of }

fn masses(text: Str) -> List<Int> {
  book = book_of(text)
  portions(book, find(book, Name("a"))).map(each => each.mass)
}

test "a volume is weighed by its density, with no rounding" {
  expect masses("material b|density 0.9 g/ml|blend a|2 g b|2 ml b")
    == [2_000_000_000_000, 1_800_000_000_000]
  expect masses("material b|density 0.000001 g/ml|blend a|0.000001 ml b") == [1]
}

test "a formula that can't be weighed is refused" {
  expect masses("blend b") fails Mistake { message: "no material or blend is called a", .. }
  expect masses("material a") fails Mistake { message: "a is a material, and not a blend", .. }
  expect masses("blend a") fails Mistake { message: "a has no ingredients", .. }
  expect masses("blend a|1 g b") fails Mistake { message: "no material or blend is called b", .. }
  expect masses("material b|blend a|1 ml b") fails Mistake {
    message: "b is in ml, but has no density",
    ..,
  }

  expect masses("material b|blend a|9999999 g b") fails Mistake {
    message: "that's over nine tonnes, so scale the formula down",
    ..,
  }
}
