import ./helpers { book_of }

test "stray words without a % stay in the name" {
  name = each("to 88 b", "b - by GC", "to 88 percent b")
  book = book_of("material a|contains 72% {name}")
  check_names(book)
  expect book.entries["a"].makeup is :composition([only]) and only.name == Name(name)
}

test "a name with a % on an allows line needs a material or a blend, and a product won't do" {
  start = "product p|product q|allows 0.5% "
  check_names(book_of(start + "1% x|material 1% x"))
  book = book_of(start + each("1% x", "1% x|product 1% x", "- 1% x|material 1% x"))
  expect check_names(book) fails Mistake { place: some(Place { line: 3, .. }), .. }
}
