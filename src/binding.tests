import ./helpers { book_of }
import ./names { Name }
import ./plan { Plan }

// The blend has 1% of x, 10% of y and no z.
fn first_of(limits: Str) -> Size? {
  book = book_of("scale 1 g|material m|contains 1% x|contains 10% y|blend a|1 g m|{limits}")
  binds_first(Plan(book, Name("a"), 1).assessment.levels)
}

test "it's the share of the limit that counts, and not the level or the gap" {
  expect first_of("limit 50% y|limit 2% x") == 1
  expect first_of("limit 2% x|limit 15% y") == 1
  expect first_of("limit 0.9% x|limit 5% y") == 1
}

test "a tie goes to the first" { expect first_of("limit 20% y|limit 2% x") == 0 }

test "a ban binds before all else, but only if the blend breaks it" {
  expect first_of("limit 0.000001% y|limit 0% x") == 1
  expect first_of("limit 0% x|limit 0.000001% y") == 0
  expect first_of("limit 0% z|limit 100% x") == 1
  expect first_of("limit 0% z") is none
}
