import ./dilution { Dilution }
import ./helpers { book_of }
import ./names { Name }
import ./plan { Plan }
import ./quantities { Amount }

// The blend is half x.
const shelf = """
  scale 0.1 g
  material m|contains 50% x
  material oil|contains nothing restricted
  material macerate|contains 10% y
  material attar
  blend a|1 g m

  """

fn strongest_in(
  carrier: Str,
  limits: Str,
  batch: Amount = 100,
  needs_every_line: Bool = false,
) -> Tenths? {
  // The strength that was asked for makes no difference.
  asked = Dilution { strength: strength_of(each(1, 999)), carrier: Name(carrier) }
  Plan(book_of(shelf + limits), Name("a"), batch, none, asked, needs_every_line).strongest
}

test "the strongest may be exactly at a limit, and is from 0.1% to 99.9%" {
  (most, tenths) = each(("5", 100), ("4.999999999", 99), ("0.05", 1), ("100", 999))
  expect strongest_in("oil", "limit {most}% x") == tenths
}

test "a strength that's rounded up past a limit won't do" {
  // 18% would, unrounded, but from 15% the blend is weighed as 0.2 g.
  expect strongest_in("oil", "limit 9% x", 1) == 149
}

test "a strength that passes only by rounding down won't do" {
  // Up to 14.9% the blend is weighed as 0.1 g, and up to 4.9% as nothing.
  expect strongest_in("oil", "limit 6% x", 1) == 120
  expect strongest_in("oil", "limit 0% x", 1) is none
}

test "a carrier's own substance can leave just one strength, or none" {
  expect strongest_in("macerate", "limit 15% x|limit 7% y") == 300
  expect strongest_in("macerate", "limit 15% x|limit 6.999999999% y") is none
}

test "no strength will do if data is missing" {
  expect strongest_in("attar", "limit 100% x") is none
  expect strongest_in("oil", "0.000001 g attar|limit 100% x") is none
}

test "with every line, the strongest goes by the raised weights" {
  // From 95% the carrier is weighed as nothing, or else raised to 0.1 g.
  expect strongest_in("macerate", "limit 0.5% y", 1) == 999
  expect strongest_in("macerate", "limit 0.5% y", 1, needs_every_line: true) is none

  // Up to 4.9% the blend is.
  expect strongest_in("oil", "limit 4% x", 1) == 49
  expect strongest_in("oil", "limit 4% x", 1, needs_every_line: true) is none
}

test "a strength at which the heaviest line can't spare the steps won't do" {
  // Two lines always come to nothing, so the heaviest needs three of the five steps. Only the
  // carrier can have them, and above 53.3% it's rounded down to two.
  book = book_of(shelf + "1 g m|0.000001 g m|0.000001 g m|limit 100% x")
  asked = Dilution { strength: 1, carrier: Name("oil") }
  expect Plan(book, Name("a"), 0.5, none, asked, needs_every_line: true).strongest == 533
}
