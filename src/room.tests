import ./helpers { book_of }
import ./names { Name }
import ./plan { Plan }

// The sheet is 90 g of carrier and 10 g of m, so it has 1 g of x.
const shelf = """
  scale 0.01 g
  limit 2% x
  material carrier|contains nothing restricted
  material m|contains 5-10% x
  blend a|9 g carrier|1 g m

  """

fn room_for(oil: Str, more_lines: Str = "") -> Room? {
  Plan(book_of(shelf + more_lines), Name("a"), 100, Name(oil)).addition?.room
}

fn up_to(steps: Int, limit: Size) -> Room {
  :up_to(Ceiling { steps: Integer.from_int(steps), limit })
}

test "the room counts the weight that the oil adds to the batch" {
  // 12.5 g more makes 2.25 g of x in 112.5 g, which is exactly 2%.
  expect room_for("m") == up_to(1_250, 0)
}

test "the room is rounded down, and the oil may be a blend or not in the formula" {
  expect room_for("b", "blend b|1 g m|1 g carrier") == up_to(3_333, 0)
  expect room_for("n", "material n|contains 8% x") == up_to(1_666, 0)
}

test "the limit that stops the oil needn't be the one that binds the sheet" {
  expect room_for("n", "limit 1% y|material n|contains 3% x|contains 51% y") == up_to(200, 1)
  expect room_for("carrier", "limit 95% carrier") == up_to(10_000, 1)
}

test "an oil that keeps every limit by itself has no ceiling" {
  expect room_for("carrier") == :unlimited
  expect room_for("n", "material n|contains 2% x") == :unlimited
}

test "there's no room at a limit, or under a ban" {
  expect room_for("m", "limit 10% m") == up_to(0, 1)
  expect room_for("n", "limit 0% y|material n|contains 0.000000001% y") == up_to(0, 1)
}

test "no room is given for a blend that fails, or an oil that lacks data" {
  expect room_for("carrier", "limit 9% m") == :blend_fails
  expect room_for("b", "material attar|blend b|1 g attar|9 g carrier") == :oil_lacks_data(["attar"])
}
