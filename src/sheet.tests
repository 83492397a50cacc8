test "what rounding leaves over goes to the line that lost the most, or the first of a tie" {
  expect Sheet.weigh([1, 1, 1], 1, 0.01)?.weights == [0.34, 0.33, 0.33]
  expect Sheet.weigh([1, 2], 1, 0.05)?.weights == [0.35, 0.65]
  expect Sheet.weigh([1, 1_000], 1, 0.01)?.weights == [0, 1]
}

test "the largest numbers are weighed" {
  most = Int.max_value()
  expect Sheet.weigh([most, most], 9_000_000_000_000, 0.000001)?.weights
    == [4_500_000_000_000, 4_500_000_000_000]
  expect Sheet.weigh([most, most], 9_000_000_000_000, 0.000001, 99.999999)?.weights
    == [4_499_999_955_000, 4_499_999_955_000, 90_000]
}

test "the blend's lines and the carrier's are rounded together, once" {
  // These are 1.4, 1.4 and 7.2. To round the blend first would give the same.
  expect Sheet.weigh([1, 1], 10, 1, 28)?.weights == [2, 1, 7]

  // These are 1.3, 1.3 and 7.4. To round the blend first would make it 3.
  expect Sheet.weigh([1, 1], 10, 1, 26)?.weights == [1, 1, 8]
  expect Sheet.weigh([1], 1, 1, 50)?.weights == [1, 0]
}

expect Sheet.weigh([1], 1.01, 0.02) is none

test "the steps for lines of nothing all come off the heaviest, or the earlier of a tie" {
  sheet = Sheet.weigh([1, 400, 1, 800, 800], 1, 0.05)?.with_every_line()
  expect sheet?.weights == [0.05, 0.2, 0.05, 0.3, 0.4]
  expect sheet?.marks == [:raised, :unmarked, :raised, :lowered, :unmarked]
}

test "the heaviest line is the heaviest after rounding" {
  // Before it, these are 4.6 and 5.3.
  expect Sheet.weigh([46, 53, 1], 10, 1)?.with_every_line()?.weights == [4, 5, 1]
}

test "a sheet that has every line is left alone, even with one step on each" {
  rounded = Sheet.weigh([6, 12, 12], each(3, 30), 1)
  expect rounded?.with_every_line() == rounded
}

test "the heaviest line keeps a step, or there's no sheet" {
  expect Sheet.weigh([1, 1, 100], 3, 1)?.with_every_line()?.weights == [1, 1, 1]
  expect Sheet.weigh([1, 1, 100], each(1, 2), 1)?.with_every_line() is none

  // There's a step for each line, but no one line can give two.
  expect Sheet.weigh([1, 1, 100, 100], 4, 1)?.with_every_line() is none
}

test "the steps that are needed may be too heavy to add up" {
  expect Sheet.weigh([1, 1, 1], 9_000_000_000_000, 9_000_000_000_000)?.with_every_line() is none
}
