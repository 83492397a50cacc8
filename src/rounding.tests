import decimal

type Masses = List<u32> where 1 <= it.size <= 40

test "steps are split as std splits them, however large the proportions" (
  steps: u32,
  drawn: Masses,
) {
  // Small masses often tie.
  largest = each(3, Int.max_value())
  masses = drawn.map(mass => Int(mass) % largest + 1)
  factor = Integer.from_int(10).pow(each(0, 40))
  expect split(steps, masses.map(mass => factor.mul_int(mass)))
    == decimal.split_by_weights(steps, masses)
}

test "the last digit of a large proportion can win a step" {
  large = Integer.from_int(10).pow(40)
  expect split(1, [large, large]) == [1, 0]
  expect split(1, [large, large.add_int(1)]) == [0, 1]
}
