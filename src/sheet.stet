// Rounds a formula to the weights that the scale can show.
import big { Integer }
import ./formula { Mass }
import ./quantities { Amount, Millionths }
import ./rounding

// There's a weight in grams for each line of the formula.
pub type Sheet {
  pub readonly batch: Amount,
  pub readonly resolution: Amount,
  pub readonly weights: List<Millionths>,
}
  // **The weights add up.** They make exactly the batch, and the scale can show each of them.
  claim @weights.sum(weight => weight.units) == @batch.units
  claim every weight in @weights { weight >= 0 and weight.units % @resolution.units == 0 }

// Whether each weight is less than one step from its exact share of these masses.
pub spec fn Sheet.follows(self, masses: [Int]) -> Bool {
  @weights.size == masses.size and every i in 0..masses.size {
    (@weights[i].units * masses.sum() - @batch.units * masses[i]).abs()
      < @resolution.units * masses.sum()
  }
}

// Rounds every weight down, and gives the steps that are left over to the lines that lost the most.
// Returns none if the scale can't show the batch's weight.
pub fn Sheet.weigh(masses: [Mass], batch: Amount, resolution: Amount) -> Sheet? {
  require masses.size > 0
  claim (result is not none) == (batch.units % resolution.units == 0)
  claim if result is some(sheet) {
    sheet.batch == batch and sheet.resolution == resolution and sheet.weights.size == masses.size
  }

  // **The formula is followed.**
  claim if result is some(sheet) { sheet.follows(masses) }

  if batch.units % resolution.units != 0 { return none }
  steps = rounding.split(batch.units / resolution.units, masses.map(mass => Integer.from_int(mass)))
  Sheet { batch, resolution, weights: steps.map(count => Millionths(resolution) * count) }
}

test "what rounding leaves over goes to the line that lost the most, or the first of a tie" {
  expect Sheet.weigh([1, 1, 1], 1, 0.01)?.weights == [0.34, 0.33, 0.33]
  expect Sheet.weigh([1, 2], 1, 0.05)?.weights == [0.35, 0.65]
  expect Sheet.weigh([1, 1_000], 1, 0.01)?.weights == [0, 1]
}

test "the largest numbers are weighed" {
  most = Int.max_value()
  expect Sheet.weigh([most, most], 9_000_000_000_000, 0.000001)?.weights
    == [4_500_000_000_000, 4_500_000_000_000]
}

expect Sheet.weigh([1], 1.01, 0.02) is none
