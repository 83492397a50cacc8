// Rounds a formula to the weights that the scale can show.
import ./dilution { Strength, exact_proportions, proportions }
import ./formula { Mass }
import ./quantities { Amount, Millionths }
import ./rounding

// What was done to a line after rounding, so that every line weighs something.
pub type Mark = unmarked | raised | lowered

// There's a weight in grams and a mark for each line of the formula, and then for any carrier.
pub type Sheet {
  pub readonly batch: Amount,
  pub readonly resolution: Amount,
  pub readonly weights: List<Millionths>,
  pub readonly marks: List<Mark>,
}
  claim @marks.size == @weights.size

  // **The weights add up.** They make exactly the batch, and the scale can show each of them.
  claim @weights.sum(weight => weight.units) == @batch.units
  claim every weight in @weights { weight >= 0 and weight.units % @resolution.units == 0 }

pub fn Sheet.micrograms(self) -> List<Int> { @weights.map(weight => weight.units) }

// Whether each weight is less than one step from its exact share of these masses.
pub spec fn Sheet.follows(self, masses: [Int]) -> Bool {
  @weights.size == masses.size and every i in 0..masses.size {
    (@weights[i].units * masses.sum() - @batch.units * masses[i]).abs()
      < @resolution.units * masses.sum()
  }
}

// Rounds every weight down, and gives the steps that are left over to the lines that lost the most.
// Returns none if the scale can't show the batch's weight.
pub fn Sheet.weigh(
  masses: [Mass],
  batch: Amount,
  resolution: Amount,
  strength: Strength? = none,
) -> Sheet? {
  require masses.size > 0
  claim (result is not none) == (batch.units % resolution.units == 0)
  claim if result is some(sheet) {
    sheet.batch == batch
      and sheet.resolution == resolution
      and sheet.weights.size == masses.size + (if strength is none { 0 } else { 1 })
      and every mark in sheet.marks { mark == :unmarked }
  }

  // **The formula is followed,** and so is the strength.
  claim if result is some(sheet) { sheet.follows(exact_proportions(masses, strength)) }

  if batch.units % resolution.units != 0 { return none }
  unrounded = proportions(masses, strength)
  spec exact = exact_proportions(masses, strength)
  prove unrounded.sum(each => each.value()) == exact.sum()
  steps = rounding.split(batch.units / resolution.units, unrounded)
  prove every i in 0..steps.size { unrounded[i].value() == exact[i] }

  // What's within a step of its share when counted in steps is so in grams too.
  prove every i in 0..steps.size {
    (resolution.units * steps[i] * exact.sum() - batch.units * exact[i]).abs()
      < resolution.units * exact.sum()
  }

  Sheet {
    batch,
    resolution,
    weights: steps.map(count => Millionths(resolution) * count),
    marks: List.filled(steps.size, Mark.unmarked),
  }
}

// Whether no line is heavier than this one, and no earlier line is as heavy.
spec fn Sheet.is_heaviest(self, line: Int) -> Bool {
  weight = @weights.get(line) else return false
  every other, each in @weights {
    if other < line { each < weight } else { each <= weight }
  }
}

// Gives a step to each line that weighs nothing, and takes them all from the heaviest line, or the
// earlier of a tie. Returns none if that would leave it with nothing.
pub fn Sheet.with_every_line(self) -> Sheet? {
  spec needed = @weights.count(weight => weight == 0) * @resolution.units

  // There's a sheet just if some line can give all the steps, and still weigh something.
  claim (result is not none) == any weight in @weights { weight.units > needed }
  claim if result is some(sheet) {
    sheet.batch == @batch
      and sheet.resolution == @resolution
      and sheet.weights.size == @weights.size
  }

  // **Only the lines of nothing and the heaviest change,** and each that does is marked.
  claim if result is some(sheet) {
    every line, weight in @weights {
      if weight == 0 {
        sheet.weights[line] == @resolution and sheet.marks[line] == :raised
      } else if needed > 0 and @is_heaviest(line) {
        sheet.weights[line].units == weight.units - needed and sheet.marks[line] == :lowered
      } else {
        sheet.weights[line] == weight and sheet.marks[line] == @marks[line]
      }
    }
  }

  var weights = @weights, marks = @marks, given: Millionths = 0
  heaviest = @weights.find_max_by(weight => weight) else panic("the batch weighs something")
  prove every line in 0..@weights.size { @is_heaviest(line) == (line == heaviest) }
  for line, weight in @weights {
    invariant given.units == @weights[..line].count(each => each == 0) * @resolution.units
    invariant given < @weights[heaviest]
    invariant every i in 0..@weights.size {
      if i < line and @weights[i] == 0 {
        weights[i] == @resolution and marks[i] == :raised
      } else {
        weights[i] == @weights[i] and marks[i] == @marks[i]
      }
    }

    if weight != 0 { continue }
    given += @resolution
    if given >= @weights[heaviest] { return none }
    weights[line] = @resolution
    marks[line] = :raised
  }

  if given > 0 {
    weights[heaviest] -= given
    marks[heaviest] = :lowered
  }

  Sheet { ..self, weights, marks }
}

// Returns the sheet that's printed and checked, given the rounded one.
pub fn Sheet.as_printed(take self, needs_every_line: Bool) -> Sheet? {
  if needs_every_line { @with_every_line() } else { self }
}
