// Finds how much of an oil can be poured on top of a weighed batch.
import big { Integer }
import ./assessment { Assessment, Level }
import ./expansion { Shares }
import ./quantities { hundred_percent }
import ./sheet { Sheet }
import ./trace { Trace }

// A number of the scale's steps, and the position of the limit that one more would break.
pub data Ceiling { steps: Integer, limit: Size }

pub type Room = blend_fails | oil_lacks_data(List<Text>) | unlimited | up_to(Ceiling)

// A limit is kept once `steps` of oil have been added, which make the batch heavier too. Both
// sides are multiplied by the two denominators.
spec fn keeps_after(steps: Int, level: Level, sheet: Sheet, oil: Shares) -> Bool {
  added = steps * sheet.resolution.units
  part = oil.parts.first() else return false
  from_sheet = level.load.value() * oil.whole.value()
  from_oil = added * part.value() * level.shares.whole.value()
  total = (sheet.batch.units + added) * level.shares.whole.value() * oil.whole.value()
  (from_sheet + from_oil) * 100 * 1_000_000_000 <= level.limit.most.units * total
}

spec fn keeps_all_after(steps: Int, assessment: Assessment, oil: [Shares]) -> Bool {
  oil.size == assessment.levels.size and every i in 0..oil.size {
    keeps_after(steps, assessment.levels[i], assessment.sheet, oil[i])
  }
}

// Unlike an Int in an `every`, this has no upper limit, and nor has the room.
spec data Steps { count: Int }

// Whether the room, and any smaller amount, keeps every limit.
pub spec fn Room.is_safe(self, assessment: Assessment, oil: [Shares]) -> Bool {
  every steps: Steps {
    if steps.count >= 0
        and (self is :unlimited or (self is :up_to(most) and steps.count <= most.steps.value())) {
      keeps_all_after(steps.count, assessment, oil)
    }
  }
}

// Whether one more step breaks the limit that's named.
pub spec fn Room.is_all(self, assessment: Assessment, oil: [Shares]) -> Bool {
  :up_to(most) = self else return true
  level = assessment.levels.get(most.limit) else return false
  shares = oil.get(most.limit) else return false
  most.steps.value() >= 0
    and not keeps_after(most.steps.value() + 1, level, assessment.sheet, shares)
}

// The trace's one root is the oil, and `oil` has its shares for each of the assessment's limits.
pub fn Room.find(assessment: Assessment, trace: Trace, oil: [Shares]) -> Room {
  require oil.size == assessment.levels.size, oil.all(shares => shares.parts.size == 1)
  claim (result is :blend_fails) == not assessment.passes()
  claim (result is :oil_lacks_data(_))
    == (assessment.passes() and any item in trace.items { item.contents is :no_data })

  // **The room is safe, and there's no more.**
  claim result.is_safe(assessment, oil) and result.is_all(assessment, oil)

  if not assessment.passes() { return :blend_fails }
  without_data = trace.without_data()
  if not without_data.is_empty() { return :oil_lacks_data(without_data) }

  var lowest: Ceiling? = none
  for limit, level in assessment.levels {
    invariant every steps: Steps {
      if steps.count >= 0 and is_under(steps.count, lowest) {
        every i in 0..limit {
          keeps_after(steps.count, assessment.levels[i], assessment.sheet, oil[i])
        }
      }
    }

    steps_allowed = most_steps(level, assessment.sheet, oil[limit]) else continue
    if lowest is some(most) and most.steps.compare(steps_allowed) <= 0 { continue }
    lowest = Ceiling { steps: steps_allowed, limit }
  }

  if lowest is some(most) { :up_to(most) } else { :unlimited }
}

spec fn is_under(steps: Int, ceiling: Ceiling?) -> Bool {
  if ceiling is some(most) { steps <= most.steps.value() } else { true }
}

// Returns the most steps that one limit allows, or none if the oil itself keeps that limit.
fn most_steps(level: Level, sheet: Sheet, oil: Shares) -> Integer? {
  require oil.parts.size == 1, not level.is_over(sheet)
  claim if result is some(most) {
    most.value() >= 0 and not keeps_after(most.value() + 1, level, sheet, oil)
  }

  claim every steps: Steps {
    if steps.count >= 0 {
      keeps_after(steps.count, level, sheet, oil)
        == if result is some(most) { steps.count <= most.value() } else { true }
    }
  }

  whole = oil.whole.to_integer()
  slack = level.slack(sheet).mul(whole)

  // A step brings its share of the substance, but its weight also raises what's allowed.
  excess =
    oil.parts[0].to_integer().mul_int(hundred_percent).sub(whole.mul_int(level.limit.most.units))
  step_cost = excess.mul(level.shares.whole.to_integer()).mul_int(sheet.resolution.units)
  prove every steps: Steps {
    keeps_after(steps.count, level, sheet, oil)
      == (steps.count * step_cost.value() <= slack.value())
  }

  if step_cost.compare(Integer.from_int(0)) <= 0 { return none }
  division = slack.div_rem_floor(step_cost) else panic("the cost is positive")
  division.quotient
}
