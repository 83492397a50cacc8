// Finds the strongest that a batch can be made. Rounding, and the carrier's own substances, can
// fail a strength that's weaker than one that passes, so each is tried from the top.
import big { Integer }
import ./assessment { Assessment, Level, keeps, load_of, total_load }
import ./dilution { Strength, total_mass }
import ./formula { Mass }
import ./quantities { Millionths }
import ./sheet { Sheet }

// A strength, in tenths of a percent.
pub type Tenths = Int where 1 <= it <= 999

const one_tenth: Millionths = 0.1

pub fn strength_of(tenths: Tenths) -> Strength {
  claim result.units == tenths * 100_000

  one_tenth * tenths
}

// The blend's level times the strength, plus the carrier's times the rest, is at most the limit.
// Both sides are multiplied by all the denominators.
spec fn keeps_unrounded(level: Level, masses: [Int], tenths: Int) -> Bool {
  carrier = level.shares.parts.get(masses.size) else return false
  from_blend = tenths * total_load(masses, level.shares)
  from_carrier = (1_000 - tenths) * masses.sum() * carrier.value()
  (from_blend + from_carrier) * 100 * 1_000_000_000
    <= level.limit.most.units * 1_000 * masses.sum() * level.shares.whole.value()
}

// At this strength the same batch has a sheet that passes, and its unrounded weights keep every
// limit too.
spec fn will_do(
  assessment: Assessment,
  masses: [Mass],
  needs_every_line: Bool,
  tenths: Tenths,
) -> Bool {
  assessment.without_data.is_empty()
    and (every level in assessment.levels { keeps_unrounded(level, masses, tenths) })
    and Sheet.weigh(
      masses,
      assessment.sheet.batch,
      assessment.sheet.resolution,
      strength_of(tenths),
    )?.as_printed(needs_every_line) is some(sheet)
    and every level in assessment.levels { keeps(sheet, level.shares, level.limit) }
}

// Whether `found` will do and no higher tenth will, or it's none and no tenth will.
pub spec fn is_strongest(
  found: Tenths?,
  assessment: Assessment,
  masses: [Mass],
  needs_every_line: Bool,
) -> Bool {
  (if found is some(tenths) { will_do(assessment, masses, needs_every_line, tenths) })
    and every higher in (found else 0) + 1..1_000 {
      not will_do(assessment, masses, needs_every_line, higher)
    }
}

// The assessment is of these masses in a carrier, at any strength.
pub fn find(assessment: Assessment, masses: [Mass], needs_every_line: Bool) -> Tenths? {
  require masses.size > 0, assessment.sheet.weights.size == masses.size + 1

  // **The strongest passes, and nothing stronger will do.**
  claim is_strongest(result, assessment, masses, needs_every_line)

  if not assessment.without_data.is_empty() { return none }
  asked = assessment.sheet
  extremes = assessment.levels.map(level => Extremes(level, masses))

  // A limit that one rounding broke is likely to stop the next, so it's checked first.
  var suspects = List<Size>()
  for tenths in reverse 1..1_000 {
    invariant every higher in tenths..1_000 {
      not will_do(assessment, masses, needs_every_line, higher)
    }

    if not extremes.all(each => each.allows(tenths)) { continue }
    rounded = Sheet.weigh(masses, asked.batch, asked.resolution, strength_of(tenths))
      else panic("the scale has shown this batch")
    sheet = rounded.as_printed(needs_every_line) else continue
    if suspects.any(at => not assessment.levels[at].is_kept_by(sheet)) { continue }
    broken = assessment.levels.find_where(level => not level.is_kept_by(sheet)) else return tenths
    suspects.push(broken)
  }

  none
}

// One limit's slack in the neat blend, unrounded, and in the same weight of the carrier. Its slack
// at any strength lies between the two.
data Extremes { blend_slack: Integer, carrier_slack: Integer }

spec fn Extremes.is_enough(self, tenths: Int) -> Bool {
  tenths * @blend_slack.value() + (1_000 - tenths) * @carrier_slack.value() >= 0
}

fn Extremes.new(level: Level, masses: [Mass]) -> Extremes {
  claim every tenths in 1..1_000 {
    result.is_enough(tenths) == keeps_unrounded(level, masses, tenths)
  }

  total = total_mass(masses)
  carrier_load = level.shares.parts[masses.size].to_integer().mul(total)
  Extremes {
    blend_slack: level.slack_for(load_of(masses, level.shares), total),
    carrier_slack: level.slack_for(carrier_load, total),
  }
}

fn Extremes.allows(self, tenths: Tenths) -> Bool {
  claim result == @is_enough(tenths)

  @blend_slack.mul_int(tenths).add(@carrier_slack.mul_int(1_000 - tenths)).sign() >= 0
}
