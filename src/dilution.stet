// Puts a blend in a carrier.
import big { Integer }
import ./formula { Mass }
import ./names { Name }
import ./quantities { Millionths }

// The percentage of the batch, by weight, that's blend.
pub type Strength = Millionths where 0 < it < 100, "has to be above 0 and below 100"

// 100%, in a Strength's units.
const full_strength = 100_000_000

pub data Dilution { strength: Strength, carrier: Name }

// The unrounded proportions of a sheet's lines. With a strength, the carrier's comes last.
pub spec fn exact_proportions(masses: [Int], strength: Strength?) -> [Int] {
  percent = strength else return masses
  masses.map(mass => mass * percent.units) + [masses.sum() * (100 * 1_000_000 - percent.units)]
}

// `masses` are those of the blend's lines.
pub fn proportions(masses: [Mass], strength: Strength?) -> List<Integer> {
  claim result.map(each => each.value()) == exact_proportions(masses, strength)

  percent = strength else return masses.map(mass => Integer.from_int(mass))
  masses.map(mass => Integer.from_int(mass).mul_int(percent.units))
    + [total_mass(masses).mul_int(full_strength - percent.units)]
}

pub fn total_mass(masses: [Mass]) -> Integer {
  claim result.value() == masses.sum()

  var total = Integer.from_int(0)
  for mass in masses { total = total.add_int(mass) }

  total
}
