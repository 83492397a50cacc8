// Finds the limit that binds first.
import big { Integer }
import ./assessment { Level }

// What a level's limit allows, on the scale of its load, apart from a factor that all levels share.
spec fn allowance(level: Level) -> Int { level.limit.most.units * level.shares.whole.value() }

// `a` uses no more of its allowance than `b` does. It's cross-multiplied, since a limit may be 0.
spec fn is_no_tighter(a: Level, b: Level) -> Bool {
  a.load.value() * allowance(b) <= b.load.value() * allowance(a)
}

fn is_tighter(a: Level, b: Level) -> Bool {
  claim result == not is_no_tighter(a, b)

  cross_product(a, b).compare(cross_product(b, a)) > 0
}

fn cross_product(a: Level, b: Level) -> Integer {
  claim result.value() == a.load.value() * allowance(b)

  a.load.mul(b.shares.whole.to_integer().mul_int(b.limit.most.units))
}

// Returns the level that uses most of its limit, or the first of a tie. A limit on something that
// isn't in the blend doesn't bind.
pub fn binds_first(levels: [Level]) -> Size? {
  claim (result is none) == every level in levels { level.load.value() <= 0 }

  // **No limit is closer to breaking.**
  claim if result is some(first) {
    first < levels.size and levels[first].load.value() > 0 and every level in levels {
      if level.load.value() > 0 { is_no_tighter(level, levels[first]) }
    }
  }

  var tightest: Size? = none
  for at, level in levels {
    invariant (tightest is none) == every each in levels[..at] { each.load.value() <= 0 }
    invariant if tightest is some(best) {
      best < at and levels[best].load.value() > 0 and every i in 0..at {
        if levels[i].load.value() > 0 { is_no_tighter(levels[i], levels[best]) }
      }
    }

    if not level.is_found() { continue }
    if tightest is some(best) and not is_tighter(level, levels[best]) { continue }

    tightest = at
  }

  tightest
}
