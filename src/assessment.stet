// Checks a sheet's weights against the limits.
import big { Integer }
import ./book { Limit }
import ./expansion { Shares }
import ./sheet { Sheet }
import ./trace { Trace }

// 100%, in a Percent's units.
pub const hundred_percent = 100_000_000_000

// How a sheet stands against one limit. What counts toward it weighs `load / shares.whole`
// micrograms, and `shares` has a part for each line of the sheet.
pub data Level { limit: Limit, shares: Shares, load: Integer }

pub type Assessment {
  pub readonly sheet: Sheet,
  pub readonly levels: List<Level>,
  pub readonly without_data: List<Text>,
}
  // **The printed weights are what's checked.**
  claim every level in @levels {
    level.shares.parts.size == @sheet.weights.size
      and level.load.value() == exact_load(@sheet, level.shares)
  }

pub spec fn exact_load(sheet: Sheet, shares: Shares) -> Int {
  range_list(0, sheet.weights.size).sum(line => line_load(sheet, shares, line))
}

spec fn line_load(sheet: Sheet, shares: Shares, line: Int) -> Int {
  weight = sheet.weights.get(line) else return 0
  part = shares.parts.get(line) else return 0
  weight.units * part.value()
}

// The weight that counts toward a limit, over the weight of all the lines, is at most the limit.
pub spec fn keeps(sheet: Sheet, shares: Shares, limit: Limit) -> Bool {
  exact_load(sheet, shares) * 100 * 1_000_000_000
    <= limit.most.units * sheet.weights.sum(weight => weight.units) * shares.whole.value()
}

// The trace's roots are the sheet's lines, and `expanded` has their shares for each limit.
pub fn Assessment.new(
  sheet: Sheet,
  trace: Trace,
  limits: [Limit],
  expanded: [Shares],
) -> Assessment {
  require expanded.size == limits.size
  require expanded.all(shares => shares.parts.size == sheet.weights.size)
  claim identical(result.sheet, sheet) and result.levels.size == limits.size
  claim every i in 0..limits.size {
    result.levels[i].limit == limits[i] and result.levels[i].shares == expanded[i]
  }

  // **A blend passes** exactly when it keeps every limit, and no material lacks data.
  claim result.passes()
    == ((every i in 0..limits.size { keeps(sheet, expanded[i], limits[i]) })
      and (every item in trace.items { item.contents is not :no_data }))

  levels = List.filled_by(limits.size, i => Level {
    limit: limits[i],
    shares: expanded[i],
    load: load_of(sheet, expanded[i]),
  })

  Assessment { sheet, levels, without_data: trace.without_data() }
}

// Returns what one line of the sheet adds to a level's load.
pub fn load_from(sheet: Sheet, shares: Shares, line: Size) -> Integer {
  require line < sheet.weights.size, line < shares.parts.size
  claim result.value() == line_load(sheet, shares, line)

  shares.parts[line].to_integer().mul_int(sheet.weights[line].units)
}

fn load_of(sheet: Sheet, shares: Shares) -> Integer {
  require shares.parts.size == sheet.weights.size
  claim result.value() == exact_load(sheet, shares)

  var load = Integer.from_int(0)
  for line in 0..sheet.weights.size { load = load.add(load_from(sheet, shares, line)) }

  load
}

// Returns the load of a sheet on which everything counted.
pub fn Level.full_load(self, sheet: Sheet) -> Integer {
  claim result.value() == @shares.whole.value() * sheet.batch.units

  @shares.whole.to_integer().mul_int(sheet.batch.units)
}

// Returns how far the load is below the limit, times `hundred_percent`. It's negative if it's over.
pub fn Level.slack(self, sheet: Sheet) -> Integer {
  claim result.value()
    == @limit.most.units * sheet.batch.units * @shares.whole.value()
      - @load.value() * hundred_percent

  @full_load(sheet).mul_int(@limit.most.units).sub(@load.mul_int(hundred_percent))
}

pub fn Level.is_found(self) -> Bool { @load.compare(Integer.from_int(0)) > 0 }

pub fn Level.is_over(self, sheet: Sheet) -> Bool { @slack(sheet).negative }

// Whether another sheet of the same lines keeps this limit.
pub fn Level.is_kept_by(self, other: Sheet) -> Bool {
  require @shares.parts.size == other.weights.size
  claim result == keeps(other, @shares, @limit)

  allowed = @full_load(other).mul_int(@limit.most.units)
  load_of(other, @shares).mul_int(hundred_percent).compare(allowed) <= 0
}

pub fn Assessment.passes(self) -> Bool {
  claim result
    == (@without_data.is_empty()
      and every level in @levels { keeps(@sheet, level.shares, level.limit) })

  @without_data.is_empty() and @levels.all(level => not level.is_over(@sheet))
}
