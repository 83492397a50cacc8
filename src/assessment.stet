// Checks a sheet's weights against the limits.
import big { Integer }
import ./book { Limit }
import ./expansion { Shares }
import ./quantities { hundred_percent }
import ./sheet { Sheet }
import ./trace { Trace }

// How a sheet stands against one limit. What counts toward it weighs `load / shares.whole`
// micrograms, and `shares` has a part for each line of the sheet.
pub data Level { limit: Limit, shares: Shares, load: Integer }

pub type Assessment {
  pub readonly sheet: Sheet,
  pub readonly levels: List<Level>,
  pub readonly without_data: List<Text>,
}
  // **The printed weights are what's checked.**
  claim every level in @levels {
    level.shares.parts.size == @sheet.weights.size
      and level.load.value() == exact_load(@sheet, level.shares)
  }

pub spec fn exact_load(sheet: Sheet, shares: Shares) -> Int {
  total_load(sheet.weights.map(weight => weight.units), shares)
}

// The load of the first lines, if they had these weights.
pub spec fn total_load(weights: [Int], shares: Shares) -> Int {
  range_list(0, weights.size).sum(line => line_load(weights, shares, line))
}

spec fn line_load(weights: [Int], shares: Shares, line: Int) -> Int {
  weight = weights.get(line) else return 0
  part = shares.parts.get(line) else return 0
  weight * part.value()
}

// The weight that counts toward a limit, over the weight of all the lines, is at most the limit.
pub spec fn keeps(sheet: Sheet, shares: Shares, limit: Limit) -> Bool {
  exact_load(sheet, shares) * 100 * 1_000_000_000
    <= limit.most.units * sheet.weights.sum(weight => weight.units) * shares.whole.value()
}

// The trace's roots are the sheet's lines, and `expanded` has their shares for each limit.
pub fn Assessment.new(
  sheet: Sheet,
  trace: Trace,
  limits: [Limit],
  expanded: [Shares],
) -> Assessment {
  require expanded.size == limits.size
  require expanded.all(shares => shares.parts.size == sheet.weights.size)
  claim identical(result.sheet, sheet) and result.levels.size == limits.size
  claim every i in 0..limits.size {
    result.levels[i].limit == limits[i] and result.levels[i].shares == expanded[i]
  }

  // **A blend passes** exactly when it keeps every limit, and no material lacks data.
  claim result.passes()
    == ((every i in 0..limits.size { keeps(sheet, expanded[i], limits[i]) })
      and (every item in trace.items { item.contents is not :no_data }))

  weights = sheet.micrograms()
  levels = List.filled_by(limits.size, i => Level {
    limit: limits[i],
    shares: expanded[i],
    load: load_of(weights, expanded[i]),
  })

  Assessment { sheet, levels, without_data: trace.without_data() }
}

// Returns what one line adds to a level's load.
pub fn load_from(weights: [Int], shares: Shares, line: Size) -> Integer {
  require line < weights.size, line < shares.parts.size
  claim result.value() == line_load(weights, shares, line)

  shares.parts[line].to_integer().mul_int(weights[line])
}

// The weights are in any one unit, and may stop short of the carrier's line.
pub fn load_of(weights: [Int], shares: Shares) -> Integer {
  require weights.size <= shares.parts.size
  claim result.value() == total_load(weights, shares)

  var load = Integer.from_int(0)
  for line in 0..weights.size { load = load.add(load_from(weights, shares, line)) }

  load
}

// Returns the load of a sheet on which everything counted.
pub fn Level.full_load(self, sheet: Sheet) -> Integer {
  claim result.value() == @shares.whole.value() * sheet.batch.units

  @shares.whole.to_integer().mul_int(sheet.batch.units)
}

// Returns how far a load is below this limit, in a mixture of this weight, times `hundred_percent`.
// It's negative if the load is over.
pub fn Level.slack_for(self, load: Integer, weight: Integer) -> Integer {
  claim result.value()
    == @limit.most.units * weight.value() * @shares.whole.value() - load.value() * hundred_percent

  allowed = @shares.whole.to_integer().mul(weight).mul_int(@limit.most.units)
  allowed.sub(load.mul_int(hundred_percent))
}

// The same, for the sheet that was assessed.
pub fn Level.slack(self, sheet: Sheet) -> Integer {
  claim result.value()
    == @limit.most.units * sheet.batch.units * @shares.whole.value()
      - @load.value() * hundred_percent

  @slack_for(@load, Integer.from_int(sheet.batch.units))
}

pub fn Level.is_found(self) -> Bool { @load.compare(Integer.from_int(0)) > 0 }

// Whether this limit allows a load in a sheet's batch. Every verdict is decided here.
fn Level.allows(self, load: Integer, sheet: Sheet) -> Bool {
  @slack_for(load, Integer.from_int(sheet.batch.units)).sign() >= 0
}

pub fn Level.is_over(self, sheet: Sheet) -> Bool {
  claim if @load.value() == exact_load(sheet, @shares) {
    result == not keeps(sheet, @shares, @limit)
  }

  not @allows(@load, sheet)
}

// Whether another sheet of the same lines keeps this limit.
pub fn Level.is_kept_by(self, other: Sheet) -> Bool {
  require @shares.parts.size == other.weights.size
  claim result == keeps(other, @shares, @limit)

  @allows(load_of(other.micrograms(), @shares), other)
}

pub fn Assessment.passes(self) -> Bool {
  claim result
    == (@without_data.is_empty()
      and every level in @levels { keeps(@sheet, level.shares, level.limit) })

  @without_data.is_empty() and @levels.all(level => not level.is_over(@sheet))
}
