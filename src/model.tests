// A slow and obvious model of the rules, on a small shop. It follows each route by itself, and uses
// nothing of the program's, and no Python.
import big { Integer }
import decimal

// The denominator is positive, and nothing is reduced.
pub data Ratio { top: Integer, bottom: Integer }

pub fn ratio(top: Int, bottom: Int = 1) -> Ratio {
  Ratio { top: Integer.from_int(top), bottom: Integer.from_int(bottom) }
}

pub fn Ratio.plus(self, other: Ratio) -> Ratio {
  Ratio {
    top: @top.mul(other.bottom).add(other.top.mul(@bottom)),
    bottom: @bottom.mul(other.bottom),
  }
}

pub fn Ratio.times(self, other: Ratio) -> Ratio {
  Ratio { top: @top.mul(other.top), bottom: @bottom.mul(other.bottom) }
}

pub fn Ratio.over(self, other: Ratio) -> Ratio {
  @times(Ratio { top: other.bottom, bottom: other.top })
}

pub fn Ratio.exceeds(self, other: Ratio) -> Bool {
  @top.mul(other.bottom).compare(other.top.mul(@bottom)) > 0
}

pub type Pick = Int where 0 <= it <= 11
pub type Percentage = Int where 0 <= it <= 100
pub type Steps = Int where 1 <= it <= 3_000
type Digits = Int where 0 <= it <= 999
type Shift = Int where 0 <= it <= 6
type FileNumber = Int where 0 <= it <= 2

// 100%, in billionths of a percent.
const everything = 100_000_000_000

// A number from 0 to 100, with three more digits somewhere in its nine decimal places.
data Figure { whole: Percentage, digits: Digits, shift: Shift }

fn Figure.billionths(self) -> Int {
  min(@whole * 1_000_000_000 + @digits * 10.pow(@shift), everything)
}

// These are in millionths, of a gram or a milliliter and of a g/ml.
fn Figure.amount(self) -> Int { max(@billionths() / 1_000, 1) }
fn Figure.density(self) -> Int { max(@billionths() / 30_000, 1) }

pub fn written(count: Int, places: Int) -> Text {
  decimal.text(count, places).without_trailing_zeros()
}

// A thing is a position in this list. The last two are substances, and the others are described.
pub const names: List<Text> = ["m0", "m1", "m2", "b3", "m4", "b5", "b6", "x", "y"]
const materials: List<Int> = [0, 1, 2, 4]
const blends: List<Int> = [3, 5, 6]
const substances: List<Int> = [7, 8]
pub const described_count = 7

// The blend that's made.
pub const made = 6

// A line uses the thing at `pick`, counting back from its blend.
data Line { pick: Pick, amount: Figure, is_ml: Bool }
type Formula = List<Line> where 1 <= it.size <= 3

// The ways to write all that comes before the top of a range.
table Bottom    | text: Str {
  bare          | "0-"
  spaced        | "0 - "
  signed        | "0%-"
  signed_spaced | "0% - "
  unknown       | "<"
}

data Declaration { pick: Pick, top: Figure, bottom: Bottom }
type Declarations = List<Declaration> where it.size <= 4

// A material that has a purity is a bottle that lists itself.
data Material { purity: Figure?, declarations: Declarations }

data Rule { pick: Pick, most: Figure }
type Rules = List<Rule> where 1 <= it.size <= 5
type Picks = List<Pick> where it.size <= 2

pub table Scale | micrograms: Int | places: Int {
  tenth         | 100_000         | 1
  hundredth     | 10_000          | 2
  twentieth     | 50_000          | 2
  odd           | 3_000           | 3
  finest        | 1               | 6
  gram          | 1_000_000       | 0
  coarse        | 2_500_000       | 1
  ten_grams     | 10_000_000      | 0
}

// What's generated. `files` says where each thing's limit goes, and where its description goes.
pub data Draft {
  scale: Scale,
  batch: Steps,
  materials: [Material; 4],
  without_data: Picks,
  formulas: [Formula; 3],
  densities: [Figure; 7],
  rules: Rules,
  files: [(FileNumber, FileNumber); 9],
}

// Few random shops pass, and none is near a limit, so most have their limits moved to suit them.
pub type Fit = as_drawn | roomy | roomy_with_data | snug | a_hair_over

// `most` is in billionths of a percent.
pub data Limit { thing: Int, most: Int }

pub fn Limit.allowed(self) -> Ratio { ratio(@most, everything) }

// Things, and their weights in any one unit.
pub type Mixture = List<(Int, Ratio)>

// The limits are in the order that they're read.
pub data Shop { draft: Draft, limits: List<Limit> }

pub fn Shop.new(take draft: Draft, fit: Fit) -> Shop {
  if fit is not :as_drawn | :roomy { draft.without_data.clear() }
  var shop = Shop { draft, limits: [] }
  for rule in draft.rules {
    // The substances come first, since small picks are the commonest.
    thing = (rule.pick + substances[0]) % names.size
    if shop.limits.any(limit => limit.thing == thing) { continue }

    level = shop.level(shop.sheet(), thing).times(ratio(everything))
    needed = level.top.div_rounded(level.bottom, :ceiling)?.to_int() else panic("it's small")
    most = match fit {
      :as_drawn => rule.most.billionths()
      :roomy | :roomy_with_data => needed + rule.most.billionths() / 10
      :snug => needed
      :a_hair_over => if shop.limits.is_empty() { needed - 1 } else { needed }
    }

    shop.limits.push(Limit { thing, most: most.clamp(0, everything) })
  }

  shop.limits.sort_by(limit => draft.files[limit.thing].0)
  shop
}

pub fn Shop.batch_in_grams(self) -> Text { written(@draft.batch * @draft.scale.micrograms, 6) }

// Returns the texts of the book's three files.
pub fn Shop.files(self) -> List<Text> {
  var files: List<Text> = ["", "scale {written(@draft.scale.micrograms, 6)} g\n", ""]
  for limit in @limits {
    line = "limit {written(limit.most, 9)}% {names[limit.thing]}\n"
    files[@draft.files[limit.thing].0].add(line)
  }

  // Within a file, everything is used before it's described.
  for thing in reverse 0..described_count { files[@draft.files[thing].1].add(@description(thing)) }

  files
}

fn Shop.description(self, thing: Int) -> Text {
  var text = "{if blends.has(thing) { "blend" } else { "material" }} {names[thing]}\n"
  text.add("density {written(@draft.densities[thing].density(), 6)} g/ml\n")
  if blends.has(thing) {
    for line in @formula(thing) {
      unit = if line.is_ml { "ml" } else { "g" }
      text.add("{written(line.amount.amount(), 6)} {unit} {names[ingredient(thing, line)]}\n")
    }
  } else if @material(thing) is not none {
    declared = @declared(thing)
    if declared.is_empty() { text.add("contains nothing restricted\n") }
    for each in declared {
      name = names[each.thing].upper_ascii()
      text.add("contains {each.bottom}{written(each.top, 9)}% {name}\n")
    }
  }

  text
}

fn Shop.formula(self, blend: Int) -> read Formula {
  @draft.formulas[blends.find(blend) else panic("not a blend")]
}

fn ingredient(blend: Int, line: Line) -> Int { blend - 1 - line.pick % blend }

// Returns none for a material with no data, or for anything that isn't a material.
fn Shop.material(self, thing: Int) -> read Material? {
  if @draft.without_data.has(thing) { return none }
  @draft.materials[try materials.find(thing)]
}

// Whether a supplier who lists this name means a substance, and not something that's described.
pub fn Shop.means_substance(self, thing: Int) -> Bool {
  substances.has(thing) or (@material(thing) is some(material) and material.purity is not none)
}

// `top` is in billionths of a percent.
pub data Declared { thing: Int, top: Int, bottom: Text }

// A supplier may list a substance, any bottle's name, or anything that comes earlier.
pub fn Shop.declared(self, thing: Int) -> List<Declared> {
  material = @material(thing) else return []
  var declared = List<Declared>()
  if material.purity is some(purity) {
    declared.push(Declared { thing, top: purity.billionths(), bottom: "" })
  }

  var choices = copy substances
  for other in reverse 0..described_count {
    if other < thing or (other > thing and @means_substance(other)) { choices.push(other) }
  }

  for each in material.declarations {
    listed = choices[each.pick % choices.size]
    if declared.any(other => other.thing == listed) { continue }
    declared.push(Declared { thing: listed, top: each.top.billionths(), bottom: each.bottom.text })
  }

  declared
}

// Returns each line's thing, and its weight in trillionths of a gram.
fn Shop.lines(self, blend: Int) -> List<(Int, Int)> {
  @formula(blend).map(line => {
    thing = ingredient(blend, line)
    density = if line.is_ml { @draft.densities[thing].density() } else { 1_000_000 }
    (thing, line.amount.amount() * density)
  })
}

// Returns each line's thing, and its weight in steps of the scale. Every weight is rounded down,
// and the steps that are left over go to the lines that lost the most, or the earlier of a tie.
pub fn Shop.weights(self) -> List<(Int, Int)> {
  lines = @lines(made)
  total = lines.sum(line => line.1)
  var weights = lines.map(line => (line.0, @draft.batch * line.1 / total))
  var lost = lines.map(line => @draft.batch * line.1 % total)
  while weights.sum(weight => weight.1) < @draft.batch {
    first = lost.find_where(loss => lost.all(other => other <= loss)) else panic("one is largest")
    weights[first].1 += 1
    lost[first] = -1
  }

  weights
}

fn mixture_of(lines: [(Int, Int)]) -> Mixture { lines.map(line => (line.0, ratio(line.1))) }

pub fn Shop.sheet(self) -> Mixture { mixture_of(@weights()) }

// Returns a material or a blend, and all that are in it, once for each route.
pub fn Shop.reached(self, thing: Int) -> List<Int> {
  parts = if blends.has(thing) {
    @lines(thing).map(line => line.0)
  } else {
    @declared(thing).map(each => each.thing).filter(listed => not @means_substance(listed))
  }

  parts.flat_map(part => @reached(part)) + [thing]
}

// Returns the names of the materials with no data that are in a thing.
pub fn Shop.without_data(self, thing: Int) -> Set<Text> {
  lacking = @reached(thing).filter(each => materials.has(each) and @material(each) is none)
  Set.of(lacking.map(each => names[each]))
}

// Returns the fraction of a material or a blend that counts toward a limit on `limited`.
pub fn Shop.share(self, thing: Int, limited: Int) -> Ratio {
  if thing == limited and not @means_substance(thing) { return ratio(1) }
  if blends.has(thing) { return @level(mixture_of(@lines(thing)), limited) }

  var share = ratio(0)
  for each in @declared(thing) {
    top = ratio(each.top, everything)
    if not @means_substance(each.thing) {
      share = share.plus(top.times(@share(each.thing, limited)))
    } else if each.thing == limited {
      share = share.plus(top)
    }
  }

  share
}

// The same, for a mixture.
pub fn Shop.level(self, mixture: Mixture, limited: Int) -> Ratio {
  var counted = ratio(0), total = ratio(0)
  for (thing, weight) in mixture {
    counted = counted.plus(weight.times(@share(thing, limited)))
    total = total.plus(weight)
  }

  counted.over(total)
}

pub fn Shop.breaks(self, mixture: Mixture, limit: Limit) -> Bool {
  @level(mixture, limit.thing).exceeds(limit.allowed())
}

pub fn Shop.passes(self, mixture: Mixture) -> Bool {
  mixture.all(line => @without_data(line.0).is_empty())
    and not @limits.any(limit => @breaks(mixture, limit))
}
