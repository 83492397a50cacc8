// A slow and obvious model of the rules, on a small shop. It follows each route by itself, and uses
// nothing of the program's, and no Python.
import big { Integer }
import decimal

// The denominator is positive, and nothing is reduced.
pub data Ratio { top: Integer, bottom: Integer }

pub fn ratio(top: Int, bottom: Int = 1) -> Ratio {
  Ratio { top: Integer.from_int(top), bottom: Integer.from_int(bottom) }
}

pub fn Ratio.plus(self, other: Ratio) -> Ratio {
  Ratio {
    top: @top.mul(other.bottom).add(other.top.mul(@bottom)),
    bottom: @bottom.mul(other.bottom),
  }
}

pub fn Ratio.times(self, other: Ratio) -> Ratio {
  Ratio { top: @top.mul(other.top), bottom: @bottom.mul(other.bottom) }
}

pub fn Ratio.over(self, other: Ratio) -> Ratio {
  @times(Ratio { top: other.bottom, bottom: other.top })
}

pub fn Ratio.exceeds(self, other: Ratio) -> Bool {
  @top.mul(other.bottom).compare(other.top.mul(@bottom)) > 0
}

pub type Pick = Int where 0 <= it <= 11
pub type Percentage = Int where 0 <= it <= 100
pub type Steps = Int where 1 <= it <= 3_000
type Digits = Int where 0 <= it <= 999
type Shift = Int where 0 <= it <= 6
type FileNumber = Int where 0 <= it <= 2

// 100%, in billionths of a percent.
const everything = 100_000_000_000

// A number from 0 to 100, with three more digits somewhere in its nine decimal places.
data Figure { whole: Percentage, digits: Digits, shift: Shift }

fn Figure.billionths(self) -> Int {
  min(@whole * 1_000_000_000 + @digits * 10.pow(@shift), everything)
}

// These are in millionths, of a gram or a milliliter and of a g/ml.
fn Figure.amount(self) -> Int { max(@billionths() / 1_000, 1) }
fn Figure.density(self) -> Int { max(@billionths() / 30_000, 1) }

pub fn written(count: Int, places: Int) -> Text {
  decimal.text(count, places).without_trailing_zeros()
}

// A thing is a position in this list. The last two are substances, and the others are described.
pub const names: List<Text> = ["m0", "m1", "m2", "b3", "m4", "b5", "b6", "x", "y"]
const materials: List<Int> = [0, 1, 2, 4]
const blends: List<Int> = [3, 5, 6]
const substances: List<Int> = [7, 8]
pub const described_count = 7

// The blend that's made.
pub const made = 6

// A line uses the thing at `pick`, counting back from its blend.
data Line { pick: Pick, amount: Figure, is_ml: Bool }
type Formula = List<Line> where 1 <= it.size <= 3

// The ways to write all that comes before the top of a range.
table Bottom    | text: Str {
  bare          | "0-"
  spaced        | "0 - "
  signed        | "0%-"
  signed_spaced | "0% - "
  unknown       | "<"
}

data Declaration { pick: Pick, top: Figure, bottom: Bottom }
type Declarations = List<Declaration> where it.size <= 4

// A material that has a purity is a bottle that lists itself.
data Material { purity: Figure?, declarations: Declarations }

data Rule { pick: Pick, most: Figure }
type Rules = List<Rule> where 1 <= it.size <= 5
type Picks = List<Pick> where it.size <= 2

pub table Scale | micrograms: Int | places: Int {
  tenth         | 100_000         | 1
  hundredth     | 10_000          | 2
  twentieth     | 50_000          | 2
  odd           | 3_000           | 3
  finest        | 1               | 6
  gram          | 1_000_000       | 0
  coarse        | 2_500_000       | 1
  ten_grams     | 10_000_000      | 0
}

// The files that a thing's limit and its description go in.
data Filing { limit: FileNumber, description: FileNumber }

// What's generated.
pub data Draft {
  scale: Scale,
  batch: Steps,
  materials: [Material; 4],
  without_data: Picks,
  formulas: [Formula; 3],
  densities: [Figure; 7],
  rules: Rules,
  filings: [Filing; 9],
}

// Few random shops pass, and none is near a limit, so most have their limits moved to suit them.
pub type Fit = as_drawn | roomy | roomy_with_data | snug | a_hair_over

// `most` is in billionths of a percent.
pub data Limit { thing: Int, most: Int }

pub fn Limit.allowed(self) -> Ratio { ratio(@most, everything) }

// The weights are in any one unit. A part is blend if it's one of the blend's own lines, on the
// sheet of a finished product.
pub data Part { thing: Int, weight: Ratio, is_blend: Bool = false }
pub type Mixture = List<Part>

// The lines that a limit is on. If it's on both, the other has a higher figure.
type Source = limit | allows | lower_on_limit | lower_on_allows

// What's generated for a book with two products, Soap and Balm. Only Balm is ever chosen.
pub data Order {
  is_for_balm: Bool,
  is_diluted: Bool,
  strength: Figure,
  carrier: Pick,
  sources: [Source; 9],
  excess: Figure,
}

// `strength` is in millionths of a percent.
pub data Dilution { strength: Int, carrier: Int }

// `limits` are those that apply. Each list is in the order that it's read.
pub data Shop {
  draft: Draft,
  limits: List<Limit>,
  limit_lines: List<Limit> = [],
  balm_lines: List<Limit> = [],
  has_products: Bool = false,
  is_for_balm: Bool = false,
  dilution: Dilution? = none,
  needs_every_line: Bool = false,
}

pub fn Shop.new(
  take draft: Draft,
  fit: Fit,
  order: Order? = none,
  needs_every_line: Bool = false,
) -> Shop {
  if fit is not :as_drawn | :roomy { draft.without_data.clear() }
  var shop = Shop { draft, limits: [], needs_every_line }
  if order is some(asked) {
    shop.has_products = true
    shop.is_for_balm = asked.is_for_balm
    if asked.is_diluted {
      strength = min(asked.strength.amount(), 99_999_999)
      shop.dilution = Dilution { strength, carrier: asked.carrier % described_count }
    }
  }

  for rule in draft.rules {
    // The substances come first, since small picks are the commonest.
    thing = (rule.pick + substances[0]) % names.size
    if shop.limits.any(limit => limit.thing == thing) { continue }

    level = shop.level(shop.sheet(), thing).times(ratio(everything))
    needed = level.top.div_rounded(level.bottom, :ceiling)?.to_int() else panic("it's small")
    most = match fit {
      :as_drawn => rule.most.billionths()
      :roomy | :roomy_with_data => needed + rule.most.billionths() / 10
      :snug => needed
      :a_hair_over => if shop.limits.is_empty() { needed - 1 } else { needed }
    }

    shop.limits.push(Limit { thing, most: most.clamp(0, everything) })
  }

  shop.limits.sort_by(limit => draft.filings[limit.thing].limit)
  shop.limit_lines = shop.limits
  if order is some(asked) and asked.is_for_balm { shop.share_limits_with_balm(asked) }
  shop
}

fn Shop.share_limits_with_balm(edit self, order: Order) {
  var general = List<Limit>(), allowed = List<Limit>()
  for limit in @limits {
    source = order.sources[limit.thing]
    higher = Limit { ..limit, most: min(limit.most + order.excess.billionths(), everything) }
    if source != :allows {
      general.push(if source == :lower_on_allows { higher } else { limit })
    }

    if source != :limit {
      allowed.insert(0, if source == :lower_on_limit { higher } else { limit })
    }
  }

  // Where both have a name, the lower figure applies, in the limit line's position. The product's
  // other lines follow in order.
  @limits = general.map(line => {
    allowed.first_where(each => each.thing == line.thing and each.most < line.most) else line
  }) + allowed.filter(each => not general.any(line => line.thing == each.thing))

  @limit_lines = general
  @balm_lines = allowed
}

pub fn Shop.is_finished(self) -> Bool { @is_for_balm or @dilution is not none }

pub fn Shop.batch_in_grams(self) -> Text { written(@draft.batch * @draft.scale.micrograms, 6) }

// Returns the texts of the book's three files.
pub fn Shop.files(self) -> List<Text> {
  var files: List<Text> = ["", "scale {written(@draft.scale.micrograms, 6)} g\n", ""]
  if @has_products {
    files[0].add("product Soap\n" + names.map(name => "allows 0% {name}\n").join(""))
    files[1].add("product Balm\n")
    for limit in @balm_lines {
      is_on_both = @limit_lines.any(line => line.thing == limit.thing)
      name = if is_on_both { names[limit.thing].upper_ascii() } else { names[limit.thing] }
      files[1].add("allows {written(limit.most, 9)}% {name}\n")
    }
  }

  for limit in @limit_lines {
    line = "limit {written(limit.most, 9)}% {names[limit.thing]}\n"
    files[@draft.filings[limit.thing].limit].add(line)
  }

  // Within a file, everything is used before it's described.
  for thing in reverse 0..described_count {
    files[@draft.filings[thing].description].add(@description(thing))
  }

  files
}

fn Shop.description(self, thing: Int) -> Text {
  var text = "{if blends.has(thing) { "blend" } else { "material" }} {names[thing]}\n"
  text.add("density {written(@draft.densities[thing].density(), 6)} g/ml\n")
  if blends.has(thing) {
    for line in @formula(thing) {
      unit = if line.is_ml { "ml" } else { "g" }
      text.add("{written(line.amount.amount(), 6)} {unit} {names[ingredient(thing, line)]}\n")
    }
  } else if @material(thing) is not none {
    declared = @declared(thing)
    if declared.is_empty() { text.add("contains nothing restricted\n") }
    for each in declared {
      name = names[each.thing].upper_ascii()
      text.add("contains {each.bottom}{written(each.top, 9)}% {name}\n")
    }
  }

  text
}

fn Shop.formula(self, blend: Int) -> read Formula {
  @draft.formulas[blends.find(blend) else panic("not a blend")]
}

fn ingredient(blend: Int, line: Line) -> Int { blend - 1 - line.pick % blend }

// Returns none for a material with no data, or for anything that isn't a material.
fn Shop.material(self, thing: Int) -> read Material? {
  if @draft.without_data.has(thing) { return none }
  @draft.materials[try materials.find(thing)]
}

// Whether a supplier who lists this name means a substance, and not something that's described.
pub fn Shop.means_substance(self, thing: Int) -> Bool {
  substances.has(thing) or (@material(thing) is some(material) and material.purity is not none)
}

// `top` is in billionths of a percent.
pub data Declared { thing: Int, top: Int, bottom: Text }

// A supplier may list a substance, any bottle's name, or anything that comes earlier.
pub fn Shop.declared(self, thing: Int) -> List<Declared> {
  material = @material(thing) else return []
  var declared = List<Declared>()
  if material.purity is some(purity) {
    declared.push(Declared { thing, top: purity.billionths(), bottom: "" })
  }

  var choices = copy substances
  for other in reverse 0..described_count {
    if other < thing or (other > thing and @means_substance(other)) { choices.push(other) }
  }

  for each in material.declarations {
    listed = choices[each.pick % choices.size]
    if declared.any(other => other.thing == listed) { continue }
    declared.push(Declared { thing: listed, top: each.top.billionths(), bottom: each.bottom.text })
  }

  declared
}

// A line before it's rounded. The masses of one list are in any one unit.
data Portion { thing: Int, mass: i128 }

// A line of the sheet, with its weight in steps of the scale.
pub data SheetLine { thing: Int, steps: Int }

fn Shop.portions(self, blend: Int) -> List<Portion> {
  @formula(blend).map(line => {
    thing = ingredient(blend, line)
    density = if line.is_ml { @draft.densities[thing].density() } else { 1_000_000 }
    Portion { thing, mass: line.amount.amount() * density }
  })
}

// Returns the portions of the blend that's made, and then any carrier's.
fn Shop.unrounded(self) -> List<Portion> {
  portions = @portions(made)
  dilution = @dilution else return portions
  rest = portions.sum(each => each.mass) * i128(100_000_000 - dilution.strength)
  portions.map(each => Portion { ..each, mass: each.mass * i128(dilution.strength) })
    + [Portion { thing: dilution.carrier, mass: rest }]
}

// Every weight is rounded down, and the steps that are left over go to the lines that lost the
// most, or the earlier of a tie.
pub fn Shop.rounded(self) -> List<SheetLine> {
  portions = @unrounded()
  total = portions.sum(each => each.mass)
  batch = i128(@draft.batch)
  var lines =
    portions.map(each => SheetLine { thing: each.thing, steps: Int(batch * each.mass / total) })
  var lost = portions.map(each => batch * each.mass % total)
  while lines.sum(line => line.steps) < @draft.batch {
    first = lost.find_where(loss => lost.all(other => other <= loss)) else panic("one is largest")
    lines[first].steps += 1
    lost[first] = -1
  }

  lines
}

// With --every-line, each line that came to nothing gets a step. They all come off the line that
// was heaviest after rounding, or the earlier of a tie.
pub fn Shop.printed(self) -> List<SheetLine> {
  rounded = @rounded()
  if not @needs_every_line { return rounded }

  heaviest = rounded.find_where(line => rounded.all(other => other.steps <= line.steps))
    else panic("one is heaviest")
  var lines = rounded.map(line => SheetLine { ..line, steps: max(line.steps, 1) })
  lines[heaviest].steps -= rounded.count(line => line.steps == 0)
  lines
}

pub fn Shop.has_sheet(self) -> Bool {
  not @needs_every_line or @printed().all(line => line.steps > 0)
}

fn mixture_of(portions: [Portion]) -> Mixture {
  portions.map(each => {
    Part { thing: each.thing, weight: Ratio { ..ratio(1), top: Integer.from_i128(each.mass) } }
  })
}

fn Shop.with_blend_marked(self, take parts: Mixture) -> Mixture {
  for line in 0..@formula(made).size { parts[line].is_blend = @is_finished() }

  parts
}

pub fn Shop.sheet(self) -> Mixture {
  @with_blend_marked(@printed().map(line => Part { thing: line.thing, weight: ratio(line.steps) }))
}

fn Shop.unrounded_sheet(self) -> Mixture { @with_blend_marked(mixture_of(@unrounded())) }

// Returns the same shop and order, at a strength in tenths of a percent.
pub fn Shop.at_tenths(self, tenths: Int) -> Shop {
  Shop { ..self, dilution: @dilution.map(each => Dilution { ..each, strength: tenths * 100_000 }) }
}

pub fn Shop.strongest(self) -> Int? {
  for tenths in reverse 1..=999 {
    other = @at_tenths(tenths)
    if not other.has_sheet() { continue }
    if other.passes(other.unrounded_sheet()) and other.passes(other.sheet()) { return tenths }
  }

  none
}

// Returns a material or a blend, and all that are in it, once for each route.
pub fn Shop.reached(self, thing: Int) -> List<Int> {
  parts = if blends.has(thing) {
    @portions(thing).map(each => each.thing)
  } else {
    @declared(thing).map(each => each.thing).filter(listed => not @means_substance(listed))
  }

  parts.flat_map(part => @reached(part)) + [thing]
}

// Returns the names of the materials with no data that are in a thing.
pub fn Shop.without_data(self, thing: Int) -> Set<Text> {
  lacking = @reached(thing).filter(each => materials.has(each) and @material(each) is none)
  Set.of(lacking.map(each => names[each]))
}

// Returns the fraction of a material or a blend that counts toward a limit on `limited`.
fn Shop.share(self, thing: Int, limited: Int) -> Ratio {
  if thing == limited and not @means_substance(thing) { return ratio(1) }
  if blends.has(thing) { return @level(mixture_of(@portions(thing)), limited) }

  var share = ratio(0)
  for each in @declared(thing) {
    top = ratio(each.top, everything)
    if not @means_substance(each.thing) {
      share = share.plus(top.times(@share(each.thing, limited)))
    } else if each.thing == limited {
      share = share.plus(top)
    }
  }

  share
}

// Returns the weight of a part that counts toward a limit on `limited`.
pub fn Shop.counted(self, part: Part, limited: Int) -> Ratio {
  if part.is_blend and limited == made { return part.weight }
  part.weight.times(@share(part.thing, limited))
}

// Returns the fraction of a mixture that counts toward a limit on `limited`.
pub fn Shop.level(self, mixture: Mixture, limited: Int) -> Ratio {
  var counted = ratio(0), total = ratio(0)
  for part in mixture {
    counted = counted.plus(@counted(part, limited))
    total = total.plus(part.weight)
  }

  counted.over(total)
}

pub fn Shop.breaks(self, mixture: Mixture, limit: Limit) -> Bool {
  @level(mixture, limit.thing).exceeds(limit.allowed())
}

pub fn Shop.passes(self, mixture: Mixture) -> Bool {
  mixture.all(part => @without_data(part.thing).is_empty())
    and not @limits.any(limit => @breaks(mixture, limit))
}
