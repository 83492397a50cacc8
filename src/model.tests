// A slow and obvious model of the rules, on a small shop. It follows each route by itself, and uses
// nothing of the program's, and no Python.
import big { Integer }

// The denominator is positive, and nothing is reduced.
pub data Ratio { top: Integer, bottom: Integer }

pub fn ratio(top: Int, bottom: Int = 1) -> Ratio {
  Ratio { top: Integer.from_int(top), bottom: Integer.from_int(bottom) }
}

pub fn Ratio.plus(self, other: Ratio) -> Ratio {
  Ratio {
    top: @top.mul(other.bottom).add(other.top.mul(@bottom)),
    bottom: @bottom.mul(other.bottom),
  }
}

pub fn Ratio.times(self, other: Ratio) -> Ratio {
  Ratio { top: @top.mul(other.top), bottom: @bottom.mul(other.bottom) }
}

pub fn Ratio.exceeds(self, other: Ratio) -> Bool {
  @top.mul(other.bottom).compare(other.top.mul(@bottom)) > 0
}

pub type Pick = Int where 0 <= it <= 11
pub type Small = Int where 1 <= it <= 30
pub type Percentage = Int where 0 <= it <= 100

// A line uses the thing at `pick`, modulo the number of things that come before its blend.
pub data Line { pick: Pick, amount: Small, is_ml: Bool }
pub type Formula = List<Line> where 1 <= it.size <= 3

// The things are m0 to m3, which are materials, and then the blends m4 to m6. `tops` are those of x
// and y in the first three. m2 also declares some m0, and m3 may have no data.
pub data Shop {
  tops: [[Percentage; 2]; 3],
  m0_in_m2: Percentage,
  m3_has_data: Bool,
  densities: [Small; 7],  // in tenths of g/ml
  formulas: [Formula; 3],
  limits: [Percentage; 3],
  dash: Dash,
}

// The ways to write what comes between the two numbers of a range.
pub table Dash  | text: Str {
  bare          | "-"
  spaced        | " - "
  signed        | "%-"
  signed_spaced | "% - "
}

pub const limited: List<Text> = ["x", "y", "m1"]

pub fn Shop.book(self) -> Text {
  var text = "scale 0.1 g"
  for i, name in limited { text.add(";limit {@limits[i]}% {name}") }

  // Everything is used before it's described.
  for thing in reverse 0..7 {
    text.add(if thing < 4 { ";material m{thing}" } else { ";blend m{thing}" })
    text.add(";density {@densities[thing] / 10}.{@densities[thing] % 10} g/ml")
    if thing < 3 {
      text.add(";contains 0{@dash.text}{@tops[thing][0]}% x;contains <{@tops[thing][1]}% y")
    }

    if thing == 2 { text.add(";contains 0{@dash.text}{@m0_in_m2}% m0") }
    if thing == 3 and @m3_has_data { text.add(";contains nothing restricted") }
    if thing < 4 { continue }
    for line in @formulas[thing - 4] {
      text.add(";{line.amount} {if line.is_ml { "ml" } else { "g" }} m{line.pick % thing}")
    }
  }

  text
}

// Returns each line's thing, and its weight in tenths of a gram.
pub fn Shop.lines(self, blend: Int) -> List<(Int, Int)> {
  @formulas[blend - 4].map(line => {
    thing = line.pick % blend
    (thing, line.amount * if line.is_ml { @densities[thing] } else { 10 })
  })
}

pub fn Shop.lacks_data(self, thing: Int) -> Bool {
  if thing < 4 { return thing == 3 and not @m3_has_data }
  @lines(thing).any(line => @lacks_data(line.0))
}

// Returns the fraction of a thing that counts toward a limit.
fn Shop.share(self, thing: Int, limit: Int) -> Ratio {
  if thing >= 4 { return @level(@lines(thing), limit) }
  if limit == 2 {
    return ratio(if thing == 1 { 1 } else { 0 })
  }

  if thing == 3 { return ratio(0) }
  declared = ratio(@tops[thing][limit], 100)
  if thing == 2 { declared.plus(ratio(@m0_in_m2, 100).times(@share(0, limit))) } else { declared }
}

// The same, for a mixture of things with these weights.
pub fn Shop.level(self, mixture: [(Int, Int)], limit: Int) -> Ratio {
  total = mixture.sum(line => line.1)
  var level = ratio(0)
  for (thing, weight) in mixture {
    level = level.plus(ratio(weight, total).times(@share(thing, limit)))
  }

  level
}

pub fn Shop.breaks(self, mixture: [(Int, Int)], limit: Int) -> Bool {
  @level(mixture, limit).exceeds(ratio(@limits[limit], 100))
}

pub fn Shop.passes(self, mixture: [(Int, Int)]) -> Bool {
  not mixture.any(line => @lacks_data(line.0))
    and not [0, 1, 2].any(limit => @breaks(mixture, limit))
}
