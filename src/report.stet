// Words what's printed.
import big { Integer }
import unicode
import ./assessment { Assessment, Level, exact_load, keeps, load_from }
import ./binding
import ./plan { Plan }
import ./quantities { Millionths, Percent, hundred_percent }
import ./sheet { Sheet }

pub fn text(plan: Plan) -> Text {
  claim result.contains(unchecked_notes(plan))

  sections = [
    weighing(plan),
    levels(plan.assessment),
    unchecked_notes(plan),
    first_limit(plan),
    strongest_line(plan),
    room_left(plan),
    verdict(plan.assessment),
  ]
  sections.filter(section => not section.is_empty()).join("\n")
}

// Returns how many decimal places a number needs.
fn places_in(number: Str) -> Int {
  (_, fraction) = number.without_trailing_zeros().cut('.')
  fraction?.size else 0
}

// Writes `count / 10^places`, which isn't negative.
fn fixed_point(count: Integer, places: Int) -> Text {
  digits = count.decimal().pad_start(places + 1, '0')
  point = digits.size - places
  if places == 0 { digits } else { "{digits[..point]}.{digits[point..]}" }
}

// Writes a weight as the scale shows it.
fn steps_in_grams(steps: Integer, sheet: Sheet) -> Text {
  places = places_in(sheet.resolution.text())
  "{fixed_point(steps.mul_int(sheet.resolution.units / 10.pow(6 - places)), places)} g"
}

fn grams(weight: Millionths, sheet: Sheet) -> Text {
  require weight.units % sheet.resolution.units == 0

  steps_in_grams(Integer.from_int(weight.units / sheet.resolution.units), sheet)
}

// Returns `part / whole` as a percentage, in units of its last decimal place.
fn percent_units(part: Integer, whole: Integer, places: Int) -> Integer {
  // **Nothing is understated,** or overstated by as much as one unit.
  claim if whole.value() > 0 {
    0 <= result.value() * whole.value() - part.value() * 10.power(places + 2) < whole.value()
  }

  part.mul_int(10.pow(places + 2)).div_rounded(whole, :ceiling)
    else panic("a percentage of nothing")
}

fn percent(part: Integer, whole: Integer, places: Int) -> Text {
  "{fixed_point(percent_units(part, whole, places), places)}%"
}

fn indented_table(rows: [List<Text>], alignments: [unicode.Align]) -> Text {
  unicode.format_table(rows, alignments).lines().map(line => "  {line}\n").join("")
}

fn title(plan: Plan) -> Text {
  var words = plan.blend.text
  if plan.strength is some(strength) {
    carrier = plan.lines.last() else panic("the carrier has a line")
    words.add(" at {strength.text().without_trailing_zeros()}% in {carrier.text}")
  }

  if plan.product is some(product) { words.add(", for {product.text}") }
  words
}

fn weighing(plan: Plan) -> Text {
  sheet = plan.assessment.sheet
  var rows: List<List<Text>> = [["Ingredient", "Weigh", "Scale reads"]]
  var reading: Millionths = 0
  for i, weight in sheet.weights {
    reading += weight
    var row: List<Text> = [plan.lines[i].text, grams(weight, sheet), grams(reading, sheet)]
    if weight == 0 { row.push("too little to weigh") }
    if sheet.marks[i] != :unmarked { row.push(sheet.marks[i].name) }
    rows.push(row)
  }

  batch = grams(sheet.batch, sheet)
  "{title(plan)}: {batch}, weighed to {grams(sheet.resolution, sheet)}\n\n"
    + indented_table(rows, [:left, :right, :right])
}

// With as many places as any limit has, a level looks over its limit only if it is.
fn level_places(levels: [Level]) -> Int {
  found = levels.filter(level => level.is_found())
  max(4, found.map(level => places_in(level.limit.most.text())).max() else 0)
}

// Returns how much of a limit is used, in tenths of a percent.
fn tenths_used(level: Level, sheet: Sheet) -> Integer {
  require level.limit.most > 0

  // **More than 100% is shown as used** exactly when the limit is broken.
  claim if level.load.value() == exact_load(sheet, level.shares) {
    (result.value() > 1_000) == not keeps(sheet, level.shares, level.limit)
  }

  allowed = level.full_load(sheet).mul_int(level.limit.most.units)
  percent_units(level.load.mul_int(hundred_percent), allowed, 1)
}

fn limit_figure(most: Percent) -> Text { "{most.text().without_trailing_zeros()}%" }

fn limit_used(level: Level, sheet: Sheet) -> Text {
  if level.limit.most == 0 { "banned" } else { "{fixed_point(tenths_used(level, sheet), 1)}%" }
}

fn levels(assessment: Assessment) -> Text {
  sheet = assessment.sheet
  found = assessment.levels.filter(level => level.is_found())
  if found.is_empty() { return "Nothing that has a limit was found.\n" }

  places = level_places(assessment.levels)
  var rows: List<List<Text>> = [["Restricted", "Level", "Limit", "Used"]]
  for level in found {
    var row: List<Text> = [
      level.limit.name.text,
      percent(level.load, level.full_load(sheet), places),
      limit_figure(level.limit.most),
      limit_used(level, sheet),
    ]
    if level.is_over(sheet) { row.push("OVER") }
    rows.push(row)
  }

  indented_table(rows, [:left, :right, :right, :right])
}

fn unchecked_notes(plan: Plan) -> Text {
  // No name or figure is dropped. The words around them are only tested.
  claim every name in plan.unchecked.substances { result.contains(name.text) }
  claim every name in plan.unchecked.bottles { result.contains(name.text) }
  claim every name in plan.unchecked.products { result.contains(name.text) }
  claim if plan.unchecked.own_limit is some(most) { result.contains(limit_figure(most)) }

  unchecked = plan.unchecked
  var notes = ""
  if not unchecked.substances.is_empty() {
    names = unchecked.substances.map(name => name.text)
    notes.add("Declared, but with no limit: {listed(names)}.\n")
  }

  if not unchecked.limits.is_empty() {
    notes.add("Limited, but nowhere else in the book: {listed(unchecked.limits)}.\n")
  }

  if not unchecked.bottles.is_empty() {
    names = unchecked.bottles.map(name => name.text)
    notes.add("Declared, but not traced through your bottle: {listed(names)}.\n")
  }

  if unchecked.own_limit is some(most) {
    notes.add("{plan.blend.text} is limited to {limit_figure(most)} of a blend that uses it.\n")
  }

  if not unchecked.products.is_empty() {
    names = unchecked.products.map(name => name.text)
    notes.add("Not checked for: {listed(names)}.\n")
  }

  notes
}

// Names the limit that binds first, and what each line of the sheet adds to its level.
fn first_limit(plan: Plan) -> Text {
  sheet = plan.assessment.sheet
  position = binding.binds_first(plan.assessment.levels) else return ""
  level = plan.assessment.levels[position]
  places = level_places(plan.assessment.levels)
  weights = sheet.micrograms()
  var rows = List<List<Text>>()
  for line, name in plan.lines {
    load = load_from(weights, level.shares, line)
    if not load.is_zero() {
      rows.push([name.text, percent(load, level.full_load(sheet), places)])
    }
  }

  "Binds first: {level.limit.name.text}, which comes from\n" + indented_table(rows, [:left, :right])
}

fn strongest_line(plan: Plan) -> Text {
  if plan.strength is none { return "" }
  answer = plan.strongest.map(tenths => "{tenths / 10}.{tenths % 10}%") else "none"
  "Strongest for this batch: {answer}.\n"
}

fn room_left(plan: Plan) -> Text {
  addition = plan.addition else return ""
  answer = match addition.room {
    :blend_fails => "none, since the blend doesn't pass"
    :oil_lacks_data(names) => "none, since there's no composition data for {listed(names)}"
    :unlimited => "any amount, since it keeps every limit by itself"
    :up_to(most) => {
      weight = steps_in_grams(most.steps, plan.assessment.sheet)
      limit = plan.assessment.levels[most.limit].limit.name.text
      "{weight} on top of the batch. Any more breaks the limit for {limit}"
    }
  }

  "Room for more {addition.oil.text}: {answer}.\n"
}

fn verdict(assessment: Assessment) -> Text {
  claim result.starts_with(if assessment.passes() { "PASS" } else { "FAIL" })

  if assessment.passes() { return "PASS: every limit is kept.\n" }

  var reasons = ""
  over = assessment.levels
    .filter(level => level.is_over(assessment.sheet))
    .map(level => level.limit.name.text)
  if not over.is_empty() { reasons.add("FAIL: over the limit for {listed(over)}.\n") }
  if not assessment.without_data.is_empty() {
    reasons.add("FAIL: no composition data for {listed(assessment.without_data)}. ")
    reasons.add("The true levels may be higher.\n")
  }

  reasons
}

// Chemical names often have commas in them.
fn listed(names: [Text]) -> Text { names.join("; ") }
