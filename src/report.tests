// Compares what's printed with the model.
import decimal
import ./book { Mistake }
import ./helpers { plan_of }
import ./model {
  Draft, Fit, Limit, Order, Part, Pick, Ratio, SheetLine, Shop, described_count, made, names, ratio,
}

// Returns the lines of the section that starts in this way, with single spaces between words.
fn section(report: Str, start: Str) -> List<Text> {
  found = report.split_text("\n\n").first_where(each => each.trim_start().starts_with(start))
  (found else "").lines().map(line => line.words().list().join(" "))
}

// Reads a number that has exactly these decimal places.
fn number(text: Str, places: Int) -> Ratio {
  (whole, fraction) = text.cut('.')
  expect (fraction?.size else 0) == places
  top = Integer.parse_decimal(whole + (fraction else "")) else panic("not a number")
  Ratio { top, bottom: Integer.from_int(10.pow(places)) }
}

// Reads a weight in grams, and returns it in steps of the scale.
fn steps(text: Str, shop: Shop) -> Ratio {
  number(text, shop.draft.scale.places).over(ratio(shop.draft.scale.micrograms, 1_000_000))
}

fn is_same(a: Ratio, b: Ratio) -> Bool { not a.exceeds(b) and not b.exceeds(a) }

fn expect_rounded_up(text: Str, places: Int, exact: Ratio) {
  shown = number(text.strip_suffix("%") else panic("not a percentage"), places).over(ratio(100))
  expect not exact.exceeds(shown) and exact.plus(ratio(1, 10.pow(places + 2))).exceeds(shown)
}

fn note_for(printed: SheetLine, rounded: SheetLine) -> Str {
  if printed.steps > rounded.steps { return "raised" }
  if printed.steps < rounded.steps { return "lowered" }
  if printed.steps == 0 { "too little to weigh" } else { "" }
}

fn expect_sheet(report: Str, shop: Shop) {
  printed = shop.printed()
  rounded = shop.rounded()
  rows = section(report, "Ingredient")[1..]
  expect rows.size == printed.size
  var reading = 0
  for i, line in printed {
    reading += line.steps
    words = rows[i].words().list()
    expect words[0] == names[line.thing] and is_same(steps(words[1], shop), ratio(line.steps))
    expect is_same(steps(words[3], shop), ratio(reading))
    expect words[5..].join(" ") == note_for(line, rounded[i])
  }

  expect reading == shop.draft.batch
}

// A limit on something that's in the blend, and the fraction of the blend that counts toward it.
data Found { limit: Limit, level: Ratio }

fn found_in(shop: Shop) -> List<Found> {
  shop.limits
    .map(limit => Found { limit, level: shop.level(shop.sheet(), limit.thing) })
    .filter(each => each.level.exceeds(ratio(0)))
}

// A level has four decimal places, or as many as a limit beside it has.
fn places_for(found: [Found]) -> Int {
  var places = 4
  while found.any(each => each.limit.most % 10.pow(9 - places) != 0) { places += 1 }
  places
}

fn expect_levels(report: Str, found: [Found]) {
  expect report.contains("Nothing that has a limit was found.") == found.is_empty()
  rows = section(report, "Restricted")
  expect rows.size == if found.is_empty() { 0 } else { 1 + found.size }
  for i, each in found {
    row = rows[1 + i].words().list()
    expect row[0] == names[each.limit.thing] and row[2] == "{model.written(each.limit.most, 9)}%"
    expect_rounded_up(row[1], places_for(found), each.level)
    if each.limit.most == 0 {
      expect row[3] == "banned"
    } else {
      expect_rounded_up(row[3], 1, each.level.over(each.limit.allowed()))
    }

    expect row.has("OVER") == each.level.exceeds(each.limit.allowed())
  }
}

fn expect_first_limit(report: Str, shop: Shop, found: [Found]) {
  rows = section(report, "Binds first")
  expect rows.is_empty() == found.is_empty()
  first = found.first_where(each => not found.any(other => {
    other.level.times(each.limit.allowed()).exceeds(each.level.times(other.limit.allowed()))
  })) else return

  limited = first.limit.thing
  expect rows[0] == "Binds first: {names[limited]}, which comes from"
  sources = shop.sheet().filter(part => shop.counted(part, limited).exceeds(ratio(0)))
  expect rows.size == 1 + sources.size
  for i, part in sources {
    row = rows[1 + i].words().list()
    expect row[0] == names[part.thing]
    added = shop.counted(part, limited).over(ratio(shop.draft.batch))
    expect_rounded_up(row[1], places_for(found), added)
  }
}

// Returns the names that are listed between these words and the next full stop, each just once.
fn names_after(report: Str, start: Str) -> Set<Text> {
  (_, some(rest)) = report.cut_text(start) else return Set()
  found: List<Text> = rest.cut('.').0.split_text("; ").map(name => name)
  expect Set.of(found).size == found.size
  Set.of(found)
}

fn expect_unchecked(report: Str, shop: Shop, oil: Int) {
  limited = shop.limits.map(limit => limit.thing)
  reached = shop.sheet().flat_map(part => shop.reached(part.thing)) + shop.reached(oil)
  unlimited = reached
    .flat_map(thing => shop.declared(thing).map(each => each.thing))
    .filter(thing => not limited.has(thing))

  // The model's suppliers write in capitals.
  spellings = unlimited.map(thing => {
    if shop.means_substance(thing) { names[thing].upper_ascii() } else { names[thing] }
  })

  expect names_after(report, "Declared, but with no limit: ") == Set.of(spellings)

  var unknown = limited.filter(thing => thing >= described_count)
  for thing in 0..described_count {
    unknown.retain(name => not shop.declared(thing).any(each => each.thing == name))
  }

  expect names_after(report, "Limited, but nowhere else in the book: ")
    == Set.of(unknown.map(thing => names[thing]))

  bottles = reached
    .flat_map(thing => shop.declared(thing).map(each => each.thing).filter(named => named != thing))
    .filter(named => {
      shop.means_substance(named) and shop.declared(named).any(each => each.thing != named)
    })

  expect names_after(report, "Declared, but not traced through your bottle: ")
    == Set.of(bottles.map(thing => names[thing]))

  own_limits = shop.limits
    .filter(limit => limit.thing == made and not shop.is_finished())
    .map(limit => {
      "{names[made]} is limited to {model.written(limit.most, 9)}% of a blend that uses it."
    })

  expect report.lines().filter(line => line.contains(" is limited to ")).map(line => copy line)
    == own_limits
  expect report.contains("\nNot checked for: Soap; Balm.\n\n")
    == (shop.has_products and not shop.is_for_balm)
}

fn expect_room(report: Str, shop: Shop, oil: Int) {
  sheet = shop.sheet()
  answer = section(report, "Room")[0].strip_prefix("Room for more {names[oil]}: ")
    else panic("it's for another oil")
  if not shop.passes(sheet) {
    expect answer == "none, since the blend doesn't pass."
  } else if not shop.without_data(oil).is_empty() {
    expect names_after(answer, "none, since there's no composition data for ")
      == shop.without_data(oil)
  } else if shop.passes([Part { thing: oil, weight: ratio(1) }]) {
    expect answer.starts_with("any amount")
  } else {
    room = steps(answer.cut(' ').0, shop)
    expect room.top.div_rem_floor(room.bottom)?.remainder.is_zero() == true
    stopper = shop.limits.first_where(limit => answer.ends_with(" {names[limit.thing]}."))
      else panic("no limit is named")
    expect shop.passes(sheet + [Part { thing: oil, weight: room }])
    expect shop.breaks(sheet + [Part { thing: oil, weight: room.plus(ratio(1)) }], stopper)
  }
}

fn expect_verdict(report: Str, shop: Shop) {
  sheet = shop.sheet()
  expect report.contains("PASS") == shop.passes(sheet)
  expect report.contains("FAIL") == not shop.passes(sheet)
  expect names_after(report, "FAIL: no composition data for ")
    == Set.of(sheet.flat_map(part => shop.without_data(part.thing).keys()))
  broken = shop.limits.filter(limit => shop.breaks(sheet, limit))
  expect names_after(report, "FAIL: over the limit for ")
    == Set.of(broken.map(limit => names[limit.thing]))
}

fn expect_strongest(report: Str, shop: Shop, oil: Int) {
  lines = section(report, "Strongest")
  if shop.dilution is none {
    expect lines.is_empty()
  } else if shop.strongest() is some(tenths) {
    expect lines == ["Strongest for this batch: {decimal.text(tenths, 1)}%."]
    expect text(plan_of(shop.at_tenths(tenths), oil)).ends_with("\nPASS: every limit is kept.\n")
  } else {
    expect lines == ["Strongest for this batch: none."]
  }
}

fn expect_report(shop: Shop, oil: Int) {
  report = text(plan_of(shop, oil))
  found = found_in(shop)
  expect_sheet(report, shop)
  expect_levels(report, found)
  expect_first_limit(report, shop, found)
  expect_unchecked(report, shop, oil)
  expect_room(report, shop, oil)
  expect_strongest(report, shop, oil)
  expect_verdict(report, shop)
}

test "the report agrees with the model" (draft: Draft, pick: Pick) {
  set_time_limit(120s)

  expect_report(Shop(draft, each(Fit.all)), pick % described_count)
}

test "the report agrees with the model for products and strengths" (
  draft: Draft,
  order: Order,
  pick: Pick,
) {
  set_time_limit(120s)

  expect_report(Shop(draft, each(Fit.all), order), pick % described_count)
}

test "the report agrees with the model with every line" (
  draft: Draft,
  order: Order,
  fit: Fit,
  pick: Pick,
) {
  set_time_limit(120s)

  // Lines come to nothing most often in a small batch, and the smallest can't spare the steps.
  batch = each(draft.batch, draft.batch % 40 + 1, draft.batch % 5 + 1)
  shop = Shop(Draft { ..draft, batch }, fit, order, needs_every_line: true)
  oil = pick % described_count
  if shop.has_sheet() {
    expect_report(shop, oil)
  } else {
    expect plan_of(shop, oil) fails Mistake { .. }
  }
}
