// Compares what's printed with the model, starting from the weights on the printed sheet.
import decimal
import ./helpers { book_of }
import ./model { Pick, Shop, Small, limited, ratio }
import ./names { Name }
import ./quantities { Amount }

// Returns the words of the line that starts in this way, without that start.
fn words_after(report: Str, start: Str) -> List<Text>? {
  line = try report.lines().first_where(each => each.starts_with(start))
  line[start.size..].words().map(word => Text(word))
}

fn units(number: Str, places: Int) -> Int {
  decimal.read(number, places) else panic("not a number")
}

// Returns the sheet's things and their weights, in tenths of a gram.
fn printed_sheet(report: Str, line_count: Int) -> List<(Int, Int)> {
  report.lines()[3..3 + line_count].map(line => {
    words = line.words().list()
    (units(words[0][1..], 0), units(words[1], 1))
  })
}

fn expect_levels(report: Str, shop: Shop, sheet: [(Int, Int)]) {
  // This leaves out the sheet, where m1 may have a line too.
  rest = report.lines()[3 + sheet.size..].join("\n")
  for limit, name in limited {
    level = shop.level(sheet, limit)
    if not level.exceeds(ratio(0)) {
      expect words_after(rest, "  {name} ") is none
      continue
    }

    row = words_after(rest, "  {name} ") else panic("{name} has no row")
    millionths = units(row[0].trim_suffix("%"), 4)
    expect not level.exceeds(ratio(millionths, 1_000_000))
    expect level.exceeds(ratio(millionths - 1, 1_000_000))
    expect row.has("OVER") == shop.breaks(sheet, limit)
  }
}

fn expect_first_limit(report: Str, shop: Shop, sheet: [(Int, Int)]) {
  found = [0, 1, 2].filter(limit => shop.level(sheet, limit).exceeds(ratio(0)))
  first = found.first_where(limit => not found.any(other => {
    used = shop.level(sheet, limit).times(ratio(shop.limits[other]))
    shop.level(sheet, other).times(ratio(shop.limits[limit])).exceeds(used)
  }))

  expect words_after(report, "Binds first:").map(words => Text(words[0]))
    == first.map(limit => "{limited[limit]},")
}

fn expect_room(report: Str, shop: Shop, sheet: [(Int, Int)], oil: Int) {
  words = words_after(report, "Room for more m{oil}:") else panic("no room is printed")
  if not shop.passes(sheet) or shop.lacks_data(oil) {
    expect words[0] == "none,"
  } else if shop.passes([(oil, 1)]) {
    expect words[0] == "any"
  } else {
    room = units(words[0], 1)
    stopper = limited.find(words[words.size - 1].trim_suffix(".")) else panic("no limit is named")
    expect shop.passes(sheet + [(oil, room)]) and shop.breaks(sheet + [(oil, room + 1)], stopper)
  }
}

test "the report agrees with the model" (drawn: Shop, batch: Small, pick: Pick, is_lenient: Bool) {
  set_time_limit(120s)

  // Few random shops pass, so half are given limits that their blend is likely to keep.
  var shop = drawn
  if is_lenient {
    shop.m3_has_data = true
    for limit in 0..3 {
      while shop.limits[limit] < 100 and shop.breaks(shop.lines(6), limit) {
        shop.limits[limit] += 1
      }
    }
  }

  oil = pick % 7
  grams = Amount.of(Millionths(batch)) else panic("it's positive")
  report = text(Plan(book_of(shop.book()), Name("m6"), grams, Name("m{oil}")))

  formula = shop.lines(6)
  total = formula.sum(line => line.1)
  sheet = printed_sheet(report, formula.size)
  expect sheet.sum(line => line.1) == batch * 10
  for i, (thing, weight) in sheet {
    expect thing == formula[i].0 and (weight * total - batch * 10 * formula[i].1).abs() < total
  }

  expect report.contains("PASS") == shop.passes(sheet)
  expect report.contains("FAIL") == not shop.passes(sheet)
  expect_levels(report, shop, sheet)
  expect_first_limit(report, shop, sheet)
  expect_room(report, shop, sheet, oil)
}
