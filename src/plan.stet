// Works out all that's printed, from the book and what the blender asked for.
import ./assessment { Assessment, keeps }
import ./book { Book, Mistake }
import ./dilution { Dilution, exact_proportions }
import ./expansion { Fractions }
import ./formula { exact_mass, is_name_for }
import ./meaning { lacks_data, reaches }
import ./names { Name }
import ./own_limit
import ./quantities { Amount }
import ./room { Room }
import ./sheet { Sheet }
import ./stray_percent { has_stray_percentage }
import ./strongest { Tenths, is_strongest }
import ./trace { Trace }
import ./unchecked { Unchecked }

pub data Addition { oil: Name, room: Room }

// `lines` has a name for each weight on the assessment's sheet. The strongest is only looked for if
// there's a dilution.
pub data Plan {
  blend: Name,
  dilution: Dilution?,
  product: Name?,
  lines: List<Name>,
  assessment: Assessment,
  strongest: Tenths?,
  addition: Addition?,
  unchecked: Unchecked,
}

spec fn sheet_lacks_data(book: Book, blend: Name, carrier: Name?) -> Bool {
  lacks_data(book, blend.key) or (carrier is some(rest) and lacks_data(book, rest.key))
}

// The sheet lacks data just when one of its lines does.
proof fn lacks_data_by_lines(book: Book, blend: Name, carrier: Name?, lines: [Name]) {
  require book.entries.get(blend.key) is some(entry)
    and entry.makeup is :formula(ingredients)
    and lines.size == ingredients.size + (if carrier is none { 0 } else { 1 })
    and every i in 0..ingredients.size { is_name_for(book, ingredients[i].name, lines[i]) }
  require if carrier is some(rest) { lines.last() is some(last) and is_name_for(book, rest, last) }
  claim sheet_lacks_data(book, blend, carrier) == any line in lines { lacks_data(book, line.key) }

  meaning.lacks_data_by_parts(book, blend.key)
}

const too_small = "the batch is too small for --every-line: the heaviest line can't spare the steps"

pub fn Plan.new(
  book: Book,
  name: Name,
  batch: Amount,
  oil: Name? = none,
  asked: Dilution? = none,
  needs_every_line: Bool = false,
) -> Plan {
  spec is_base = book.chosen_product is none and asked is none

  // The sheet is for the batch that was asked for, on the book's scale, and no limit is left out.
  claim if succeeds {
    result.assessment.sheet.batch == batch
      and book.resolution == result.assessment.sheet.resolution
      and result.assessment.levels.map(level => level.limit) == book.limits.values()
  }

  // **The sheet is the formula of the blend that was asked for,** and then any carrier. It's
  // rounded, and after that only changed if it needs every line.
  claim if succeeds {
    book.entries.get(name.key) is some(entry)
      and result.blend == entry.name
      and entry.makeup is :formula(ingredients)
      and formula.portions(book, entry) returns found
      and Sheet.weigh(
        found.map(portion => portion.mass),
        batch,
        result.assessment.sheet.resolution,
        asked?.strength,
      ) is some(rounded)
      and rounded.follows(
        exact_proportions(ingredients.map(line => exact_mass(book, line)), asked?.strength)
      )
      and (if needs_every_line { rounded.with_every_line() } else { rounded })
        == result.assessment.sheet
      and result.lines.size == ingredients.size + (if asked is none { 0 } else { 1 })
      and every i in 0..ingredients.size { is_name_for(book, ingredients[i].name, result.lines[i]) }
  }

  // **With every line, no line weighs nothing.**
  claim if succeeds and needs_every_line {
    every weight in result.assessment.sheet.weights { weight > 0 }
  }

  // **A line that isn't marked weighs what rounding gave it,** as it does without every line.
  claim if succeeds {
    printed = result.assessment.sheet
    book.entries.get(name.key) is some(entry)
      and formula.portions(book, entry) returns found
      and Sheet.weigh(
        found.map(portion => portion.mass),
        batch,
        printed.resolution,
        asked?.strength,
      ) is some(rounded)
      and printed.weights.size == rounded.weights.size
      and every line, mark in printed.marks {
        (mark == :unmarked) == (printed.weights[line] == rounded.weights[line])
      }
  }

  claim if succeeds and asked is some(wanted) {
    result.lines.last() is some(carrier) and is_name_for(book, wanted.carrier, carrier)
  }

  // **The levels are those of the sheet's own lines,** which in a finished product count toward a
  // limit on the blend too. Python's arithmetic is only tested.
  claim if succeeds {
    counted = result.assessment.levels.map(level => level.shares)
    blend_lines = result.lines.size - (if asked is none { 0 } else { 1 })
    any Fractions.expand(traced, _) returned shares {
      traced.is_of(book, result.lines)
        and own_limit.is_counted(
          counted,
          shares,
          book.limits.values(),
          name,
          if is_base { 0 } else { blend_lines },
        )
    }
  }

  // **A blend that lacks data never passes,** and any other does if it keeps its limits.
  claim if succeeds and result.assessment.passes() returns is_passed {
    is_passed
      == (not sheet_lacks_data(book, name, asked?.carrier)
        and every level in result.assessment.levels {
          keeps(result.assessment.sheet, level.shares, level.limit)
        })
  }

  // **The strongest is that of this formula,** in this carrier and batch. It goes by the same
  // rounding as the sheet does.
  claim if succeeds and asked is some(wanted) {
    weighed = result.assessment.sheet
    book.entries.get(name.key) is some(entry)
      and formula.portions(book, entry) returns found
      and is_strongest(
        result.strongest,
        result.assessment,
        found.map(portion => portion.mass),
        needs_every_line,
      )
      and Sheet.weigh(
        found.map(portion => portion.mass),
        batch,
        weighed.resolution,
        wanted.strength,
      )?.as_printed(needs_every_line) == weighed
  }

  // **The room is for the oil that was chosen,** on top of this sheet.
  claim if succeeds { (result.addition is none) == (oil is none) }
  claim if succeeds and oil is some(chosen) and result.addition is some(addition) {
    is_name_for(book, chosen, addition.oil)
      and any Fractions.expand(traced, _) returned shares {
        traced.is_of(book, [addition.oil])
          and addition.room.is_safe(result.assessment, shares)
          and addition.room.is_all(result.assessment, shares)
      }
  }

  // **Room is given** unless the blend fails or the oil lacks data.
  claim if succeeds
      and result.addition is some(addition)
      and result.assessment.passes() returns is_passed {
    (addition.room is :blend_fails) == not is_passed
      and (addition.room is :oil_lacks_data(_))
        == (is_passed and lacks_data(book, addition.oil.key))
  }

  // **What isn't checked is told:** each name with no limit and each bottle that isn't traced, at
  // any depth in the blend, the carrier or the oil, and the blend's own limit where it doesn't
  // apply.
  claim if succeeds {
    every key, _ in book.entries {
      if reaches(book, name.key, key)
          or (asked is some(wanted) and reaches(book, wanted.carrier.key, key))
          or (oil is some(chosen) and reaches(book, chosen.key, key)) {
        result.unchecked.covers(book, key)
      }
    }
  }

  claim if succeeds {
    result.unchecked.own_limit == if is_base { book.limits.get(name.key)?.most } else { none }
  }

  // If no product was chosen, each is named as not checked.
  claim if succeeds and book.chosen_product is none {
    result.unchecked.products == book.products.values().map(product => product.name)
  }

  // No percentage is hiding in a name, where it would keep a substance from its limit.
  claim if succeeds { not has_stray_percentage(book) }

  stray_percent.check_names(book)
  resolution = book.resolution
    else fail Mistake { message: "the book needs a line like 'scale 0.01 g'" }

  // If the file of limits was forgotten, anything would pass.
  limits = book.limits.values()
  if limits.is_empty() { fail Mistake { message: how_to_get_limits(book) } }

  blend = formula.find(book, name)
  portions = formula.portions(book, blend)
  masses = portions.map(portion => portion.mass)
  prove blend.makeup is :formula(ingredients)
    and masses == ingredients.map(line => exact_mass(book, line))
  rounded = Sheet.weigh(masses, batch, resolution, asked?.strength)
    else fail Mistake { message: "the batch isn't a whole number of the scale's steps" }
  sheet = rounded.as_printed(needs_every_line) else fail Mistake { message: too_small }

  diluted = asked.map(each => Dilution { ..each, carrier: formula.find(book, each.carrier).name })
  var lines = portions.map(portion => portion.name)
  if diluted is some(found) { lines.push(found.carrier) }
  trace = Trace.of(book, lines)
  proof lacks_data_by_lines(book, name, asked?.carrier, lines)
  is_finished = book.chosen_product is not none or asked is not none
  own_lines = if is_finished { portions.size } else { 0 }
  expanded = own_limit.count_lines(Fractions.expand(trace, limits.size), limits, name, own_lines)
  assessment = Assessment(sheet, trace, limits, expanded)
  prove assessment.without_data.is_empty() == not sheet_lacks_data(book, name, asked?.carrier)
  addition = oil.map(chosen => Addition(book, assessment, chosen))
  unchecked = Unchecked(book, name, reached_keys(book, lines, trace, oil), is_finished)
  prove every key, _ in book.entries {
    if reaches(book, name.key, key) and key != name.key {
      any line in lines { reaches(book, line.key, key) }
    }
  } by {
    meaning.reached_by_part(book, name.key, key)
  }

  Plan {
    blend: blend.name,
    dilution: diluted,
    product: book.chosen_product,
    lines,
    assessment,
    strongest: if asked is none {
      none
    } else {
      strongest.find(assessment, masses, needs_every_line)
    },
    addition,
    unchecked,
  }
}

fn how_to_get_limits(book: Book) -> Text {
  if book.chosen_product is some(product) {
    "no limit applies, so {product.text} needs a line like 'allows 0.5% eugenol'"
  } else if book.products.is_empty() {
    "the book needs a line like 'limit 0.5% eugenol'"
  } else {
    "without --for, the book needs a line like 'limit 0.5% eugenol'"
  }
}

// Returns the keys of all that's in the sheet's lines, and in the oil, since the room depends on
// it.
fn reached_keys(book: Book, lines: [Name], trace: Trace, oil: Name?) -> List<Text> {
  proved require trace.is_of(book, lines)
  claim if succeeds {
    every key: Text {
      if (any line in lines { reaches(book, line.key, key) })
          or (oil is some(chosen) and reaches(book, chosen.key, key)) {
        result.has(key)
      }
    }
  }

  // A trace that follows the book has all that its roots reach.
  proof trace.has_all_reached(book, lines)
  chosen = oil else return trace.entry_keys()
  with_oil = Trace.of(book, lines + [chosen])
  proof with_oil.has_all_reached(book, lines + [chosen])
  with_oil.entry_keys()
}

fn Addition.new(book: Book, assessment: Assessment, name: Name) -> Addition {
  claim if succeeds and assessment.passes() returns is_passed {
    (result.room is :blend_fails) == not is_passed
      and (result.room is :oil_lacks_data(_)) == (is_passed and lacks_data(book, result.oil.key))
  }

  oil = formula.find(book, name).name
  trace = Trace.of(book, [oil])
  Addition { oil, room: Room.find(assessment, trace, Fractions.expand(trace, book.limits.size)) }
}
