// Works out all that's printed, from the book and what the blender asked for.
part plan_rules

import ./assessment { Assessment, keeps }
import ./book { Book, Mistake }
import ./dilution { Dilution, Strength, exact_proportions }
import ./expansion { Fractions }
import ./formula { Mass, exact_mass, is_name_for }
import ./meaning { lacks_data, reaches }
import ./names { Name }
import ./own_limit
import ./quantities { Amount }
import ./room { Room }
import ./sheet { Sheet }
import ./stray_percent { has_stray_percentage }
import ./strongest { Tenths, is_strongest }
import ./trace { Trace }
import ./unchecked { Unchecked }

pub data Addition { oil: Name, room: Room }

// `lines` has a name for each weight on the assessment's sheet. If there's a strength, the last is
// the carrier's, and only then is the strongest looked for.
pub data Plan {
  blend: Name,
  strength: Strength?,
  product: Name?,
  lines: List<Name>,
  assessment: Assessment,
  strongest: Tenths?,
  addition: Addition?,
  unchecked: Unchecked,
}

pub fn Plan.new(
  book: Book,
  name: Name,
  batch: Amount,
  oil: Name? = none,
  dilution: Dilution? = none,
  needs_every_line: Bool = false,
) -> Plan {
  spec is_base = book.chosen_product is none and dilution is none

  // The sheet is for the batch that was asked for, on the book's scale, and no limit is left out.
  claim if succeeds {
    result.assessment.sheet.batch == batch
      and book.resolution == result.assessment.sheet.resolution
      and result.assessment.levels.map(level => level.limit) == book.limits.values()
  }

  // **Its lines are the formula of the blend that was asked for,** and then any carrier.
  claim if succeeds {
    is_name_for(book, name, result.blend)
      and are_lines_of(book, name, dilution?.carrier, result.lines)
  }

  // **Its weights are that formula's, rounded,** and after that only changed if it needs every
  // line.
  claim if succeeds {
    rounded_sheet(book, name, batch, dilution) is some(rounded)
      and rounded.follows(exact_proportions(exact_masses(book, name), dilution?.strength))
      and result.assessment.sheet
        == if needs_every_line { rounded.with_every_line() } else { rounded }
  }

  // **With every line, no line weighs nothing.**
  claim if succeeds and needs_every_line {
    every weight in result.assessment.sheet.weights { weight > 0 }
  }

  // **A line that isn't marked weighs what rounding gave it,** as it does without every line.
  claim if succeeds {
    rounded_sheet(book, name, batch, dilution) is some(rounded)
      and marks_each_change(result.assessment.sheet, rounded)
  }

  // **The levels are those of the sheet's own lines,** which in a finished product count toward a
  // limit on the blend too. Python's arithmetic is only tested.
  claim if succeeds {
    counted = result.assessment.levels.map(level => level.shares)
    blend_lines = result.lines.size - (if dilution is none { 0 } else { 1 })
    any Fractions.expand(traced, _) returned shares {
      traced.is_of(book, result.lines)
        and own_limit.is_counted(
          counted,
          shares,
          book.limits.values(),
          name,
          if is_base { 0 } else { blend_lines },
        )
    }
  }

  // **A blend that lacks data never passes,** and any other does if it keeps its limits.
  claim if succeeds and result.assessment.passes() returns is_passed {
    is_passed
      == (not sheet_lacks_data(book, name, dilution?.carrier)
        and every level in result.assessment.levels {
          keeps(result.assessment.sheet, level.shares, level.limit)
        })
  }

  // **The strongest is that of this formula,** in this carrier and batch. It goes by the same
  // rounding as the sheet does.
  claim if succeeds and dilution is not none {
    is_strongest(result.strongest, result.assessment, exact_masses(book, name), needs_every_line)
      and rounded_sheet(book, name, batch, dilution)?.as_printed(needs_every_line)
        == result.assessment.sheet
  }

  // **The room is for the oil that was chosen,** on top of this sheet.
  claim if succeeds { (result.addition is none) == (oil is none) }
  claim if succeeds and oil is some(chosen) and result.addition is some(addition) {
    is_name_for(book, chosen, addition.oil)
      and any Fractions.expand(traced, _) returned shares {
        traced.is_of(book, [addition.oil])
          and addition.room.is_safe(result.assessment, shares)
          and addition.room.is_all(result.assessment, shares)
      }
  }

  // **Room is given** unless the blend fails or the oil lacks data.
  claim if succeeds
      and result.addition is some(addition)
      and result.assessment.passes() returns is_passed {
    (addition.room is :blend_fails) == not is_passed
      and (addition.room is :oil_lacks_data(_))
        == (is_passed and lacks_data(book, addition.oil.key))
  }

  // **What isn't checked is told:** each name with no limit and each bottle that isn't traced, at
  // any depth in the blend, the carrier or the oil, and the blend's own limit where it doesn't
  // apply.
  claim if succeeds {
    every key, _ in book.entries {
      if reaches(book, name.key, key)
          or (dilution?.carrier is some(carrier) and reaches(book, carrier.key, key))
          or (oil is some(chosen) and reaches(book, chosen.key, key)) {
        result.unchecked.covers(book, key)
      }
    }
  }

  claim if succeeds {
    result.unchecked.own_limit == if is_base { book.limits.get(name.key)?.most } else { none }
  }

  // If no product was chosen, each is named as not checked.
  claim if succeeds and book.chosen_product is none {
    result.unchecked.products == book.products.values().map(product => product.name)
  }

  // No percentage is hiding in a name, where it would keep a substance from its limit.
  claim if succeeds { not has_stray_percentage(book) }

  resolution = check_book(book)
  weighing = Weighing(book, name, batch, resolution, dilution, needs_every_line)
  trace = Trace.of(book, weighing.lines)
  is_finished = book.chosen_product is not none or dilution is not none
  assessment = assess(book, weighing, trace, is_finished)
  addition = oil.map(chosen => Addition(book, assessment, chosen))
  reached = reached_keys(book, weighing.lines, trace, oil)
  Plan {
    blend: weighing.blend,
    strength: dilution?.strength,
    product: book.chosen_product,
    lines: weighing.lines,
    assessment,
    strongest: if dilution is none {
      none
    } else {
      strongest.find(assessment, weighing.masses, needs_every_line)
    },
    addition,
    unchecked: Unchecked(book, name, reached, is_finished),
  }
}

// Refuses a book that no blend can be checked against, and returns its scale's resolution.
fn check_book(book: Book) -> Amount {
  stray_percent.check_names(book)
  resolution = book.resolution
    else fail Mistake { message: "the book needs a line like 'scale 0.01 g'" }

  // If the file of limits was forgotten, anything would pass.
  if book.limits.is_empty() { fail Mistake { message: how_to_get_limits(book) } }

  resolution
}

fn how_to_get_limits(book: Book) -> Text {
  if book.chosen_product is some(product) {
    "no limit applies, so {product.text} needs a line like 'allows 0.5% eugenol'"
  } else if book.products.is_empty() {
    "the book needs a line like 'limit 0.5% eugenol'"
  } else {
    "without --for, the book needs a line like 'limit 0.5% eugenol'"
  }
}

// What goes on the scale, with each name as the book describes it. `masses` has the formula's
// lines, and `lines` has any carrier too.
data Weighing { blend: Name, masses: List<Mass>, lines: List<Name>, sheet: Sheet }

const too_small = "the batch is too small for --every-line: the heaviest line can't spare the steps"

fn Weighing.new(
  book: Book,
  name: Name,
  batch: Amount,
  resolution: Amount,
  dilution: Dilution?,
  needs_every_line: Bool,
) -> Weighing {
  claim if succeeds { result.masses == exact_masses(book, name) }
  claim if succeeds { have_all_of(book, name, dilution?.carrier, result.lines) }

  blend = formula.find(book, name)
  portions = formula.portions(book, blend)
  masses = portions.map(portion => portion.mass)
  rounded = Sheet.weigh(masses, batch, resolution, dilution?.strength)
    else fail Mistake { message: "the batch isn't a whole number of the scale's steps" }
  sheet = rounded.as_printed(needs_every_line) else fail Mistake { message: too_small }

  var lines = portions.map(portion => portion.name)
  if dilution?.carrier is some(carrier) { lines.push(formula.find(book, carrier).name) }
  proof lines_have_all(book, name, dilution?.carrier, lines)
  Weighing { blend: blend.name, masses, lines, sheet }
}

// The trace is of the weighing's lines. In a finished product, those of the formula count toward a
// limit on the blend too.
fn assess(book: Book, weighing: Weighing, trace: Trace, is_finished: Bool) -> Assessment {
  claim identical(result.sheet, weighing.sheet)
  claim result.levels.map(level => level.limit) == book.limits.values()

  limits = book.limits.values()
  traced = Fractions.expand(trace, limits.size)
  own_lines = if is_finished { weighing.masses.size } else { 0 }
  counted = own_limit.count_lines(traced, limits, weighing.blend, own_lines)
  Assessment(weighing.sheet, trace, limits, counted)
}

// Returns the keys of all that's in the sheet's lines, and in the oil, since the room depends on
// it.
fn reached_keys(book: Book, lines: [Name], trace: Trace, oil: Name?) -> List<Text> {
  proved require trace.is_of(book, lines)
  claim if succeeds {
    every key: Text {
      if (any line in lines { reaches(book, line.key, key) })
          or (oil is some(chosen) and reaches(book, chosen.key, key)) {
        result.has(key)
      }
    }
  }

  // A trace that follows the book has all that its roots reach.
  proof trace.has_all_reached(book, lines)
  chosen = oil else return trace.entry_keys()
  with_oil = Trace.of(book, lines + [chosen])
  proof with_oil.has_all_reached(book, lines + [chosen])
  with_oil.entry_keys()
}

fn Addition.new(book: Book, assessment: Assessment, name: Name) -> Addition {
  claim if succeeds and assessment.passes() returns is_passed {
    (result.room is :blend_fails) == not is_passed
      and (result.room is :oil_lacks_data(_)) == (is_passed and lacks_data(book, result.oil.key))
  }

  oil = formula.find(book, name).name
  trace = Trace.of(book, [oil])
  Addition { oil, room: Room.find(assessment, trace, Fractions.expand(trace, book.limits.size)) }
}
