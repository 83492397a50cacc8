// Works out all that's printed, from the book and what the blender asked for.
import ./assessment { Assessment }
import ./book { Book, Mistake }
import ./expansion { Fractions }
import ./formula
import ./names { Name }
import ./quantities { Amount }
import ./sheet { Sheet }
import ./trace { Trace }

// `lines` has a name for each weight on the assessment's sheet.
pub data Plan { blend: Name, lines: List<Name>, assessment: Assessment }

pub fn Plan.new(book: Book, name: Name, batch: Amount) -> Plan {
  resolution = book.resolution
    else fail Mistake { message: "the book needs a line like 'scale 0.01 g'" }

  // If the file of limits was forgotten, anything would pass.
  limits = book.limits.values()
  if limits.is_empty() {
    fail Mistake { message: "the book needs a line like 'limit 0.5% eugenol'" }
  }

  blend = formula.find(book, name)
  portions = formula.portions(book, blend)
  sheet = Sheet.weigh(portions.map(portion => portion.mass), batch, resolution)
    else fail Mistake { message: "the batch isn't a whole number of the scale's steps" }

  lines = portions.map(portion => portion.name)
  trace = Trace.of(book, lines)
  assessment = Assessment(sheet, trace, limits, Fractions.expand(trace, limits.size))
  Plan { blend: blend.name, lines, assessment }
}
