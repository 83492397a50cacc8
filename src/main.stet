// blend FILE... --make NAME --batch GRAMS [--for PRODUCT] [--strength PERCENT --in CARRIER]
//   [--more OIL] [--every-line]
import cli
import io
import system
import ./book { Book, Mistake }
import ./dilution { Dilution, Strength }
import ./names { Name }
import ./plan { Plan }
import ./quantities { Amount }
import ./report

// Prints a weighing sheet for a perfume blend, and checks it against your limits. Exits with 0 if
// it passes, 1 if it doesn't, and 2 for a mistake in the book or the command.
data Options {
  files: Files,         // the formula book, in one file or several
  make: Text,           // the blend to weigh
  batch: Amount,        // how many grams to make
  product: Text?,       // a product whose limits apply as well
  strength: Strength?,  // the percentage of the batch, by weight, that's blend
  carrier: Text?,       // what the rest of the batch is
  more: Text?,          // an oil to find the room for
  every_line: Bool,     // give each line that rounds to nothing a step, taken from the heaviest
} where (strength is none) == (carrier is none), "--strength and --in need each other"

type Files = List<cli.File> where it.size > 0

Options is cli.Cli {
  files as "FILE",
  make as "--make NAME",
  batch as "--batch GRAMS",
  product as "--for PRODUCT",
  strength as "--strength PERCENT",
  carrier as "--in CARRIER",
  more as "--more OIL"
}

fn read_book(files: [cli.File]) -> Book {
  var whole = Book.new()
  for file in files {
    text = io.read_text(file.path()) catch e { fail Mistake { message: "{e.unquoted()}" } }
    whole.add_file("{file}", text)
  }

  whole
}

fn make_plan(options: Options) -> Plan {
  oil = options.more.map(typed => Name(typed))
  product = options.product.map(typed => Name(typed))
  dilution = options.strength.map(strength => {
    Dilution { strength, carrier: Name(options.carrier else panic("it comes with a strength")) }
  })

  Plan(
    read_book(options.files).for_product(product),
    Name(options.make),
    options.batch,
    oil,
    dilution,
    options.every_line,
  )
}

fn report_mistake(mistake: Mistake) -> u8 {
  prefix = mistake.place.map(place => "{place.file}:{place.line}: ") else ""
  io.report(2, "blend: {system.unquoted_line(prefix + mistake.message)}")
}

fn main() -> u8 {
  // The plan is for the blend, the batch, the oil, the strength and the carrier on the command
  // line, and needs every line just if that does.
  claim before Plan.new(_, name, batch, oil, dilution, needs_every_line) {
    any cli.read<Options>(_, _, _, _, _) returned asked {
      name == Name(asked.make)
        and batch == asked.batch
        and oil == asked.more.map(typed => Name(typed))
        and dilution?.strength == asked.strength
        and dilution?.carrier == asked.carrier.map(typed => Name(typed))
        and needs_every_line == asked.every_line
    }
  }

  // Its limits are those of the product on the command line.
  claim before Plan.new(applied, _, _, _, _, _) {
    any cli.read<Options>(_, _, _, _, _) returned asked {
      any Book.for_product(_, product) returned chosen {
        product == asked.product.map(typed => Name(typed)) and identical(applied, chosen)
      }
    }
  }

  // **Only a blend that passes exits with 0,** and only once its report has been written. The
  // exception is for --help.
  claim if result == 0 {
    cli.read<Options> failed _
      or any Plan.new(_, _, _, _, _, _) returned made {
        made.assessment.passes() and io.printed() == report.text(made)
      }
  }

  options = cli.read<Options>("blend", reject_repeats: true) catch e { return cli.report(e) }
  planned = make_plan(options) catch mistake { return report_mistake(mistake) }

  io.write_stdout(report.text(planned)) catch e {
    return io.report(3, "blend: the output is incomplete: {e}")
  }

  if planned.assessment.passes() { 0 } else { 1 }
}
