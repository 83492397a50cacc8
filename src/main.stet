// blend FILE... --make NAME --batch GRAMS
import cli
import io
import system
import ./book { Book, Mistake }
import ./formula
import ./names { Name }
import ./quantities { Amount }
import ./report
import ./sheet { Sheet }

// Prints a weighing sheet for a perfume blend.
data Options {
  files: Files,   // the formula book, in one file or several
  make: Text,     // the blend to weigh
  batch: Amount,  // how many grams to make
}

type Files = List<cli.File> where it.size > 0

Options is cli.Cli {
  files as "FILE", make as "--make NAME", batch as "--batch GRAMS"
}

fn read_book(files: [cli.File]) -> Book {
  var whole = Book.new()
  for file in files {
    text = io.read_text(file.path()) catch e { fail Mistake { message: "{e.unquoted()}" } }
    whole.add_file("{file}", text)
  }

  whole
}

fn run(options: Options) -> Text {
  shop = read_book(options.files)
  resolution = shop.resolution
    else fail Mistake { message: "the book needs a line like 'scale 0.01 g'" }
  blend = formula.find(shop, Name(options.make))
  portions = formula.portions(shop, blend)
  weighed = Sheet.weigh(portions.map(portion => portion.mass), options.batch, resolution)
    else fail Mistake { message: "the batch isn't a whole number of the scale's steps" }
  report.weighing(blend.name, portions.map(portion => portion.name), weighed)
}

fn report_mistake(mistake: Mistake) -> u8 {
  prefix = mistake.place.map(place => "{place.file}:{place.line}: ") else ""
  io.report(2, "blend: {system.unquoted_line(prefix + mistake.message)}")
}

fn main() -> u8 {
  options = cli.read<Options>("blend") catch e { return cli.report(e) }
  text = run(options) catch mistake { return report_mistake(mistake) }
  io.write_stdout(text) catch e { return io.report(3, "blend: the output is incomplete: {e}") }
  0
}
