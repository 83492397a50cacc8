// These tests run the real main on a simulated machine.
import server/scenarios { CommandResult, run_command }
import ./command/books { carnation, concentrates, products, shelf, spice, trials }
import ./helpers { file_text, plan_of }
import ./model { Draft, Fit, Pick, Shop, described_count, made, names }

// Runs a scene on a machine that has these files, each a name and its text.
pub fn with_files(files: [(Str, Str)], scene: fn()) {
  texts = files.map(((_, text)) => file_text(text))
  on_disk = List.filled_by(files.size, i => (files[i].0, texts[i].bytes))
  scenarios.run(main, autostart: false, files: on_disk, () => scene())
}

// Runs the command on a book of one file, which is called "book".
pub fn blend(text: Str, arguments: Str, check: fn(CommandResult)) {
  with_files([("book", text)], () => check(run_command("book {arguments}")))
}

pub fn expect_mistake(text: Str, arguments: Str, message: Str) {
  blend(text, arguments, run => {
    expect run == CommandResult { exit_code: 2, stderr: "blend: {message}\n" }
  })
}

// Returns the number of the only line that has these words.
pub fn line_with(text: Str, words: Str) -> Int {
  expect text.count(words) == 1
  file_text(text.cut_text(words).0).count("\n") + 1
}

// Expects the run to stop at the line that has these words.
pub fn expect_refused_at(text: Str, arguments: Str, words: Str) {
  blend(text, arguments, run => {
    expect run.exit_code == 2 and run.stdout == ""
    expect run.stderr.starts_with("blend: book:{line_with(text, words)}: ")
  })
}

// report.tests compares the report itself with the model.
test "a generated shop's report is printed, and the exit code is the model's verdict" (
  draft: Draft,
  fit: Fit,
  pick: Pick,
) with scenarios {
  set_time_limit(120s)

  shop = Shop(draft, fit)
  oil = pick % described_count
  expected = CommandResult {
    exit_code: if shop.passes(shop.sheet()) { 0 } else { 1 },
    stdout: report.text(plan_of(shop, oil)),
  }

  texts = shop.files()
  with_files([("a", texts[0]), ("b", texts[1]), ("c", texts[2])], () => {
    options = "--make {names[made]} --batch {shop.batch_in_grams()} --more {names[oil]}"
    expect run_command("a b c {options}") == expected
  })
}

test "a file that can't be read is refused" with scenarios {
  expect_mistake(spice, "gone --make spice --batch 1", "gone: no such file or folder")
}

test "a blend or an oil that isn't in the book is refused" with scenarios {
  options = each("--make rose", "--make spice --more rose")
  expect_mistake(spice, "{options} --batch 1", "no material or blend is called rose")
}

test "a volume with no density is refused at its line" with scenarios {
  book = spice + "1 ml ambrette"
  expect_mistake(
    book,
    "--make spice --batch 1",
    "book:{line_with(book, "1 ml ambrette")}: Ambrette is in ml, but has no density",
  )
}

test "a batch that the scale can't show is refused" with scenarios {
  message = "the batch isn't a whole number of the scale's steps"
  expect_mistake(spice, "--make spice --batch 1.01", message)
}

test "a book with no scale is refused" with scenarios {
  expect_mistake("", "--make a --batch 1", "the book needs a line like 'scale 0.01 g'")
}

test "a line that begins with an unknown word is told of products too" with scenarios {
  (book, message) = each(
    ("prodcut Body oil", "book:1: expected"),
    ("material Cedar|prodcut Body oil", "book:2: expected density, contains,"),
  )
  expect_mistake(book, "--make a --batch 1", "{message} scale, limit, material, blend or product")
}

test "a batch has to weigh something" with scenarios {
  batch = each("0", "-1", "lots")
  blend(spice, "--make spice --batch {batch}", run => {
    expect run.exit_code == 2 and run.stdout == ""
  })
}

test "a second limit on a name is refused, even with other breaks" with scenarios {
  line = "limit 1% Eu-genol"
  expect_refused_at(carnation + line, "--make Light --batch 30", line)
}

const unlimited =
  "scale 1 g|material m|contains 1% x|blend a|1 g m|product Bare|product Soap|allows 1% x"

test "a book may do without limit lines" with scenarios {
  blend(unlimited, "--make a --batch 1 --for soap", run => { expect run.exit_code == 0 })
}

test "it's a mistake if the product is unknown, or no limit applies" with scenarios {
  (option, message) = each(
    ("--for a", "no product is called a"),
    ("--for bare", "no limit applies, so Bare needs a line like 'allows 0.5% eugenol'"),
    ("", "without --for, the book needs a line like 'limit 0.5% eugenol'"),
  )
  expect_mistake(unlimited, "--make a --batch 1 {option}", message)
}

test "a strength needs a carrier in the book, and a figure between 0 and 100" with scenarios {
  (options, words) = each(
    (each("--strength 5", "--in Jojoba"), "need each other"),
    ("--strength 5 --in Almond", "no material or blend is called Almond"),
    ("--in Jojoba --strength " + each("0", "100", "-5", "5.0000001", "5%", "''"), "--strength"),
  )
  blend(concentrates, "--make Spice --batch 30 {options}", run => {
    expect run.exit_code == 2 and run.stdout == "" and run.stderr.contains(words)
  })
}

test "it's a mistake if the heaviest line can't spare the steps" with scenarios {
  expect_mistake(
    trials,
    "--make Trial --batch {each("0.01", "0.02")} --every-line",
    "the batch is too small for --every-line: the heaviest line can't spare the steps",
  )
}

test "a second product or oil doesn't take the place of the first" with scenarios {
  (option, first, second) =
    each(("--for", "Lip balm", "Body oil"), ("--more", "Clove bud", "Jojoba"))
  expect_mistake(
    concentrates + products,
    "--make Spice --batch 10 {option} '{first}' {option} '{second}'",
    "{option} was given twice (see --help)",
  )
}

test "no option that takes a value can be given twice, even with the same value" with scenarios {
  given = "--make Spice --batch 10 --for Body-oil --strength 50 --in Jojoba --more Jojoba"
  words = given.words().list()
  index = 2 * each(0..words.size / 2)
  again = "{words[index]}{each(" ", "=")}{words[index + 1]}"
  expect_mistake(
    concentrates + products,
    each("{again} {given}", "{given} {again}"),
    "{words[index]} was given twice (see --help)",
  )
}
