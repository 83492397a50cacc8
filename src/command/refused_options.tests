// Command lines that get no sheet.
import server/scenarios
import ../main { blend, expect_mistake }
import ./books { concentrates, products, spice, trials }

with scenarios

test "a blend or an oil that isn't in the book is refused" {
  options = each("--make rose", "--make spice --more rose")
  expect_mistake(spice, "{options} --batch 1", "no material or blend is called rose")
}

test "a batch has to weigh something" {
  batch = each("0", "-1", "lots")
  blend(spice, "--make spice --batch {batch}", run => {
    expect run.exit_code == 2 and run.stdout == ""
  })
}

test "a batch that the scale can't show is refused" {
  message = "the batch isn't a whole number of the scale's steps"
  expect_mistake(spice, "--make spice --batch {each("1.01", "10.02")}", message)
}

test "it's a mistake if the heaviest line can't spare the steps" {
  expect_mistake(
    trials,
    "--make Trial --batch {each("0.01", "0.02")} --every-line",
    "the batch is too small for --every-line: the heaviest line can't spare the steps",
  )
}

test "it's a mistake if the product is unknown, or no limit applies" {
  book = "scale 1 g|material m|contains 1% x|blend a|1 g m|product Bare|product Soap|allows 1% x"
  (option, message) = each(
    ("--for a", "no product is called a"),
    ("--for bare", "no limit applies, so Bare needs a line like 'allows 0.5% eugenol'"),
    ("", "without --for, the book needs a line like 'limit 0.5% eugenol'"),
  )
  expect_mistake(book, "--make a --batch 1 {option}", message)
}

test "a strength needs a carrier in the book, and a figure between 0 and 100" {
  (options, words) = each(
    (each("--strength 5", "--in Jojoba"), "need each other"),
    ("--strength 5 --in Almond", "no material or blend is called Almond"),
    ("--in Jojoba --strength " + each("0", "100", "-5", "5.0000001", "5%", "''"), "--strength"),
  )
  blend(concentrates, "--make Spice --batch 30 {options}", run => {
    expect run.exit_code == 2 and run.stdout == "" and run.stderr.contains(words)
  })
}

test "a second product or oil doesn't take the place of the first" {
  (option, first, second) =
    each(("--for", "Lip balm", "Body oil"), ("--more", "Clove bud", "Jojoba"))
  expect_mistake(
    concentrates + products,
    "--make Spice --batch 10 {option} '{first}' {option} '{second}'",
    "{option} was given twice (see --help)",
  )
}

test "no option that takes a value can be given twice, even with the same value" {
  given = "--make Spice --batch 10 --for Body-oil --strength 50 --in Jojoba --more Jojoba"
  words = given.words().list()
  index = 2 * each(0..words.size / 2)
  again = "{words[index]}{each(" ", "=")}{words[index + 1]}"
  expect_mistake(
    concentrates + products,
    each("{again} {given}", "{given} {again}"),
    "{words[index]} was given twice (see --help)",
  )
}
