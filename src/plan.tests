import ./book { Place }
import ./helpers { book_of }
import ./model { Percentage, Pick }

const shelf = """
  material m|contains 10-50% x
  material oil|contains nothing restricted
  material attar

  """

fn passes(text: Str, batch: Amount) -> Bool {
  Plan(book_of(shelf + text), Name("a"), batch).assessment.passes()
}

test "a blend may be exactly at its limit, with the top of the range, but not a hair over" {
  formula = "scale 0.01 g|blend a|1 g m|9 g oil"
  expect passes("limit 5% x|{formula}", 10)
  expect not passes("limit 4.999999999% x|{formula}", 10)
}

test "a formula that's within its limit fails if its printed weights aren't" {
  formula = "limit 0.8% x|scale 0.1 g|blend a|1.6 g m|98.4 g oil"
  expect passes(formula, 100)
  expect not passes(formula, 10)  // 0.16 g is printed as 0.2 g.
}

test "a formula that's over its limit passes if its printed weights aren't" {
  formula = "limit 0.5% x|scale 0.1 g|blend a|1.4 g m|98.6 g oil"
  expect not passes(formula, 100)
  expect passes(formula, 10)  // 0.14 g is printed as 0.1 g.
}

test "routes that each keep a limit can break it together" {
  start = "limit 5% x|scale 1 g|blend b|1 g m|1 g oil|blend a|"
  expect passes(start + "8 g m|92 g oil", 100) and passes(start + "8 g b|92 g oil", 100)
  expect not passes(start + "8 g m|8 g b|84 g oil", 100)
}

test "a limit of 0 bans the least trace" {
  start = "limit 0% x|scale 1 g|blend b|0.000001 g m|1000000 g oil|blend a|"
  expect passes(start + "1 g oil", 1)
  expect not passes(start + "1 g b", 1)
}

test "a material with no data never passes, even deep in a line that rounds to nothing" {
  line = each("1 g attar", "0.000001 g attar", "0.000001 g b")
  expect not passes("limit 100% x|scale 1 g|blend b|1 g attar|99 g oil|blend a|9 g oil|{line}", 10)
}

test "a book with no limits is refused" {
  expect passes("scale 1 g|blend a|1 g m", 1) fails Mistake { .. }
}

// The last has an invisible character before its hyphen.
const dashes: List<Text> = [
  "-",
  "\u{2010}",
  "\u{2011}",
  "–",
  "—",
  "−",
  "\u{ff0d}",
  "\u{2053}",
  "\u{200b}-",
]

const other_joiners: List<Text> = ["to", ",", "/", " ", "- about", "citral,"]
const percent_signs: List<Text> = ["%", "\u{ff05}", "\u{fe6a}", "\u{66a}"]
const substances: List<Text> = ["y", "methyl y", "2-y", "(-)-y", "y 10% in oil"]

test "a range counts at its top toward the named substance, or the book is refused" (
  bottom: Percentage,
  top: Percentage,
  has_space: [Bool; 4],
  pick: Pick,
) {
  set_time_limit(120s)

  gaps = has_space.map(is_there => if is_there { " " } else { "" })
  joiner = each(dashes + other_joiners)
  substance = substances[pick % substances.size]
  bottom_sign = each("%", "")

  // After any other joiner, a top with no % is only a stray word.
  top_sign = each(if dashes.has(joiner) { percent_signs + [""] } else { percent_signs })
  range = "{bottom}{gaps[0]}{bottom_sign}{gaps[1]}{joiner}{gaps[2]}{top}{gaps[3]}{top_sign}"
  book = "material n|contains {range} {substance}|scale 1 g|blend a|1 g n|"
    + "material y 10% in oil|contains nothing restricted|limit "

  if joiner == "-" and top_sign == "%" and bottom <= top {
    expect passes(book + "{top}% {substance}", 1)
    if top > 0 {
      expect not passes(book + "{top - 1}.999999999% {substance}", 1)
    }
  } else {
    expect passes(book + "100% {substance}", 1) fails Mistake {
      place: some(Place { line: 7, .. }),
      ..,
    }
  }
}

// The blend is 10% of 100 g, and may be up to `most` percent.
fn diluted_in(carrier: Str, most: Str, oil: Str = "oil") -> Plan {
  book = book_of(shelf + "scale 1 g|limit {most}% a|blend a|1 g m|1 g oil|blend b|1 g a|9 g oil")
  Plan(book, Name("a"), 100, Name(oil), Dilution { strength: 10, carrier: Name(carrier) })
}

test "the blend's lines count toward its limit, and so does any of it that's in the carrier" {
  (carrier, level) = each(("oil", 10), ("b", 19), ("a", 100))
  expect diluted_in(carrier, "{level}").assessment.passes()
  expect not diluted_in(carrier, "{level - 1}.999999999").assessment.passes()
}

test "an added oil counts toward the blend's limit only for the blend that's in it" {
  expect diluted_in("oil", "25", "m").addition?.room == :unlimited
  expect diluted_in("oil", "25", "a").addition?.room is some(:up_to(most))
    and most.steps.to_int() == 20
}

test "a carrier with no data never passes, even if it rounds to nothing" {
  book = book_of(shelf + "scale 1 g|limit 100% x|blend a|1 g oil")
  planned = Plan(book, Name("a"), 1, none, Dilution { strength: 99, carrier: Name("attar") })
  expect planned.assessment.sheet.weights == [1, 0] and not planned.assessment.passes()
}
