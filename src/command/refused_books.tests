// Books that get no sheet. Ranges, stray percentages and comments have files of their own.
import server/scenarios
import ../main { expect_mistake, expect_refused_at, line_with }
import ./books { carnation, shelf, spice }

with scenarios

test "a file that can't be read is refused" {
  expect_mistake(spice, "gone --make spice --batch 1", "gone: no such file or folder")
}

test "a book with no scale is refused" {
  expect_mistake("", "--make a --batch 1", "the book needs a line like 'scale 0.01 g'")
}

test "a line that begins with an unknown word is told of products too" {
  (book, message) = each(
    ("prodcut Body oil", "book:1: expected"),
    ("material Cedar|prodcut Body oil", "book:2: expected density, contains,"),
  )
  expect_mistake(book, "--make a --batch 1", "{message} scale, limit, material, blend or product")
}

test "a second limit on a name is refused, even with other breaks" {
  line = "limit 1% Eu-genol"
  expect_refused_at(carnation + line, "--make Light --batch 30", line)
}

test "a volume with no density is refused at its line" {
  book = spice + "1 ml ambrette"
  expect_mistake(
    book,
    "--make spice --batch 1",
    "book:{line_with(book, "1 ml ambrette")}: Ambrette is in ml, but has no density",
  )
}

test "a line with a direction mark is refused, unless it's a comment" {
  mark = each("\u{200e}", "\u{200f}", "\u{202a}", "\u{202c}", "\u{2066}")
  book = carnation + "# Pasted{mark}|material Rose{mark}"
  expect_mistake(
    book,
    "--make Light --batch 10",
    "book:{line_with(book, "Rose")}: the line has a control character",
  )
}

test "a circle of blends is refused, and its steps are named" {
  book = shelf + """
    scale 0.01 g
    limit 0.5% eugenol
    blend Spice
      1 g Clove bud
      9 g Woods
    blend Woods
      1 g Spice
      9 g Cedar
    blend Evening
      1 g Spice
      99 g Jojoba
    """
  expect_mistake(
    book,
    "--make Evening --batch 10",
    "book:{line_with(book, "blend Spice")}: Spice contains itself: Spice > Woods > Spice",
  )
}
