// Books that get no sheet. Ranges, stray percentages and comments have files of their own.
import server/scenarios
import ../main { expect_mistake, expect_refused_at, line_with }
import ./books { carnation, spice }

with scenarios

test "a file that can't be read is refused" {
  expect_mistake(spice, "gone --make spice --batch 1", "gone: no such file or folder")
}

test "a book with no scale is refused" {
  expect_mistake("", "--make a --batch 1", "the book needs a line like 'scale 0.01 g'")
}

test "a line that begins with an unknown word is told of products too" {
  (book, message) = each(
    ("prodcut Body oil", "book:1: expected"),
    ("material Cedar|prodcut Body oil", "book:2: expected density, contains,"),
  )
  expect_mistake(book, "--make a --batch 1", "{message} scale, limit, material, blend or product")
}

test "a second limit on a name is refused, even with other breaks" {
  line = "limit 1% Eu-genol"
  expect_refused_at(carnation + line, "--make Light --batch 30", line)
}

test "a volume with no density is refused at its line" {
  book = spice + "1 ml ambrette"
  expect_mistake(
    book,
    "--make spice --batch 1",
    "book:{line_with(book, "1 ml ambrette")}: Ambrette is in ml, but has no density",
  )
}
