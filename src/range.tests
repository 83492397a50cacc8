fn range_in(figures: Str) -> Range? {
  read_range_and_name("{figures}% x").map(((range, _)) => range)
}

test "a range is one number, two, or a ceiling" {
  expect range_in("5") == Range { bottom: 5, top: 5 }
  expect range_in(each("72-88.5", "72%-88.5", "72 % - 88.5 ")) == Range { bottom: 72, top: 88.5 }
  expect range_in("0 - 100") == Range { bottom: 0, top: 100 }
  expect range_in("< 0.1") == Range { bottom: 0, top: 0.1 }
}

test "a range that's backward, incomplete or impossible is refused" {
  figures = each("", "88-72", "-5", "5-", "1-2-3", "1--2", "101", "<-1", "<1-2", "0.0000000001")
  expect range_in(figures) is none
}

test "a figure has no plus sign or exponent" {
  expect range_in(each("+5", "1e1", "1-1e1", "1% - +2")) is none
}

test "the name follows a space, and may have its own figures and hyphens" {
  expect read_range_and_name("1-2% 2-hexenal") == (Range { bottom: 1, top: 2 }, Name("2-hexenal"))
  expect read_range_and_name("1-2%x") is none
}
