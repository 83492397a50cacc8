test "a range is one number, two, or a ceiling" {
  expect Range.read("5") == Range { bottom: 5, top: 5 }
  expect Range.read("72-88.5") == Range { bottom: 72, top: 88.5 }
  expect Range.read("0 - 100") == Range { bottom: 0, top: 100 }
  expect Range.read("< 0.1") == Range { bottom: 0, top: 0.1 }
}

test "a range that's backward, incomplete or impossible is refused" {
  text = each("", "88-72", "-5", "5-", "1-2-3", "1--2", "101", "<-1", "<1-2", "0.0000000001")
  expect Range.read(text) is none
}

test "the space before a unit is optional" {
  expect Measure.split(each("2.5 g Rose otto", "2.5g Rose otto"))
    == Measure { number: "2.5", unit: "g", name: "Rose otto" }
  expect Measure.split("1-2% 2-hexenal") == Measure { number: "1-2", unit: "%", name: "2-hexenal" }
  expect Measure.split("") == Measure { number: "", unit: "", name: "" }
}
