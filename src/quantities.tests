test "the space before a unit is optional" {
  expect Measure.split(each("2.5 g Rose otto", "2.5g Rose otto"))
    == Measure { number: "2.5", unit: "g", name: "Rose otto" }
  expect Measure.split("1-2% 2-hexenal") == Measure { number: "1-2", unit: "%", name: "2-hexenal" }
  expect Measure.split("") == Measure { number: "", unit: "", name: "" }
}
