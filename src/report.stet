// Words what's printed.
import unicode
import ./names { Name }
import ./quantities { Millionths }
import ./sheet { Sheet }

// Returns how many decimal places a number needs.
fn places_in(number: Str) -> Int {
  (_, fraction) = number.without_trailing_zeros().cut('.')
  fraction?.size else 0
}

// Writes a multiple of the scale's resolution as the scale shows it. Only zeros are dropped.
fn grams(weight: Millionths, sheet: Sheet) -> Text {
  text = weight.text()
  dropped = 6 - places_in(sheet.resolution.text())
  "{text[..text.size - dropped].trim_suffix(".")} g"
}

fn indented_table(rows: [List<Text>], alignments: [unicode.Align]) -> Text {
  unicode.format_table(rows, alignments).lines().map(line => "  {line}\n").join("")
}

// `lines` has a name for each weight.
pub fn weighing(blend: Name, lines: [Name], sheet: Sheet) -> Text {
  var rows: List<List<Text>> = [["Ingredient", "Weigh", "Scale reads"]]
  var reading: Millionths = 0
  for i, weight in sheet.weights {
    reading += weight
    var row: List<Text> = [lines[i].text, grams(weight, sheet), grams(reading, sheet)]
    if weight == 0 { row.push("too little to weigh") }
    rows.push(row)
  }

  "{blend.text}: {grams(sheet.batch, sheet)}, weighed to {grams(sheet.resolution, sheet)}\n\n"
    + indented_table(rows, [:left, :right, :right])
}
