// The weighing sheet.
import server/scenarios
import ../main { blend }
import ./books { shelf, spice }

with scenarios

test "the sheet has each weight and the scale's running total" {
  blend(spice, "--make spice --batch 50", run => {
    expect run.stdout.starts_with("""
      Spice: 50.00 g, weighed to 0.05 g

        Ingredient    Weigh  Scale reads
        Clove bud    0.25 g       0.25 g
        Ambrette     0.00 g       0.25 g  too little to weigh
        Jojoba      49.75 g      50.00 g

      """)
  })
}

test "a scale of whole grams has no decimal point" {
  blend(spice.replace("0.05 g", "10 g"), "--make spice --batch 2000", run => {
    expect run.stdout.starts_with("Spice: 2000 g, weighed to 10 g\n")
  })
}

test "the step that's left over goes to the first of a tie, and counts in the levels" {
  book = shelf + """
    scale 1 g
    limit 30% eugenol
    blend Thirds
      1 g Clove bud
      1 g Cedar
      1 g Jojoba
    """
  blend(book, "--make Thirds --batch 100 --more Cedar", run => {
    expect run.exit_code == 0
    expect run.stdout == """
      Thirds: 100 g, weighed to 1 g

        Ingredient  Weigh  Scale reads
        Clove bud    34 g         34 g
        Cedar        33 g         67 g
        Jojoba       33 g        100 g

        Restricted     Level  Limit   Used
        eugenol     29.9200%    30%  99.8%

      Binds first: eugenol, which comes from
        Clove bud  29.9200%

      Room for more Cedar: any amount, since it keeps every limit by itself.

      PASS: every limit is kept.

      """
  })
}
