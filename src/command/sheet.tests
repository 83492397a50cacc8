// The weighing sheet.
import server/scenarios
import ../main { blend }
import ./books { spice }

with scenarios

test "the sheet has each weight and the scale's running total" {
  blend(spice, "--make spice --batch 50", run => {
    expect run.stdout.starts_with("""
      Spice: 50.00 g, weighed to 0.05 g

        Ingredient    Weigh  Scale reads
        Clove bud    0.25 g       0.25 g
        Ambrette     0.00 g       0.25 g  too little to weigh
        Jojoba      49.75 g      50.00 g

      """)
  })
}

test "a scale of whole grams has no decimal point" {
  blend(spice.replace("0.05 g", "10 g"), "--make spice --batch 2000", run => {
    expect run.stdout.starts_with("Spice: 2000 g, weighed to 10 g\n")
  })
}
