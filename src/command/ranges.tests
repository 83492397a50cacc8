// A supplier's range counts at its top, or the book is refused.
import server/scenarios
import ../main { blend, expect_refused_at }
import ./books { carnation }

with scenarios

test "a blend is over its limit by the top of 72% - 88%" {
  book = carnation.replace("72-88%", "72% - 88%")
  blend(book, "--make Carnation --batch 30 --more 'Clove bud'", run => {
    expect run.exit_code == 1
    expect run.stdout == """
      Carnation: 30.00 g, weighed to 0.01 g

        Ingredient    Weigh  Scale reads
        Spice base   9.00 g       9.00 g
        Jojoba      21.00 g      30.00 g

        Restricted    Level  Limit    Used
        eugenol     3.1376%   0.5%  627.6%  OVER

      Binds first: eugenol, which comes from
        Spice base  3.1376%

      Room for more Clove bud: none, since the blend doesn't pass.

      FAIL: over the limit for eugenol.

      """
  })
}

test "the room is found from the top of 72%-88%" {
  book = carnation.replace("72-88%", "72%-88%")
  blend(book, "--make Light --batch 30 --more 'Clove bud'", run => {
    expect run.exit_code == 0
    expect run.stdout == """
      Light: 30.00 g, weighed to 0.01 g

        Ingredient    Weigh  Scale reads
        Spice base   1.00 g       1.00 g
        Jojoba      29.00 g      30.00 g

        Restricted    Level  Limit   Used
        eugenol     0.3487%   0.5%  69.8%

      Binds first: eugenol, which comes from
        Spice base  0.3487%

      Room for more Clove bud: 0.05 g on top of the batch. Any more breaks the limit for eugenol.

      PASS: every limit is kept.

      """
  })
}

test "a bad range stops the run at its line" {
  range = each("72% to 88%", "88% - 72%", "72% - 88")
  expect_refused_at(carnation.replace("72-88%", range), "--make Light --batch 30", range)
}

test "another kind of dash after a percentage doesn't begin a supplier's name" {
  range = "0.8% \u{2010} 2"
  expect_refused_at(carnation.replace("72-88%", range), "--make Light --batch 30", range)
}

test "a pasted percent sign or hyphen doesn't hide eugenol in a name" {
  text = each("5% citral, 80\u{ff05}", "72% \u{2010} 88")
  expect_refused_at(carnation.replace("72-88%", text), "--make Carnation --batch 30", text)
}

test "a material whose bottoms add up to more than 100% is refused, even if it isn't reached" {
  book = carnation + "material Unused|contains 60% Clove bud|contains 50-55% eugenol"
  expect_refused_at(book, "--make Light --batch 10", "50-55%")
}
