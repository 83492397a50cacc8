// The levels, the limit that binds first and the verdict.
import server/scenarios
import ../main { blend }
import ./books { shelf, spice }

with scenarios

test "a blend that passes exits with 0, and its levels are rounded up" {
  blend(spice, "--make spice --batch 45", run => {
    expect run.exit_code == 0 and run.stdout.contains("  eugenol     0.4889%   0.5%  97.8%\n")
    expect run.stdout.ends_with("\nPASS: every limit is kept.\n")
  })
}

test "a level has as many places as a fine limit needs" {
  blend(spice.replace("0.5%", "0.488889%"), "--make spice --batch 45", run => {
    expect run.exit_code == 0 and run.stdout.contains("0.488889%  0.488889%  100.0%\n")
  })
}

test "the limit that binds first is shown with the lines that it comes from" {
  book = spice + "2 g base|blend Base|1 g clove bud|9 g ambrette|limit 10% ambrette"
  blend(book, "--make spice --batch 100", run => {
    expect run.stdout.contains(
      "\nBinds first: eugenol, which comes from\n  Clove bud  0.4400%\n  Base       0.0880%\n\n"
    )
  })
}

test "a blend that fails exits with 1, and gives every reason" {
  blend(spice + "1 g market amber|limit 0% clove bud", "--make spice --batch 43", run => {
    expect run.exit_code == 1 and not run.stdout.contains("PASS")
    expect run.stdout.contains("  eugenol     0.5117%   0.5%  102.4%  OVER\n")
    expect run.stdout.contains("  clove bud   0.5814%     0%  banned  OVER\n")
    expect run.stdout.ends_with("""
      FAIL: over the limit for eugenol; clove bud.
      FAIL: no composition data for Market amber. The true levels may be higher.

      """)
  })
}

test "a ban binds first, even at a trace and beside a limit that's far over" {
  book = shelf + """
    scale 0.01 g
    limit 0.5% eugenol
    limit 0% atranol
    material Oakmoss
      contains <0.001% atranol
    blend Souk
      1 g Clove bud
      0.1 g Oakmoss
      0.9 g Market amber
      8 g Jojoba
    """
  blend(book, "--make Souk --batch 10", run => {
    expect run.exit_code == 1
    expect run.stdout == """
      Souk: 10.00 g, weighed to 0.01 g

        Ingredient     Weigh  Scale reads
        Clove bud     1.00 g       1.00 g
        Oakmoss       0.10 g       1.10 g
        Market amber  0.90 g       2.00 g
        Jojoba        8.00 g      10.00 g

        Restricted    Level  Limit     Used
        eugenol     8.8000%   0.5%  1760.0%  OVER
        atranol     0.0001%     0%   banned  OVER

      Binds first: atranol, which comes from
        Oakmoss  0.0001%

      FAIL: over the limit for eugenol; atranol.
      FAIL: no composition data for Market amber. The true levels may be higher.

      """
  })
}
