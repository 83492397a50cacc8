// What counts toward a limit when a supplier names something that the book describes.
import server/scenarios
import ../main { blend }
import ./books { shelf }

with scenarios

test "a natural and the total of a substance in it both count, if a supplier lists both" {
  book = shelf + """
    scale 0.01 g
    limit 1% eugenol
    limit 5% Clove bud
    material Carnation accord
      contains 10% Clove bud
      contains 8.8% eugenol
    blend Carnation
      1 g Carnation accord
      9 g Jojoba
    """
  blend(book, "--make Carnation --batch 10", run => {
    expect run.exit_code == 1
    expect run.stdout == """
      Carnation: 10.00 g, weighed to 0.01 g

        Ingredient         Weigh  Scale reads
        Carnation accord  1.00 g       1.00 g
        Jojoba            9.00 g      10.00 g

        Restricted    Level  Limit    Used
        eugenol     1.7600%     1%  176.0%  OVER
        Clove bud   1.0000%     5%   20.0%

      Binds first: eugenol, which comes from
        Carnation accord  1.7600%

      FAIL: over the limit for eugenol.

      """
  })
}

test "a supplier's name is traced through the book's own blend of that name" {
  book = shelf + """
    scale 0.01 g
    limit 0.01% atranol
    material Oakmoss absolute
      contains 1% atranol
    blend Oakmoss
      1 g Oakmoss absolute
      9 g Jojoba
    material Mousse
      contains 5% oakmoss
    blend Fern
      1 g Mousse
    """
  blend(book, "--make Fern --batch 10", run => {
    expect run.exit_code == 0 and run.stdout.contains("  atranol     0.0050%  0.01%  50.0%\n")
  })
}
