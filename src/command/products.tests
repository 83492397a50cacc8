// Making a blend for a product, with --for.
import server/scenarios
import ../main { blend }
import ./books { concentrates, products }

with scenarios

test "a product's lower figure applies, with the limit line's spelling and place" {
  arguments = "--make 'Light spice' --batch 30 --for 'Body oil'"
  blend(concentrates + products, arguments, run => {
    expect run.exit_code == 0
    expect run.stdout == """
      Light spice, for Body oil: 30.00 g, weighed to 0.01 g

        Ingredient    Weigh  Scale reads
        Spice        1.50 g       1.50 g
        Jojoba      28.50 g      30.00 g

        Restricted        Level  Limit   Used
        methyl eugenol  0.0040%  0.01%  40.0%
        eugenol         0.4400%   0.5%  88.0%
        geraniol        0.0440%     2%   2.2%

      Binds first: eugenol, which comes from
        Spice  0.4400%

      PASS: every limit is kept.

      """
  })
}

test "in a product, all of the sheet counts toward a limit on the blend" {
  limit = each("allows", "limit") + " 1% light spice"
  blend(
    concentrates + products + limit,
    "--make 'Light spice' --batch 30 --for 'Lip balm'",
    run => {
      expect run.exit_code == 1 and not run.stdout.contains("is limited to")
      expect run.stdout.contains("  light spice     100.0000%     1%  10000.0%  OVER\n")
      expect run.stdout.contains("comes from\n  Spice    5.0000%\n  Jojoba  95.0000%\n")
    },
  )
}

test "a book may do without limit lines" {
  book = "scale 1 g|material m|contains 1% x|blend a|1 g m|product Bare|product Soap|allows 1% x"
  blend(book, "--make a --batch 1 --for soap", run => { expect run.exit_code == 0 })
}
