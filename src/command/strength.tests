// Making a blend in a carrier, with --strength and --in, and the strongest that it can be.
import server/scenarios
import ../main { blend }
import ./books { concentrates, products }

with scenarios

test "the heading has the strength, and the carrier as the book describes it" {
  (typed, shown) = each(("10.0", "10"), ("0.000001", "0.000001"), ("99.999990", "99.99999"))
  blend(concentrates, "--make spice --batch 1 --strength {typed} --in JO-JOBA", run => {
    expect run.stdout.starts_with("Spice at {shown}% in Jojoba: 1.00 g, weighed to 0.01 g\n")
  })
}

test "a carrier that's in the formula has its own line, which isn't blend" {
  arguments = "--make Spice --batch 20 --for 'Lip balm' --strength 2.5 --in Cedar"
  blend(concentrates + products, arguments, run => {
    expect run.exit_code == 1
    expect run.stdout == """
      Spice at 2.5% in Cedar, for Lip balm: 20.00 g, weighed to 0.01 g

        Ingredient    Weigh  Scale reads
        Clove bud    0.05 g       0.05 g
        Rose otto    0.02 g       0.07 g
        Cedar        0.43 g       0.50 g
        Cedar       19.50 g      20.00 g

        Restricted        Level  Limit    Used
        methyl eugenol  0.0020%  0.01%   20.0%
        eugenol         0.2200%   0.3%   73.4%
        Spice           2.5000%     2%  125.0%  OVER

      Declared, but with no limit: geraniol.

      Binds first: Spice, which comes from
        Clove bud  0.2500%
        Rose otto  0.1000%
        Cedar      2.1500%

      Strongest for this batch: 2.0%.

      FAIL: over the limit for Spice.

      """
  })
}

test "the strongest is given before the room, which is on top of the carrier too" {
  arguments = "--make Spice --batch 30 --for body-oil --strength 5.0 --in jojoba --more 'Rose otto'"
  blend(concentrates + products, arguments, run => {
    expect run.exit_code == 0
    expect run.stdout == """
      Spice at 5% in Jojoba, for Body oil: 30.00 g, weighed to 0.01 g

        Ingredient    Weigh  Scale reads
        Clove bud    0.15 g       0.15 g
        Rose otto    0.06 g       0.21 g
        Cedar        1.29 g       1.50 g
        Jojoba      28.50 g      30.00 g

        Restricted        Level  Limit   Used
        methyl eugenol  0.0040%  0.01%  40.0%
        eugenol         0.4400%   0.5%  88.0%
        geraniol        0.0440%     2%   2.2%

      Binds first: eugenol, which comes from
        Clove bud  0.4400%

      Strongest for this batch: 5.6%.

      Room for more Rose otto: 0.09 g on top of the batch. Any more breaks the limit for methyl eugenol.

      PASS: every limit is kept.

      """
  })
}

test "the strongest is given for a blend that fails, and depends on the batch" {
  arguments = "--make Spice --batch 10 --for 'Body oil' --strength 15 --in Jojoba"
  blend(concentrates + products, arguments, run => {
    expect run.exit_code == 1
    expect run.stdout == """
      Spice at 15% in Jojoba, for Body oil: 10.00 g, weighed to 0.01 g

        Ingredient   Weigh  Scale reads
        Clove bud   0.15 g       0.15 g
        Rose otto   0.06 g       0.21 g
        Cedar       1.29 g       1.50 g
        Jojoba      8.50 g      10.00 g

        Restricted        Level  Limit    Used
        methyl eugenol  0.0120%  0.01%  120.0%  OVER
        eugenol         1.3200%   0.5%  264.0%  OVER
        geraniol        0.1320%     2%    6.6%

      Binds first: eugenol, which comes from
        Clove bud  1.3200%

      Strongest for this batch: 5.4%.

      FAIL: over the limit for methyl eugenol; eugenol.

      """
  })
}

test "the strongest may be above a strength that the carrier fails" {
  arguments = "--make Woods --batch 10 --strength 10 --in 'Clove macerate'"
  blend(concentrates + products, arguments, run => {
    expect run.exit_code == 1
    expect run.stdout == """
      Woods at 10% in Clove macerate: 10.00 g, weighed to 0.01 g

        Ingredient       Weigh  Scale reads
        Rose otto       0.01 g       0.01 g
        Cedar           0.99 g       1.00 g
        Clove macerate  9.00 g      10.00 g

        Restricted        Level  Limit    Used
        methyl eugenol  0.0020%  0.01%   20.0%
        eugenol         1.0800%     1%  108.0%  OVER

      Declared, but with no limit: geraniol.
      Not checked for: Body oil; Lip balm.

      Binds first: eugenol, which comes from
        Clove macerate  1.0800%

      Strongest for this batch: 40.0%.

      FAIL: over the limit for eugenol.

      """
  })
}

test "a carrier with no data has no strongest" {
  arguments = "--make Spice --batch 30 --for 'Body oil' --strength 5 --in 'Market amber'"
  blend(concentrates + products, arguments, run => {
    expect run.exit_code == 1
    expect run.stdout == """
      Spice at 5% in Market amber, for Body oil: 30.00 g, weighed to 0.01 g

        Ingredient      Weigh  Scale reads
        Clove bud      0.15 g       0.15 g
        Rose otto      0.06 g       0.21 g
        Cedar          1.29 g       1.50 g
        Market amber  28.50 g      30.00 g

        Restricted        Level  Limit   Used
        methyl eugenol  0.0040%  0.01%  40.0%
        eugenol         0.4400%   0.5%  88.0%
        geraniol        0.0440%     2%   2.2%

      Binds first: eugenol, which comes from
        Clove bud  0.4400%

      Strongest for this batch: none.

      FAIL: no composition data for Market amber. The true levels may be higher.

      """
  })
}
