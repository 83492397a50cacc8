// The room for more of an oil, with --more.
import server/scenarios
import ../main { blend }
import ./books { shelf, spice }

with scenarios

table Addition | batch: Int | oil: Str       | exit_code: u8 | answer: Str {
  limited      | 100        | "Clove bud"    | 0             | "0.05 g on top of the batch. Any more breaks the limit for eugenol."
  harmless     | 100        | "Ambrette"     | 0             | "any amount, since it keeps every limit by itself."
  unknown      | 100        | "Market amber" | 0             | "none, since there's no composition data for Market amber."
  failing      | 43         | "Ambrette"     | 1             | "none, since the blend doesn't pass."
}

test "the room for an oil is printed, and doesn't change the exit code" {
  case = each(Addition.all)
  blend(spice, "--make spice --batch {case.batch} --more '{case.oil.lower_ascii()}'", run => {
    expect run.exit_code == case.exit_code
    expect run.stdout.contains("\nRoom for more {case.oil}: {case.answer}\n")
  })
}

test "all that an oil lacks data for is named" {
  book = spice + "material Attar|blend Souk|1 g attar|1 g market amber"
  blend(book, "--make spice --batch 100 --more souk", run => {
    expect run.stdout.contains(
      "Souk: none, since there's no composition data for Attar; Market amber.\n"
    )
  })
}

test "an oil has no room if a material inside it lacks data" {
  book = shelf + """
    scale 0.01 g
    limit 0.5% eugenol
    blend Amber base
      1 g Market amber
      9 g Cedar
    blend Light
      0.5 g Clove bud
      99.5 g Jojoba
    """
  blend(book, "--make Light --batch 10 --more 'Amber base'", run => {
    expect run.exit_code == 0
    expect run.stdout == """
      Light: 10.00 g, weighed to 0.01 g

        Ingredient   Weigh  Scale reads
        Clove bud   0.05 g       0.05 g
        Jojoba      9.95 g      10.00 g

        Restricted    Level  Limit   Used
        eugenol     0.4400%   0.5%  88.0%

      Binds first: eugenol, which comes from
        Clove bud  0.4400%

      Room for more Amber base: none, since there's no composition data for Market amber.

      PASS: every limit is kept.

      """
  })
}

test "a blend that's exactly at a limit passes, with no room" {
  book = shelf + """
    scale 0.001 g
    limit 0.00022% methyl eugenol
    limit 0.5% eugenol
    material Rose otto
      contains 0.8-2.2% methyl eugenol
    blend Rosy
      0.01 g Rose otto
      0.5 g Clove bud
      99.49 g Jojoba
    """
  blend(book, "--make Rosy --batch 10 --more 'Rose otto'", run => {
    expect run.exit_code == 0
    expect run.stdout == """
      Rosy: 10.000 g, weighed to 0.001 g

        Ingredient    Weigh  Scale reads
        Rose otto   0.001 g      0.001 g
        Clove bud   0.050 g      0.051 g
        Jojoba      9.949 g     10.000 g

        Restricted         Level     Limit    Used
        methyl eugenol  0.00022%  0.00022%  100.0%
        eugenol         0.44000%      0.5%   88.0%

      Binds first: methyl eugenol, which comes from
        Rose otto  0.00022%

      Room for more Rose otto: 0.000 g on top of the batch. Any more breaks the limit for methyl eugenol.

      PASS: every limit is kept.

      """
  })
}

test "the room for more of the blend itself goes by its own limit, though the sheet doesn't" {
  book = shelf + "scale 0.01 g|limit 1.5% Woods|blend Woods|1 g Cedar"
  blend(book, "--make Woods --batch 10 --more Woods", run => {
    expect run.exit_code == 0
      and run.stdout.contains(
        "Room for more Woods: 0.15 g on top of the batch. Any more breaks the limit for Woods.\n"
      )
  })
}
