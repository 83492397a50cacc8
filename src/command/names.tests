// Which spellings are one name. src/names.tests tries each kind on generated names.
import server/scenarios
import ../main { blend }
import ./books { carnation, shelf }

with scenarios

const rosy = shelf + """
  scale 0.01 g
  limit 0.01% methyl eugenol
  material Rose otto
    contains 0.8-2% methyleugenol
  blend Rosy
    1 g Rose otto
    9 g Jojoba

  """

test "a supplier's methyleugenol counts toward the limit on methyl eugenol" {
  blend(rosy, "--make Rosy --batch 10", run => {
    expect run.exit_code == 1
    expect run.stdout == """
      Rosy: 10.00 g, weighed to 0.01 g

        Ingredient   Weigh  Scale reads
        Rose otto   1.00 g       1.00 g
        Jojoba      9.00 g      10.00 g

        Restricted        Level  Limit     Used
        methyl eugenol  0.2000%  0.01%  2000.0%  OVER

      Binds first: methyl eugenol, which comes from
        Rose otto  0.2000%

      FAIL: over the limit for methyl eugenol.

      """
  })
}

test "a name's breaks don't matter anywhere, and it's printed as the book has it" {
  book = shelf + """
    scale 0.01 g
    limit 2% alpha-isomethyl ionone
    material Violet accord
      contains 10-20% alpha iso-methylionone
    material Alpha isomethyl ionone
      contains 85-90% alpha-isomethylionone
    blend Soft violet
      0.5 g Violetaccord
      0.1 g Alpha-Isomethyl-Ionone
      9.4 g Jojoba
    """
  blend(book, "--make softviolet --batch 10 --more violet-accord", run => {
    expect run.exit_code == 0
    expect run.stdout == """
      Soft violet: 10.00 g, weighed to 0.01 g

        Ingredient               Weigh  Scale reads
        Violet accord           0.50 g       0.50 g
        Alpha isomethyl ionone  0.10 g       0.60 g
        Jojoba                  9.40 g      10.00 g

        Restricted                Level  Limit   Used
        alpha-isomethyl ionone  1.9000%     2%  95.0%

      Binds first: alpha-isomethyl ionone, which comes from
        Violet accord           1.0000%
        Alpha isomethyl ionone  0.9000%

      Room for more Violet accord: 0.05 g on top of the batch. Any more breaks the limit for alpha-isomethyl ionone.

      PASS: every limit is kept.

      """
  })
}

test "Base 1-2 is base 1 2, and isn't Base 12" {
  book = carnation
    + "blend Base 1-2|1 g Clove bud|9 g Jojoba|blend Base 12|1 g Clove bud|"
    + "99 g Jojoba|blend Trial|0.2 g base 1 2|1 g Base12|8.8 g Jojoba"
  blend(book, "--make Trial --batch 10", run => {
    expect run.exit_code == 0
    expect run.stdout.contains("which comes from\n  Base 1-2  0.1760%\n  Base 12   0.0880%\n\n")
  })
}

test "any other dash before a limit's name is just a break" {
  name = each("eugenol", "2-phenylethanol 10%")
  book = carnation.replace("5% eugenol", "5% - {name}").replace("88% eugenol", "88% {name}")
    + "material {name}|contains nothing restricted"
  blend(book, "--make Carnation --batch 30", run => {
    expect run.exit_code == 1 and run.stdout.contains("  3.1376%   0.5%  627.6%  OVER\n")
  })
}

test "a name pasted with an invisible character or another hyphen keeps its limit" {
  (declared, limited) = each(
    ("euge\u{ad}nol", "eugenol"),
    ("eugenol", "eugenol\u{200b}"),
    ("alpha\u{2011}ionone", "alpha-ionone"),
  )
  book = carnation.replace("88% eugenol", "88% {declared}").replace("5% eugenol", "5% {limited}")
  blend(book, "--make Carnation --batch 30", run => {
    expect run.exit_code == 1 and run.stdout.contains("  3.1376%   0.5%  627.6%  OVER\n")
  })
}

test "a footnote mark doesn't keep a substance from its limit" {
  book = """
    scale 0.01 g
    limit 0.5% eugenol
    limit 2% geraniol.
    limit 1% Base 1.5
    material Clove bud
      contains 80% eugenol*
      contains 1% Base 15
    material Rose abs.
      contains 1% Eugenol †,
      contains 20% geraniol**
    material Jojoba
      contains nothing restricted
    blend Trial
      1 g Clove bud
      0.5 g Rose abs
      8.5 g Jojoba
    """
  blend(book, "--make Trial --batch 10", run => {
    expect run.exit_code == 1
    expect run.stdout == """
      Trial: 10.00 g, weighed to 0.01 g

        Ingredient   Weigh  Scale reads
        Clove bud   1.00 g       1.00 g
        Rose abs.   0.50 g       1.50 g
        Jojoba      8.50 g      10.00 g

        Restricted    Level  Limit     Used
        eugenol     8.0500%   0.5%  1610.0%  OVER
        geraniol.   1.0000%     2%    50.0%

      Declared, but with no limit: Base 15.
      Limited, but nowhere else in the book: Base 1.5.

      Binds first: eugenol, which comes from
        Clove bud  8.0000%
        Rose abs.  0.0500%

      FAIL: over the limit for eugenol.

      """
  })
}

test "no kind of quotation mark keeps a substance from its limit" {
  book = """
    scale 0.01 g
    limit 0.5% Base "Mousse"
    limit 2% bois d'Inde
    material Fougere
      contains 2% Base « Mousse »
      contains 1% bois d´Inde
    material Chypre
      contains 4% Base „Mousse“
      contains 2% bois d‛Inde
    material Cuir
      contains 8% Base \u{2033}Mousse\u{2033}
      contains 4% bois d`Inde
    material Ambre
      contains 16% Base 'Mousse'
      contains 1% Base Mousse
    blend Trial
      1 g Fougere
      1 g Chypre
      1 g Cuir
      1 g Ambre
    """
  blend(book, "--make Trial --batch 10", run => {
    expect run.exit_code == 1
    expect run.stdout == """
      Trial: 10.00 g, weighed to 0.01 g

        Ingredient   Weigh  Scale reads
        Fougere     2.50 g       2.50 g
        Chypre      2.50 g       5.00 g
        Cuir        2.50 g       7.50 g
        Ambre       2.50 g      10.00 g

        Restricted       Level  Limit     Used
        Base "Mousse"  7.5000%   0.5%  1500.0%  OVER
        bois d'Inde    1.7500%     2%    87.5%

      Declared, but with no limit: Base Mousse.

      Binds first: Base "Mousse", which comes from
        Fougere  0.5000%
        Chypre   1.0000%
        Cuir     2.0000%
        Ambre    4.0000%

      FAIL: over the limit for Base "Mousse".

      """
  })
}

test "Turkish capitals don't keep a substance from its limit" {
  book = shelf + """
    scale 0.01 g
    limit 0.01% metil öjenol
    limit 2% geraniol
    limit 20% gül yağı
    material GÜL YAĞI
      contains 2% METİL ÖJENOL
      contains 15% GERANİOL
    blend Trial
      1 g Gül yağı
      9 g Jojoba
    """
  blend(book, "--make Trial --batch 10", run => {
    expect run.exit_code == 1
    expect run.stdout == """
      Trial: 10.00 g, weighed to 0.01 g

        Ingredient   Weigh  Scale reads
        GÜL YAĞI    1.00 g       1.00 g
        Jojoba      9.00 g      10.00 g

        Restricted       Level  Limit     Used
        metil öjenol   0.2000%  0.01%  2000.0%  OVER
        geraniol       1.5000%     2%    75.0%
        gül yağı      10.0000%    20%    50.0%

      Binds first: metil öjenol, which comes from
        GÜL YAĞI  0.2000%

      FAIL: over the limit for metil öjenol.

      """
  })
}
