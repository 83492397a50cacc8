// The paragraph on what wasn't checked.
import server/scenarios
import ../main { blend }
import ./books { concentrates, products, shelf, spice }

with scenarios

test "a misspelled limit is shown from both sides" {
  book = spice.replace("0.5% eugenol", "0.5% eugenl") + "material Lime|contains 60% limonene"
  blend(book + "|limit 50% ambrette", "--make spice --batch 1 --more lime", run => {
    expect run.stdout.contains("""
      Nothing that has a limit was found.

      Declared, but with no limit: eugenol; limonene.
      Limited, but nowhere else in the book: eugenl.

      """)
  })
}

test "a declared synonym is named even if it's in stock" {
  book = shelf + """
    scale 0.01 g
    limit 0.01% methyl eugenol
    material Rose otto
      contains 0.8-2% eugenol methyl ether
    material Eugenol methyl ether
      contains nothing restricted
    material Basil
      contains <0.1% methyl eugenol
    blend Rosy
      1 g Rose otto
      9 g Jojoba
    """
  blend(book, "--make Rosy --batch 10", run => {
    expect run.exit_code == 0
    expect run.stdout.ends_with("""
      Nothing that has a limit was found.

      Declared, but with no limit: Eugenol methyl ether.

      PASS: every limit is kept.

      """)
  })
}

const fern = shelf + """
  scale 0.01 g
  limit 0.1% oakmoss
  limit 0.0001% atranol
  limit 2% geraniol
  material Oakmoss
    contains 100% oakmoss
    contains <1% atranol
  material Geraniol
    contains 97-99% geraniol
  material Mousse
    contains 2% oakmoss
    contains 10% geraniol
  blend Fern
    0.4 g Mousse
    9.6 g Jojoba

  """

test "a bottle that isn't traced is named, if that leaves something out" {
  blend(fern, "--make Fern --batch 10", run => {
    expect run.exit_code == 0
    expect run.stdout.ends_with("""
        Restricted    Level  Limit   Used
        oakmoss     0.0800%   0.1%  80.0%
        geraniol    0.4000%     2%  20.0%

      Declared, but not traced through your bottle: Oakmoss.

      Binds first: oakmoss, which comes from
        Mousse  0.0800%

      PASS: every limit is kept.

      """)
  })
}

test "a bottle that's poured is named only if a supplier names it too" {
  (more, is_named) = each(("", false), ("--more Mousse", true))
  blend(fern.replace("0.4 g Mousse", "0.4 g Oakmoss"), "--make Fern --batch 10 {more}", run => {
    expect run.exit_code == 1 and run.stdout.contains("your bottle: Oakmoss.\n") == is_named
  })
}

test "a limit on the blend that's being made is given, and doesn't apply" {
  book = shelf + """
    scale 0.01 g
    limit 1.50% citrus base
    limit 0.6% citral
    limit 1% coumarin
    material Bergamot
      contains 0.2-0.7% citral
      contains 30-45% limonene
    blend Citrus base
      1 g Bergamot
      1 g Jojoba
    """
  blend(book, "--make 'Citrus base' --batch 10", run => {
    expect run.exit_code == 0
    expect run.stdout.ends_with("""
        citral      0.3500%   0.6%  58.4%

      Declared, but with no limit: limonene.
      Limited, but nowhere else in the book: coumarin.
      Citrus base is limited to 1.5% of a blend that uses it.

      Binds first: citral, which comes from
        Bergamot  0.3500%

      PASS: every limit is kept.

      """)
  })
}

test "the products are named as not checked, last, unless one is chosen" {
  (option, notes) = each(
    ("", "Woods is limited to 100% of a blend that uses it.\nNot checked for: Body oil; Lip balm."),
    ("--for lipbalm", "Limited, but nowhere else in the book: Body oil."),
  )
  book = concentrates
    + products
    + "allows 1% Body oil|{if option == "" { "limit 100% woods" } else { "" }}"
  blend(book, "--make Woods --batch 8 {option}", run => {
    expect run.stdout.contains("\n\nDeclared, but with no limit: geraniol.\n{notes}\n\n")
  })
}

test "all that wasn't checked is in one paragraph, in a blend that fails too" {
  book = fern
      .replace("99% geraniol", "99% geraniol|contains <1% nerol")
      .replace("10% geraniol", "60% geraniol|contains 5% JO-JOBA|contains 1% vanillin")
    + "limit 0% fern|limit 1% coumarin"
  blend(book, "--make fern --batch 10", run => {
    expect run.exit_code == 1
    expect run.stdout.contains("""
      OVER

      Declared, but with no limit: Jojoba; vanillin.
      Limited, but nowhere else in the book: coumarin.
      Declared, but not traced through your bottle: Oakmoss; Geraniol.
      Fern is limited to 0% of a blend that uses it.

      Binds first
      """)
  })
}
