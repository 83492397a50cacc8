// A comment hides no line, and gives no line to another block.
import server/scenarios { CommandResult, run_command }
import ../main { blend, expect_mistake, line_with, with_files }
import ./books { carnation, shelf }

with scenarios

test "other comments end nothing, and a whole block can be commented out" {
  book = """
    scale 0.01 g
    limit 0.5% eugenol
    material Clove bud
      # materials vary, so this is the 2026 lot
      contains 72-88% eugenol
    # material Orris
    #   contains nothing restricted
    material Jojoba
      contains nothing restricted
    blend Trial
      # top notes
      0.5 g Clove bud

      # Blend well before the carrier goes in.
      # 5 g Orris
      99.5 g Jojoba
    # product Lip balm
    #   allows 0.1% eugenol
    """
  blend(book, "--make Trial --batch 10", run => {
    expect run.exit_code == 0
    expect run.stdout == """
      Trial: 10.00 g, weighed to 0.01 g

        Ingredient   Weigh  Scale reads
        Clove bud   0.05 g       0.05 g
        Jojoba      9.95 g      10.00 g

        Restricted    Level  Limit   Used
        eugenol     0.4400%   0.5%  88.0%

      Binds first: eugenol, which comes from
        Clove bud  0.4400%

      PASS: every limit is kept.

      """
  })
}

const cut_off =
  "expected scale, limit, material, blend or product, since a block ends at the comment on line"

test "a material doesn't get its data from one that's commented out" {
  book = """
    scale 0.01 g
    limit 0.5% eugenol
    material Market amber

    # material Jojoba
      contains nothing restricted
    blend Trial
      1 g Market amber
    """
  expect_mistake(book, "--make Trial --batch 10", "book:6: {cut_off} 5")
}

test "a blend that's commented out isn't poured into the one above" {
  book = shelf + """
    scale 0.01 g
    limit 0.5% eugenol
    blend Trial
      1 g Clove bud
      9 g Jojoba
    ##blend Old trial
      200 g Jojoba
    """
  comment = line_with(book, "##blend")
  expect_mistake(book, "--make Trial --batch 10", "book:{comment + 1}: {cut_off} {comment}")
}

test "a file of limits whose lines end with CR isn't skipped as one comment" {
  limits = "# Stricter limits\rlimit 0.1% Clove bud\r"
  with_files([("book", carnation), ("limits", limits)], () => {
    expect run_command("book limits --make Light --batch 30") == CommandResult {
      exit_code: 2,
      stderr: "blend: limits:1: a line has to end with LF or CR LF\n",
    }
  })
}
