// These tests run the real main on a simulated machine.
import server/scenarios { CommandResult, run_command }

// Runs the command on a book, whose lines may be separated by semicolons.
fn blend(text: Str, arguments: Str, check: fn(CommandResult)) {
  scenarios.run(main, autostart: false, files: [("book", text.replace(";", "\n"))], () => {
    check(run_command("book {arguments}"))
  })
}

const spice = """
  scale 0.05 g
  limit 0.5% eugenol
  material Clove
    density 1.05 g/ml
    contains 72-88% eugenol
  material Jojoba
    contains nothing restricted
  material Musk
    contains nothing restricted
  blend Spice
    1 ml clove
    0.01 g musk
    200 g jojoba
  """

test "the sheet has each weight and the scale's running total" with scenarios {
  blend(spice, "--make spice --batch 50", run => {
    expect run.stdout.starts_with("""
      Spice: 50.00 g, weighed to 0.05 g

        Ingredient    Weigh  Scale reads
        Clove        0.25 g       0.25 g
        Musk         0.00 g       0.25 g  too little to weigh
        Jojoba      49.75 g      50.00 g

      """)
  })
}

test "a scale of whole grams has no decimal point" with scenarios {
  blend(spice.replace("0.05 g", "10 g"), "--make spice --batch 2000", run => {
    expect run.stdout.starts_with("Spice: 2000 g, weighed to 10 g\n")
  })
}

test "a blend that passes exits with 0, and its levels are rounded up" with scenarios {
  blend(spice, "--make spice --batch 45", run => {
    expect run.exit_code == 0 and run.stdout.contains("  eugenol     0.4889%   0.5%  97.8%\n")
    expect run.stdout.ends_with("\nPASS: every limit is kept.\n")
  })
}

test "a blend that fails exits with 1, and gives every reason" with scenarios {
  blend(spice + ";1 g attar;material Attar;limit 0% clove", "--make spice --batch 43", run => {
    expect run.exit_code == 1 and not run.stdout.contains("PASS")
    expect run.stdout.contains("  eugenol     0.5117%   0.5%  102.4%  OVER\n")
    expect run.stdout.contains("  clove       0.5814%     0%  banned  OVER\n")
    expect run.stdout.ends_with("""
      FAIL: over the limit for eugenol; clove.
      FAIL: no composition data for Attar. The true levels may be higher.

      """)
  })
}

test "the limit that binds first is shown with the lines that it comes from" with scenarios {
  book = spice + ";2 g base;blend Base;1 g clove;9 g musk;limit 10% musk"
  blend(book, "--make spice --batch 100", run => {
    expect run.stdout.contains(
      "\nBinds first: eugenol, which comes from\n  Clove  0.4400%\n  Base   0.0880%\n\n"
    )
  })
}

test "a level has as many places as a fine limit needs" with scenarios {
  blend(spice.replace("0.5%", "0.488889%"), "--make spice --batch 45", run => {
    expect run.exit_code == 0 and run.stdout.contains("0.488889%  0.488889%  100.0%\n")
  })
}

table Addition | arguments: Str             | exit_code: u8 | answer: Str {
  limited      | "--batch 100 --more clove" | 0             | "Clove: 0.05 g on top of the batch. Any more breaks the limit for eugenol."
  harmless     | "--batch 100 --more musk"  | 0             | "Musk: any amount, since it keeps every limit by itself."
  unknown      | "--batch 100 --more attar" | 0             | "Attar: none, since there's no composition data for Attar."
  failing      | "--batch 43 --more musk"   | 1             | "Musk: none, since the blend doesn't pass."
}

test "the room for an oil is printed, and doesn't change the exit code" with scenarios {
  case = each(Addition.all)
  blend(spice + ";material Attar", "--make spice {case.arguments}", run => {
    expect run.exit_code == case.exit_code
    expect run.stdout.contains("\nRoom for more {case.answer}\n")
  })
}

test "a misspelled limit is shown from both sides" with scenarios {
  book = spice.replace("0.5% eugenol", "0.5% eugenl") + ";material Lime;contains 60% limonene"
  blend(book + ";limit 50% musk", "--make spice --batch 1 --more lime", run => {
    expect run.stdout.contains("""
      Nothing that has a limit was found.

      Declared, but with no limit: eugenol; limonene.
      Limited, but nowhere else in the book: eugenl.

      """)
  })
}

fn expect_mistake(text: Str, arguments: Str, message: Str) {
  blend(text, arguments, run => {
    expect run == CommandResult { exit_code: 2, stderr: "blend: {message}\n" }
  })
}

test "a mistake is reported, and no sheet is printed" with scenarios {
  match each(0..6) {
    0 => expect_mistake(spice, "gone --make spice --batch 1", "gone: no such file or folder")
    1 => expect_mistake(spice, "--make rose --batch 1", "no material or blend is called rose")
    2 => expect_mistake(
      spice + ";1 ml musk",
      "--make spice --batch 1",
      "book:14: Musk is in ml, but has no density",
    )
    3 => expect_mistake(
      spice,
      "--make spice --batch 1.01",
      "the batch isn't a whole number of the scale's steps",
    )
    4 => expect_mistake(
      spice,
      "--make spice --batch 1 --more x",
      "no material or blend is called x",
    )
    else => expect_mistake("", "--make a --batch 1", "the book needs a line like 'scale 0.01 g'")
  }
}

test "a batch has to weigh something" with scenarios {
  batch = each("0", "-1", "lots")
  blend(spice, "--make spice --batch {batch}", run => {
    expect run.exit_code == 2 and run.stdout == ""
  })
}
