// These tests run the real main on a simulated machine.
import server/scenarios { CommandResult, run_command }
import ./command/books { carnation, concentrates, products, shelf, spice, trials }
import ./helpers { file_text, plan_of }
import ./model { Draft, Fit, Pick, Shop, described_count, made, names }

// Runs a scene on a machine that has these files, each a name and its text.
pub fn with_files(files: [(Str, Str)], scene: fn()) {
  texts = files.map(((_, text)) => file_text(text))
  on_disk = List.filled_by(files.size, i => (files[i].0, texts[i].bytes))
  scenarios.run(main, autostart: false, files: on_disk, () => scene())
}

// Runs the command on a book of one file, which is called "book".
pub fn blend(text: Str, arguments: Str, check: fn(CommandResult)) {
  with_files([("book", text)], () => check(run_command("book {arguments}")))
}

pub fn expect_mistake(text: Str, arguments: Str, message: Str) {
  blend(text, arguments, run => {
    expect run == CommandResult { exit_code: 2, stderr: "blend: {message}\n" }
  })
}

// Returns the number of the only line that has these words.
pub fn line_with(text: Str, words: Str) -> Int {
  expect text.count(words) == 1
  file_text(text.cut_text(words).0).count("\n") + 1
}

// Expects the run to stop at the line that has these words.
pub fn expect_refused_at(text: Str, arguments: Str, words: Str) {
  blend(text, arguments, run => {
    expect run.exit_code == 2 and run.stdout == ""
    expect run.stderr.starts_with("blend: book:{line_with(text, words)}: ")
  })
}

// report.tests compares the report itself with the model.
test "a generated shop's report is printed, and the exit code is the model's verdict" (
  draft: Draft,
  fit: Fit,
  pick: Pick,
) with scenarios {
  set_time_limit(120s)

  shop = Shop(draft, fit)
  oil = pick % described_count
  expected = CommandResult {
    exit_code: if shop.passes(shop.sheet()) { 0 } else { 1 },
    stdout: report.text(plan_of(shop, oil)),
  }

  texts = shop.files()
  with_files([("a", texts[0]), ("b", texts[1]), ("c", texts[2])], () => {
    options = "--make {names[made]} --batch {shop.batch_in_grams()} --more {names[oil]}"
    expect run_command("a b c {options}") == expected
  })
}

test "a file that can't be read is refused" with scenarios {
  expect_mistake(spice, "gone --make spice --batch 1", "gone: no such file or folder")
}

test "a blend or an oil that isn't in the book is refused" with scenarios {
  options = each("--make rose", "--make spice --more rose")
  expect_mistake(spice, "{options} --batch 1", "no material or blend is called rose")
}

test "a volume with no density is refused at its line" with scenarios {
  book = spice + "1 ml ambrette"
  expect_mistake(
    book,
    "--make spice --batch 1",
    "book:{line_with(book, "1 ml ambrette")}: Ambrette is in ml, but has no density",
  )
}

test "a batch that the scale can't show is refused" with scenarios {
  message = "the batch isn't a whole number of the scale's steps"
  expect_mistake(spice, "--make spice --batch 1.01", message)
}

test "a book with no scale is refused" with scenarios {
  expect_mistake("", "--make a --batch 1", "the book needs a line like 'scale 0.01 g'")
}

test "a line that begins with an unknown word is told of products too" with scenarios {
  (book, message) = each(
    ("prodcut Body oil", "book:1: expected"),
    ("material Cedar|prodcut Body oil", "book:2: expected density, contains,"),
  )
  expect_mistake(book, "--make a --batch 1", "{message} scale, limit, material, blend or product")
}

test "a batch has to weigh something" with scenarios {
  batch = each("0", "-1", "lots")
  blend(spice, "--make spice --batch {batch}", run => {
    expect run.exit_code == 2 and run.stdout == ""
  })
}

test "a blend is over its limit by the top of 72% - 88%" with scenarios {
  book = carnation.replace("72-88%", "72% - 88%")
  blend(book, "--make Carnation --batch 30 --more 'Clove bud'", run => {
    expect run.exit_code == 1
    expect run.stdout == """
      Carnation: 30.00 g, weighed to 0.01 g

        Ingredient    Weigh  Scale reads
        Spice base   9.00 g       9.00 g
        Jojoba      21.00 g      30.00 g

        Restricted    Level  Limit    Used
        eugenol     3.1376%   0.5%  627.6%  OVER

      Binds first: eugenol, which comes from
        Spice base  3.1376%

      Room for more Clove bud: none, since the blend doesn't pass.

      FAIL: over the limit for eugenol.

      """
  })
}

test "the room is found from the top of 72%-88%" with scenarios {
  book = carnation.replace("72-88%", "72%-88%")
  blend(book, "--make Light --batch 30 --more 'Clove bud'", run => {
    expect run.exit_code == 0
    expect run.stdout == """
      Light: 30.00 g, weighed to 0.01 g

        Ingredient    Weigh  Scale reads
        Spice base   1.00 g       1.00 g
        Jojoba      29.00 g      30.00 g

        Restricted    Level  Limit   Used
        eugenol     0.3487%   0.5%  69.8%

      Binds first: eugenol, which comes from
        Spice base  0.3487%

      Room for more Clove bud: 0.05 g on top of the batch. Any more breaks the limit for eugenol.

      PASS: every limit is kept.

      """
  })
}

test "a name may have a % if a later file describes it" with scenarios {
  book = carnation + """
    limit 1% Oakmoss 10% in DPG
    material Mousse
      contains 10% - 20% oakmoss 10% in dpg
    blend Fern
      1 g Mousse
      24 g Jojoba
    """
  moss = "material Oakmoss 10% in DPG\n  contains <0.5% eugenol\n"
  with_files([("book", book), ("moss", moss)], () => {
    run = run_command("book moss --make Fern --batch 25 --more Mousse")
    expect run.exit_code == 0
    expect run.stdout == """
      Fern: 25.00 g, weighed to 0.01 g

        Ingredient    Weigh  Scale reads
        Mousse       1.00 g       1.00 g
        Jojoba      24.00 g      25.00 g

        Restricted            Level  Limit   Used
        eugenol             0.0040%   0.5%   0.8%
        Oakmoss 10% in DPG  0.8000%     1%  80.0%

      Binds first: Oakmoss 10% in DPG, which comes from
        Mousse  0.8000%

      Room for more Mousse: 0.26 g on top of the batch. Any more breaks the limit for Oakmoss 10% in DPG.

      PASS: every limit is kept.

      """
  })
}

test "a file of limits whose lines end with CR isn't skipped as one comment" with scenarios {
  limits = "# Stricter limits\rlimit 0.1% Clove bud\r"
  with_files([("book", carnation), ("limits", limits)], () => {
    expect run_command("book limits --make Light --batch 30") == CommandResult {
      exit_code: 2,
      stderr: "blend: limits:1: a line has to end with LF or CR LF\n",
    }
  })
}

test "a bad range stops the run at its line" with scenarios {
  range = each("72% to 88%", "88% - 72%", "72% - 88")
  expect_refused_at(carnation.replace("72-88%", range), "--make Light --batch 30", range)
}

test "a stray percentage stops the run at its line, even if it isn't reached" with scenarios {
  (book, words) = each(
    (carnation + "material Unused|contains 5% citral, 80% eugenol", "5% citral"),
    (carnation.replace("0.5%", "0.5% - 1%"), "0.5% - 1%"),
  )
  expect_refused_at(book, "--make Light --batch 30", words)
}

table Word | text: Str {
  eugenol  | "eugenol"
  to       | "to"
  citral   | "citral,"
  number   | "88"
  hyphen   | "-"
  sign     | "%"
  percent  | "88%"
  aside    | "(1%)"
  wide     | "88\u{ff05}"
}

type Words = List<Word> where 1 <= it.size <= 4
type Use = limit | contains | contains_unreached
type Described = earlier_file | earlier_line | later_line | later_file

test "a name with a % has to be described, in any place, and no other name does" (
  words: Words,
  described: Described,
  is_blend: Bool,
) with scenarios {
  set_time_limit(120s)

  use = each(Use.all)

  // On a contains line, a hyphen would begin the top of a range, and not the name.
  start = if words[0] == :hyphen and use != :limit { "alpha " } else { "" }
  name = start + words.map(word => word.text).join(" ")
  line = match use {
    :limit => "material A|contains nothing restricted|limit 5% {name}"
    :contains => "material A|contains 1% x|contains 5% {name}"
    :contains_unreached => "material B|contains 1% x|contains 5% {name}|material A|contains 1% x"
  }

  // To be an ingredient is not to be described.
  is_described = each(false, true)
  entry = if not is_described {
    "blend Other|1 g {name}"
  } else if is_blend {
    "blend {name.upper_ascii()}|1 g Oil"
  } else {
    "material {name.upper_ascii()}|contains nothing restricted"
  }

  rest = "scale 1 g|limit 9% x|material Oil|contains nothing restricted|blend Mix|1 g A"
  (first, second, place) = match described {
    :earlier_file => ("{rest}|{entry}", line, "second:3")
    :earlier_line => ("{entry}|{line}", rest, "first:5")
    :later_line => (rest, "{line}|{entry}", "second:3")
    :later_file => (line, "{entry}|{rest}", "first:3")
  }

  with_files([("first", first), ("second", second)], () => {
    run = run_command("first second --make Mix --batch 1")
    if use == :limit and words.all(word => word == :hyphen) {
      // That's no name, so the first line that has it is refused.
      first_place = match described {
        :earlier_file => "first:{if is_described { 7 } else { 8 }}"
        :earlier_line => "first:{if is_described { 1 } else { 2 }}"
        :later_line | :later_file => place
      }

      expect run.exit_code == 2 and run.stderr.starts_with("blend: {first_place}: expected a ")
    } else if (name.has('%') or words.has(:wide)) and not is_described {
      expect run.exit_code == 2 and run.stdout == "" and run.stderr.starts_with("blend: {place}: ")
    } else {
      expect run.exit_code == 0 and run.stderr == ""
    }
  })
}

test "a pasted percent sign or hyphen doesn't hide eugenol in a name" with scenarios {
  text = each("5% citral, 80\u{ff05}", "72% \u{2010} 88")
  expect_refused_at(carnation.replace("72-88%", text), "--make Carnation --batch 30", text)
}

test "a second limit on a name is refused, even with other breaks" with scenarios {
  line = "limit 1% Eu-genol"
  expect_refused_at(carnation + line, "--make Light --batch 30", line)
}

test "another kind of dash after a percentage doesn't begin a supplier's name" with scenarios {
  range = "0.8% \u{2010} 2"
  expect_refused_at(carnation.replace("72-88%", range), "--make Light --batch 30", range)
}

test "a range on a limit isn't taken for a limit on a dilution in stock" with scenarios {
  range = "0.5% {each("- ", "-", "– ")}{each("1%", "1 %", "1\u{ff05}")}"
  book = carnation.replace("0.5%", range) + "material 1% eugenol|contains 1% eugenol"
  expect_refused_at(book, "--make Carnation --batch 30", range)
}

const unlimited =
  "scale 1 g|material m|contains 1% x|blend a|1 g m|product Bare|product Soap|allows 1% x"

test "a book may do without limit lines" with scenarios {
  blend(unlimited, "--make a --batch 1 --for soap", run => { expect run.exit_code == 0 })
}

test "it's a mistake if the product is unknown, or no limit applies" with scenarios {
  (option, message) = each(
    ("--for a", "no product is called a"),
    ("--for bare", "no limit applies, so Bare needs a line like 'allows 0.5% eugenol'"),
    ("", "without --for, the book needs a line like 'limit 0.5% eugenol'"),
  )
  expect_mistake(unlimited, "--make a --batch 1 {option}", message)
}

test "a range on an allows line stops the run, whichever product is chosen" with scenarios {
  book = concentrates + products + "allows 0.5% - 1% geraniol"
  expect_mistake(
    book,
    "--make 'Light spice' --batch 30 {each("", "--for 'Body oil'", "--for 'Lip balm'")}",
    "book:{line_with(book, "0.5% - 1%")}: "
      + "the name '- 1% geraniol' has a %, but no material or blend is called that",
  )
}

test "a strength needs a carrier in the book, and a figure between 0 and 100" with scenarios {
  (options, words) = each(
    (each("--strength 5", "--in Jojoba"), "need each other"),
    ("--strength 5 --in Almond", "no material or blend is called Almond"),
    ("--in Jojoba --strength " + each("0", "100", "-5", "5.0000001", "5%", "''"), "--strength"),
  )
  blend(concentrates, "--make Spice --batch 30 {options}", run => {
    expect run.exit_code == 2 and run.stdout == "" and run.stderr.contains(words)
  })
}

test "it's a mistake if the heaviest line can't spare the steps" with scenarios {
  expect_mistake(
    trials,
    "--make Trial --batch {each("0.01", "0.02")} --every-line",
    "the batch is too small for --every-line: the heaviest line can't spare the steps",
  )
}

const cut_off =
  "expected scale, limit, material, blend or product, since a block ends at the comment on line"

test "a material doesn't get its data from one that's commented out" with scenarios {
  book = """
    scale 0.01 g
    limit 0.5% eugenol
    material Market amber

    # material Jojoba
      contains nothing restricted
    blend Trial
      1 g Market amber
    """
  expect_mistake(book, "--make Trial --batch 10", "book:6: {cut_off} 5")
}

test "a blend that's commented out isn't poured into the one above" with scenarios {
  book = shelf + """
    scale 0.01 g
    limit 0.5% eugenol
    blend Trial
      1 g Clove bud
      9 g Jojoba
    ##blend Old trial
      200 g Jojoba
    """
  comment = line_with(book, "##blend")
  expect_mistake(book, "--make Trial --batch 10", "book:{comment + 1}: {cut_off} {comment}")
}

test "other comments end nothing, and a whole block can be commented out" with scenarios {
  book = """
    scale 0.01 g
    limit 0.5% eugenol
    material Clove bud
      # materials vary, so this is the 2026 lot
      contains 72-88% eugenol
    # material Orris
    #   contains nothing restricted
    material Jojoba
      contains nothing restricted
    blend Trial
      # top notes
      0.5 g Clove bud

      # Blend well before the carrier goes in.
      # 5 g Orris
      99.5 g Jojoba
    # product Lip balm
    #   allows 0.1% eugenol
    """
  blend(book, "--make Trial --batch 10", run => {
    expect run.exit_code == 0
    expect run.stdout == """
      Trial: 10.00 g, weighed to 0.01 g

        Ingredient   Weigh  Scale reads
        Clove bud   0.05 g       0.05 g
        Jojoba      9.95 g      10.00 g

        Restricted    Level  Limit   Used
        eugenol     0.4400%   0.5%  88.0%

      Binds first: eugenol, which comes from
        Clove bud  0.4400%

      PASS: every limit is kept.

      """
  })
}

test "a second product or oil doesn't take the place of the first" with scenarios {
  (option, first, second) =
    each(("--for", "Lip balm", "Body oil"), ("--more", "Clove bud", "Jojoba"))
  expect_mistake(
    concentrates + products,
    "--make Spice --batch 10 {option} '{first}' {option} '{second}'",
    "{option} was given twice (see --help)",
  )
}

test "no option that takes a value can be given twice, even with the same value" with scenarios {
  given = "--make Spice --batch 10 --for Body-oil --strength 50 --in Jojoba --more Jojoba"
  words = given.words().list()
  index = 2 * each(0..words.size / 2)
  again = "{words[index]}{each(" ", "=")}{words[index + 1]}"
  expect_mistake(
    concentrates + products,
    each("{again} {given}", "{given} {again}"),
    "{words[index]} was given twice (see --help)",
  )
}
