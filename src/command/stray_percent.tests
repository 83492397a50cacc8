// A name may have a % only if the book describes a material or a blend of that name.
import server/scenarios { run_command }
import ../main { expect_mistake, expect_refused_at, line_with, with_files }
import ./books { carnation, concentrates, products }

with scenarios

test "a name may have a % if a later file describes it" {
  book = carnation + """
    limit 1% Oakmoss 10% in DPG
    material Mousse
      contains 10% - 20% oakmoss 10% in dpg
    blend Fern
      1 g Mousse
      24 g Jojoba
    """
  moss = "material Oakmoss 10% in DPG\n  contains <0.5% eugenol\n"
  with_files([("book", book), ("moss", moss)], () => {
    run = run_command("book moss --make Fern --batch 25 --more Mousse")
    expect run.exit_code == 0
    expect run.stdout == """
      Fern: 25.00 g, weighed to 0.01 g

        Ingredient    Weigh  Scale reads
        Mousse       1.00 g       1.00 g
        Jojoba      24.00 g      25.00 g

        Restricted            Level  Limit   Used
        eugenol             0.0040%   0.5%   0.8%
        Oakmoss 10% in DPG  0.8000%     1%  80.0%

      Binds first: Oakmoss 10% in DPG, which comes from
        Mousse  0.8000%

      Room for more Mousse: 0.26 g on top of the batch. Any more breaks the limit for Oakmoss 10% in DPG.

      PASS: every limit is kept.

      """
  })
}

test "a stray percentage stops the run at its line, even if it isn't reached" {
  (book, words) = each(
    (carnation + "material Unused|contains 5% citral, 80% eugenol", "5% citral"),
    (carnation.replace("0.5%", "0.5% - 1%"), "0.5% - 1%"),
  )
  expect_refused_at(book, "--make Light --batch 30", words)
}

test "a range on a limit isn't taken for a limit on a dilution in stock" {
  range = "0.5% {each("- ", "-", "– ")}{each("1%", "1 %", "1\u{ff05}")}"
  book = carnation.replace("0.5%", range) + "material 1% eugenol|contains 1% eugenol"
  expect_refused_at(book, "--make Carnation --batch 30", range)
}

test "a range on an allows line stops the run, whichever product is chosen" {
  book = concentrates + products + "allows 0.5% - 1% geraniol"
  expect_mistake(
    book,
    "--make 'Light spice' --batch 30 {each("", "--for 'Body oil'", "--for 'Lip balm'")}",
    "book:{line_with(book, "0.5% - 1%")}: "
      + "the name '- 1% geraniol' has a %, but no material or blend is called that",
  )
}

table Word | text: Str {
  eugenol  | "eugenol"
  to       | "to"
  citral   | "citral,"
  number   | "88"
  hyphen   | "-"
  sign     | "%"
  percent  | "88%"
  aside    | "(1%)"
  wide     | "88\u{ff05}"
}

type Words = List<Word> where 1 <= it.size <= 4
type Use = limit | contains | contains_unreached
type Described = earlier_file | earlier_line | later_line | later_file

test "a name with a % has to be described, in any place, and no other name does" (
  words: Words,
  described: Described,
  is_blend: Bool,
) {
  set_time_limit(120s)

  use = each(Use.all)

  // On a contains line, a hyphen would begin the top of a range, and not the name.
  start = if words[0] == :hyphen and use != :limit { "alpha " } else { "" }
  name = start + words.map(word => word.text).join(" ")
  line = match use {
    :limit => "material A|contains nothing restricted|limit 5% {name}"
    :contains => "material A|contains 1% x|contains 5% {name}"
    :contains_unreached => "material B|contains 1% x|contains 5% {name}|material A|contains 1% x"
  }

  // To be an ingredient is not to be described.
  is_described = each(false, true)
  entry = if not is_described {
    "blend Other|1 g {name}"
  } else if is_blend {
    "blend {name.upper_ascii()}|1 g Oil"
  } else {
    "material {name.upper_ascii()}|contains nothing restricted"
  }

  rest = "scale 1 g|limit 9% x|material Oil|contains nothing restricted|blend Mix|1 g A"
  (first, second, place) = match described {
    :earlier_file => ("{rest}|{entry}", line, "second:3")
    :earlier_line => ("{entry}|{line}", rest, "first:5")
    :later_line => (rest, "{line}|{entry}", "second:3")
    :later_file => (line, "{entry}|{rest}", "first:3")
  }

  with_files([("first", first), ("second", second)], () => {
    run = run_command("first second --make Mix --batch 1")
    if use == :limit and words.all(word => word == :hyphen) {
      // That's no name, so the first line that has it is refused.
      first_place = match described {
        :earlier_file => "first:{if is_described { 7 } else { 8 }}"
        :earlier_line => "first:{if is_described { 1 } else { 2 }}"
        :later_line | :later_file => place
      }

      expect run.exit_code == 2 and run.stderr.starts_with("blend: {first_place}: expected a ")
    } else if (name.has('%') or words.has(:wide)) and not is_described {
      expect run.exit_code == 2 and run.stdout == "" and run.stderr.starts_with("blend: {place}: ")
    } else {
      expect run.exit_code == 0 and run.stderr == ""
    }
  })
}
