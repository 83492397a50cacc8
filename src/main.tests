// Runs the real main on a simulated machine. The tests in src/command use these helpers, and have a
// file for each subject.
import server/scenarios { CommandResult, run_command }
import ./helpers { file_text, plan_of }
import ./model { Draft, Fit, Pick, Shop, described_count, made, names }

// Runs a scene on a machine that has these files, each a name and its text.
pub fn with_files(files: [(Str, Str)], scene: fn()) {
  texts = files.map(((_, text)) => file_text(text))
  on_disk = List.filled_by(files.size, i => (files[i].0, texts[i].bytes))
  scenarios.run(main, autostart: false, files: on_disk, () => scene())
}

// Runs the command on a book of one file, which is called "book".
pub fn blend(text: Str, arguments: Str, check: fn(CommandResult)) {
  with_files([("book", text)], () => check(run_command("book {arguments}")))
}

pub fn expect_mistake(text: Str, arguments: Str, message: Str) {
  blend(text, arguments, run => {
    expect run == CommandResult { exit_code: 2, stderr: "blend: {message}\n" }
  })
}

// Returns the number of the only line that has these words.
pub fn line_with(text: Str, words: Str) -> Int {
  expect text.count(words) == 1
  file_text(text.cut_text(words).0).count("\n") + 1
}

// Expects the run to stop at the line that has these words.
pub fn expect_refused_at(text: Str, arguments: Str, words: Str) {
  blend(text, arguments, run => {
    expect run.exit_code == 2 and run.stdout == ""
    expect run.stderr.starts_with("blend: book:{line_with(text, words)}: ")
  })
}

// report.tests compares the report itself with the model.
test "a generated shop's report is printed, and the exit code is the model's verdict" (
  draft: Draft,
  fit: Fit,
  pick: Pick,
) with scenarios {
  set_time_limit(120s)

  shop = Shop(draft, fit)
  oil = pick % described_count
  expected = CommandResult {
    exit_code: if shop.passes(shop.sheet()) { 0 } else { 1 },
    stdout: report.text(plan_of(shop, oil)),
  }

  texts = shop.files()
  with_files([("a", texts[0]), ("b", texts[1]), ("c", texts[2])], () => {
    options = "--make {names[made]} --batch {shop.batch_in_grams()} --more {names[oil]}"
    expect run_command("a b c {options}") == expected
  })
}
