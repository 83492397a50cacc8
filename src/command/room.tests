// The room for more of an oil, with --more.
import server/scenarios
import ../main { blend }
import ./books { spice }

with scenarios

table Addition | batch: Int | oil: Str       | exit_code: u8 | answer: Str {
  limited      | 100        | "Clove bud"    | 0             | "0.05 g on top of the batch. Any more breaks the limit for eugenol."
  harmless     | 100        | "Ambrette"     | 0             | "any amount, since it keeps every limit by itself."
  unknown      | 100        | "Market amber" | 0             | "none, since there's no composition data for Market amber."
  failing      | 43         | "Ambrette"     | 1             | "none, since the blend doesn't pass."
}

test "the room for an oil is printed, and doesn't change the exit code" {
  case = each(Addition.all)
  blend(spice, "--make spice --batch {case.batch} --more '{case.oil.lower_ascii()}'", run => {
    expect run.exit_code == case.exit_code
    expect run.stdout.contains("\nRoom for more {case.oil}: {case.answer}\n")
  })
}

test "all that an oil lacks data for is named" {
  book = spice + "material Attar|blend Souk|1 g attar|1 g market amber"
  blend(book, "--make spice --batch 100 --more souk", run => {
    expect run.stdout.contains(
      "Souk: none, since there's no composition data for Attar; Market amber.\n"
    )
  })
}
