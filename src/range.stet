// A supplier's range, and all of how it's read.
import ./names { Name }
import ./quantities { Percent, read_percent }

// How much of something a supplier says that a material has.
pub data Range { bottom: Percent, top: Percent } where bottom <= top

// A figure has no plus sign or exponent, though `read_percent` would take them.
const range_bytes = ascii_set("0123456789.-< ")

// Reads a text such as "72-88% eugenol". Its range may also be written as 72% - 88%, 5% or <0.1%.
pub fn read_range_and_name(text: Str) -> (Range, Name)? {
  (first, after_first) = text.cut('%')
  var figures: Text = first, rest = try after_first

  // A hyphen after the first % always begins the top, so "72% - 88%" has the figures "72 - 88".
  if rest.trim_start().starts_with("-") {
    (second, after_second) = rest.cut('%')
    figures.add(second)
    rest = try after_second
  }

  if not figures.bytes.all(byte => range_bytes.has(byte)) { return none }
  (low, high) = if figures.strip_prefix("<") is some(ceiling) {
    ("0", ceiling)
  } else {
    (before, after) = figures.cut('-')
    (before, after else before)
  }

  bottom = try read_percent(low.trim())
  top = try read_percent(high.trim())
  if bottom > top { return none }

  // Any other dash here may have been meant to begin a top, so none can begin the name.
  name = Name(try rest.strip_prefix(" "))
  if name.key.is_empty() or name.begins_with_dash { return none }

  (Range { bottom, top }, name)
}
