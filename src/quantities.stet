// The exact numbers that a blender writes down.

pub type Millionths = Decimal(6)
pub type Billionths = Decimal(9)

// A formula's amount in grams or milliliters, a weight in grams, or a density in g/ml.
pub type Amount = Millionths where it > 0

// By weight.
pub type Percent = Billionths where 0 <= it <= 100

// 100%, in a Percent's units.
pub const hundred_percent = 100_000_000_000

pub fn read_amount(text: Str) -> Amount? { Amount.of(try Millionths.read(text)) }

pub fn read_percent(text: Str) -> Percent? { Percent.of(try Billionths.read(text)) }

// A text such as "2.5 g Rose otto" or "0.5% eugenol", in its three parts. Any may be empty.
pub data Measure { number: Str, unit: Str, name: Str }

const number_bytes = ascii_set("0123456789.- ")

pub fn Measure.split(text: Str) -> Measure {
  end = text.bytes.skip(0, number_bytes)
  (unit, name) = text[end..].cut(' ')
  Measure { number: text[..end].trim(), unit, name: name else "" }
}
