// The figures of a market table: how they were printed, and what they're worth.

part layout, proofs/layout

// Amounts are counted in sixteenths, so all arithmetic on them is exact.
pub const sixteenths_per_whole = 16

// They stay under a billion whole units, which leaves room to multiply one by the terms of a split.
const max_sixteenths = sixteenths_per_whole * 1_000_000_000 - 1

pub type Sixteenths = Int where -max_sixteenths <= it <= max_sixteenths

// Four places are enough, since a sixteenth is 0.0625.
pub type Exact = Decimal(4)

// Highs, lows and closes are printed as prices. A change may also have a sign, or be zero.
pub type Notation = price | change

// No text in a running program can be longer than this, but one in a proof can. So a claim has to
// rule that out before it calls code such as `parse`. It has nothing to do with a figure's length.
pub const max_text_bytes = 1 << 48

const no_change_texts: List<Text> = ["", "0", "unch", "unch.", "..", "...", "....", "…"]
const minus_signs: List<Text> = ["-", "−", "–"]
const fraction_glyphs: List<Text> = ["⅛", "¼", "⅜", "½", "⅝", "¾", "⅞"]

// Returns what the text is worth, or none if a newspaper couldn't have printed it.
pub fn parse(text: Str, notation: Notation) -> Sixteenths? {
  figure = text.trim()
  match notation {
    :price => parse_amount(figure)
    :change => parse_change(figure)
  }
}

fn parse_change(text: Str) -> Sixteenths? {
  if no_change_texts.any(known => text.equals_no_case_ascii(known)) { return 0 }

  for minus in minus_signs {
    if text.strip_prefix(minus) is some(rest) { return -(try parse_amount(rest.trim())) }
  }

  parse_amount(text.trim_prefix("+").trim())
}

// Reads an amount above zero, such as "45", "3/8", "45 3/8" or "45⅜".
fn parse_amount(text: Str) -> Sixteenths? {
  if parse_fraction(text) is some(fraction) { return fraction }

  digits_end = text.skip(0, digits)
  whole = try parse_number(text[..digits_end])
  rest = text[digits_end..].trim()
  fraction = if rest.is_empty() { 0 } else { try parse_fraction(rest) }
  Sixteenths.of(try (try whole.checked_mul(sixteenths_per_whole)).checked_add(fraction))
}

// Fractions were printed in lowest terms, so "6/8" can only be a misreading.
fn parse_fraction(text: Str) -> Sixteenths? {
  if fraction_glyphs.find_where(glyph => glyph == text) is some(at) { return 2 * (at + 1) }

  (above, below) = if text.has('/') { text.cut('/') } else { text.cut_text("\u{2044}") }
  denominator = try parse_number(try below)
  numerator = try parse_number(above)
  if denominator is not (2 | 4 | 8 | 16) { return none }
  if numerator >= denominator or numerator % 2 == 0 { return none }
  numerator * (sixteenths_per_whole / denominator)
}

const digits = ascii_set("0123456789")

fn parse_number(text: Str) -> Int? {
  if text.starts_with("0") { return none }
  Int.of(try text.parse_digits(10))
}

pub fn exact(amount: Sixteenths) -> Exact {
  // A unit of the result is a ten-thousandth, so this says that nothing is rounded.
  claim result.units * 16 == amount * 10_000

  Exact.units(amount * 625)
}

// Writes an amount as a decimal, such as "45.375" or "-2".
pub fn decimal(amount: Sixteenths) -> Text { exact(amount).text().without_trailing_zeros() }

// Writes a number of sixteenths as a newspaper would, such as "45 3/8" or "+1/16".
pub fn printed(amount: Int, notation: Notation) -> Text {
  if amount == 0 { return "0" }

  sign = if amount < 0 { "-" } else if notation is :change { "+" } else { "" }
  whole = amount.abs() / sixteenths_per_whole
  part = amount.abs() % sixteenths_per_whole
  if part == 0 { return "{sign}{whole}" }

  common = part.gcd(sixteenths_per_whole)
  fraction = "{part / common}/{sixteenths_per_whole / common}"
  if whole == 0 { "{sign}{fraction}" } else { "{sign}{whole} {fraction}" }
}
