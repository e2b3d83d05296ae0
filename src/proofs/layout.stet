// Why every text that's read as a figure has a figure's layout.
part of figures

spec fn Piece.ends_at(self, text: [u8], from: Int, end: Int) -> Bool {
  0 <= from <= end <= text.size
    and end - from <= (@max_bytes else text.size)
    and (every at in from..end { @has(text[at]) })
    and (end == text.size
      or (@max_bytes is some(most) and end - from == most)
      or not @has(text[end]))
}

// The text from `start` to `end` could be this piece.
spec fn Piece.covers(self, text: [u8], start: Int, end: Int) -> Bool {
  0 <= start <= end <= text.size
    and end - start <= (@max_bytes else text.size)
    and every at in start..end { @has(text[at]) }
}

proof fn number_is_short(text: Str) {
  claim if parse_number(text) is some(number) {
    (every byte in text.bytes { byte.is_digit() })
      and (number >= 100 or text.size <= 2)
      and (number >= 1_000_000_000 or text.size <= 9)
  }

  if parse_number(text) is not none { digits_add_up(text) }
}

proof fn digits_add_up(text: [u8]) {
  require text.size > 0, text[0] != '0', every byte in text { digit_of(byte) < 10 }
  decreases text.size
  claim value_of_digits(text, 10) >= least_number(text.size)

  if text.size > 1 { digits_add_up(text[..text.size - 1]) }
}

// No number with this many digits is less.
spec fn least_number(size: Int) -> Int {
  [1, 10, 100, 1000, 10_000, 100_000, 1_000_000, 10_000_000, 100_000_000].get(size - 1)
    else 1_000_000_000
}

// Returns where the trimmed text starts.
spec fn indent(text: [u8]) -> Int {
  opaque

  claim 0 <= result and result + text.trim().size <= text.size
  claim text[result..result + text.trim().size] == text.trim()
  claim every at, byte in text { byte.is_space() or result <= at < result + text.trim().size }

  spaces_from(text, 0)
}

// An earlier piece may have run into this one, so `from` can be past its start.
proof fn fraction_is_skipped(text: Str, fraction: Str, start: Int, from: Int) {
  require parse_fraction(fraction) is not none
  require 0 <= start <= from <= text.size, appears_at(text, fraction, start)
  claim skip_fraction(text, from) >= start + fraction.size

  spec terms = if fraction.has('/') { fraction.cut('/') } else { fraction.cut_text("\u{2044}") }
  if terms.1 is some(below) {
    number_is_short(terms.0)
    number_is_short(below)
  }
}

proof fn amount_is_skipped(text: Str, amount: Str, start: Int, from: Int) {
  require parse_amount(amount) is not none,
    amount.is_empty() or not amount[amount.size - 1].is_space()
  require 0 <= start <= from <= text.size, appears_at(text, amount, start)
  claim skip_amount(text, from) >= start + amount.size

  spec after_whole = Piece.spaces.skip(text, Piece.whole.skip(text, from))
  if parse_fraction(amount) is not none {
    // The numerator of a bare fraction is skipped as if it were a whole number.
    fraction_is_skipped(text, amount, start, after_whole)
  } else {
    spec size = amount.skip(0, digits)
    spec rest = amount[size..]
    number_is_short(amount[..size])
    if not rest.trim().is_empty() {
      fraction_is_skipped(text, rest.trim(), start + size + indent(rest), after_whole)
    }
  }
}

// The text is spaces, a sign of this size, and then an amount between spaces.
proof fn signed_amount_fits(text: Str, sign_size: Int, rest: Str) {
  spec start = indent(text)

  require Piece.sign.covers(text.trim(), 0, sign_size), rest.bytes == text.trim().bytes[sign_size..]
  require parse_amount(rest.trim()) is not none

  claim fitting_size(text) == text.size

  spec sign = Piece.spaces.skip(text, 0)
  spec amount = Piece.spaces.skip(text, Piece.sign.skip(text, sign))
  amount_is_skipped(text, rest.trim(), start + sign_size + indent(rest), amount)
}

proof fn no_change_fits(text: Str) {
  require no_change_texts.any(known => text.trim().equals_no_case_ascii(known))
  claim fitting_size(text) == text.size

  spec figure = text.trim()
  prove Piece.sign.covers(figure, 0, figure.size)
    or Piece.whole.covers(figure, 0, figure.size)
    or Piece.word.covers(figure, 0, figure.size)
}

proof fn figure_fits(text: Str, notation: Notation) {
  require parse(text, notation) is not none
  claim fitting_size(text) == text.size

  spec figure = text.trim()
  if notation is :price {
    signed_amount_fits(text, 0, figure)
  } else if no_change_texts.any(known => figure.equals_no_case_ascii(known)) {
    no_change_fits(text)
  } else {
    spec sign = minus_signs.first_where(minus => figure.starts_with(minus)) else "+"
    spec rest = figure.trim_prefix(sign)
    signed_amount_fits(text, figure.size - rest.size, rest)
  }
}

proof fn same_start_fits(text: [u8], other: Str, size: Int) {
  require 0 <= size <= min(text.size, other.size),
    text.size <= max_text_bytes,
    text[..size] == other.bytes[..size]
  claim min(fitting_size(text), size) == min(fitting_size(other), size)
}
