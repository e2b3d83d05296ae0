// The rough shape of a figure, which tells early on that a text can't be one.
part of figures

// Any of these may be left out of a figure.
table Piece | max_bytes: Int? {
  spaces    | none
  sign      | 3  // A − or a … takes three bytes.
  whole     | 9  // It's under a billion.
  term      | 2  // A numerator or a denominator.
  bar       | 3  // What's between those, or a whole fraction such as ⅜.
  word      | 5  // Such as "unch." or "...".
}

// In UTF-8, each byte of a character such as −, … or ⅜ is in 0x80..=0xff. Those of other characters
// are too, which does no harm, since only `parse` decides that a text is a figure.
inline fn Piece.has(self, byte: u8) -> Bool {
  match self {
    :spaces => byte.is_space()
    :sign => byte is '+' | '-' | 0x80..=0xff
    :whole | :term => byte.is_digit()
    :bar => byte is '/' | 0x80..=0xff
    :word => byte.lower_ascii() is 'u' | 'n' | 'c' | 'h' | '.'
  }
}

// Returns how much of the text's start is laid out as a figure's is.
pub fn fitting_size(text: [u8]) -> Int {
  claim 0 <= result <= text.size

  sign_start = Piece.spaces.skip(text, 0)
  amount_start = Piece.spaces.skip(text, Piece.sign.skip(text, sign_start))
  Piece.spaces.skip(text, Piece.word.skip(text, skip_amount(text, amount_start)))
}

fn skip_amount(text: [u8], from: Int) -> Int {
  require 0 <= from <= text.size
  claim from <= result <= text.size

  skip_fraction(text, Piece.spaces.skip(text, Piece.whole.skip(text, from)))
}

fn skip_fraction(text: [u8], from: Int) -> Int {
  require 0 <= from <= text.size
  claim from <= result <= text.size

  Piece.term.skip(text, Piece.bar.skip(text, Piece.term.skip(text, from)))
}

// Returns the furthest that the piece could end, if it starts at `from`.
fn Piece.skip(self, text: [u8], from: Int) -> Int {
  require 0 <= from <= text.size
  claim @ends_at(text, from, result)

  run = text[from..].first_items(@max_bytes else text.size)
  from + (run.find_where(byte => not @has(byte)) else run.size)
}

// No figure begins with more of a text than its fitting size.
pub proof fn no_figure_goes_further(text: [u8], figure: Str, notation: Notation, size: Int) {
  require parse(figure, notation) is not none
  require 0 <= size <= min(text.size, figure.size),
    text.size <= max_text_bytes,
    text[..size] == figure.bytes[..size]
  claim size <= fitting_size(text)

  figure_fits(figure, notation)
  same_start_fits(text, figure, size)
}
