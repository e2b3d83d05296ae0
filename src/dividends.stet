// Dividends, and what they do to the previous close.
import time
import ./figures { Sixteenths }
import ./roundings { Halfway, Rounding }

// A dividend needn't be a printable fraction, so it's counted in millionths.
pub type Millionths = Decimal(6)
pub type Amount = Millionths where 0 < it < 1_000_000_000

const millionths_per_sixteenth = 62_500

// `date` is the first day of trading without the dividend.
pub data Dividend { date: time.Date, amount: Amount, rounding: Rounding }

// Reads a price such as "3/8", or a decimal with one to six places, such as "0.30" or ".3".
pub fn parse_amount(text: Str) -> Amount? {
  if figures.parse(text, :price) is some(price) {
    return Millionths.units(price * millionths_per_sixteenth)
  }

  (whole, some(places)) = text.trim().cut('.') else return none
  if not (1 <= places.size <= 6) { return none }
  millionths = try "{whole}{places.pad_end(6, '0')}".parse_digits(10)
  Amount.of(Millionths.units(try Int.of(millionths)))
}

// Returns the price less the dividend, or none if that isn't a printable price.
pub fn Dividend.adjust(self, price: Sixteenths, halfway: Halfway) -> Sixteenths? {
  spec exact = price * 62_500 - @amount.units

  // Just the dividend is taken off, apart from a rounding of less than one step.
  claim if result is some(reduced) {
    gain = reduced * 62_500 - exact
    reduced > 0 and match @rounding {
      :undeclared => gain == 0
      :up_eighth => reduced % 2 == 0 and 0 <= gain < 125_000
      :down_eighth => reduced % 2 == 0 and 0 <= -gain < 125_000
      :up_sixteenth => 0 <= gain < 62_500
      :down_sixteenth => 0 <= -gain < 62_500
      :nearest_eighth => reduced % 2 == 0 and halfway.allows(gain, 125_000)
      :nearest_sixteenth => halfway.allows(gain, 62_500)
    }
  }

  // It's refused only if it comes to zero or less, falls between sixteenths with no rounding, or is
  // rounded up to a billion.
  claim if result is none {
    match @rounding {
      :undeclared => exact <= 0 or exact % 62_500 != 0
      :up_eighth => exact <= 0 or exact > 999_999_999_875_000
      :down_eighth => exact < 125_000
      :up_sixteenth => exact <= 0
      :down_sixteenth => exact < 62_500
      :nearest_eighth => exact <= 0 or halfway.allows(-exact, 125_000)
      :nearest_sixteenth => exact <= 0 or halfway.allows(-exact, 62_500)
    }
  }

  millionths = price * millionths_per_sixteenth - @amount.units
  rounded = try @rounding.divide(millionths, millionths_per_sixteenth, halfway)
  if rounded > 0 { rounded } else { none }
}

// With a blank rounding, a whole number of eighths is taken to have been subtracted exactly.
pub fn Dividend.lacks_a_rounding(self) -> Bool {
  @rounding is :undeclared and @amount.units % (2 * millionths_per_sixteenth) != 0
}
