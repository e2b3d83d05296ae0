// Stock splits, and what they do to the previous close.
import time
import ./figures { Sixteenths }
import ./roundings { Halfway, Rounding }

pub type Term = Int where 1 <= it <= 1_000_000

// `date` is the first day on which prices are for the new shares.
pub data Split { date: time.Date, new_shares: Term, old_shares: Term, rounding: Rounding }

// Returns a price for the old shares as one for the new, or none if that isn't a printable amount.
pub fn Split.adjust(self, price: Sixteenths, halfway: Halfway) -> Sixteenths? {
  // A holding is worth the same afterward, apart from a rounding of less than one step.
  claim if result is some(adjusted) {
    gain = adjusted * @new_shares - price * @old_shares
    match @rounding {
      :undeclared => gain == 0
      :up_eighth => adjusted % 2 == 0 and 0 <= gain < 2 * @new_shares
      :down_eighth => adjusted % 2 == 0 and 0 <= -gain < 2 * @new_shares
      :up_sixteenth => 0 <= gain < @new_shares
      :down_sixteenth => 0 <= -gain < @new_shares
      :nearest_eighth => adjusted % 2 == 0 and halfway.allows(gain, 2 * @new_shares)
      :nearest_sixteenth => halfway.allows(gain, @new_shares)
    }
  }

  // It's refused only if it falls between sixteenths with no rounding, or is close to a billion.
  claim if result is none {
    (@rounding is :undeclared and price * @old_shares % @new_shares != 0)
      or price.abs() * @old_shares > 16 * 999_999_999 * @new_shares
  }

  @rounding.divide(price * @old_shares, @new_shares, halfway)
}
