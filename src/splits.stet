// Stock splits, and what they do to the previous close.
import time
import ./figures { Sixteenths }

pub type Term = Int where 1 <= it <= 1_000_000

// How the paper rounded an adjusted close. `step` is in sixteenths. If it's undeclared, the paper
// may have rounded in any way, so only an exact adjustment can be worked out.
pub table Rounding  | text: Str      | step: Int {
  undeclared        | ""             | 1
  up_eighth         | "up 1/8"       | 2
  down_eighth       | "down 1/8"     | 2
  up_sixteenth      | "up 1/16"      | 1
  down_sixteenth    | "down 1/16"    | 1
  nearest_eighth    | "nearest 1/8"  | 2
  nearest_sixteenth | "nearest 1/16" | 1
}

// Which of two steps a paper took if they were equally near. Nobody declares this.
pub type Halfway = down | up

// The gain from rounding is less than half a step either way, or just half a step this way.
pub spec fn Halfway.allows(self, gain: Int, step: Int) -> Bool {
  match self {
    :down => -step <= 2 * gain < step
    :up => -step < 2 * gain <= step
  }
}

// Returns the rounded quotient as sixteenths, or none if that isn't a printable amount.
pub fn Rounding.divide(self, amount: Int, divisor: Int, halfway: Halfway) -> Sixteenths? {
  per_step = divisor * @step
  steps = match self {
    :undeclared => if amount % per_step == 0 { amount / per_step } else { return none }
    :up_eighth | :up_sixteenth => amount.ceil_div(per_step)
    :down_eighth | :down_sixteenth => amount.floor_div(per_step)
    :nearest_eighth | :nearest_sixteenth => match halfway {
      :down => (amount - per_step / 2).ceil_div(per_step)
      :up => (amount + per_step / 2).floor_div(per_step)
    }
  }

  Sixteenths.of(steps * @step)
}

// `date` is the first day on which prices are for the new shares.
pub data Split { date: time.Date, new_shares: Term, old_shares: Term, rounding: Rounding }

// Returns a price for the old shares as one for the new, or none if that isn't a printable amount.
pub fn Split.adjust(self, price: Sixteenths, halfway: Halfway) -> Sixteenths? {
  // A holding is worth the same afterward, apart from a rounding of less than one step.
  claim if result is some(adjusted) {
    gain = adjusted * @new_shares - price * @old_shares
    match @rounding {
      :undeclared => gain == 0
      :up_eighth => adjusted % 2 == 0 and 0 <= gain < 2 * @new_shares
      :down_eighth => adjusted % 2 == 0 and 0 <= -gain < 2 * @new_shares
      :up_sixteenth => 0 <= gain < @new_shares
      :down_sixteenth => 0 <= -gain < @new_shares
      :nearest_eighth => adjusted % 2 == 0 and halfway.allows(gain, 2 * @new_shares)
      :nearest_sixteenth => halfway.allows(gain, @new_shares)
    }
  }

  // It's refused only if it falls between sixteenths with no rounding, or is close to a billion.
  claim if result is none {
    (@rounding is :undeclared and price * @old_shares % @new_shares != 0)
      or price.abs() * @old_shares > 16 * 999_999_999 * @new_shares
  }

  @rounding.divide(price * @old_shares, @new_shares, halfway)
}
