// How a paper rounded the previous close, after a split or a dividend.
import ./figures { Sixteenths }

// `step` is in sixteenths. If the rounding is undeclared, the paper may have rounded in any way, so
// only an exact adjustment can be worked out.
pub table Rounding  | text: Str      | step: Int {
  undeclared        | ""             | 1
  up_eighth         | "up 1/8"       | 2
  down_eighth       | "down 1/8"     | 2
  up_sixteenth      | "up 1/16"      | 1
  down_sixteenth    | "down 1/16"    | 1
  nearest_eighth    | "nearest 1/8"  | 2
  nearest_sixteenth | "nearest 1/16" | 1
}

// Which of two steps a paper took if they were equally near. Nobody declares this.
pub type Halfway = down | up

// The gain from rounding is less than half a step either way, or just half a step this way.
pub spec fn Halfway.allows(self, gain: Int, step: Int) -> Bool {
  match self {
    :down => -step <= 2 * gain < step
    :up => -step < 2 * gain <= step
  }
}

// Returns the rounded quotient as sixteenths, or none if that isn't a printable amount.
pub fn Rounding.divide(self, amount: Int, divisor: Int, halfway: Halfway) -> Sixteenths? {
  per_step = divisor * @step
  steps = match self {
    :undeclared => if amount % per_step == 0 { amount / per_step } else { return none }
    :up_eighth | :up_sixteenth => amount.ceil_div(per_step)
    :down_eighth | :down_sixteenth => amount.floor_div(per_step)
    :nearest_eighth | :nearest_sixteenth => match halfway {
      :down => (amount - per_step / 2).ceil_div(per_step)
      :up => (amount + per_step / 2).floor_div(per_step)
    }
  }

  Sixteenths.of(steps * @step)
}
