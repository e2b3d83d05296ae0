// The declared events that change the close that a day's change is measured from.
import time
import ./dividends { Dividend }
import ./figures { Sixteenths }
import ./roundings { Halfway, Rounding }
import ./splits { Split }

pub type Adjustment = dividend(Dividend) | split(Split)

spec fn Adjustment.rounding(self) -> Rounding {
  match self {
    :dividend(dividend) => dividend.rounding
    :split(split) => split.rounding
  }
}

pub fn Adjustment.adjust(self, price: Sixteenths, halfway: Halfway) -> Sixteenths? {
  match self {
    :dividend(dividend) => dividend.adjust(price, halfway)
    :split(split) => split.adjust(price, halfway)
  }
}

// Returns what a share's close goes through between its lines for two dates. Both lists are in
// order of date.
pub fn between(
  previous: time.Date,
  date: time.Date,
  share_dividends: [Dividend],
  share_splits: [Split],
) -> List<Adjustment> {
  claim result == due_between(previous, date, share_dividends, share_splits)

  // Nothing is applied on the wrong day, or left out on its own.
  claim every dividend in share_dividends {
    result.has(:dividend(dividend)) == (previous < dividend.date <= date)
  }

  claim every split in share_splits { result.has(:split(split)) == (previous < split.date <= date) }

  merged(
    share_dividends.filter(dividend => previous < dividend.date and dividend.date <= date),
    share_splits.filter(split => previous < split.date and split.date <= date),
  )
}

// A dividend or a split counts if it's dated after the first line, and on or before the second.
pub spec fn due_between(
  previous: time.Date,
  date: time.Date,
  share_dividends: [Dividend],
  share_splits: [Split],
) -> [Adjustment] {
  opaque
  in_order(
    share_dividends.filter(dividend => previous < dividend.date and dividend.date <= date),
    share_splits.filter(split => previous < split.date and split.date <= date),
  )
}

// They apply in order of date, and on one date the dividend comes first.
spec fn in_order(due_dividends: [Dividend], due_splits: [Split]) -> [Adjustment] {
  decreases due_dividends.size + due_splits.size
  claim every step: Adjustment {
    result.has(step) == match step {
      :dividend(dividend) => due_dividends.has(dividend)
      :split(split) => due_splits.has(split)
    }
  }

  if due_dividends.first() is some(dividend)
      and (due_splits.is_empty() or dividend.date <= due_splits[0].date) {
    return [Adjustment.dividend(dividend)] + in_order(due_dividends[1..], due_splits)
  }

  split = due_splits.first() else return []
  [Adjustment.split(split)] + in_order(due_dividends, due_splits[1..])
}

fn merged(due_dividends: [Dividend], due_splits: [Split]) -> List<Adjustment> {
  claim result == in_order(due_dividends, due_splits)

  var steps = List<Adjustment>(), dividends_left = due_dividends, splits_left = due_splits
  loop {
    if splits_left.first() is some(split)
        and (dividends_left.is_empty() or split.date < dividends_left[0].date) {
      steps.push(:split(split))
      splits_left = splits_left[1..]
    } else {
      dividend = dividends_left.first() else return steps
      steps.push(:dividend(dividend))
      dividends_left = dividends_left[1..]
    }
  }
}

// Whether a dividend with a blank rounding has to come out exactly, or may be rounded in any way.
pub type UndeclaredRounding = exact | rounded

// The step may take the close to the price.
spec fn Adjustment.may_give(
  self,
  close: Sixteenths,
  undeclared: UndeclaredRounding,
  price: Sixteenths,
) -> Bool {
  match self {
    :dividend(dividend)
      if dividend.rounding is :undeclared and undeclared is :rounded => any rounding: Rounding {
        any halfway: Halfway {
          Dividend { ..dividend, rounding }.adjust(close, halfway) == price
        }
      }
    else => any halfway: Halfway { @adjust(close, halfway) == price }
  }
}

// With `nearest`, a step gives a price only if no other eighth or sixteenth is nearer to the exact
// figure. And it gives every such price, so a true change fits whichever way the paper went from
// halfway.
pub proof fn gives_just_the_nearest(
  step: Adjustment,
  close: Sixteenths,
  undeclared: UndeclaredRounding,
  price: Sixteenths,
) {
  require step.rounding() is :nearest_eighth | :nearest_sixteenth

  spec unit = if step.rounding() is :nearest_eighth { 2 } else { 1 }
  claim if step.may_give(close, undeclared, price) { step.is_nearest(close, unit, price) }
  claim if price > 0 and step.is_nearest(close, unit, price) {
    step.may_give(close, undeclared, price)
  }

  // A price that's as near as both its neighbors is within half a unit.
  if price > 0 and step.is_nearest(close, unit, price) {
    prove step.distance(close, price) <= step.distance(close, price - unit)
    prove step.distance(close, price) <= step.distance(close, price + unit)
    prove step.adjust(close, :down) == price or step.adjust(close, :up) == price
  }
}

// The price is a multiple of the unit, and no other multiple is nearer to the exact figure.
spec fn Adjustment.is_nearest(self, close: Int, unit: Int, price: Int) -> Bool {
  unit > 0 and price % unit == 0 and every other: Int {
    if other % unit == 0 { @distance(close, price) <= @distance(close, other) }
  }
}

// Returns how far the price is from the exact figure, on a scale that makes it a whole number.
spec fn Adjustment.distance(self, close: Int, price: Int) -> Int {
  match self {
    :dividend(dividend) => ((close - price) * 62_500 - dividend.amount.units).abs()
    :split(split) => (close * split.old_shares - price * split.new_shares).abs()
  }
}

// Any other rounding gives at most one price. A blank one that may be rounded in any way gives only
// what rounding up or down does.
pub proof fn only_nearest_has_a_choice(step: Adjustment, close: Sixteenths, price: Sixteenths) {
  claim if step.rounding() is not (:nearest_eighth | :nearest_sixteenth) {
    step.adjust(close, :down) == step.adjust(close, :up)
  }

  claim if step is :dividend(dividend) and step.may_give(close, :rounded, price) {
    any rounding in [Rounding.up_eighth, :down_eighth, :up_sixteenth, :down_sixteenth] {
      Dividend { ..dividend, rounding }.adjust(close, :down) == price
    }
  }
}

// The steps may take the close to the base. Each adjusts and rounds what the one before it gave.
pub spec fn may_lead_to(
  close: Sixteenths,
  due: [Adjustment],
  undeclared: UndeclaredRounding,
  base: Int,
) -> Bool {
  first = due.first() else return close == base
  any price: Sixteenths {
    first.may_give(close, undeclared, price) and may_lead_to(price, due[1..], undeclared, base)
  }
}

// Returns each price that the paper may have reached.
pub fn possible_bases(
  close: Sixteenths,
  due: [Adjustment],
  undeclared: UndeclaredRounding,
) -> List<Sixteenths> {
  claim every base: Int {
    (any price in result { price == base }) == may_lead_to(close, due, undeclared, base)
  }

  var prices: List<Sixteenths> = [close]
  for at, step in due {
    invariant every base: Int {
      may_lead_to(close, due, undeclared, base)
        == any price in prices { may_lead_to(price, due[at..], undeclared, base) }
    }

    prices = step.possible_results(prices, undeclared)
  }

  prices
}

fn Adjustment.possible_results(
  self,
  closes: [Sixteenths],
  undeclared: UndeclaredRounding,
) -> List<Sixteenths> {
  claim every price: Sixteenths {
    result.has(price) == any close in closes { @may_give(close, undeclared, price) }
  }

  var prices = List<Sixteenths>()
  for at, close in closes {
    invariant every price: Sixteenths {
      prices.has(price) == any done in closes[..at] { @may_give(done, undeclared, price) }
    }

    prices.append(@results_for(close, undeclared))
  }

  prices.sort()
  prices.dedup()
  prices
}

fn Adjustment.results_for(
  self,
  close: Sixteenths,
  undeclared: UndeclaredRounding,
) -> List<Sixteenths> {
  claim every price: Sixteenths { result.has(price) == @may_give(close, undeclared, price) }

  if self is :dividend(dividend) and dividend.rounding is :undeclared and undeclared is :rounded {
    return Rounding.all.flat_map(rounding => {
      Halfway.all.filter_map(halfway => Dividend { ..dividend, rounding }.adjust(close, halfway))
    })
  }

  Halfway.all.filter_map(halfway => @adjust(close, halfway))
}
