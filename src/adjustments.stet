// The declared events that change the close that a day's change is measured from.
import time
import ./dividends { Dividend }
import ./figures { Sixteenths }
import ./splits { Rounding, Split }

pub type Adjustment = dividend(Dividend) | split(Split)

pub fn Adjustment.date(self) -> time.Date {
  match self {
    :dividend(dividend) => dividend.date
    :split(split) => split.date
  }
}

pub fn Adjustment.adjust(self, price: Sixteenths) -> Sixteenths? {
  match self {
    :dividend(dividend) => dividend.adjust(price)
    :split(split) => split.adjust(price)
  }
}

// Returns what a share's close goes through between its lines for two dates. Both lists are in
// order of date.
pub fn between(
  previous: time.Date,
  date: time.Date,
  share_dividends: [Dividend],
  share_splits: [Split],
) -> List<Adjustment> {
  claim result == due_between(previous, date, share_dividends, share_splits)

  // Nothing is applied on the wrong day, or left out on its own.
  claim every dividend in share_dividends {
    result.has(:dividend(dividend)) == (previous < dividend.date <= date)
  }

  claim every split in share_splits { result.has(:split(split)) == (previous < split.date <= date) }

  merged(
    share_dividends.filter(dividend => previous < dividend.date and dividend.date <= date),
    share_splits.filter(split => previous < split.date and split.date <= date),
  )
}

// A dividend or a split counts if it's dated after the first line, and on or before the second.
pub spec fn due_between(
  previous: time.Date,
  date: time.Date,
  share_dividends: [Dividend],
  share_splits: [Split],
) -> [Adjustment] {
  opaque
  in_order(
    share_dividends.filter(dividend => previous < dividend.date and dividend.date <= date),
    share_splits.filter(split => previous < split.date and split.date <= date),
  )
}

// They apply in order of date, and on one date the dividend comes first.
spec fn in_order(due_dividends: [Dividend], due_splits: [Split]) -> [Adjustment] {
  decreases due_dividends.size + due_splits.size
  claim every step: Adjustment {
    result.has(step) == match step {
      :dividend(dividend) => due_dividends.has(dividend)
      :split(split) => due_splits.has(split)
    }
  }

  if due_dividends.first() is some(dividend)
      and (due_splits.is_empty() or dividend.date <= due_splits[0].date) {
    return [Adjustment.dividend(dividend)] + in_order(due_dividends[1..], due_splits)
  }

  split = due_splits.first() else return []
  [Adjustment.split(split)] + in_order(due_dividends, due_splits[1..])
}

fn merged(due_dividends: [Dividend], due_splits: [Split]) -> List<Adjustment> {
  claim result == in_order(due_dividends, due_splits)

  var steps = List<Adjustment>(), dividends_left = due_dividends, splits_left = due_splits
  loop {
    if splits_left.first() is some(split)
        and (dividends_left.is_empty() or split.date < dividends_left[0].date) {
      steps.push(:split(split))
      splits_left = splits_left[1..]
    } else {
      dividend = dividends_left.first() else return steps
      steps.push(:dividend(dividend))
      dividends_left = dividends_left[1..]
    }
  }
}

// The step takes the close to the price, with some choice for a dividend's blank rounding.
spec fn Adjustment.may_give(self, close: Sixteenths, price: Sixteenths) -> Bool {
  match self {
    :dividend(dividend) if dividend.rounding is :undeclared => any rounding: Rounding {
      Dividend { ..dividend, rounding }.adjust(close) == price
    }
    else => @adjust(close) == price
  }
}

// The steps may take the close to the base, one after another.
pub spec fn may_lead_to(close: Sixteenths, due: [Adjustment], base: Int) -> Bool {
  first = due.first() else return close == base
  any price: Sixteenths {
    first.may_give(close, price) and may_lead_to(price, due[1..], base)
  }
}

// Returns each price that the paper may have reached, however it rounded the dividends whose
// rounding is blank.
pub fn possible_bases(close: Sixteenths, due: [Adjustment]) -> Set<Sixteenths> {
  claim every base: Int {
    (any price in result { price == base }) == may_lead_to(close, due, base)
  }

  var prices = Set.of([close])
  for at, step in due {
    invariant every base: Int {
      may_lead_to(close, due, base) == any price in prices { may_lead_to(price, due[at..], base) }
    }

    prices = step.possible_results(prices)
  }

  prices
}

fn Adjustment.possible_results(self, closes: Set<Sixteenths>) -> Set<Sixteenths> {
  claim every price: Sixteenths {
    result.has(price) == any close in closes { @may_give(close, price) }
  }

  var prices = Set<Sixteenths>()
  for close in closes {
    invariant every price: Sixteenths {
      prices.has(price) == any done in closes { not _rest.has(done) and @may_give(done, price) }
    }

    prices.extend(@results_for(close))
  }

  prices
}

fn Adjustment.results_for(self, close: Sixteenths) -> List<Sixteenths> {
  claim every price: Sixteenths { result.has(price) == @may_give(close, price) }

  if self is :dividend(dividend) and dividend.rounding is :undeclared {
    return Rounding.all.filter_map(rounding => Dividend { ..dividend, rounding }.adjust(close))
  }

  if @adjust(close) is some(price) { [price] } else { [] }
}
