// How a share's line relates to its line in the issue before.
import time
import ./adjustments { Adjustment }
import ./figures { Sixteenths }

pub type Link =
  | first  // There's no earlier line.
  | follows  // The change is from the previous line's close.
  | adjusted(List<Adjustment>)  // It's from that close as these adjust it, one after another.
  | after_split_rounding  // It's from that close after splits, rounded nobody knows how.
  | after_dividend_rounding  // It's from that close less dividends, rounded nobody knows how.
  | after_missing(time.Date)  // It's from a close that's declared lost.
  | after_undeclared_gap(time.Date)  // Nobody knows which close it's from.
  | after_undeclared_dividend(implied: Int?)  // It's marked, and may imply this many sixteenths.
  | blank_change  // Its cell is blank though the close seems to have moved, so it may be lost.

// Returns the link between two of a share's lines, if it had no trades in between.
pub fn direct(take due: List<Adjustment>) -> Link {
  claim is_direct(result, old due)

  if due.is_empty() { :follows } else { :adjusted(due) }
}

// The link is checked, across just these dividends and splits, in order.
pub spec fn is_direct(link: Link, due: [Adjustment]) -> Bool {
  match link {
    :follows => due.is_empty()
    :adjusted(listed) => listed == due and not due.is_empty()
    else => false
  }
}

pub fn Link.is_checked(self) -> Bool { self is :follows | :adjusted(_) }

pub fn Link.has_a_dividend(self) -> Bool {
  self is :adjusted(due) and due.any(step => step is :dividend(_))
}

pub fn Link.lacks_a_split_rounding(self) -> Bool {
  self is :adjusted(due)
    and due.any(step => step is :split(split) and split.rounding is :undeclared)
}

pub fn Link.lacks_a_dividend_rounding(self) -> Bool {
  self is :adjusted(due)
    and due.any(step => step is :dividend(dividend) and dividend.lacks_a_rounding())
}

// Returns the price that the day's change is measured from, or none if there's no such price.
pub fn Link.base(self, previous_close: Sixteenths) -> Sixteenths? {
  claim if self is :follows { result == previous_close }
  claim if self is :adjusted(due) and due.size == 1 { result == due[0].adjust(previous_close) }
  claim if self is :adjusted(due) { result == adjusted_in_turn(previous_close, due) }
  claim if self is not (:follows | :adjusted(_)) { result is none }

  match self {
    :follows => previous_close
    :adjusted(due) => {
      var base = previous_close
      for at, step in due {
        invariant adjusted_in_turn(base, due[at..]) == adjusted_in_turn(previous_close, due)

        base = try step.adjust(base)
      }

      base
    }
    :first
      | :after_split_rounding
      | :after_dividend_rounding
      | :after_missing(_)
      | :after_undeclared_gap(_)
      | :after_undeclared_dividend(_)
      | :blank_change => none
  }
}

// Each step adjusts and rounds what the one before it gave.
pub spec fn adjusted_in_turn(close: Sixteenths, due: [Adjustment]) -> Sixteenths? {
  first = due.first() else return close
  adjusted_in_turn(try first.adjust(close), due[1..])
}
