// How a share's line relates to its line in the issue before.
import time
import ./adjustments { Adjustment }
import ./figures { Sixteenths }

pub type Link =
  | first  // There's no earlier line.
  | follows  // The change is from the previous line's close.
  | adjusted(List<Adjustment>)  // It's from that close as these adjust it, one after another.
  | after_split_rounding  // It's from that close after splits, rounded nobody knows how.
  | after_dividend_rounding  // It's from that close less dividends, rounded nobody knows how.
  | after_missing(time.Date)  // It's from a close that's declared lost.
  | after_undeclared_gap(time.Date)  // Nobody knows which close it's from.
  | after_undeclared_dividend(implied: Int?)  // It's marked, and may imply this many sixteenths.
  | blank_change  // Its cell is blank though the close seems to have moved, so it may be lost.

// Returns the link between two of a share's lines, if it had no trades in between.
pub fn direct(take due: List<Adjustment>) -> Link {
  claim is_direct(result, old due)

  if due.is_empty() { :follows } else { :adjusted(due) }
}

// The link is checked, across just these dividends and splits, in order.
pub spec fn is_direct(link: Link, due: [Adjustment]) -> Bool {
  match link {
    :follows => due.is_empty()
    :adjusted(listed) => listed == due and not due.is_empty()
    else => false
  }
}

pub fn Link.is_checked(self) -> Bool { self is :follows | :adjusted(_) }

// The figures don't agree as transcribed, and it may not be a misreading that's to blame.
pub fn Link.is_in_doubt(self) -> Bool {
  match self {
    :first | :follows | :adjusted(_) | :after_missing(_) => false
    :after_split_rounding
      | :after_dividend_rounding
      | :after_undeclared_gap(_)
      | :after_undeclared_dividend(_)
      | :blank_change => true
  }
}

pub fn Link.has_a_dividend(self) -> Bool {
  self is :adjusted(due) and due.any(step => step is :dividend(_))
}

pub fn Link.lacks_a_split_rounding(self) -> Bool {
  self is :adjusted(due)
    and due.any(step => step is :split(split) and split.rounding is :undeclared)
}

pub fn Link.lacks_a_dividend_rounding(self) -> Bool {
  self is :adjusted(due)
    and due.any(step => step is :dividend(dividend) and dividend.lacks_a_rounding())
}

// The day's change may be measured from the base.
pub spec fn Link.has_base(self, previous_close: Sixteenths, base: Int) -> Bool {
  match self {
    :follows => base == previous_close
    :adjusted(due) => adjustments.may_lead_to(previous_close, due, :exact, base)
    else => false
  }
}

// Returns each price that the day's change may be measured from.
pub fn Link.bases(self, previous_close: Sixteenths) -> List<Sixteenths> {
  claim every base: Int {
    (any price in result { price == base }) == @has_base(previous_close, base)
  }

  match self {
    :follows => [previous_close]
    :adjusted(due) => adjustments.possible_bases(previous_close, due, :exact)
    :first
      | :after_split_rounding
      | :after_dividend_rounding
      | :after_missing(_)
      | :after_undeclared_gap(_)
      | :after_undeclared_dividend(_)
      | :blank_change => []
  }
}
