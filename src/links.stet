// How a share's line relates to its line in the issue before.
import time
import ./adjustments { Adjustment }
import ./figures { Sixteenths }

pub type Link =
  | first  // There's no earlier line.
  | follows  // The change is from the previous line's close.
  | adjusted(List<Adjustment>)  // It's from that close as these adjust it, one after another.
  | after_missing(time.Date)  // It's from a close that's declared lost.
  | in_doubt(Doubt)  // The figures don't agree as transcribed, though nothing need be misread.

// What may explain a change that doesn't agree with its closes, other than a misreading.
pub type Doubt =
  | undeclared_gap(time.Date)  // That day's trading may be lost.
  | split_rounding  // The paper may have rounded the close after a split, nobody knows how.
  | dividend_rounding  // The same goes for the close less a dividend.
  | undeclared_dividend(implied: Int?)  // The change is marked, and may imply this many sixteenths.
  | blank_change  // The scanner may have lost the change.

// A day between two changes in doubt is described by the one with the lower rank.
pub fn Doubt.rank(self) -> Int {
  match self {
    :undeclared_gap(_) => 1
    :split_rounding => 2
    :dividend_rounding => 3
    :undeclared_dividend(_) => 4
    :blank_change => 5
  }
}

// Returns the link between two of a share's lines, if it had no trades in between.
pub fn direct(take due: List<Adjustment>) -> Link {
  claim is_direct(result, old due)

  if due.is_empty() { :follows } else { :adjusted(due) }
}

// The link is checked, across just these dividends and splits, in order.
pub spec fn is_direct(link: Link, due: [Adjustment]) -> Bool {
  match link {
    :follows => due.is_empty()
    :adjusted(listed) => listed == due and not due.is_empty()
    else => false
  }
}

pub fn Link.is_checked(self) -> Bool { self is :follows | :adjusted(_) }

pub fn Link.is_in_doubt(self) -> Bool { self is :in_doubt(_) }

pub fn Link.doubt(self) -> Doubt? {
  if self is :in_doubt(doubt) { doubt } else { none }
}

// The day's change may be measured from the base.
pub spec fn Link.has_base(self, previous_close: Sixteenths, base: Int) -> Bool {
  match self {
    :follows => base == previous_close
    :adjusted(due) => adjustments.may_lead_to(previous_close, due, :exact, base)
    else => false
  }
}

// Returns each price that the day's change may be measured from.
pub fn Link.bases(self, previous_close: Sixteenths) -> List<Sixteenths> {
  claim every base: Int {
    (any price in result { price == base }) == @has_base(previous_close, base)
  }

  match self {
    :follows => [previous_close]
    :adjusted(due) => adjustments.possible_bases(previous_close, due, :exact)
    :first | :after_missing(_) | :in_doubt(_) => []
  }
}
