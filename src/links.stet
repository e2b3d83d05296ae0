// How a share's line relates to its line in the issue before.
import time
import ./figures { Sixteenths }
import ./splits { Split }

pub type Link =
  | first  // There's no earlier line.
  | follows  // The change is from the previous line's close.
  | after_splits(List<Split>)  // It's from that close as these splits adjust it, one after another.
  | after_undeclared_rounding  // It's from that close after splits, rounded nobody knows how.
  | after_missing(time.Date)  // It's from a close that's declared lost.
  | after_undeclared_gap(time.Date)  // Nobody knows which close it's from.
  | blank_change  // Its cell is blank though the close seems to have moved, so it may be lost.

// Returns the link between a share's lines for two dates, if it had no trades in between. Its
// splits are in order of date.
pub fn direct(previous: time.Date, date: time.Date, share_splits: [Split]) -> Link {
  claim is_direct(result, previous, date, share_splits)

  // No split is applied on the wrong day, or left out on its own.
  claim every split in share_splits {
    (result is :after_splits(due) and due.has(split)) == (previous < split.date <= date)
  }

  due = share_splits.filter(split => previous < split.date and split.date <= date)
  if due.is_empty() { :follows } else { :after_splits(due) }
}

// The link is checked, across just the splits after the first date and up to the second, in order.
pub spec fn is_direct(
  link: Link,
  previous: time.Date,
  date: time.Date,
  share_splits: [Split],
) -> Bool {
  due = share_splits.filter(split => previous < split.date and split.date <= date)
  match link {
    :follows => due.is_empty()
    :after_splits(listed) => listed == due and not due.is_empty()
    else => false
  }
}

pub fn Link.is_checked(self) -> Bool { self is :follows | :after_splits(_) }

pub fn Link.lacks_a_rounding(self) -> Bool {
  self is :after_splits(due) and due.any(split => split.rounding is :undeclared)
}

// Returns the price that the day's change is measured from, or none if there's no such price.
pub fn Link.base(self, previous_close: Sixteenths) -> Sixteenths? {
  claim if self is :follows { result == previous_close }
  claim if self is :after_splits(due) and due.size == 1 { result == due[0].adjust(previous_close) }
  claim if self is :after_splits(due) { result == adjusted_in_turn(previous_close, due) }
  claim if self is not (:follows | :after_splits(_)) { result is none }

  match self {
    :follows => previous_close
    :after_splits(due) => {
      var base = previous_close
      for at, split in due {
        invariant adjusted_in_turn(base, due[at..]) == adjusted_in_turn(previous_close, due)

        base = try split.adjust(base)
      }

      base
    }
    :first
      | :after_undeclared_rounding
      | :after_missing(_)
      | :after_undeclared_gap(_)
      | :blank_change => none
  }
}

// Each split adjusts and rounds what the one before it gave.
pub spec fn adjusted_in_turn(close: Sixteenths, due: [Split]) -> Sixteenths? {
  first = due.first() else return close
  adjusted_in_turn(try first.adjust(close), due[1..])
}
