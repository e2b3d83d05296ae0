// How a share's line relates to its line in the issue before.
import ./figures { Sixteenths }

pub type Link =
  | first    // There's no earlier line.
  | follows  // The change is from the previous line's close.

pub fn Link.is_checked(self) -> Bool { self is :follows }

// Returns the price that the day's change is measured from, or none if there's no such price.
pub fn Link.base(self, previous_close: Sixteenths) -> Sixteenths? {
  match self {
    :follows => previous_close
    :first => none
  }
}
