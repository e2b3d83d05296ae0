import time
import ./figures

// Unless a direction from halfway is given, the test runs with each.
fn adjusted(
  price: Str,
  new_shares: Term,
  old_shares: Term,
  rounding: Rounding,
  halfway: Halfway? = none,
) -> Text? {
  split = Split { date: time.Date.from_day_number(0), new_shares, old_shares, rounding }
  close = try figures.parse(price, :price)
  figures.printed(try split.adjust(close, halfway else each(Halfway.all)), :price)
}

test "a split that divides evenly needs no rounding" {
  expect adjusted("45 3/8", 2, 1, :undeclared) == "22 11/16"
  expect adjusted("45 3/8", 3, 2, each(Rounding.all)) == "30 1/4"
  expect adjusted("1/16", 1, 10, each(Rounding.all)) == "5/8"
}

test "one that doesn't is rounded only as declared" {
  expect adjusted("45 1/2", 3, 1, :undeclared) is none
  expect adjusted("45 1/2", 3, 1, :up_eighth) == "15 1/4"
  expect adjusted("45 1/2", 3, 1, :up_sixteenth) == "15 3/16"
  expect adjusted("45 1/2", 3, 1, each(:down_eighth, :down_sixteenth)) == "15 1/8"
}

test "the nearest step may be above or below" {
  expect adjusted("50", 3, 2, :nearest_eighth) == "33 3/8"
  expect adjusted("49", 3, 2, :nearest_eighth) == "32 5/8"
  expect adjusted("50", 3, 1, :nearest_sixteenth) == "16 11/16"
  expect adjusted("49", 3, 1, :nearest_sixteenth) == "16 5/16"
}

test "from exactly halfway, it's either" {
  expect adjusted("45 1/8", 2, 1, :nearest_eighth, :down) == "22 1/2"
  expect adjusted("45 1/8", 2, 1, :nearest_eighth, :up) == "22 5/8"
  expect adjusted("45 1/16", 2, 1, :nearest_sixteenth, :down) == "22 1/2"
  expect adjusted("45 1/16", 2, 1, :nearest_sixteenth, :up) == "22 9/16"
}

test "a price that would be too large has no adjustment" {
  expect adjusted("999999999", 1, 1_000_000, each(Rounding.all)) is none
}
