import time
import ./figures

fn adjusted(price: Str, new_shares: Term, old_shares: Term, rounding: Rounding) -> Text? {
  split = Split { date: time.Date.from_day_number(0), new_shares, old_shares, rounding }
  figures.printed(try split.adjust(try figures.parse(price, :price)), :price)
}

test "a split that divides evenly needs no rounding" {
  expect adjusted("45 3/8", 2, 1, :undeclared) == "22 11/16"
  expect adjusted("45 3/8", 3, 2, each(Rounding.all)) == "30 1/4"
  expect adjusted("1/16", 1, 10, each(Rounding.all)) == "5/8"
}

test "one that doesn't is rounded only as declared" {
  expect adjusted("45 1/2", 3, 1, :undeclared) is none
  expect adjusted("45 1/2", 3, 1, :up_eighth) == "15 1/4"
  expect adjusted("45 1/2", 3, 1, :up_sixteenth) == "15 3/16"
  expect adjusted("45 1/2", 3, 1, each(:down_eighth, :down_sixteenth)) == "15 1/8"
}

test "a price that would be too large has no adjustment" {
  expect adjusted("999999999", 1, 1_000_000, each(Rounding.all)) is none
}
