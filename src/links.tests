import ./dividends { Amount, Dividend }
import ./roundings { Rounding }
import ./splits { Split, Term }

fn day(number: Int) -> time.Date { time.Date.from_day_number(number) }

fn split_on(number: Int, new_shares: Term, old_shares: Term, rounding: Rounding) -> Split {
  Split { date: day(number), new_shares, old_shares, rounding }
}

fn dividend_on(number: Int, amount: Amount, rounding: Rounding = :undeclared) -> Dividend {
  Dividend { date: day(number), amount, rounding }
}

// Returns the link from a line on day 0 to one on day 2.
fn link_across(share_splits: [Split], share_dividends: [Dividend] = []) -> Link {
  direct(adjustments.between(day(0), day(2), share_dividends, share_splits))
}

test "each of several splits is rounded by itself, in order of date" {
  link = link_across([split_on(1, 3, 1, :up_eighth), split_on(2, 1, 3, :up_eighth)])
  expect link.bases(100) == [102]
}

test "a later split doesn't bring back a close that fell between sixteenths" {
  link = link_across([split_on(1, 3, 1, :undeclared), split_on(2, 1, 3, :undeclared)])
  expect link.bases(99) == [99]
  expect link.bases(100).is_empty()
}

test "a dividend counts if it's after the first line, and on or before the second" {
  (number, base) = each((-1, 100), (0, 100), (1, 84), (2, 84), (3, 100))
  expect link_across([], [dividend_on(number, 1)]).bases(100) == [base]
}

test "dividends and splits go by date, and on one date the dividend comes first" {
  (dividend_day, split_day, base) = each((1, 2, 42), (2, 2, 42), (2, 1, 34))
  link = link_across([split_on(split_day, 2, 1, :undeclared)], [dividend_on(dividend_day, 1)])
  expect link.bases(100) == [base]
}

test "each of several dividends is rounded by itself" {
  rounded = [dividend_on(1, 0.3, :down_eighth), dividend_on(2, 0.2, :down_eighth)]
  expect link_across([], rounded).bases(100) == [90]
  expect link_across([], [dividend_on(1, 0.3), dividend_on(2, 0.2)]).bases(100).is_empty()
}

test "each step that ends halfway may go either way" {
  halfway = [dividend_on(1, 0.0625, :nearest_eighth), dividend_on(2, 0.0625, :nearest_eighth)]
  expect link_across([], halfway[..1]).bases(100) == [98, 100]
  expect link_across([], halfway).bases(100) == [96, 98, 100]
  expect link_across([], halfway[..1]).bases(2) == [2]
}

test "a later split may bring the two ways together, or part them with nothing between" {
  halfway = [dividend_on(1, 0.0625, :nearest_eighth)]
  expect link_across([split_on(2, 5, 1, :nearest_eighth)], halfway).bases(100) == [20]
  expect link_across([split_on(2, 1, 5, :nearest_eighth)], halfway).bases(100) == [490, 500]
}
