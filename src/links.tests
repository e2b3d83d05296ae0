import ./splits { Rounding, Term }

fn day(number: Int) -> time.Date { time.Date.from_day_number(number) }

fn split_on(number: Int, new_shares: Term, old_shares: Term, rounding: Rounding) -> Split {
  Split { date: day(number), new_shares, old_shares, rounding }
}

test "each of several splits is rounded by itself, in order of date" {
  link = direct(day(0), day(2), [split_on(1, 3, 1, :up_eighth), split_on(2, 1, 3, :up_eighth)])
  expect link.base(100) == 102
}

test "a later split doesn't bring back a close that fell between sixteenths" {
  link = direct(day(0), day(2), [split_on(1, 3, 1, :undeclared), split_on(2, 1, 3, :undeclared)])
  expect link.base(99) == 99
  expect link.base(100) is none
}
