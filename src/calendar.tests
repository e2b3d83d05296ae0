// The 7th, 14th and 21st of May 1962 were Mondays.
fn may(day: Int) -> Date { Date.of(1962, 5, day) else panic("that's a day in May") }

fn gap(day: Int, share: Text?, reason: Reason) -> Gap { Gap { date: may(day), share, reason } }

test "a weekend is no gap, but a weekday is" {
  calendar = Calendar(Set(), [])
  expect calendar.between("A", may(7), may(8)) == :nothing
  expect calendar.between("A", may(11), may(14)) == :nothing
  expect calendar.between("A", may(11), may(16)) == :undeclared(may(14))
}

fn weeks_from(day: Date, weeks: Int) -> Date { Date.from_day_number(day.day_number() + 7 * weeks) }

test "a weekend day counts if there's an issue for that day of the week within 52 weeks" {
  day = may(each(12, 13))
  far = [53, -53, 200, -54].map(weeks => weeks_from(day, weeks))
  expect Calendar(Set.of(far), []).between("A", may(11), may(14)) == :nothing

  near = weeks_from(day, each(-52..=52))
  expect Calendar(Set.of(far + [near]), []).between("A", may(11), may(14)) == :undeclared(day)
}

test "a Saturday's issue says nothing about Sundays, nor a Sunday's about Saturdays" {
  day = each(12, 13)
  calendar = Calendar(Set.of([may(day + 7)]), [gap(day, none, :no_trading)])
  expect calendar.between("A", may(11), may(14)) == :nothing
}

test "a declaration covers its own day, for its own share or for all" {
  calendar = Calendar(Set(), [
    gap(22, none, :missing),
    gap(8, none, :missing),
    gap(10, "A", :missing),
    gap(15, none, :no_trading),
    gap(16, "A", :no_trading),
  ])

  expect calendar.between("B", may(7), may(9)) == :missing(may(8))
  expect calendar.between("B", may(7), may(8)) == :nothing
  expect calendar.between("B", may(8), may(9)) == :nothing
  expect calendar.between("A", may(9), may(11)) == :missing(may(10))
  expect calendar.between("B", may(9), may(11)) == :undeclared(may(10))
  expect calendar.between("A", may(14), may(17)) == :nothing
  expect calendar.between("B", may(14), may(17)) == :undeclared(may(16))
  expect calendar.between("B", may(14), may(23)) == :missing(may(22))
}

test "a day that's declared both ways is missing, even at a weekend" {
  shares: List<Text?> = [none, "A"]
  calendar = Calendar(Set(), [gap(12, each(shares), :no_trading), gap(12, each(shares), :missing)])
  expect calendar.between("A", may(11), may(14)) == :missing(may(12))
}

test "the first and last dates there are can be neighbors" {
  first = Date.from_day_number(-719_528)
  last = Date.from_day_number(2_932_896)
  expect Calendar(Set(), []).between("A", first, last) is :undeclared(_)
}
