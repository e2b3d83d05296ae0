// Finds the cheapest consistent sequences of readings for one share.
//
// A sequence either reads a day or sets it aside for review. A day that's read has its close
// between its low and high, and agrees with the day before if that was read too. Only the close
// ties one day to the next, so a pass forward keeps the least total for each close. A pass backward
// then follows every way of reaching the least total, which is how ties are found.
import ./columns { Cells, Column }
import ./figures { Sixteenths }
import ./links { Link }
import ./readings { Reading }

// What it costs to set a day aside, on top of its cells' cheapest readings.
pub type ReviewCost = Int where 1 <= it <= 1_000_000_000

// Each cell's readings are in order, cheapest first.
pub data Day { link: Link, cells: Cells<Frozen<List<Reading>>> }

// What the cheapest sequences do with one day. `values` has each value that any of them gives a
// cell, in rising order, and `is_set_aside` says whether any of them sets the day aside.
pub data Finding { values: Cells<List<Sixteenths>>, is_set_aside: Bool }

// How a sequence leaves a day: with this close, or with none if it sets the day aside.
type Ending = Sixteenths?

// The least total for each way of leaving a day.
type Totals { by_close: List<(Sixteenths, Int)>, set_aside: Int, least: Int }

pub fn solve(days: [Day], review_cost: ReviewCost) -> List<Finding> {
  // `totals[at]` is for the days before `at`.
  var totals: List<Totals> = [Totals { by_close: [], set_aside: 0, least: 0 }]
  for at, day in days { totals.push(advance(totals[at], day, review_cost)) }

  var findings = List<Finding>(), endings = totals[days.size].cheapest_endings()
  for at, day in reverse days {
    (finding, earlier) = retrace(totals[at], day, totals[at + 1], endings)
    findings.push(finding)
    endings = earlier
  }

  findings.reverse()
  findings
}

fn advance(before: Totals, day: Day, review_cost: ReviewCost) -> Totals {
  // A cell such as "4S" has to be repaired in any sequence, so setting it aside saves nothing.
  unavoidable = Column.all.sum(column => day.cells.get(column).first()?.cost else 0)
  set_aside = before.least + unavoidable + review_cost

  var after = Totals { by_close: [], set_aside, least: set_aside }
  for close in day.cells.close.value {
    prices = day.cost_of_prices(close) else continue
    var total = Int.max_value()
    each_arrival(before, day, close.value, (_, _, so_far) => {
      total = min(total, so_far + prices)
    })

    // Any day can follow one that's set aside, so a dearer ending can never catch up.
    if total > set_aside { continue }
    after.by_close.push((close.value, total))
    after.least = min(after.least, total)
  }

  after
}

// Given how the cheapest sequences leave a day, returns what they do with it, and how they leave
// the day before.
fn retrace(
  before: Totals,
  day: Day,
  after: Totals,
  endings: Set<Ending>,
) -> (Finding, Set<Ending>) {
  is_set_aside = endings.has(none)
  var earlier = if is_set_aside { before.cheapest_endings() } else { Set<Ending>() }
  var values = columns.cells_by(_ => List<Sixteenths>())

  for (value, total) in after.by_close {
    if not endings.has(value) { continue }
    close = day.cells.close.first_where(reading => reading.value == value)
      else panic("a total is for one of the day's closes")
    prices = day.cost_of_prices(close) else panic("a total is for a close that has a range")

    values.close.push(value)
    values.high.append(cheapest_values(day.cells.high.value, high => high >= value))
    values.low.append(cheapest_values(day.cells.low.value, low => low <= value))
    each_arrival(before, day, value, (ending, change, so_far) => {
      if so_far + prices == total {
        earlier.add(ending)
        values.change.push(change)
      }
    })
  }

  (
    Finding { values: columns.cells_by(column => distinct(values.get(column))), is_set_aside },
    earlier,
  )
}

// Visits each way of reaching a close that could be the cheapest. `visit` gets the ending of the
// day before, this day's change, and the total with that change.
fn each_arrival(before: Totals, day: Day, close: Sixteenths, visit: fn(Ending, Sixteenths, Int)) {
  changes = day.cells.change.value
  each_cheapest(changes, change => visit(none, change.value, before.set_aside + change.cost))

  for (previous, total) in before.by_close {
    if not day.link.is_checked() {
      each_cheapest(changes, change => visit(previous, change.value, total + change.cost))
    } else if day.link.base(previous) is some(base) {
      change = changes.first_where(reading => base + reading.value == close) else continue
      visit(previous, change.value, total + change.cost)
    }
  }
}

fn each_cheapest(choices: [Reading], visit: fn(Reading)) {
  for choice in choices {
    if choice.cost > choices[0].cost { return }
    visit(choice)
  }
}

// Returns the cost of a close, with the cheapest high and low that it lies between.
fn Day.cost_of_prices(self, close: Reading) -> Int? {
  high = try @cells.high.first_where(reading => reading.value >= close.value)
  low = try @cells.low.first_where(reading => reading.value <= close.value)
  close.cost + high.cost + low.cost
}

fn cheapest_values(choices: [Reading], fits: fn(Sixteenths) -> Bool) -> List<Sixteenths> {
  var values = List<Sixteenths>()
  each_cheapest(choices.filter(choice => fits(choice.value)), choice => values.push(choice.value))
  values
}

fn Totals.cheapest_endings(self) -> Set<Ending> {
  var endings = Set<Ending>()
  if @set_aside == @least { endings.add(none) }
  for (close, total) in @by_close {
    if total == @least { endings.add(close) }
  }

  endings
}

fn distinct(values: [Sixteenths]) -> List<Sixteenths> {
  var sorted = values.sorted()
  sorted.dedup()
  sorted
}
