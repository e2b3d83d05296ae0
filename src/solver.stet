// Finds the cheapest consistent sequences of readings for one share.
//
// A sequence either reads a day or sets it aside for review. A day that's read has its close
// between its low and high, and agrees with the day before if that was read too. Only the close
// ties one day to the next, so a pass forward keeps the least total for each close. A pass backward
// then follows every way of reaching the least total, which is how ties are found.
import ./columns { Cells, Column }
import ./figures { Sixteenths }
import ./links { Link }
import ./readings { Reading }
import ./sequences { Choice, Sequence, Series }

part proofs/forward, proofs/backward

// What it costs to set a day aside, on top of its cells' cheapest readings.
pub type ReviewCost = Int where 1 <= it <= 1_000_000_000

// Each cell's readings are in order, cheapest first.
pub data Day { link: Link, cells: Cells<Frozen<List<Reading>>> }

// What the cheapest sequences do with one day. `values` has each value that any of them gives a
// cell, in rising order, and `is_set_aside` says whether any of them sets the day aside.
pub data Finding { values: Cells<List<Sixteenths>>, is_set_aside: Bool }

pub spec fn Finding.has(self, column: Column, value: Sixteenths?) -> Bool {
  if value is some(figure) { @values.get(column).has(figure) } else { @is_set_aside }
}

// The finding has all that the cheapest sequences do with this day, once each, and nothing else.
pub spec fn Finding.is_exact(self, series: Series, at: Int) -> Bool {
  opaque
  every column: Column {
    is_rising(@values.get(column))
      and every value: Sixteenths? { @has(column, value) == series.may_give(at, column, value) }
  }
}

pub spec fn is_rising(values: [Sixteenths]) -> Bool {
  every at in 1..values.size { values[at - 1] < values[at] }
}

// How a sequence leaves a day: with this close, or with none if it sets the day aside.
type Ending = Sixteenths?

// The least total for each way of leaving a day, unless it's more than `set_aside`.
type Totals { by_ending: List<(Ending, Int)>, set_aside: Int, least: Int }
  claim @by_ending.size > 0 and @by_ending[0].0 is none and @by_ending[0].1 == @set_aside
  claim every entry in @by_ending { @least <= entry.1 <= @set_aside }
  claim any entry in @by_ending { entry.1 == @least }
  claim every later in 0..@by_ending.size {
    every earlier in 0..later { @by_ending[earlier].0 != @by_ending[later].0 }
  }

// A way to read a day: from how the day before was left, to this day's close.
data Step { previous: Ending, close: Sixteenths }

// The values that a cell may have.
type Span = any_value | at_least(Int) | at_most(Int) | exactly(Int) | one_of(List<Int>)

pub fn solve(days: [Day], review_cost: ReviewCost) -> List<Finding> {
  proved require every day in days { sequences.is_ranked(day) }
  spec series = Series { days, review_cost }
  claim any sequence: Sequence { series.is_cheapest(sequence) }
  claim result.size == days.size and every at, finding in result { finding.is_exact(series, at) }

  totals = least_totals(days, review_cost)
  var findings = List<Finding>(), endings = totals[days.size].cheapest_endings()
  proof after_every_day(endings, totals[days.size], series)
  for at, day in reverse days {
    invariant findings.size == days.size - at
      and are_cheapest_endings(endings, totals[at], series, at)
    invariant every back, found in findings { found.is_exact(series, days.size - 1 - back) }

    spec stage = stage_at(series, totals, at)
    (finding, earlier) = retrace(totals[at], day, totals[at + 1], endings, proof_only(review_cost))
    proof step_back(stage, series, at, endings, earlier)
    prove every column: Column {
      every value: Sixteenths? {
        finding.has(column, value) == series.may_give(at, column, value)
      }
    } by {
      found_by_the_cheapest(stage, series, at, endings, finding, column)
    }

    findings.push(finding)
    endings = earlier
  }

  findings.reverse()
  findings
}

// Item `at` of the result is for the days before `at`.
fn least_totals(days: [Day], review_cost: ReviewCost) -> List<Totals> {
  proved require every day in days { sequences.is_ranked(day) }
  spec series = Series { days, review_cost }
  claim result.size == days.size + 1 and result[days.size].are_least(series, days.size)
  claim every at in 0..days.size { stage_at(series, result, at).is_at(series, at) }

  var totals: List<Totals> = [Totals { by_ending: [(none, 0)], set_aside: 0, least: 0 }]
  proof before_any_day(totals[0], series)
  for at, day in days {
    // The newest totals are the least for the days so far.
    invariant totals.size == at + 1 and totals[at].are_least(series, at)

    totals.push(advance(totals[at], day, review_cost))
    proof step_forward(stage_at(series, totals, at), series, at)
  }

  totals
}

fn advance(before: Totals, day: Day, review_cost: ReviewCost) -> Totals {
  proved require sequences.is_ranked(day)
  claim Stage { before, day, review_cost, after: result }.is_right()

  // A cell such as "4S" has to be repaired in any sequence, so setting it aside saves nothing.
  unavoidable = Column.all.sum(column => day.cells.get(column).first()?.cost else 0)
  set_aside = before.least + unavoidable + review_cost

  var by_ending = List<(Ending, Int)>(), least = set_aside
  by_ending.push((none, set_aside))
  closes = day.cells.close.value
  for at, close in closes {
    invariant every entry in by_ending {
      every later in at..closes.size { entry.0 != closes[later].value }
    }

    // Each total that's kept is the least for its close.
    invariant every entry in by_ending {
      if entry.0 is some(value) {
        is_floor(before, day, value, entry.1) and is_reached(before, day, value, entry.1)
      }
    }

    // A close is only left out if it's dearer than setting the day aside.
    invariant every done in closes[..at] {
      is_floor(before, day, done.value, set_aside + 1)
        or any entry in by_ending { entry.0 == done.value }
    }

    // Any day can follow one that's set aside, so a dearer ending can never catch up.
    total = least_total(before, day, close, set_aside + 1)
    if total > set_aside { continue }
    by_ending.push((close.value, total))
    least = min(least, total)
  }

  after = Totals { by_ending, set_aside, least }
  proof right_for_each_close(Stage { before, day, review_cost, after })
  after
}

// Returns the least total for a close, or `too_dear` if it can't be reached for less than that.
fn least_total(before: Totals, day: Day, close: Reading, too_dear: Int) -> Int {
  proved require sequences.is_ranked(day) and day.cells.close.value.has(close)
  claim result <= too_dear and is_floor(before, day, close.value, result)
  claim result == too_dear or is_reached(before, day, close.value, result)

  prove every move: Move {
    if move.is_allowed(day) and move.choice is some(cells) and cells.close.value == close.value {
      day.admits(Step { previous: none, close: close.value }, :high, cells.high)
        and day.admits(Step { previous: none, close: close.value }, :low, cells.low)
        and day.admits(Step { previous: move.previous, close: close.value }, :change, cells.change)
        and cells.close == close
        and cells.change.cost >= 0
    }
  }

  // The high and the low don't depend on the day before.
  alone = Step { previous: none, close: close.value }
  high = day.cheapest_in(alone, :high) else return too_dear
  low = day.cheapest_in(alone, :low) else return too_dear
  prices = high.cost + low.cost + close.cost

  var least = too_dear
  for at, (previous, so_far) in before.by_ending {
    invariant every entry in before.by_ending[..at] {
      every change in day.cells.change.value {
        if day.admits(Step { previous: entry.0, close: close.value }, :change, change) {
          least <= entry.1 + prices + change.cost
        }
      }
    }

    if so_far + prices >= least { continue }
    change = day.cheapest_in(Step { previous, close: close.value }, :change) else continue
    proof reached_by(
      before,
      day,
      Step { previous, close: close.value },
      Cells { high, low, close, change },
    )
    least = min(least, so_far + prices + change.cost)
  }

  least
}

// Given how the cheapest sequences leave a day, returns what they do with it, and how they leave
// the day before.
fn retrace(
  before: Totals,
  day: Day,
  after: Totals,
  endings: Set<Ending>,
  review_cost: ProofOnly<ReviewCost>,
) -> (Finding, Set<Ending>) {
  spec stage = Stage { before, day, review_cost, after }
  proved require sequences.is_ranked(day) and stage.is_right()
  claim every column: Column {
    stage.gives(endings, result.0, column) and is_rising(result.0.values.get(column))
  }

  claim stage.starts_from(endings, result.1)

  is_set_aside = endings.has(none)
  steps = cheapest_steps(before, day, after, endings)

  var earlier = if is_set_aside { before.cheapest_endings() } else { Set<Ending>() }
  for at, step in steps {
    invariant every previous: Ending {
      earlier.has(previous)
        == ((is_set_aside and before.of(previous) == before.least)
          or any done in steps[..at] { done.previous == previous })
    }

    earlier.add(step.previous)
  }

  proof earlier_endings(stage, endings, steps, earlier)

  values = columns.cells_by(column => day.values_for(steps, column))
  finding = Finding { values, is_set_aside }
  prove every column: Column { stage.gives(endings, finding, column) } by {
    found_values(stage, endings, steps, finding, column)
  }

  (finding, earlier)
}

// Returns each step that reaches one of the endings for its least total.
fn cheapest_steps(before: Totals, day: Day, after: Totals, endings: Set<Ending>) -> List<Step> {
  proved require sequences.is_ranked(day)
  claim are_kept_steps(before, day, after, endings, result)

  var steps = List<Step>()
  for at, (ending, total) in after.by_ending {
    invariant every step in steps {
      is_tight(before, day, after, step) and endings.has(step.close)
    }

    invariant every step: Step {
      if is_tight(before, day, after, step)
          and endings.has(step.close)
          and after.by_ending[..at].any(entry => entry.0 == step.close) {
        steps.has(step)
      }
    }

    close = ending else continue
    if not endings.has(close) { continue }
    spec found = steps
    for tried, (previous, so_far) in before.by_ending {
      invariant every step in found { steps.has(step) }
      invariant every entry in before.by_ending[..tried] {
        if is_tight(before, day, after, Step { previous: entry.0, close }) {
          steps.has(Step { previous: entry.0, close })
        }
      }

      if so_far > total { continue }
      step = Step { previous, close }
      if day.cheapest_for(step) is some(cells) and so_far + cost_of(cells) == total {
        steps.push(step)
      }
    }
  }

  steps
}

// Returns the values that a cell may have in a step. Within a step, no cell limits another.
inline fn Day.span(self, step: Step, column: Column) -> Span {
  claim every value: Sixteenths { result.has(value) == @fits(step, column, value) }

  match column {
    :high => :at_least(step.close)
    :low => :at_most(step.close)
    :close => :exactly(step.close)
    :change => {
      previous = step.previous else return :any_value
      if not @link.is_checked() { return :any_value }
      if @link is :follows { return :exactly(step.close - previous) }  // Most days need no list.
      :one_of(@link.bases(previous).map(base => step.close - base))
    }
  }
}

inline fn Span.has(self, value: Int) -> Bool {
  match self {
    :any_value => true
    :at_least(least) => value >= least
    :at_most(most) => value <= most
    :exactly(only) => value == only
    :one_of(values) => values.has(value)
  }
}

// Returns one of the cheapest ways to read the day in this step, if there's any way.
fn Day.cheapest_for(self, step: Step) -> Cells<Reading>? {
  claim result == @first_fits(step)
  claim if sequences.is_ranked(self) and result is some(cells) { sum_of(cells) >= 0 }

  change = try @cheapest_in(step, :change)  // This is the likeliest to have none.
  high = try @cheapest_in(step, :high)
  low = try @cheapest_in(step, :low)
  Cells { high, low, close: try @cheapest_in(step, :close), change }
}

inline fn Day.cheapest_in(self, step: Step, column: Column) -> Reading? {
  claim result == @first_fit(step, column)
  claim if result is some(cheapest) { @admits(step, column, cheapest) }
  claim every reading: Reading {
    if sequences.is_ranked(self) and @admits(step, column, reading) {
      result is some(cheapest) and cheapest.cost <= reading.cost
    }
  }

  span = @span(step, column)
  @cells.get(column).first_where(reading => span.has(reading.value))
}

fn cost_of(cells: Cells<Reading>) -> Int {
  cells.high.cost + cells.low.cost + cells.close.cost + cells.change.cost
}

// Returns each value that's the cheapest for a cell in one of the steps, in rising order.
fn Day.values_for(self, steps: [Step], column: Column) -> List<Sixteenths> {
  proved require sequences.is_ranked(self)
  claim @has_values_for(steps, column, result) and is_rising(result)

  var values = List<Sixteenths>()
  for at, step in steps {
    invariant @has_values_for(steps[..at], column, values)

    spec found = values
    span = @span(step, column)
    cheapest = @cheapest_in(step, column) else panic("a step is only taken if it can be read")
    for tried, reading in @cells.get(column).value {
      invariant every value: Sixteenths {
        values.has(value)
          == (found.has(value) or any one in @cells.get(column).value[..tried] {
            one.value == value and @is_cheapest_in(step, column, one)
          })
      }

      if reading.cost > cheapest.cost { break }
      if span.has(reading.value) { values.push(reading.value) }
    }
  }

  values.sort()
  values.dedup()
  values
}

fn Totals.cheapest_endings(self) -> Set<Ending> {
  claim every ending: Ending { result.has(ending) == (@of(ending) == @least) }

  var endings = Set<Ending>()
  for at, (ending, total) in @by_ending {
    invariant every other: Ending {
      endings.has(other) == any entry in @by_ending[..at] { entry.0 == other and entry.1 == @least }
    }

    if total == @least { endings.add(ending) }
  }

  endings
}
