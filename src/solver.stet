// Finds the cheapest consistent sequences of readings for one share.
//
// A sequence either reads a day or sets it aside for review. A day that's read has its close
// between its low and high, and agrees with the day before if that was read too. Only the close
// ties one day to the next, so a pass forward keeps the least total for each close. A pass backward
// then follows every way of reaching the least total, which is how ties are found.
import ./candidates { Candidates, Span }
import ./columns { Cells, Column }
import ./figures { Sixteenths }
import ./links { Link }
import ./readings { Reading }
import ./sequences { Choice, Sequence, Series }

part proofs/forward, proofs/backward

// What it costs to set a day aside, on top of its cells' cheapest readings.
pub type ReviewCost = Int where 1 <= it <= 1_000_000_000

pub data Day { link: Link, cells: Cells<Frozen<Candidates>> }

// What the cheapest sequences do with one day. `values` has each value that any of them gives a
// cell, in rising order, and `is_set_aside` says whether any of them sets the day aside.
pub data Finding { values: Cells<List<Sixteenths>>, is_set_aside: Bool }

pub spec fn Finding.has(self, column: Column, value: Sixteenths?) -> Bool {
  if value is some(figure) { @values.get(column).has(figure) } else { @is_set_aside }
}

// The finding has all that the cheapest sequences do with this day, once each, and nothing else.
pub spec fn Finding.is_exact(self, series: Series, at: Int) -> Bool {
  opaque
  every column: Column {
    is_rising(@values.get(column))
      and every value: Sixteenths? { @has(column, value) == series.may_give(at, column, value) }
  }
}

pub spec fn is_rising(values: [Sixteenths]) -> Bool {
  every at in 1..values.size { values[at - 1] < values[at] }
}

// How a sequence leaves a day: with this close, or with none if it sets the day aside.
type Ending = Sixteenths?

// The least total for each way of leaving a day, unless it's more than `set_aside`.
type Totals { by_ending: Map<Ending, Int>, set_aside: Int, least: Int }
  claim @by_ending.get(none) == @set_aside
  claim every _, total in @by_ending { @least <= total <= @set_aside }
  claim any ending: Ending { @by_ending.get(ending) == @least }

// A way to read a day: from how the day before was left, to this day's close.
data Step { previous: Ending, close: Sixteenths }

pub fn solve(days: [Day], review_cost: ReviewCost) -> List<Finding> {
  spec series = Series { days, review_cost }
  claim any sequence: Sequence { series.is_cheapest(sequence) }
  claim result.size == days.size and every at, finding in result { finding.is_exact(series, at) }

  totals = least_totals(days, review_cost)
  var findings = List<Finding>(), endings = totals[days.size].cheapest_endings()
  proof after_every_day(endings, totals[days.size], series)
  for at, day in reverse days {
    invariant findings.size == days.size - at
      and are_cheapest_endings(endings, totals[at], series, at)
    invariant every back, found in findings { found.is_exact(series, days.size - 1 - back) }

    spec stage = stage_at(series, totals, at)
    (finding, earlier) = retrace(totals[at], day, totals[at + 1], endings, proof_only(review_cost))
    proof step_back(stage, series, at, endings, earlier)
    prove every column: Column {
      every value: Sixteenths? {
        finding.has(column, value) == series.may_give(at, column, value)
      }
    } by {
      found_by_the_cheapest(stage, series, at, endings, finding, column)
    }

    findings.push(finding)
    endings = earlier
  }

  findings.reverse()
  findings
}

// Item `at` of the result is for the days before `at`.
fn least_totals(days: [Day], review_cost: ReviewCost) -> List<Totals> {
  spec series = Series { days, review_cost }
  claim result.size == days.size + 1 and result[days.size].are_least(series, days.size)
  claim every at in 0..days.size { stage_at(series, result, at).is_at(series, at) }

  var totals: List<Totals> = [Totals(0)]
  proof before_any_day(totals[0], series)
  for at, day in days {
    // The newest totals are the least for the days so far.
    invariant totals.size == at + 1 and totals[at].are_least(series, at)

    totals.push(advance(totals[at], day, review_cost))
    proof step_forward(stage_at(series, totals, at), series, at)
  }

  totals
}

fn advance(before: Totals, day: Day, review_cost: ReviewCost) -> Totals {
  claim Stage { before, day, review_cost, after: result }.is_right()

  // A cell such as "4S" has to be repaired in any sequence, so setting it aside saves nothing.
  unavoidable = Column.all.sum(column => day.cells.get(column).ranked.first()?.cost else 0)
  var after = Totals(before.least + unavoidable + review_cost)
  for previous, so_far in before.by_ending {
    invariant after.set_aside == before.least + unavoidable + review_cost
    invariant after.are_reached_from(before, day)
    invariant every done: Ending {
      if is_followed(before, day, done) and not _rest.has(done) {
        after.are_floor_from(day, done, before.of(done))
      }
    }

    // An unchecked change can follow any ending, so only the cheapest matter.
    if so_far > before.least and not day.link.is_checked() { continue }
    spec was = after
    after.follow(day, previous, so_far)
    proof still_reached(before, day, previous, was, after)
  }

  proof right_for_each_close(Stage { before, day, review_cost, after })
  after
}

// Returns the totals for a day that can only be set aside.
fn Totals.new(set_aside: Int) -> Totals {
  claim result.set_aside == set_aside and every close: Sixteenths { not result.has(close) }

  var by_ending = Map<Ending, Int>()
  by_ending[none] = set_aside
  Totals { by_ending, set_aside, least: set_aside }
}

// Lowers the total for each close that's cheaper from this ending of the day before.
fn Totals.follow(edit self, day: Day, previous: Ending, so_far: Int) {
  claim @set_aside == old @set_aside
  claim @are_lowered_from(old self, day, previous, so_far)
    and @are_floor_from(day, previous, so_far)

  // Any day can follow one that's set aside, so a dearer ending can never catch up.
  closes = day.closes_after(previous, @set_aside - so_far)
  for at, close in closes {
    invariant @set_aside == old @set_aside and @are_lowered_from(old self, day, previous, so_far)
    invariant every cells: Cells<Reading> {
      if sequences.is_allowed(day, previous, cells) and closes[..at].has(cells.close.value) {
        @of(cells.close.value) <= so_far + sum_of(cells)
      }
    }

    cost = day.least_cost(Step { previous, close }) else continue
    @lower(close, so_far + cost)
  }
}

fn Totals.lower(edit self, close: Sixteenths, total: Int) {
  claim @set_aside == old @set_aside
  claim every ending: Ending {
    @of(ending)
      == if ending == close { min(total, (old self).of(ending)) } else { (old self).of(ending) }
  }

  if total > @set_aside { return }

  edit known = @by_ending.get_or_insert(close, total)
  known = min(known, total)
  @least = min(@least, total)
}

// Returns the closes that are worth trying, if reading the day may cost no more than the budget.
fn Day.closes_after(self, previous: Ending, budget: Int) -> List<Sixteenths> {
  claim every cells: Cells<Reading> {
    if sequences.is_allowed(self, previous, cells) and sum_of(cells) <= budget {
      result.has(cells.close.value)
    }
  }

  if previous is some(previous_close) and @link.is_checked() {
    // A change mostly has far fewer readings than a close.
    var closes = List<Sixteenths>()
    bases = @link.bases(previous_close)
    changes = @cells.change.up_to(budget)
    for at, base in bases {
      for tried, change in changes {
        invariant every done in bases[..at] { @has_closes_from(done, changes, closes) }
        invariant @has_closes_from(base, changes[..tried], closes)

        if @cells.close.with_value(base + change.value) is some(close) { closes.push(close.value) }
      }
    }

    return closes
  }

  @cells.close.up_to(budget).map(close => close.value)
}

// Given how the cheapest sequences leave a day, returns what they do with it, and how they leave
// the day before.
fn retrace(
  before: Totals,
  day: Day,
  after: Totals,
  endings: Set<Ending>,
  review_cost: ProofOnly<ReviewCost>,
) -> (Finding, Set<Ending>) {
  spec stage = Stage { before, day, review_cost, after }
  proved require stage.is_right()
  claim every column: Column {
    stage.gives(endings, result.0, column) and is_rising(result.0.values.get(column))
  }

  claim stage.starts_from(endings, result.1)

  is_set_aside = endings.has(none)
  steps = cheapest_steps(before, day, after, endings)

  var earlier = if is_set_aside { before.cheapest_endings() } else { Set<Ending>() }
  for at, step in steps {
    invariant every previous: Ending {
      earlier.has(previous)
        == ((is_set_aside and before.of(previous) == before.least)
          or any done in steps[..at] { done.previous == previous })
    }

    earlier.add(step.previous)
  }

  proof earlier_endings(stage, endings, steps, earlier)

  values = columns.cells_by(column => day.values_for(steps, column))
  finding = Finding { values, is_set_aside }
  prove every column: Column { stage.gives(endings, finding, column) } by {
    found_values(stage, endings, steps, finding, column)
  }

  (finding, earlier)
}

// Returns each step that reaches one of the endings for its least total.
fn cheapest_steps(before: Totals, day: Day, after: Totals, endings: Set<Ending>) -> List<Step> {
  claim are_kept_steps(before, day, after, endings, result)

  var steps = List<Step>()
  for ending, total in after.by_ending {
    invariant every step in steps {
      is_tight(before, day, after, step) and endings.has(step.close)
    }

    invariant every step: Step {
      if is_tight(before, day, after, step)
          and endings.has(step.close)
          and not _rest.has(step.close) {
        steps.has(step)
      }
    }

    close = ending else continue
    if not endings.has(close) { continue }
    spec found = steps
    for previous, so_far in before.by_ending {
      invariant every step in steps {
        is_tight(before, day, after, step) and endings.has(step.close)
      }

      invariant every step in found { steps.has(step) }
      invariant every done: Ending {
        if not _rest.has(done) and is_tight(before, day, after, Step { previous: done, close }) {
          steps.has(Step { previous: done, close })
        }
      }

      prove before.of(previous) == so_far and after.of(close) == total
      if so_far > total { continue }
      step = Step { previous, close }
      if day.least_cost(step) is some(cost) and so_far + cost == total { steps.push(step) }
    }
  }

  steps
}

// Returns the values that a cell may have in a step. Within a step, no cell limits another.
inline fn Day.span(self, step: Step, column: Column) -> Span {
  claim every value: Sixteenths { result.has(value) == @fits(step, column, value) }

  match column {
    :high => :at_least(step.close)
    :low => :at_most(step.close)
    :close => :exactly(step.close)
    :change => {
      previous = step.previous else return :any_value
      if not @link.is_checked() { return :any_value }
      if @link is :follows { return :exactly(step.close - previous) }  // Most days need no list.
      :one_of(@link.bases(previous).map(base => step.close - base))
    }
  }
}

// Returns the least that it costs to read the day in this step, if there's any way.
fn Day.least_cost(self, step: Step) -> Int? {
  claim if @first_fits(step) is some(cells) {
    result is some(cost) and cost == sum_of(cells) >= 0
  } else {
    result is none
  }

  change = try @cheapest_in(step, :change)  // This is the likeliest to have none.
  high = try @cheapest_in(step, :high)
  low = try @cheapest_in(step, :low)
  close = try @cheapest_in(step, :close)
  high.cost + low.cost + close.cost + change.cost
}

inline fn Day.cheapest_in(self, step: Step, column: Column) -> Reading? {
  claim result?.cost == @first_fit(step, column)?.cost
  claim if result is some(cheapest) { @admits(step, column, cheapest) }
  claim every reading: Reading {
    if @admits(step, column, reading) { result is some(cheapest) and cheapest.cost <= reading.cost }
  }

  @cells.get(column).cheapest_in(@span(step, column))
}

// Returns each value that's the cheapest for a cell in one of the steps, in rising order.
fn Day.values_for(self, steps: [Step], column: Column) -> List<Sixteenths> {
  claim @has_values_for(steps, column, result) and is_rising(result)

  var values = List<Sixteenths>()
  for at, step in steps {
    invariant @has_values_for(steps[..at], column, values)

    spec found = values
    span = @span(step, column)
    cheapest = @cheapest_in(step, column) else panic("a step is only taken if it can be read")
    for tried, reading in @cells.get(column).ranked {
      invariant every value: Sixteenths {
        values.has(value)
          == (found.has(value) or any one in @cells.get(column).ranked[..tried] {
            one.value == value and @is_cheapest_in(step, column, one)
          })
      }

      if reading.cost > cheapest.cost { break }
      if span.has(reading.value) { values.push(reading.value) }
    }
  }

  values.sort()
  values.dedup()
  values
}

fn Totals.cheapest_endings(self) -> Set<Ending> {
  claim every ending: Ending { result.has(ending) == (@of(ending) == @least) }

  var endings = Set<Ending>()
  for ending, total in @by_ending {
    if total == @least { endings.add(ending) }
  }

  endings
}
