// Why the pass backward finds what every cheapest sequence does, and nothing else.
part of solver

// A cell's readings are ranked, so the first that fits a step is one of the cheapest.
spec fn Day.first_fit(self, step: Step, column: Column) -> Reading? {
  @cells.get(column).ranked.first_where(reading => @fits(step, column, reading.value))
}

spec fn Day.first_fits(self, step: Step) -> Cells<Reading>? {
  Cells {
    high: try @first_fit(step, :high),
    low: try @first_fit(step, :low),
    close: try @first_fit(step, :close),
    change: try @first_fit(step, :change),
  }
}

spec fn Day.is_cheapest_in(self, step: Step, column: Column, reading: Reading) -> Bool {
  @admits(step, column, reading)
    and @first_fit(step, column) is some(cheapest)
    and reading.cost == cheapest.cost
}

spec fn Day.may_give(self, step: Step, column: Column, value: Sixteenths) -> Bool {
  any reading in @cells.get(column).ranked {
    reading.value == value and @is_cheapest_in(step, column, reading)
  }
}

// The step reaches its close for the least total.
spec fn is_tight(before: Totals, day: Day, after: Totals, step: Step) -> Bool {
  before.has(step.previous)
    and after.has(step.close)
    and day.first_fits(step) is some(cells)
    and before.of(step.previous) + sum_of(cells) == after.of(step.close)
}

// A move that reads the day is best just if its step is tight, and each cell is cheapest in that.
proof fn best_reading(stage: Stage, previous: Ending, cells: Cells<Reading>) {
  require stage.is_right()

  spec step = Step { previous, close: cells.close.value }
  claim stage.is_best(Move { previous, choice: cells })
    == (is_tight(stage.before, stage.day, stage.after, step)
      and stage.day.is_cheapest_in(step, :high, cells.high)
      and stage.day.is_cheapest_in(step, :low, cells.low)
      and stage.day.is_cheapest_in(step, :close, cells.close)
      and stage.day.is_cheapest_in(step, :change, cells.change))

  if stage.day.first_fits(step) is some(cheapest) and stage.before.has(previous) {
    spec move = Move { previous, choice: cheapest }
    prove move.is_allowed(stage.day) and stage.after.of(move.ending()) <= stage.total(move)
  }
}

// A move that sets the day aside is best just if the day before was left as cheaply as it can be.
proof fn best_setting_aside(stage: Stage, previous: Ending) {
  require stage.is_right()
  claim stage.is_best(Move { previous, choice: none })
    == (stage.before.of(previous) == stage.before.least)

  spec move = Move { previous: stage.before.cheapest_ending(), choice: none }
  prove move.is_allowed(stage.day)
    and stage.before.has(move.previous)
    and stage.after.of(move.ending()) <= stage.total(move)
}

// The move is best, and leads to one of these endings.
spec fn Stage.keeps(self, endings: Set<Ending>, move: Move) -> Bool {
  @is_best(move) and endings.has(move.ending())
}

// `earlier` has just the endings that the kept moves start from.
spec fn Stage.starts_from(self, endings: Set<Ending>, earlier: Set<Ending>) -> Bool {
  opaque
  (every move: Move {
    if @keeps(endings, move) { earlier.has(move.previous) }
  })
    and every previous: Ending {
      if earlier.has(previous) {
        any move: Move { @keeps(endings, move) and move.previous == previous }
      }
    }
}

// The finding has just what the kept moves do with a cell.
spec fn Stage.gives(self, endings: Set<Ending>, finding: Finding, column: Column) -> Bool {
  opaque
  (every move: Move {
    if @keeps(endings, move) { finding.has(column, sequences.value_in(move.choice, column)) }
  })
    and every value: Sixteenths? {
      if finding.has(column, value) {
        any move: Move {
          @keeps(endings, move) and sequences.value_in(move.choice, column) == value
        }
      }
    }
}

spec fn are_kept_steps(
  before: Totals,
  day: Day,
  after: Totals,
  endings: Set<Ending>,
  steps: [Step],
) -> Bool {
  every step: Step {
    steps.has(step) == (is_tight(before, day, after, step) and endings.has(step.close))
  }
}

proof fn earlier_endings(stage: Stage, endings: Set<Ending>, steps: [Step], earlier: Set<Ending>) {
  require stage.is_right()
  require are_kept_steps(stage.before, stage.day, stage.after, endings, steps)
  require every previous: Ending {
    earlier.has(previous)
      == ((endings.has(none) and stage.before.of(previous) == stage.before.least)
        or any step in steps { step.previous == previous })
  }

  claim stage.starts_from(endings, earlier)

  prove every move: Move {
    if stage.keeps(endings, move) { earlier.has(move.previous) }
  } by {
    if move.choice is some(cells) { best_reading(stage, move.previous, cells) }
  }

  prove every previous: Ending {
    if earlier.has(previous) {
      any move: Move { stage.keeps(endings, move) and move.previous == previous }
    }
  } by {
    if steps.first_where(kept => kept.previous == previous) is some(step) {
      if stage.day.first_fits(step) is some(cells) { best_reading(stage, previous, cells) }
    } else {
      best_setting_aside(stage, previous)
    }
  }
}

// One cell of a tight step can be swapped for another that's just as cheap.
proof fn swap_cell(
  stage: Stage,
  endings: Set<Ending>,
  step: Step,
  column: Column,
  reading: Reading,
) {
  require stage.is_right(), endings.has(step.close)
  require is_tight(stage.before, stage.day, stage.after, step),
    stage.day.is_cheapest_in(step, column, reading)
  claim any move: Move {
    stage.keeps(endings, move) and sequences.value_in(move.choice, column) == reading.value
  }

  if stage.day.first_fits(step) is some(cells) {
    spec swapped = match column {
      :high => Cells { ..cells, high: reading }
      :low => Cells { ..cells, low: reading }
      :close => Cells { ..cells, close: reading }
      :change => Cells { ..cells, change: reading }
    }

    best_reading(stage, step.previous, swapped)
  }
}

proof fn found_values(
  stage: Stage,
  endings: Set<Ending>,
  steps: [Step],
  finding: Finding,
  column: Column,
) {
  require stage.is_right(), finding.is_set_aside == endings.has(none)
  require are_kept_steps(stage.before, stage.day, stage.after, endings, steps)
  require stage.day.has_values_for(steps, column, finding.values.get(column))
  claim stage.gives(endings, finding, column)

  prove every move: Move {
    if stage.keeps(endings, move) { finding.has(column, sequences.value_in(move.choice, column)) }
  } by {
    if move.choice is some(cells) { best_reading(stage, move.previous, cells) }
  }

  prove every value: Sixteenths? {
    if finding.has(column, value) {
      any move: Move {
        stage.keeps(endings, move) and sequences.value_in(move.choice, column) == value
      }
    }
  } by {
    if value is some(figure) {
      if steps.first_where(kept => stage.day.may_give(kept, column, figure)) is some(step)
          and stage.day.cells.get(column).ranked.first_where(
            one => one.value == figure and stage.day.is_cheapest_in(step, column, one)
          ) is some(reading) {
        swap_cell(stage, endings, step, column, reading)
      }
    }
  }
}

spec fn Day.has_values_for(self, steps: [Step], column: Column, values: [Sixteenths]) -> Bool {
  opaque
  every value: Sixteenths {
    values.has(value) == any step in steps { @may_give(step, column, value) }
  }
}

spec fn begins_a_cheapest(series: Series, start: Sequence) -> Bool {
  opaque
  any whole: Sequence {
    series.is_cheapest(whole) and whole.first(start.choices.size) == start
  }
}

// A sequence for the first `count` days begins a cheapest one just if it meets the totals, and has
// one of these endings.
spec fn are_cheapest_endings(
  endings: Set<Ending>,
  totals: Totals,
  series: Series,
  count: Int,
) -> Bool {
  opaque
  every start: Sequence {
    if start.choices.size == count {
      begins_a_cheapest(series, start)
        == (totals.is_met_by(start, series, count) and endings.has(start.close_before(count)))
    }
  }
}

proof fn after_every_day(endings: Set<Ending>, totals: Totals, series: Series) {
  spec count = series.days.size

  require totals.are_least(series, count)
  require every ending: Ending { endings.has(ending) == (totals.of(ending) == totals.least) }

  claim are_cheapest_endings(endings, totals, series, count)
  claim any sequence: Sequence { series.is_cheapest(sequence) }

  // Some sequence meets the least total, so the cheapest are just those that do.
  prove any sequence: Sequence {
    series.allows(sequence, count) and series.total(sequence) == totals.least
  }

  prove every sequence: Sequence {
    series.is_cheapest(sequence)
      == (series.allows(sequence, count) and series.total(sequence) == totals.least)
  }
}

proof fn cheapest_is_kept(
  stage: Stage,
  series: Series,
  at: Int,
  endings: Set<Ending>,
  whole: Sequence,
) {
  require stage.is_at(series, at),
    are_cheapest_endings(endings, stage.after, series, at + 1),
    series.is_cheapest(whole)
  claim stage.before.is_met_by(whole.first(at), series, at)
    and stage.keeps(endings, move_at(whole, at))
  claim whole.first(at).close_before(at) == whole.close_before(at)

  spec start = whole.first(at + 1)
  prove start.choices.size == at + 1 and begins_a_cheapest(series, start)
  shorten(stage, series, at, start)
}

proof fn step_back(
  stage: Stage,
  series: Series,
  at: Int,
  endings: Set<Ending>,
  earlier: Set<Ending>,
) {
  require stage.is_at(series, at),
    are_cheapest_endings(endings, stage.after, series, at + 1),
    stage.starts_from(endings, earlier)
  claim are_cheapest_endings(earlier, stage.before, series, at)

  prove every whole: Sequence {
    if series.is_cheapest(whole) {
      stage.before.is_met_by(whole.first(at), series, at)
        and earlier.has(whole.first(at).close_before(at))
    }
  } by {
    cheapest_is_kept(stage, series, at, endings, whole)
  }

  prove every start: Sequence {
    if stage.before.is_met_by(start, series, at) and earlier.has(start.close_before(at)) {
      begins_a_cheapest(series, start)
    }
  } by {
    prove every move: Move {
      if stage.keeps(endings, move) and move.previous == start.close_before(at) {
        begins_a_cheapest(series, start)
      }
    } by {
      extend(stage, series, at, start, move)
      prove begins_a_cheapest(series, extended(start, move.choice))
    }
  }
}

proof fn found_by_the_cheapest(
  stage: Stage,
  series: Series,
  at: Int,
  endings: Set<Ending>,
  finding: Finding,
  column: Column,
) {
  require stage.is_at(series, at),
    are_cheapest_endings(endings, stage.after, series, at + 1),
    stage.gives(endings, finding, column)
  claim every value: Sixteenths? {
    finding.has(column, value) == series.may_give(at, column, value)
  }

  prove every whole: Sequence {
    if series.is_cheapest(whole) {
      finding.has(column, sequences.value_in(whole.choices[at], column))
    }
  } by {
    cheapest_is_kept(stage, series, at, endings, whole)
  }

  prove every move: Move {
    if stage.keeps(endings, move) {
      series.may_give(at, column, sequences.value_in(move.choice, column))
    }
  } by {
    lead_up_to(stage, series, at, move)
  }
}
