// Why the pass forward finds the least total for each ending.
part of solver

// A choice for a day, with how the day before was left.
spec data Move { previous: Ending, choice: Choice }

spec fn Move.ending(self) -> Ending { @choice?.close.value }

spec fn Move.is_allowed(self, day: Day) -> Bool { sequences.is_allowed(day, @previous, @choice) }

// An ending that's too dear to be listed counts as just over `set_aside`.
spec fn Totals.of(self, ending: Ending) -> Int {
  opaque

  claim @least <= result <= @set_aside + 1
  claim if ending is none { result == @set_aside }
  claim every entry in @by_ending {
    if entry.0 == ending { result == entry.1 }
  }

  claim if result <= @set_aside {
    any entry in @by_ending { entry.0 == ending }
  }

  entry = @by_ending.first_where(listed => listed.0 == ending) else return @set_aside + 1
  entry.1
}

spec fn Totals.has(self, ending: Ending) -> Bool { @of(ending) <= @set_aside }

// The value is one that a cell may have in this step.
spec fn Day.fits(self, step: Step, column: Column, value: Sixteenths) -> Bool {
  match column {
    :high => value >= step.close
    :low => value <= step.close
    :close => value == step.close
    :change => {
      previous = step.previous else return true
      not @link.is_checked() or @link.has_base(previous, step.close - value)
    }
  }
}

// The reading is one that a cell may have in this step.
spec fn Day.admits(self, step: Step, column: Column, reading: Reading) -> Bool {
  @cells.get(column).value.has(reading) and @fits(step, column, reading.value)
}

// The spans say just what the rules do.
proof fn spans_are_the_rules(day: Day, step: Step, cells: Cells<Reading>) {
  claim (sequences.is_allowed(day, step.previous, cells) and cells.close.value == step.close)
    == (day.admits(step, :high, cells.high)
      and day.admits(step, :low, cells.low)
      and day.admits(step, :close, cells.close)
      and day.admits(step, :change, cells.change))
}

// One day of the search, with the totals on each side of it.
spec data Stage { before: Totals, day: Day, review_cost: Int, after: Totals }

spec fn Stage.total(self, move: Move) -> Int {
  @before.of(move.previous) + sequences.cost(@day, move.choice, @review_cost)
}

// The move reaches its ending for the least total.
spec fn Stage.is_best(self, move: Move) -> Bool {
  move.is_allowed(@day)
    and @before.has(move.previous)
    and @after.has(move.ending())
    and @total(move) == @after.of(move.ending())
}

// No move beats the total for its ending, and some move reaches each total that's listed.
spec fn Stage.is_right(self) -> Bool {
  opaque
  (every move: Move {
    if move.is_allowed(@day) and @before.has(move.previous) {
      @after.of(move.ending()) <= @total(move)
    }
  })
    and every ending: Ending {
      if @after.has(ending) {
        any move: Move { @is_best(move) and move.ending() == ending }
      }
    }
}

// No move reaches this close for less than `total`.
spec fn is_floor(before: Totals, day: Day, close: Sixteenths, total: Int) -> Bool {
  opaque
  every move: Move {
    if move.is_allowed(day)
        and before.has(move.previous)
        and move.choice is some(cells)
        and cells.close.value == close {
      total <= before.of(move.previous) + sum_of(cells)
    }
  }
}

// Some move reaches this close for just `total`.
spec fn is_reached(before: Totals, day: Day, close: Sixteenths, total: Int) -> Bool {
  opaque
  any move: Move {
    move.is_allowed(day)
      and before.has(move.previous)
      and move.choice is some(cells)
      and cells.close.value == close
      and total == before.of(move.previous) + sum_of(cells)
  }
}

spec fn sum_of(cells: Cells<Reading>) -> Int {
  cells.high.cost + cells.low.cost + cells.close.cost + cells.change.cost
}

proof fn reached_by(before: Totals, day: Day, step: Step, cells: Cells<Reading>) {
  require before.has(step.previous)
  require day.admits(step, :high, cells.high), day.admits(step, :low, cells.low)
  require day.admits(step, :close, cells.close), day.admits(step, :change, cells.change)
  claim is_reached(before, day, step.close, before.of(step.previous) + sum_of(cells))

  spans_are_the_rules(day, step, cells)
}

proof fn right_for_each_close(stage: Stage) {
  require stage.after.set_aside
    == stage.before.least + sequences.cost(stage.day, none, stage.review_cost)
  require every close in stage.day.cells.close.value {
    is_floor(stage.before, stage.day, close.value, stage.after.of(close.value))
  }

  require every close: Sixteenths {
    if stage.after.has(close) {
      is_reached(stage.before, stage.day, close, stage.after.of(close))
    }
  }

  claim stage.is_right()

  prove every move: Move {
    if move.is_allowed(stage.day) and stage.before.has(move.previous) {
      stage.after.of(move.ending()) <= stage.total(move)
    }
  } by {
    if move.choice is some(cells) {
      spans_are_the_rules(
        stage.day,
        Step { previous: move.previous, close: cells.close.value },
        cells,
      )
    }
  }

  prove every ending: Ending {
    if stage.after.has(ending) {
      any move: Move { stage.is_best(move) and move.ending() == ending }
    }
  } by {
    if stage.before.by_ending.first_where(entry => entry.1 == stage.before.least)
        is some(cheapest) {
      // The cheapest way to set the day aside follows the cheapest ending of the day before.
      prove stage.is_best(Move { previous: cheapest.0, choice: none })
    }
  }
}

// The sequence covers the first `count` days, and leaves them for the least total of its ending.
spec fn Totals.is_met_by(self, sequence: Sequence, series: Series, count: Int) -> Bool {
  series.allows(sequence, count)
    and @has(sequence.close_before(count))
    and series.total(sequence) == @of(sequence.close_before(count))
}

// No sequence for the first `count` days beats these totals, and each that's listed is met.
spec fn Totals.are_least(self, series: Series, count: Int) -> Bool {
  opaque
  (every sequence: Sequence {
    if series.allows(sequence, count) {
      @of(sequence.close_before(count)) <= series.total(sequence)
    }
  })
    and every ending: Ending {
      if @has(ending) {
        any sequence: Sequence {
          @is_met_by(sequence, series, count) and sequence.close_before(count) == ending
        }
      }
    }
}

// The stage is right for this day of the series, and starts from the right totals.
spec fn Stage.is_at(self, series: Series, at: Int) -> Bool {
  0 <= at < series.days.size
    and identical(@day, series.days[at])
    and @review_cost == series.review_cost
    and @is_right()
    and @before.are_least(series, at)
}

spec fn move_at(sequence: Sequence, at: Int) -> Move {
  Move {
    previous: sequence.close_before(at),
    choice: if 0 <= at < sequence.choices.size { sequence.choices[at] } else { none },
  }
}

spec fn extended(sequence: Sequence, choice: Choice) -> Sequence {
  Sequence { choices: sequence.choices + [choice] }
}

// A sequence is a shorter one and then a move.
proof fn last_move(series: Series, sequence: Sequence, at: Int) {
  require 0 <= at < series.days.size, sequence.choices.size == at + 1

  spec start = sequence.first(at)
  claim series.allows(sequence, at + 1)
    == (series.allows(start, at) and move_at(sequence, at).is_allowed(series.days[at]))
  claim series.total(sequence)
    == series.total(start)
      + sequences.cost(series.days[at], sequence.choices[at], series.review_cost)
}

proof fn extend(stage: Stage, series: Series, at: Int, start: Sequence, move: Move) {
  require stage.is_at(series, at), stage.before.is_met_by(start, series, at)
  require stage.is_best(move), start.close_before(at) == move.previous
  claim stage.after.is_met_by(extended(start, move.choice), series, at + 1)
  claim extended(start, move.choice).close_before(at + 1) == move.ending()

  prove extended(start, move.choice).first(at) == start
}

// No sequence beats the new totals, and one that meets them met the old ones too.
proof fn shorten(stage: Stage, series: Series, at: Int, sequence: Sequence) {
  require stage.is_at(series, at), series.allows(sequence, at + 1)
  claim stage.after.of(sequence.close_before(at + 1)) <= series.total(sequence)
  claim if stage.after.is_met_by(sequence, series, at + 1) {
    stage.before.is_met_by(sequence.first(at), series, at) and stage.is_best(move_at(sequence, at))
  }

  spec move = move_at(sequence, at)
  last_move(series, sequence, at)
  prove sequence.first(at).close_before(at) == move.previous
    and sequence.close_before(at + 1) == move.ending()
  if stage.before.has(move.previous) {
    prove stage.after.of(move.ending()) <= stage.total(move)
  } else {
    // That ending was dropped, and setting the day before aside is cheaper.
    spec instead = Move { previous: none, choice: move.choice }
    prove stage.after.of(instead.ending()) <= stage.total(instead)
  }
}

// Some sequence for the days so far ends with each best move, and meets the new totals.
proof fn lead_up_to(stage: Stage, series: Series, at: Int, move: Move) {
  require stage.is_at(series, at), stage.is_best(move)

  spec is_met = any sequence: Sequence {
    stage.after.is_met_by(sequence, series, at + 1)
      and sequence.close_before(at + 1) == move.ending()
      and sequence.choices[at] == move.choice
  }

  claim is_met

  prove every start: Sequence {
    if stage.before.is_met_by(start, series, at) and start.close_before(at) == move.previous {
      is_met
    }
  } by {
    extend(stage, series, at, start, move)
  }
}

proof fn step_forward(stage: Stage, series: Series, at: Int) {
  require stage.is_at(series, at)
  claim stage.after.are_least(series, at + 1)

  prove every sequence: Sequence {
    if series.allows(sequence, at + 1) {
      stage.after.of(sequence.close_before(at + 1)) <= series.total(sequence)
    }
  } by {
    shorten(stage, series, at, sequence)
  }

  prove every ending: Ending {
    if stage.after.has(ending) {
      any sequence: Sequence {
        stage.after.is_met_by(sequence, series, at + 1) and sequence.close_before(at + 1) == ending
      }
    }
  } by {
    prove every move: Move {
      if stage.is_best(move) and move.ending() == ending {
        any sequence: Sequence {
          stage.after.is_met_by(sequence, series, at + 1)
            and sequence.close_before(at + 1) == ending
        }
      }
    } by {
      lead_up_to(stage, series, at, move)
    }
  }
}

proof fn before_any_day(totals: Totals, series: Series) {
  require totals.by_ending.size == 1, totals.set_aside == 0
  claim totals.are_least(series, 0)

  prove totals.is_met_by(Sequence { choices: [] }, series, 0)
}

spec fn stage_at(series: Series, totals: [Totals], at: Int) -> Stage {
  require 0 <= at < series.days.size, at + 1 < totals.size

  Stage {
    before: totals[at],
    day: series.days[at],
    review_cost: series.review_cost,
    after: totals[at + 1],
  }
}
