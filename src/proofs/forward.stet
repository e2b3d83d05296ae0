// Why the pass forward finds the least total for each ending.
part of solver

// A choice for a day, with how the day before was left.
spec data Move { previous: Ending, choice: Choice }

spec fn Move.ending(self) -> Ending { @choice?.close.value }

spec fn Move.is_allowed(self, day: Day) -> Bool { sequences.is_allowed(day, @previous, @choice) }

// An ending that's too dear to be listed counts as just over `set_aside`.
spec fn Totals.of(self, ending: Ending) -> Int {
  opaque

  claim @least <= result <= @set_aside + 1
  claim if ending is none { result == @set_aside }

  @by_ending.get(ending) else (@set_aside + 1)
}

spec fn Totals.has(self, ending: Ending) -> Bool { @of(ending) <= @set_aside }

spec fn Totals.cheapest_ending(self) -> Ending {
  opaque

  claim @of(result) == @least

  @by_ending.keys().first_where(ending => @of(ending) == @least) else none
}

// The value is one that a cell may have in this step.
spec fn Day.fits(self, step: Step, column: Column, value: Sixteenths) -> Bool {
  match column {
    :high => value >= step.close
    :low => value <= step.close
    :close => value == step.close
    :change => {
      previous = step.previous else return true
      not @link.is_checked() or @link.has_base(previous, step.close - value)
    }
  }
}

// The reading is one that a cell may have in this step.
spec fn Day.admits(self, step: Step, column: Column, reading: Reading) -> Bool {
  @cells.get(column).ranked.has(reading) and @fits(step, column, reading.value)
}

// One day of the search, with the totals on each side of it.
spec data Stage { before: Totals, day: Day, review_cost: Int, after: Totals }

spec fn Stage.total(self, move: Move) -> Int {
  @before.of(move.previous) + sequences.cost(@day, move.choice, @review_cost)
}

// The move reaches its ending for the least total.
spec fn Stage.is_best(self, move: Move) -> Bool {
  move.is_allowed(@day)
    and @before.has(move.previous)
    and @after.has(move.ending())
    and @total(move) == @after.of(move.ending())
}

// No move beats the total for its ending, and some move reaches each total that's listed.
spec fn Stage.is_right(self) -> Bool {
  opaque
  (every move: Move {
    if move.is_allowed(@day) and @before.has(move.previous) {
      @after.of(move.ending()) <= @total(move)
    }
  })
    and every ending: Ending {
      if @after.has(ending) {
        any move: Move { @is_best(move) and move.ending() == ending }
      }
    }
}

// No reading of the day beats these totals, if the day before was left in this way for `so_far`.
spec fn Totals.are_floor_from(self, day: Day, previous: Ending, so_far: Int) -> Bool {
  every cells: Cells<Reading> {
    if sequences.is_allowed(day, previous, cells) {
      @of(cells.close.value) <= so_far + sum_of(cells)
    }
  }
}

// Each total is as it was, or else is the lower one of some such reading.
spec fn Totals.are_lowered_from(
  self,
  was: Totals,
  day: Day,
  previous: Ending,
  so_far: Int,
) -> Bool {
  every close: Sixteenths {
    @of(close) == was.of(close)
      or (@of(close) < was.of(close)
        and day.first_fits(Step { previous, close }) is some(cells)
        and @of(close) == so_far + sum_of(cells))
  }
}

// The search goes on from this ending.
spec fn is_followed(before: Totals, day: Day, previous: Ending) -> Bool {
  before.has(previous) and (day.link.is_checked() or before.of(previous) == before.least)
}

spec fn Totals.are_reached_from(self, before: Totals, day: Day) -> Bool {
  every close: Sixteenths {
    if @has(close) {
      any previous: Ending { is_tight(before, day, self, Step { previous, close }) }
    }
  }
}

spec fn sum_of(cells: Cells<Reading>) -> Int {
  cells.high.cost + cells.low.cost + cells.close.cost + cells.change.cost
}

proof fn first_fits_are_cheapest(day: Day, step: Step) {
  claim if day.first_fits(step) is some(cheapest) {
    sequences.is_allowed(day, step.previous, cheapest) and cheapest.close.value == step.close
  }

  claim every cells: Cells<Reading> {
    if sequences.is_allowed(day, step.previous, cells) and cells.close.value == step.close {
      day.first_fits(step) is some(cheapest) and sum_of(cheapest) <= sum_of(cells)
    }
  }
}

// The list has each of the day's closes that one of these changes leads to from the base.
spec fn Day.has_closes_from(self, base: Int, changes: [Reading], closes: [Sixteenths]) -> Bool {
  every change in changes {
    every close in @cells.close.ranked {
      if close.value == base + change.value { closes.has(close.value) }
    }
  }
}

proof fn still_reached(before: Totals, day: Day, previous: Ending, was: Totals, now: Totals) {
  require was.are_reached_from(before, day), before.has(previous), now.set_aside == was.set_aside
  require now.are_lowered_from(was, day, previous, before.of(previous))
  claim now.are_reached_from(before, day)
}

proof fn right_for_each_close(stage: Stage) {
  require stage.after.set_aside
    == stage.before.least + sequences.cost(stage.day, none, stage.review_cost)
  require stage.after.are_reached_from(stage.before, stage.day)
  require every previous: Ending {
    if is_followed(stage.before, stage.day, previous) {
      stage.after.are_floor_from(stage.day, previous, stage.before.of(previous))
    }
  }

  claim stage.is_right()

  spec cheapest = stage.before.cheapest_ending()
  prove every move: Move {
    if move.is_allowed(stage.day) and stage.before.has(move.previous) {
      stage.after.of(move.ending()) <= stage.total(move)
    }
  }

  prove every step: Step {
    if is_tight(stage.before, stage.day, stage.after, step) {
      any move: Move { stage.is_best(move) and move.ending() == step.close }
    }
  } by {
    first_fits_are_cheapest(stage.day, step)
  }

  // The cheapest way to set the day aside follows the cheapest ending of the day before.
  prove stage.is_best(Move { previous: cheapest, choice: none })
}

// The sequence covers the first `count` days, and leaves them for the least total of its ending.
spec fn Totals.is_met_by(self, sequence: Sequence, series: Series, count: Int) -> Bool {
  series.allows(sequence, count)
    and @has(sequence.close_before(count))
    and series.total(sequence) == @of(sequence.close_before(count))
}

// No sequence for the first `count` days beats these totals, and each that's listed is met.
spec fn Totals.are_least(self, series: Series, count: Int) -> Bool {
  opaque
  (every sequence: Sequence {
    if series.allows(sequence, count) {
      @of(sequence.close_before(count)) <= series.total(sequence)
    }
  })
    and every ending: Ending {
      if @has(ending) {
        any sequence: Sequence {
          @is_met_by(sequence, series, count) and sequence.close_before(count) == ending
        }
      }
    }
}

// The stage is right for this day of the series, and starts from the right totals.
spec fn Stage.is_at(self, series: Series, at: Int) -> Bool {
  0 <= at < series.days.size
    and identical(@day, series.days[at])
    and @review_cost == series.review_cost
    and @is_right()
    and @before.are_least(series, at)
}

spec fn move_at(sequence: Sequence, at: Int) -> Move {
  Move {
    previous: sequence.close_before(at),
    choice: if 0 <= at < sequence.choices.size { sequence.choices[at] } else { none },
  }
}

spec fn extended(sequence: Sequence, choice: Choice) -> Sequence {
  Sequence { choices: sequence.choices + [choice] }
}

// A sequence is a shorter one and then a move.
proof fn last_move(series: Series, sequence: Sequence, at: Int) {
  require 0 <= at < series.days.size, sequence.choices.size == at + 1

  spec start = sequence.first(at)
  claim series.allows(sequence, at + 1)
    == (series.allows(start, at) and move_at(sequence, at).is_allowed(series.days[at]))
  claim series.total(sequence)
    == series.total(start)
      + sequences.cost(series.days[at], sequence.choices[at], series.review_cost)
}

proof fn extend(stage: Stage, series: Series, at: Int, start: Sequence, move: Move) {
  require stage.is_at(series, at), stage.before.is_met_by(start, series, at)
  require stage.is_best(move), start.close_before(at) == move.previous
  claim stage.after.is_met_by(extended(start, move.choice), series, at + 1)
  claim extended(start, move.choice).close_before(at + 1) == move.ending()

  prove extended(start, move.choice).first(at) == start
}

// No sequence beats the new totals, and one that meets them met the old ones too.
proof fn shorten(stage: Stage, series: Series, at: Int, sequence: Sequence) {
  require stage.is_at(series, at), series.allows(sequence, at + 1)
  claim stage.after.of(sequence.close_before(at + 1)) <= series.total(sequence)
  claim if stage.after.is_met_by(sequence, series, at + 1) {
    stage.before.is_met_by(sequence.first(at), series, at) and stage.is_best(move_at(sequence, at))
  }

  spec move = move_at(sequence, at)
  last_move(series, sequence, at)
  prove sequence.first(at).close_before(at) == move.previous
    and sequence.close_before(at + 1) == move.ending()
  if stage.before.has(move.previous) {
    prove stage.after.of(move.ending()) <= stage.total(move)
  } else {
    // That ending was dropped, and setting the day before aside is cheaper.
    spec instead = Move { previous: none, choice: move.choice }
    prove stage.after.of(instead.ending()) <= stage.total(instead)
  }
}

// Some sequence for the days so far ends with each best move, and meets the new totals.
proof fn lead_up_to(stage: Stage, series: Series, at: Int, move: Move) {
  require stage.is_at(series, at), stage.is_best(move)

  spec is_met = any sequence: Sequence {
    stage.after.is_met_by(sequence, series, at + 1)
      and sequence.close_before(at + 1) == move.ending()
      and sequence.choices[at] == move.choice
  }

  claim is_met

  prove every start: Sequence {
    if stage.before.is_met_by(start, series, at) and start.close_before(at) == move.previous {
      is_met
    }
  } by {
    extend(stage, series, at, start, move)
  }
}

proof fn step_forward(stage: Stage, series: Series, at: Int) {
  require stage.is_at(series, at)
  claim stage.after.are_least(series, at + 1)

  prove every sequence: Sequence {
    if series.allows(sequence, at + 1) {
      stage.after.of(sequence.close_before(at + 1)) <= series.total(sequence)
    }
  } by {
    shorten(stage, series, at, sequence)
  }

  prove every ending: Ending {
    if stage.after.has(ending) {
      any sequence: Sequence {
        stage.after.is_met_by(sequence, series, at + 1) and sequence.close_before(at + 1) == ending
      }
    }
  } by {
    prove every move: Move {
      if stage.is_best(move) and move.ending() == ending {
        any sequence: Sequence {
          stage.after.is_met_by(sequence, series, at + 1)
            and sequence.close_before(at + 1) == ending
        }
      }
    } by {
      lead_up_to(stage, series, at, move)
    }
  }
}

proof fn before_any_day(totals: Totals, series: Series) {
  require totals.by_ending.size == 1, totals.set_aside == 0
  claim totals.are_least(series, 0)

  prove totals.is_met_by(Sequence { choices: [] }, series, 0)
}

spec fn stage_at(series: Series, totals: [Totals], at: Int) -> Stage {
  require 0 <= at < series.days.size, at + 1 < totals.size

  Stage {
    before: totals[at],
    day: series.days[at],
    review_cost: series.review_cost,
    after: totals[at + 1],
  }
}
