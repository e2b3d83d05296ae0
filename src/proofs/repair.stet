// Why right links and right verdicts keep the rules that are stated in terms of the table.
part of repair

proof fn only_changes_cost(day: Day, row: Row, cells: Cells<Reading>, rules: Rules) {
  require is_day_for(day, row, rules.confusions, rules.max_swaps)
  require every column: Column { day.cells.get(column).ranked.has(cells.get(column)) }
  claim costs_just_if_changed(row, cells)
}

proof fn figure_is_not_fitted(days: [Day], at: Int, row: Row, cells: Cells<Reading>, rules: Rules) {
  require 0 <= at < days.size, is_day_for(days[at], row, rules.confusions, rules.max_swaps)
  require verdicts.has_flaws(days, at, cells, verdicts.no_flaws), costs_just_if_changed(row, cells)
  claim if at > 0 and days[at - 1].link.is_in_doubt() and days[at].link.is_checked() {
    keeps_any_figure(row.cells.change, cells.change)
  }
}

proof fn links_add_up(history: History, issues: Set<time.Date>, rules: Rules) {
  require history.is_right(issues, rules)
  claim history.adds_up(issues, rules)

  // With no gap, a right link is either checked across the due steps, or sends both days to review.
  prove every at in 1..history.share.rows.size { history.adds_up_at(at, issues, rules) } by {
    spec series = Series { days: history.days, review_cost: rules.review_cost }
    verdicts.neighbors_go_to_review(series, at, history.verdicts[at])
  }
}

spec fn free_reading(row: Row, column: Column) -> Reading {
  Reading { value: readings.as_transcribed(row.cells.get(column), column.notation) else 0, cost: 0 }
}

spec fn free_choice(row: Row) -> sequences.Choice {
  columns.Cells {
    high: free_reading(row, :high),
    low: free_reading(row, :low),
    close: free_reading(row, :close),
    change: free_reading(row, :change),
  }
}

spec fn transcribed_sequence(share: Share) -> Sequence {
  Sequence { choices: share.rows.map(row => free_choice(row)) }
}

// A link is only checked where true figures agree across it.
proof fn true_row_is_free(history: History, at: Int, issues: Set<time.Date>, rules: Rules) {
  require history.is_right(issues, rules),
    could_be_true(history.share, issues, rules),
    0 <= at < history.share.rows.size

  spec row = history.share.rows[at]
  spec day = history.days[at]
  claim sequences.is_free(day, free_choice(row))
  claim sequences.is_allowed(
    day,
    transcribed_sequence(history.share).close_before(at),
    free_choice(row),
  )

  prove is_sound(row) and is_day_for(day, row, rules.confusions, rules.max_swaps)
  prove is_link_to(day.link, history.share, at, issues, rules)
  prove every column: Column { day.cells.get(column).ranked.has(free_reading(row, column)) }
  if at > 0 and day.link.is_checked() {
    spec previous = history.share.rows[at - 1]
    prove agree_across(previous, steps_between(history.share.name, previous, row, rules), row)
  }
}

proof fn truth_is_left_alone(history: History, issues: Set<time.Date>, rules: Rules) {
  require history.is_right(issues, rules), could_be_true(history.share, issues, rules)
  claim every verdict in history.verdicts { verdict.is_left_alone() }

  spec series = Series { days: history.days, review_cost: rules.review_cost }
  spec free = transcribed_sequence(history.share)
  prove every at, day in series.days {
    sequences.is_free(day, free.choices[at])
      and sequences.is_allowed(day, free.close_before(at), free.choices[at])
  } by {
    true_row_is_free(history, at, issues, rules)
  }

  prove every at, verdict in history.verdicts { verdict.is_left_alone() } by {
    verdicts.free_is_left_alone(series, free, at, verdict)
  }
}
