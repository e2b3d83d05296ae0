// A share's rows with their links and verdicts, and the terms of what's claimed about them.
part of repair

// All that the reports are written from.
pub type History {
  pub readonly share: Share,
  pub readonly links: List<Link>,
  pub readonly verdicts: List<Verdict>,
  days: ProofOnly<List<Day>>,
}
  claim @links.size == @share.rows.size
    and @verdicts.size == @share.rows.size
    and @days.size == @share.rows.size
  // A settled figure has a cost just if it isn't what was transcribed.
  claim every at, verdict in @verdicts {
    if verdict is :settled(day) { costs_just_if_changed(@share.rows[at], day) }
  }
  // Each close lies between its low and high.
  claim every verdict in @verdicts {
    if verdict is :settled(day) { day.low.value <= day.close.value <= day.high.value }
  }
  // A high or low that's repaired is within a fifth of its close, or within 1 (16 sixteenths).
  claim every at, verdict in @verdicts {
    every column: Column {
      if verdict is :settled(day)
          and column is :high | :low
          and is_changed(@share.rows[at], column, day.get(column)) {
        distance = (day.get(column).value - day.close.value).abs()
        distance <= day.close.value / 5 or distance <= 16
      }
    }
  }
  // A change that's a figure is never altered to fit a day whose own change is in doubt.
  claim every at in 1..@verdicts.size {
    if @links[at - 1].is_in_doubt() and @links[at].is_checked() and @verdicts[at] is :settled(day) {
      keeps_any_figure(@share.rows[at].cells.change, day.change)
    }
  }
  // In a run, each close is the one before, adjusted for dividends and splits, plus the change.
  claim every at in 1..@verdicts.size {
    if @verdicts[at - 1] is :settled(before)
        and @verdicts[at] is :settled(day)
        and @links[at] is :follows | :adjusted(_) {
      @links[at].has_base(before.close.value, day.close.value - day.change.value)
    }
  }

pub spec fn is_changed(row: Row, column: Column, reading: Reading) -> Bool {
  not readings.says(row.cells.get(column), column.notation, reading.value)
}

spec fn costs_just_if_changed(row: Row, day: Cells<Reading>) -> Bool {
  every column: Column {
    day.get(column).cost >= 0
      and (day.get(column).cost > 0) == is_changed(row, column, day.get(column))
  }
}

// If the change's cell is a figure as transcribed, the reading is that figure.
spec fn keeps_any_figure(cell: Str, change: Reading) -> Bool {
  opaque
  every value: Sixteenths {
    if readings.says(cell, :change, value) { change.value == value }
  }
}

// Each row has the right link, and the right verdict for those links and its own cells' readings.
spec fn History.is_right(self, issues: Set<time.Date>, rules: Rules) -> Bool {
  opaque
  series = Series { days: @days, review_cost: rules.review_cost }
  (any sequence: Sequence { series.is_cheapest(sequence) }) and every at, row in @share.rows {
    is_link_to(@links[at], @share, at, issues, rules)
      and @days[at].link == @links[at]
      and is_day_for(@days[at], row, rules.confusions, rules.max_swaps)
      and @verdicts[at].is_right(series, at)
  }
}

// This holds of any true transcription, even one that has lost some of its changes. Its figures
// needn't agree across a gap, declared or not, a rounding that isn't declared, a marked day with no
// declared dividend or a blank change.
spec fn could_be_true(share: Share, issues: Set<time.Date>, rules: Rules) -> Bool {
  opaque
  share.rows.all(row => is_sound(row)) and every at in 1..share.rows.size {
    previous = share.rows[at - 1]
    row = share.rows[at]
    due = steps_between(share.name, previous, row, rules)
    agree_across(previous, due, row)
      or linking.lacks_a_split_rounding(due)
      or linking.lacks_a_dividend_rounding(due)
      or has_gap_between(share.name, previous, row, issues, rules)
      or linking.may_agree_across(previous, due, row)
      or linking.lacks_a_dividend(due, row)
      or linking.lacks_a_change(row)
  }
}

// As transcribed, each cell is a figure, and the close lies between the low and the high.
spec fn is_sound(row: Row) -> Bool {
  readings.as_transcribed(row.cells.high, :price) is some(high)
    and readings.as_transcribed(row.cells.low, :price) is some(low)
    and readings.as_transcribed(row.cells.close, :price) is some(close)
    and readings.as_transcribed(row.cells.change, :change) is not none
    and low <= close <= high
}

spec fn has_gap_between(
  name: Str,
  previous: Row,
  row: Row,
  issues: Set<time.Date>,
  rules: Rules,
) -> Bool {
  calendar.has_missing(rules.gaps, name, previous.date, row.date)
    or calendar.has_open_day(issues, rules.gaps, name, previous.date, row.date)
}

// Neighbors that both have prices agree exactly, unless a gap parts them. This is in terms of the
// dates and the declarations, and takes no link on trust.
spec fn History.adds_up(self, issues: Set<time.Date>, rules: Rules) -> Bool {
  opaque
  every at in 1..@share.rows.size { @adds_up_at(at, issues, rules) }
}

spec fn History.adds_up_at(self, at: Int, issues: Set<time.Date>, rules: Rules) -> Bool {
  previous = @share.rows.get(at - 1) else return true
  row = @share.rows.get(at) else return true
  if has_gap_between(@share.name, previous, row, issues, rules) { return true }
  :settled(before) = @verdicts[at - 1] else return true
  :settled(day) = @verdicts[at] else return true
  due = steps_between(@share.name, previous, row, rules)
  adjustments.may_lead_to(before.close.value, due, :exact, day.close.value - day.change.value)
}
