// Takes each share's transcribed rows through to their verdicts.
import time
import ./adjustments { Adjustment }
import ./calendar { Calendar }
import ./columns { Cells, Column }
import ./figures { Sixteenths }
import ./inputs { Row, Share }
import ./known_cells { KnownCells, is_day_for }
import ./links { Doubt, Link }
import ./readings { Reading }
import ./rules { Rules }
import ./sequences { Sequence, Series }
import ./solver { Day }
import ./verdicts { Verdict }

part proofs/repair

// All that the reports are written from.
pub type History {
  pub readonly share: Share,
  pub readonly links: List<Link>,
  pub readonly verdicts: List<Verdict>,
  days: ProofOnly<List<Day>>,
}
  claim @links.size == @share.rows.size
    and @verdicts.size == @share.rows.size
    and @days.size == @share.rows.size
  // A settled figure has a cost just if it isn't what was transcribed.
  claim every at, verdict in @verdicts {
    if verdict is :settled(day) { costs_just_if_changed(@share.rows[at], day) }
  }
  // Each close lies between its low and high.
  claim every verdict in @verdicts {
    if verdict is :settled(day) { day.low.value <= day.close.value <= day.high.value }
  }
  // A high or low that's repaired is within a fifth of its close, or within 1.
  claim every at, verdict in @verdicts {
    every column: Column {
      if verdict is :settled(day)
          and column is :high | :low
          and is_changed(@share.rows[at], column, day.get(column)) {
        distance = (day.get(column).value - day.close.value).abs()
        distance <= day.close.value / 5 or distance <= 16
      }
    }
  }
  // A change that's a figure is never altered to fit a day whose own change is in doubt.
  claim every at in 1..@verdicts.size {
    if @links[at - 1].is_in_doubt() and @links[at].is_checked() and @verdicts[at] is :settled(day) {
      keeps_any_figure(@share.rows[at].cells.change, day.change)
    }
  }
  // In a run, each close is the one before, adjusted for dividends and splits, plus the change.
  claim every at in 1..@verdicts.size {
    if @verdicts[at - 1] is :settled(before)
        and @verdicts[at] is :settled(day)
        and @links[at] is :follows | :adjusted(_) {
      @links[at].has_base(before.close.value, day.close.value - day.change.value)
    }
  }

pub spec fn is_changed(row: Row, column: Column, reading: Reading) -> Bool {
  not readings.says(row.cells.get(column), column.notation, reading.value)
}

spec fn costs_just_if_changed(row: Row, day: Cells<Reading>) -> Bool {
  every column: Column {
    day.get(column).cost >= 0
      and (day.get(column).cost > 0) == is_changed(row, column, day.get(column))
  }
}

// If the change's cell is a figure as transcribed, the reading is that figure.
spec fn keeps_any_figure(cell: Str, change: Reading) -> Bool {
  opaque
  every value: Sixteenths {
    if readings.says(cell, :change, value) { change.value == value }
  }
}

// Each row has the right link, and the right verdict for those links and its own cells' readings.
spec fn History.is_right(self, issues: Set<time.Date>, rules: Rules) -> Bool {
  opaque
  series = Series { days: @days, review_cost: rules.review_cost }
  (any sequence: Sequence { series.is_cheapest(sequence) }) and every at, row in @share.rows {
    is_link_to(@links[at], @share, at, issues, rules)
      and @days[at].link == @links[at]
      and is_day_for(@days[at], row, rules.confusions, rules.max_swaps)
      and @verdicts[at].is_right(series, at)
  }
}

// This holds of any true transcription, even one that has lost some of its changes. Its figures
// needn't agree across a gap, declared or not, a rounding that isn't declared, a marked day with no
// declared dividend or a blank change.
spec fn could_be_true(share: Share, issues: Set<time.Date>, rules: Rules) -> Bool {
  opaque
  share.rows.all(row => is_sound(row)) and every at in 1..share.rows.size {
    previous = share.rows[at - 1]
    row = share.rows[at]
    due = steps_between(share.name, previous, row, rules)
    agree_across(previous, due, row)
      or lacks_a_split_rounding(due)
      or lacks_a_dividend_rounding(due)
      or has_gap(share.name, previous, row, issues, rules)
      or may_agree_across(previous, due, row)
      or lacks_a_dividend(due, row)
      or lacks_a_change(row)
  }
}

// As transcribed, each cell is a figure, and the close lies between the low and the high.
spec fn is_sound(row: Row) -> Bool {
  readings.as_transcribed(row.cells.high, :price) is some(high)
    and readings.as_transcribed(row.cells.low, :price) is some(low)
    and readings.as_transcribed(row.cells.close, :price) is some(close)
    and readings.as_transcribed(row.cells.change, :change) is not none
    and low <= close <= high
}

// The change's cell has nothing but spaces and a mark.
spec fn lacks_a_change(row: Row) -> Bool {
  every at, byte in row.cells.change.bytes { byte.is_space() or is_mark_at(row.cells.change, at) }
}

// There's an `x` or an `X` there, with only spaces before it.
spec fn is_mark_at(change: [u8], at: Int) -> Bool {
  change.get(at) is some('x' | 'X') and every before in 0..at { change[before].is_space() }
}

spec fn steps_between(name: Str, previous: Row, row: Row, rules: Rules) -> [Adjustment] {
  adjustments.due_between(
    previous.date,
    row.date,
    rules.dividends.get(name) else [],
    rules.splits.get(name) else [],
  )
}

spec fn lacks_a_split_rounding(due: [Adjustment]) -> Bool {
  any step in due { step is :split(split) and split.rounding is :undeclared }
}

// One has a blank rounding, and isn't a whole number of eighths.
spec fn lacks_a_dividend_rounding(due: [Adjustment]) -> Bool {
  any step in due {
    step is :dividend(dividend)
      and dividend.rounding is :undeclared
      and dividend.amount.units % 125_000 != 0
  }
}

// The change is marked, and no dividend is declared since the line before.
spec fn lacks_a_dividend(due: [Adjustment], row: Row) -> Bool {
  (any at in 0..row.cells.change.size { is_mark_at(row.cells.change, at) })
    and every step in due { step is :split(_) }
}

spec fn has_gap(name: Str, previous: Row, row: Row, issues: Set<time.Date>, rules: Rules) -> Bool {
  calendar.has_missing(rules.gaps, name, previous.date, row.date)
    or calendar.has_open_day(issues, rules.gaps, name, previous.date, row.date)
}

// Neighbors that both have prices agree exactly, unless a gap parts them. This is in terms of the
// dates and the declarations, and takes no link on trust.
spec fn History.adds_up(self, issues: Set<time.Date>, rules: Rules) -> Bool {
  opaque
  every at in 1..@share.rows.size { @adds_up_at(at, issues, rules) }
}

spec fn History.adds_up_at(self, at: Int, issues: Set<time.Date>, rules: Rules) -> Bool {
  previous = @share.rows.get(at - 1) else return true
  row = @share.rows.get(at) else return true
  if has_gap(@share.name, previous, row, issues, rules) { return true }
  :settled(before) = @verdicts[at - 1] else return true
  :settled(day) = @verdicts[at] else return true
  due = steps_between(@share.name, previous, row, rules)
  adjustments.may_lead_to(before.close.value, due, :exact, day.close.value - day.change.value)
}

pub fn of_shares(take shares: List<Share>, rules: Rules) -> List<History> {
  spec issues = issue_dates(old shares)

  // No row is lost or changed.
  claim result.size == (old shares).size
    and every at, history in result { history.share == (old shares)[at] }
  claim every history in result {
    history.is_right(issues, rules) and history.adds_up(issues, rules)
  }

  // A true transcription never has a row repaired, whichever of its changes are blank.
  claim every history in result {
    if could_be_true(history.share, issues, rules) {
      every verdict in history.verdicts { verdict.is_left_alone() }
    }
  }

  trading_days = Calendar(issue_dates(shares), rules.gaps)
  var known = KnownCells(rules.confusions, rules.max_swaps)
  var histories = List<History>()
  for at, share in take shares {
    invariant histories.size == at
      and every done, history in histories { history.share == (old shares)[done] }

    histories.push(of_share(share, trading_days, rules, edit known))
  }

  prove every history in histories { history.adds_up(issues, rules) } by {
    links_add_up(history, issues, rules)
  }

  prove every history in histories {
    if could_be_true(history.share, issues, rules) {
      every verdict in history.verdicts { verdict.is_left_alone() }
    }
  } by {
    truth_is_left_alone(history, issues, rules)
  }

  histories
}

fn issue_dates(shares: [Share]) -> Set<time.Date> {
  claim every date: time.Date {
    result.has(date) == shares.any(share => share.rows.any(row => row.date == date))
  }

  var issues = Set<time.Date>()
  for share in shares {
    for row in share.rows { issues.add(row.date) }
  }

  issues
}

fn of_share(
  take share: Share,
  trading_days: Calendar,
  rules: Rules,
  edit known: KnownCells,
) -> History {
  proved require trading_days.gaps == rules.gaps
  proved require known.confusions == rules.confusions and known.max_swaps == rules.max_swaps
  claim known.confusions == rules.confusions and known.max_swaps == rules.max_swaps
  claim result.share == old share and result.is_right(trading_days.issues, rules)

  row_links = List.filled_by(share.rows.size, at => link_to(share, at, trading_days, rules))
  days = List.filled_by(share.rows.size, at => known.day(share.rows[at], row_links[at]))
  judged = verdicts.judge(days, rules.review_cost)
  prove every at, verdict in judged {
    if verdict is :settled(cells) { costs_just_if_changed(share.rows[at], cells) }
  } by {
    if verdict is :settled(cells) { only_changes_cost(days[at], share.rows[at], cells, rules) }
  }

  prove every at in 1..judged.size {
    if row_links[at - 1].is_in_doubt()
        and row_links[at].is_checked()
        and judged[at] is :settled(cells) {
      keeps_any_figure(share.rows[at].cells.change, cells.change)
    }
  } by {
    if judged[at] is :settled(cells) {
      // The lemma is about the days' links, and finding that they're the rows' takes a long search.
      prove days[at - 1].link == row_links[at - 1] and days[at].link == row_links[at]
      figure_is_not_fitted(days, at, share.rows[at], cells, rules)
    }
  }

  History { share, links: row_links, verdicts: judged, days: proof_only(days) }
}

// The change is checked, across just the dividends and splits between the two lines, unless one of
// these things parts them. A day that's named is one of those that do.
pub spec fn is_link_to(
  link: Link,
  share: Share,
  at: Int,
  issues: Set<time.Date>,
  rules: Rules,
) -> Bool {
  opaque
  row = share.rows.get(at) else return false
  previous = share.rows.get(at - 1) else return link is :first
  due = steps_between(share.name, previous, row, rules)
  agrees = agree_across(previous, due, row)

  if calendar.has_missing(rules.gaps, share.name, previous.date, row.date) {
    link is :after_missing(day)
      and previous.date < day < row.date
      and calendar.is_declared(rules.gaps, share.name, day, :missing)
  } else if not agrees
      and calendar.has_open_day(issues, rules.gaps, share.name, previous.date, row.date) {
    link is :in_doubt(:undeclared_gap(day))
      and previous.date < day < row.date
      and calendar.may_have_traded(issues, rules.gaps, share.name, day)
  } else if not agrees and lacks_a_split_rounding(due) {
    link is :in_doubt(:split_rounding)
  } else if not agrees and lacks_a_dividend_rounding(due) {
    link is :in_doubt(:dividend_rounding)
  } else if not agrees and lacks_a_dividend(due, row) {
    link is :in_doubt(:undeclared_dividend(amount)) and is_implied(amount, previous, due, row)
  } else if not agrees and lacks_a_change(row) {
    link is :in_doubt(:blank_change)
  } else if not agrees and may_agree_across(previous, due, row) {
    link is :in_doubt(:dividend_rounding)
  } else {
    links.is_direct(link, due)
  }
}

// As transcribed, the previous close, adjusted by these steps, plus the change is the close.
pub spec fn agree_across(previous: Row, due: [Adjustment], row: Row) -> Bool {
  readings.as_transcribed(previous.cells.close, :price) is some(previous_close)
    and readings.as_transcribed(row.cells.close, :price) is some(close)
    and readings.as_transcribed(row.cells.change, :change) is some(change)
    and adjustments.may_lead_to(previous_close, due, :exact, close - change)
}

// They'd agree if each dividend's blank rounding were filled in in some way.
spec fn may_agree_across(previous: Row, due: [Adjustment], row: Row) -> Bool {
  readings.as_transcribed(previous.cells.close, :price) is some(previous_close)
    and readings.as_transcribed(row.cells.close, :price) is some(close)
    and readings.as_transcribed(row.cells.change, :change) is some(change)
    and adjustments.may_lead_to(previous_close, due, :rounded, close - change)
}

// It's the previous close plus the change, less the close, all as transcribed. There's none if that
// isn't above zero, the change is blank, a figure can't be read or a split lies between.
spec fn is_implied(amount: Int?, previous: Row, due: [Adjustment], row: Row) -> Bool {
  if readings.as_transcribed(previous.cells.close, :price) is some(previous_close)
      and readings.as_transcribed(row.cells.close, :price) is some(close)
      and readings.as_transcribed(row.cells.change, :change) is some(change)
      and previous_close + change > close
      and not lacks_a_change(row)
      and not due.any(step => step is :split(_)) {
    amount is some(sixteenths) and sixteenths == previous_close + change - close
  } else {
    amount is none
  }
}

fn link_to(share: Share, at: Size, trading_days: Calendar, rules: Rules) -> Link {
  proved require at < share.rows.size and trading_days.gaps == rules.gaps
  claim is_link_to(result, share, at, trading_days.issues, rules)

  // The search is only held to a split without a rounding if the transcription already fits it.
  claim if result is :adjusted(due) and lacks_a_split_rounding(due) {
    agree_as_transcribed(share.rows[at - 1], result, share.rows[at])
  }

  if at == 0 { return :first }

  previous = share.rows[at - 1]
  row = share.rows[at]
  share_dividends = rules.dividends.get(share.name) else []
  share_splits = rules.splits.get(share.name) else []
  direct = links.direct(adjustments.between(previous.date, row.date, share_dividends, share_splits))
  doubt: Doubt = match trading_days.between(share.name, previous.date, row.date) {
    :missing(day) => return :after_missing(day)
    :undeclared(day) => :undeclared_gap(day)
    :nothing if direct.lacks_a_split_rounding() => :split_rounding
    :nothing if direct.lacks_a_dividend_rounding() => :dividend_rounding
    :nothing if readings.is_marked(row.cells.change) and not direct.has_a_dividend() =>
      :undeclared_dividend(implied_dividend(previous, direct, row))
    :nothing if has_blank_change(row) => :blank_change
    // Even whole eighths can leave an odd sixteenth, which the paper may have rounded.
    :nothing if agree_if_rounded(previous, direct, row) => :dividend_rounding
    :nothing => return direct
  }

  // A lost day, the paper's rounding, an unknown dividend and a lost change can't be told from a
  // misreading, so they're only checked across if that needs no repair.
  if agree_as_transcribed(previous, direct, row) { direct } else { :in_doubt(doubt) }
}

fn has_blank_change(row: Row) -> Bool {
  claim result == lacks_a_change(row)

  readings.unmarked(row.cells.change).trim().is_empty()
}

fn agree_as_transcribed(previous: Row, link: Link, row: Row) -> Bool {
  claim if link is :follows { result == agree_across(previous, [], row) }
  claim if link is :adjusted(due) { result == agree_across(previous, due, row) }

  previous_close = readings.as_transcribed(previous.cells.close, :price) else return false
  base = transcribed_base(row) else return false
  link.bases(previous_close).any(price => price == base)
}

fn agree_if_rounded(previous: Row, link: Link, row: Row) -> Bool {
  claim result == (link is :adjusted(due) and may_agree_across(previous, due, row))

  :adjusted(due) = link else return false
  previous_close = readings.as_transcribed(previous.cells.close, :price) else return false
  base = transcribed_base(row) else return false
  adjustments.possible_bases(previous_close, due, :rounded).any(price => price == base)
}

// Returns the price that the row's change seems to be measured from.
fn transcribed_base(row: Row) -> Int? {
  close = try readings.as_transcribed(row.cells.close, :price)
  change = try readings.as_transcribed(row.cells.change, :change)
  close - change
}

// Returns the dividend, in sixteenths, that would make the figures agree as transcribed.
fn implied_dividend(previous: Row, link: Link, row: Row) -> Int? {
  if link is not :follows or has_blank_change(row) { return none }

  previous_close = try readings.as_transcribed(previous.cells.close, :price)
  amount = previous_close - (try transcribed_base(row))
  if amount > 0 { amount } else { none }
}
