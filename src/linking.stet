// Chooses each line's link to the line before. The code comes first, and then its spec, which says
// some of the same things again so that one slip can't change both.
import time
import ./adjustments { Adjustment, UndeclaredRounding }
import ./calendar { Calendar }
import ./inputs { Row, Share }
import ./links { Doubt, Link }
import ./readings
import ./rules { Rules }

pub fn link_to(share: Share, at: Size, trading_days: Calendar, rules: Rules) -> Link {
  proved require at < share.rows.size and trading_days.gaps == rules.gaps
  claim is_link_to(result, share, at, trading_days.issues, rules)

  if at == 0 { return :first }

  previous = share.rows[at - 1]
  row = share.rows[at]
  share_dividends = rules.dividends.get(share.name) else []
  share_splits = rules.splits.get(share.name) else []
  due = adjustments.between(previous.date, row.date, share_dividends, share_splits)
  doubt: Doubt = match trading_days.between(share.name, previous.date, row.date) {
    :missing(day) => return :after_missing(day)
    :undeclared(day) => :undeclared_gap(day)
    :nothing => possible_doubt(previous, due, row) else return links.direct(due)
  }

  // What's doubted can't be told from a misreading, so the change is only checked if that needs no
  // repair.
  if figures_agree(previous, due, :exact, row) { links.direct(due) } else { :in_doubt(doubt) }
}

// Returns what could make true figures disagree, if no gap parts the two lines.
fn possible_doubt(previous: Row, due: [Adjustment], row: Row) -> Doubt? {
  if due.any(step => step is :split(split) and split.rounding is :undeclared) {
    return :split_rounding
  }

  if due.any(step => step is :dividend(dividend) and dividend.lacks_a_rounding()) {
    return :dividend_rounding
  }

  if readings.is_marked(row.cells.change) and not due.any(step => step is :dividend(_)) {
    return :undeclared_dividend(implied_dividend(previous, due, row))
  }

  if has_blank_change(row) { return :blank_change }

  // Even whole eighths can leave an odd sixteenth, which the paper may have rounded.
  if not due.is_empty() and figures_agree(previous, due, :rounded, row) {
    return :dividend_rounding
  }

  none
}

fn has_blank_change(row: Row) -> Bool {
  claim result == lacks_a_change(row)

  readings.unmarked(row.cells.change).trim().is_empty()
}

fn figures_agree(
  previous: Row,
  due: [Adjustment],
  undeclared: UndeclaredRounding,
  row: Row,
) -> Bool {
  claim result == match undeclared {
    :exact => agree_across(previous, due, row)
    :rounded => may_agree_across(previous, due, row)
  }

  previous_close = readings.as_transcribed(previous.cells.close, :price) else return false
  base = transcribed_base(row) else return false
  adjustments.possible_bases(previous_close, due, undeclared).any(price => price == base)
}

// Returns the price that the row's change seems to be measured from.
fn transcribed_base(row: Row) -> Int? {
  close = try readings.as_transcribed(row.cells.close, :price)
  change = try readings.as_transcribed(row.cells.change, :change)
  close - change
}

// Returns the dividend, in sixteenths, that would make the figures agree as transcribed.
fn implied_dividend(previous: Row, due: [Adjustment], row: Row) -> Int? {
  if not due.is_empty() or has_blank_change(row) { return none }

  previous_close = try readings.as_transcribed(previous.cells.close, :price)
  amount = previous_close - (try transcribed_base(row))
  if amount > 0 { amount } else { none }
}

// The change is checked, across just the dividends and splits between the two lines, unless one of
// these things parts them. A day that's named is one of those that do.
pub spec fn is_link_to(
  link: Link,
  share: Share,
  at: Int,
  issues: Set<time.Date>,
  rules: Rules,
) -> Bool {
  opaque
  row = share.rows.get(at) else return false
  previous = share.rows.get(at - 1) else return link is :first
  due = steps_between(share.name, previous, row, rules)
  agrees = agree_across(previous, due, row)

  if calendar.has_missing(rules.gaps, share.name, previous.date, row.date) {
    link is :after_missing(day)
      and previous.date < day < row.date
      and calendar.is_declared(rules.gaps, share.name, day, :missing)
  } else if not agrees
      and calendar.has_open_day(issues, rules.gaps, share.name, previous.date, row.date) {
    link is :in_doubt(:undeclared_gap(day))
      and previous.date < day < row.date
      and calendar.may_have_traded(issues, rules.gaps, share.name, day)
  } else if not agrees and lacks_a_split_rounding(due) {
    link is :in_doubt(:split_rounding)
  } else if not agrees and lacks_a_dividend_rounding(due) {
    link is :in_doubt(:dividend_rounding)
  } else if not agrees and lacks_a_dividend(due, row) {
    link is :in_doubt(:undeclared_dividend(amount)) and is_implied(amount, previous, due, row)
  } else if not agrees and lacks_a_change(row) {
    link is :in_doubt(:blank_change)
  } else if not agrees and may_agree_across(previous, due, row) {
    link is :in_doubt(:dividend_rounding)
  } else {
    links.is_direct(link, due)
  }
}

pub spec fn steps_between(name: Str, previous: Row, row: Row, rules: Rules) -> [Adjustment] {
  adjustments.due_between(
    previous.date,
    row.date,
    rules.dividends.get(name) else [],
    rules.splits.get(name) else [],
  )
}

// As transcribed, the previous close, adjusted by these steps, plus the change is the close.
pub spec fn agree_across(previous: Row, due: [Adjustment], row: Row) -> Bool {
  readings.as_transcribed(previous.cells.close, :price) is some(previous_close)
    and readings.as_transcribed(row.cells.close, :price) is some(close)
    and readings.as_transcribed(row.cells.change, :change) is some(change)
    and adjustments.may_lead_to(previous_close, due, :exact, close - change)
}

// They'd agree if each dividend's blank rounding were filled in in some way.
pub spec fn may_agree_across(previous: Row, due: [Adjustment], row: Row) -> Bool {
  readings.as_transcribed(previous.cells.close, :price) is some(previous_close)
    and readings.as_transcribed(row.cells.close, :price) is some(close)
    and readings.as_transcribed(row.cells.change, :change) is some(change)
    and adjustments.may_lead_to(previous_close, due, :rounded, close - change)
}

pub spec fn lacks_a_split_rounding(due: [Adjustment]) -> Bool {
  any step in due { step is :split(split) and split.rounding is :undeclared }
}

// One has a blank rounding, and isn't a whole number of eighths.
pub spec fn lacks_a_dividend_rounding(due: [Adjustment]) -> Bool {
  any step in due {
    step is :dividend(dividend)
      and dividend.rounding is :undeclared
      and dividend.amount.units % 125_000 != 0
  }
}

// The change is marked, and no dividend is declared since the line before.
pub spec fn lacks_a_dividend(due: [Adjustment], row: Row) -> Bool {
  (any at in 0..row.cells.change.size { is_mark_at(row.cells.change, at) })
    and every step in due { step is :split(_) }
}

// The change's cell has nothing but spaces and a mark.
pub spec fn lacks_a_change(row: Row) -> Bool {
  every at, byte in row.cells.change.bytes { byte.is_space() or is_mark_at(row.cells.change, at) }
}

// There's an `x` or an `X` there, with only spaces before it.
spec fn is_mark_at(change: [u8], at: Int) -> Bool {
  change.get(at) is some('x' | 'X') and every before in 0..at { change[before].is_space() }
}

// It's the previous close plus the change, less the close, all as transcribed. There's none if that
// isn't above zero, the change is blank, a figure can't be read or a split lies between.
spec fn is_implied(amount: Int?, previous: Row, due: [Adjustment], row: Row) -> Bool {
  if readings.as_transcribed(previous.cells.close, :price) is some(previous_close)
      and readings.as_transcribed(row.cells.close, :price) is some(close)
      and readings.as_transcribed(row.cells.change, :change) is some(change)
      and previous_close + change > close
      and not lacks_a_change(row)
      and not due.any(step => step is :split(_)) {
    amount is some(sixteenths) and sixteenths == previous_close + change - close
  } else {
    amount is none
  }
}
