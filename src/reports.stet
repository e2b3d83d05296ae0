// Writes out what was found.
import csv
import ./adjustments { Adjustment }
import ./columns { Column }
import ./figures
import ./links { Doubt, Link }
import ./readings { Reading }
import ./repair { History }
import ./verdicts { Status, Verdict }

pub const prices_header = "line,date,share,status,high,low,close,change,change_from,"
  + "transcribed_high,transcribed_low,transcribed_close,transcribed_change\n"

// Returns a share's rows of prices.csv. It's for programs, so transcribed cells aren't altered.
pub fn prices(history: History) -> Text {
  var out = csv.Writer.for_programs(',', line_ending: :lf)
  for at, row in history.share.rows {
    verdict = history.verdicts[at]
    for cell in ["{row.line}", "{row.date}", history.share.name] { out.write_cell(cell) }
    out.write_cell(verdict.status().name)
    for column in Column.all { out.write_cell(price_cell(verdict, column)) }
    out.write_cell(change_from(history.links[at]))
    for column in Column.all { out.write_cell(row.cells.get(column)) }
    out.end_row()
  }

  out.take_text()
}

fn price_cell(verdict: Verdict, column: Column) -> Text {
  match verdict {
    :settled(day) => figures.decimal(day.get(column).value)
    :review(_, _) => ""
  }
}

// Says what the day's change was checked against.
pub fn change_from(link: Link) -> Text {
  match link {
    :first => "unchecked: first day"
    :after_missing(day) => "unchecked: {day} is missing"
    :in_doubt(doubt) => "unchecked: {why_unchecked(doubt)}"
    :follows => "previous close"
    :adjusted(due) => {
      runs = due.chunks_by(step => step is :split(_))
      "previous close {runs.map(run => steps_of_one_kind(run)).join(" and ")}"
    }
  }
}

fn why_unchecked(doubt: Doubt) -> Text {
  match doubt {
    :undeclared_gap(day) => "nothing is declared for {day}"
    :split_rounding => "the split has no declared rounding"
    :dividend_rounding => "the dividend has no declared rounding"
    :undeclared_dividend(_) => "no dividend is declared"
    :blank_change => "the change is blank"
  }
}

// Returns words such as "less 0.3" or "split 2-for-1 and 3-for-2".
fn steps_of_one_kind(steps: [Adjustment]) -> Text {
  terms = steps.map(step => match step {
    :dividend(dividend) => dividend.amount.text().without_trailing_zeros()
    :split(split) => "{split.new_shares}-for-{split.old_shares}"
  })

  kind = if steps[0] is :split(_) { "split" } else { "less" }
  "{kind} {terms.join(" and ")}"
}

pub const repairs_header = "line,date,share,column,transcribed,proposed,decimal,cost\n"

// Returns a share's rows of repairs.csv. It's for people, so cells that a spreadsheet would run as
// a formula or turn into a date, such as 3/8, begin with a '.
pub fn repairs(history: History) -> Text {
  formats: List<csv.ColumnFormat> = [:general, :general, :words, :general, :words, :words]
  var out = csv.Writer.for_people(',', formats, line_ending: :lf)
  for (at, column, reading) in repaired_cells(history) {
    row = history.share.rows[at]
    out.write_row([
      "{row.line}",
      "{row.date}",
      history.share.name,
      column.name,
      row.cells.get(column),
      figures.printed(reading.value, column.notation),
      figures.decimal(reading.value),
      "{reading.cost}",
    ])
  }

  out.take_text()
}

// Returns the row, column and new reading of each cell that was repaired.
fn repaired_cells(history: History) -> List<(Int, Column, Reading)> {
  // Only settled figures that differ from the transcription are listed.
  claim every (at, column, reading) in result {
    history.verdicts.get(at) is some(:settled(day))
      and day.get(column) == reading
      and repair.is_changed(history.share.rows[at], column, reading)
  }

  // No figure is changed without being listed.
  claim every at, row in history.share.rows {
    every column: Column {
      if history.verdicts[at] is :settled(day) and repair.is_changed(row, column, day.get(column)) {
        result.has((at, column, day.get(column)))
      }
    }
  }

  var found = List<(Int, Column, Reading)>()
  for at, verdict in history.verdicts {
    :settled(day) = verdict else continue
    spec earlier = found
    for tried, column in Column.all {
      invariant every cell in earlier { found.has(cell) }
      invariant every done in Column.all[..tried] {
        if day.get(done).cost > 0 { found.has((at, done, day.get(done))) }
      }

      if day.get(column).cost > 0 { found.push((at, column, day.get(column))) }
    }
  }

  found
}

// A row that's called `ok` has every figure as it was transcribed, and a `repaired` one doesn't.
pub proof fn status_is_true(history: History, at: Size) {
  require at < history.verdicts.size

  spec verdict = history.verdicts[at]
  spec row = history.share.rows[at]

  claim verdict.status() == match verdict {
    :settled(day) => if Column.all.any(column => repair.is_changed(row, column, day.get(column))) {
      Status.repaired
    } else {
      :ok
    }
    :review(_, _) => :review
  }
}

pub fn count(histories: [History], status: Status) -> Int {
  histories.sum(history => history.verdicts.count(verdict => verdict.status() == status))
}

pub fn summary(histories: [History]) -> Text {
  rows = histories.sum(history => history.verdicts.size)
  "{rows.with_noun("row", "rows")} for {histories.size.with_noun("share", "shares")}: "
    + "{count(histories, :ok)} as transcribed, {count(histories, :repaired)} repaired, "
    + "{count(histories, :review)} for review"
}
