// Writes out what was found.
import csv
import ./columns { Column }
import ./figures
import ./links { Link }
import ./repair { History }
import ./verdicts { Status, Verdict }

pub const prices_header = "line,date,share,status,high,low,close,change,change_from,"
  + "transcribed_high,transcribed_low,transcribed_close,transcribed_change\n"

// Returns a share's rows of prices.csv. It's for programs, so transcribed cells aren't altered.
pub fn prices(history: History) -> Text {
  var out = csv.Writer.for_programs(',', line_ending: :lf)
  for at, row in history.share.rows {
    verdict = history.verdicts[at]
    for cell in ["{row.line}", "{row.date}", history.share.name] { out.write_cell(cell) }
    out.write_cell(verdict.status().name)
    for column in Column.all { out.write_cell(price_cell(verdict, column)) }
    out.write_cell(change_from(history.links[at]))
    for column in Column.all { out.write_cell(row.cells.get(column)) }
    out.end_row()
  }

  out.take_text()
}

fn price_cell(verdict: Verdict, column: Column) -> Text {
  match verdict {
    :settled(day) => figures.decimal(day.get(column).value)
    :review(_, _) => ""
  }
}

// Says what the day's change was checked against.
pub fn change_from(link: Link) -> Text {
  match link {
    :first => "unchecked: first day"
    :after_missing(day) => "unchecked: {day} is missing"
    :after_undeclared_gap(day) => "unchecked: nothing is declared for {day}"
    :after_undeclared_rounding => "unchecked: the split has no declared rounding"
    :follows => "previous close"
    :after_splits(due) => {
      ratios = due.map(split => "{split.new_shares}-for-{split.old_shares}")
      "previous close split {ratios.join(" and ")}"
    }
  }
}

pub const repairs_header = "line,date,share,column,transcribed,proposed,decimal,cost\n"

// Returns a share's rows of repairs.csv. It's for people, so cells that a spreadsheet would run as
// a formula or turn into a date, such as 3/8, are marked with a '.
pub fn repairs(history: History) -> Text {
  formats: List<csv.ColumnFormat> = [:general, :general, :words, :general, :words, :words]
  var out = csv.Writer.for_people(',', formats, line_ending: :lf)
  for at, row in history.share.rows {
    :settled(day) = history.verdicts[at] else continue
    for column in Column.all {
      reading = day.get(column)
      if reading.cost == 0 { continue }
      out.write_row([
        "{row.line}",
        "{row.date}",
        history.share.name,
        column.name,
        row.cells.get(column),
        figures.printed(reading.value, column.notation),
        figures.decimal(reading.value),
        "{reading.cost}",
      ])
    }
  }

  out.take_text()
}

pub fn count(histories: [History], status: Status) -> Int {
  histories.sum(history => history.verdicts.count(verdict => verdict.status() == status))
}

pub fn summary(histories: [History]) -> Text {
  rows = histories.sum(history => history.verdicts.size)
  "{rows.with_noun("row", "rows")} for {histories.size.with_noun("share", "shares")}: "
    + "{count(histories, :ok)} as transcribed, {count(histories, :repaired)} repaired, "
    + "{count(histories, :review)} for review"
}
