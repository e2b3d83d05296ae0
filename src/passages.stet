// Describes the passages that need a human eye, for someone who has the printed pages to hand.
import printf
import unicode
import ./columns { Column }
import ./figures { Sixteenths }
import ./inputs { Row }
import ./links { Doubt, Link }
import ./readings
import ./repair { History }
import ./reports
import ./verdicts { ReviewReason, Flaw, Verdict }

fn explanation(reason: ReviewReason) -> Str? {
  match reason {
    :unexplained => "unexplained"
    :tie => "equally cheap repairs"
    :beside_doubt(doubt) => disagreement(doubt)
    :beside_unexplained => "next to an unexplained day"
    :flawed(_) => none  // Each flaw is given with its own cell.
  }
}

table disagreement(doubt: Doubt) -> Str {
  :undeclared_gap(_)      => "doesn't agree across an undeclared gap"
  :split_rounding         => "doesn't agree across a split with no declared rounding"
  :dividend_rounding      => "doesn't agree across a dividend with no declared rounding"
  :undeclared_dividend(_) => "doesn't agree across an undeclared dividend"
  :blank_change           => "doesn't agree across a blank change"
}

table objection(flaw: Flaw) -> Str {
  :far_from_close     => "far from the close"
  :fits_doubted_close => "to fit a close in review"
}

// Returns a share's part of review.txt. A passage is a run of rows that are all in review.
pub fn describe(history: History) -> Text {
  runs_in_review(history.verdicts).map(((start, end)) => passage(history, start, end)).join("")
}

// Returns where each passage starts and ends.
fn runs_in_review(verdicts: [Verdict]) -> List<(Int, Int)> {
  // Every row that's in review is in a passage, and no other row is.
  claim every at, verdict in verdicts {
    (verdict is :review(_, _)) == any run in result { run.0 <= at < run.1 }
  }

  // Passages aren't empty, and a settled row parts each from the next.
  claim every run in result { 0 <= run.0 < run.1 <= verdicts.size }
  claim every next in 1..result.size { result[next - 1].1 < result[next].0 }

  var runs = List<(Int, Int)>(), start = 0
  for at, verdict in verdicts {
    // The rows from `start` on are a passage that hasn't ended yet.
    invariant every done in 0..at {
      (verdicts[done] is :review(_, _))
        == (done >= start or any run in runs { run.0 <= done < run.1 })
    }

    invariant 0 <= start <= at and every run in runs { 0 <= run.0 < run.1 < start }

    if verdict is :review(_, _) { continue }
    if start < at { runs.push((start, at)) }
    start = at + 1
  }

  if start < verdicts.size { runs.push((start, verdicts.size)) }
  runs
}

// Shows the rows in start..end, with the settled row on each side.
fn passage(history: History, start: Int, end: Int) -> Text {
  rows = history.share.rows
  var lines: List<List<Text>> = [["", "line", "date", "high", "low", "close", "change"]]
  for at in max(start - 1, 0)..min(end + 1, rows.size) {
    row = rows[at]
    var line: List<Text> = [if start <= at < end { ">" } else { "" }, "{row.line}", "{row.date}"]
    for column in Column.all { line.push(shortened(row.cells.get(column))) }
    line.push(remarks(row, history.links[at], history.verdicts[at]).join("; "))
    lines.push(line)
  }

  name = printf.replace_control_chars(history.share.name)
  last_date = if end - start > 1 { " to {rows[end - 1].date}" } else { "" }
  "{name}, {rows[start].date}{last_date}\n{unicode.format_table(lines, [:left, :right])}\n"
}

const max_cell_bytes = 48

// Every line of a passage is padded to its longest cell.
fn shortened(cell: Str) -> Text {
  if cell.size <= max_cell_bytes { return cell }

  text = readings.tidied(cell)
  if text.size <= max_cell_bytes { text } else { "{text.first_bytes(max_cell_bytes)}…" }
}

fn remarks(row: Row, link: Link, verdict: Verdict) -> List<Text> {
  var found = List<Text>()
  match verdict {
    :settled(day) => {
      if verdict.status() is :repaired { found.push("repaired") }
      for column in Column.all.filter(column => day.get(column).cost > 0) {
        found.push("{column.name} is {figures.printed(day.get(column).value, column.notation)}")
      }
    }
    :review(reason, values) => {
      if explanation(reason) is some(text) { found.push(text) }
      for column in Column.all {
        var text = suggestion(column, row.cells.get(column), values.value.get(column)) else continue
        if reason is :flawed(flaws) and flaws.get(column) is some(flaw) {
          text.add(", {objection(flaw)}")
        }

        found.push(text)
      }
    }
  }

  match link {
    :first | :follows => {}
    :adjusted(_) => found.push("change is from the {reports.change_from(link)}")
    :after_missing(_) | :in_doubt(_) => found.push("change {reports.change_from(link)}")
  }

  if link is :in_doubt(:undeclared_dividend(some(implied))) {
    found.push("the figures imply a dividend of {figures.printed(implied, :price)}")
  }

  found
}

// Returns none if there's nothing to say beyond what was transcribed.
fn suggestion(column: Column, cell: Str, values: [Sixteenths]) -> Text? {
  transcribed = readings.as_transcribed(cell, column.notation)
  if values.any(value => value != transcribed) {
    choices = values.map(value => figures.printed(value, column.notation))
    return "{column.name} may be {choices.join(" or ")}"
  }

  if transcribed is none { "{column.name} isn't a figure" } else { none }
}
