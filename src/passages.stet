// Describes the passages that need a human eye, for someone who has the printed pages to hand.
import printf
import unicode
import ./columns { Column }
import ./figures { Sixteenths }
import ./inputs { Row }
import ./links { Link }
import ./repair { History }
import ./reports
import ./verdicts { Doubt, Verdict }

table explanation(doubt: Doubt) -> Str {
  :unexplained        => "unexplained"
  :tie                => "equally cheap repairs"
  :beside_unexplained => "next to an unexplained day"
  :beside_gap         => "doesn't agree across an undeclared gap"
  :beside_split       => "doesn't agree across a split with no declared rounding"
}

// Returns a share's part of review.txt. A passage is a run of rows that are all in review.
pub fn describe(history: History) -> Text {
  var text = "", start = 0
  for run in history.verdicts.chunks_by(verdict => verdict is :review(_, _)) {
    if run[0] is :review(_, _) { text.add(passage(history, start, start + run.size)) }
    start += run.size
  }

  text
}

// Shows the rows in start..end, with the settled row on each side.
fn passage(history: History, start: Int, end: Int) -> Text {
  rows = history.share.rows
  var lines: List<List<Text>> = [["", "line", "date", "high", "low", "close", "change"]]
  for at in max(start - 1, 0)..min(end + 1, rows.size) {
    row = rows[at]
    var line: List<Text> = [if start <= at < end { ">" } else { "" }, "{row.line}", "{row.date}"]
    for column in Column.all { line.push(row.cells.get(column)) }
    line.push(remarks(row, history.links[at], history.verdicts[at]).join("; "))
    lines.push(line)
  }

  name = printf.replace_control_chars(history.share.name)
  last_date = if end - start > 1 { " to {rows[end - 1].date}" } else { "" }
  "{name}, {rows[start].date}{last_date}\n{unicode.format_table(lines, [:left, :right])}\n"
}

fn remarks(row: Row, link: Link, verdict: Verdict) -> List<Text> {
  var found = List<Text>()
  match verdict {
    :settled(day) => {
      if verdict.status() is :repaired { found.push("repaired") }
      for column in Column.all.filter(column => day.get(column).cost > 0) {
        found.push("{column.name} is {figures.printed(day.get(column).value, column.notation)}")
      }
    }
    :review(doubt, values) => {
      found.push(explanation(doubt))
      found.append(Column.all.filter_map(column => {
        suggestion(column, row.cells.get(column), values.value.get(column))
      }))
    }
  }

  match link {
    :first | :follows => {}
    :after_splits(_) => found.push("change is from the {reports.change_from(link)}")
    :after_undeclared_rounding | :after_missing(_) | :after_undeclared_gap(_) =>
      found.push("change {reports.change_from(link)}")
  }

  found
}

// Returns none if there's nothing to say beyond what was transcribed.
fn suggestion(column: Column, cell: Str, values: [Sixteenths]) -> Text? {
  transcribed = figures.parse(cell, column.notation)
  if values.any(value => value != transcribed) {
    choices = values.map(value => figures.printed(value, column.notation))
    return "{column.name} may be {choices.join(" or ")}"
  }

  if transcribed is none { "{column.name} isn't a figure" } else { none }
}
