// Reads the CSV files that an archivist supplies.
import csv
import time
import ./columns { Cells }
import ./readings { Confusion, Cost }

// One line of the transcription. Its cells are just as they were transcribed.
pub data Row { line: Size, date: time.Date, cells: Cells<Text> }

// A share's rows are in order of date, and no two have the same one.
pub data Share { name: Text, rows: List<Row> }

pub data Mistake { line: Size, message: Text }

// Returns the shares in the order that they first appear.
pub fn shares(text: Str) -> List<Share> {
  var by_name = Map<Text, Share>()
  each_row(text, ["date", "share", "high", "low", "close", "change"], row => {
    name = share_in(row)
    cells = columns.cells_by(column => copy cell(row, column.name))
    edit share = by_name.get_or_insert_by(name, () => Share { name, rows: [] })
    share.rows.push(Row { line: row.line, date: date_in(row), cells })
  })

  var found = List<Share>()
  for _, share in take by_name { found.push(in_date_order(share)) }
  found
}

fn in_date_order(take share: Share) -> Share {
  share.rows.sort_by(row => row.date)
  for at in 1..share.rows.size {
    earlier = share.rows[at - 1]
    if earlier.date == share.rows[at].date {
      message = "{share.name} is already quoted for {earlier.date}, on line {earlier.line}"
      fail Mistake { line: share.rows[at].line, message }
    }
  }

  share
}

// `scanned` and `printed` aren't trimmed, since a space can be confused too.
pub fn confusions(text: Str) -> List<Confusion> {
  var found = List<Confusion>()
  each_row(text, ["scanned", "printed", "cost"], row => {
    cost =
      Cost.of(cell(row, "cost").trim().to_int() else fail bad_cost(row)) else fail bad_cost(row)
    found.push(Confusion { scanned: cell(row, "scanned"), printed: cell(row, "printed"), cost })
  })

  found
}

fn bad_cost(row: csv.Reader) -> Mistake {
  expected(row, "cost", "a whole number from 1 to 1,000,000")
}

// Visits each row of a file that has these columns. It may have others, and any order.
fn each_row(text: Str, names: [Str], visit: fn(csv.Reader) fails Mistake) {
  {
    var reader = csv.named_reader(text, ',')
    reader.rename_columns(name => name.trim().lower_ascii())
    for name in names {
      if not reader.names.has(name) {
        fail Mistake { line: 1, message: "there's no {name} column" }
      }
    }

    while reader.next() { visit(reader) }
  } catch csv.ParseError(e) {
    fail Mistake { line: e.line, message: "{e.kind.message()}" }
  }
}

fn cell(row: csv.Reader, name: Str) -> Str { row.get(name) else panic("the header was checked") }

fn share_in(row: csv.Reader) -> Str {
  name = cell(row, "share").trim()
  if name.is_empty() { fail expected(row, "share", "a name") }
  name
}

fn date_in(row: csv.Reader) -> time.Date {
  time.Date.parse(cell(row, "date").trim())
    else fail expected(row, "date", "a day such as 1962-05-28")
}

fn expected(row: csv.Reader, name: Str, what: Str) -> Mistake {
  Mistake { line: row.line, message: "the {name} should be {what}, but it's \"{cell(row, name)}\"" }
}
