// Reads the CSV files that an archivist supplies.
import csv
import time
import ./calendar { Gap, Reason }
import ./columns { Cells }
import ./dividends { Dividend }
import ./readings { Confusion }
import ./roundings { Rounding }
import ./splits { Split }

// One line of the transcription. Its cells are just as they were transcribed.
pub data Row { line: Size, date: time.Date, cells: Cells<Text> }

// A share's rows are in order of date, and no two have the same one.
pub data Share { name: Text, rows: List<Row> }

pub data Mistake { line: Size, message: Text }

// Returns the shares in the order that they first appear.
pub fn shares(text: Str) -> List<Share> {
  claim if succeeds {
    every share in result { is_in_date_order(share) }
  }

  var by_name = Map<Text, Share>()
  each_row(text, ["date", "share", "high", "low", "close", "change"], row => {
    name = share_in(row)
    cells = columns.cells_by(column => copy cell(row, column.name))
    edit share = by_name.get_or_insert_by(name, () => Share { name, rows: [] })
    share.rows.push(Row { line: row.line, date: date_in(row), cells })
  })

  var found = List<Share>()
  for _, share in take by_name { found.push(in_date_order(share)) }
  found
}

pub spec fn is_in_date_order(share: Share) -> Bool {
  every at in 1..share.rows.size { share.rows[at - 1].date < share.rows[at].date }
}

fn in_date_order(take share: Share) -> Share {
  claim if succeeds {
    is_in_date_order(result) and is_permutation(result.rows, (old share).rows)
  }

  share.rows.sort_by(row => row.date)
  for at in 1..share.rows.size {
    earlier = share.rows[at - 1]
    if earlier.date == share.rows[at].date {
      message = "{share.name} is already quoted for {earlier.date}, on line {earlier.line}"
      fail Mistake { line: share.rows[at].line, message }
    }
  }

  share
}

pub fn confusions(text: Str) -> List<Confusion> {
  var found = List<Confusion>()
  each_row(text, ["scanned", "printed", "cost"], row => {
    cost = count_in(row, "cost")
    scanned = confused_text_in(row, "scanned")
    printed = confused_text_in(row, "printed")
    found.push(Confusion { scanned, printed, cost })
  })

  found
}

// A space can be confused too, so there's no telling whether one around other text was meant.
fn confused_text_in(row: csv.Reader, name: Str) -> Str {
  text = cell(row, name)
  if text.trim() == text or text.trim().is_empty() { return text }
  fail expected(row, name, "written with no spaces around it")
}

pub fn splits_by_share(text: Str) -> Map<Text, List<Split>> {
  claim if succeeds {
    every _, declared in result {
      every at in 1..declared.size { declared[at - 1].date <= declared[at].date }
    }
  }

  names = ["date", "share", "new", "old"]
  declared_by_share(text, "split", names, split_in, split => split.date)
}

pub fn dividends_by_share(text: Str) -> Map<Text, List<Dividend>> {
  claim if succeeds {
    every _, declared in result {
      every at in 1..declared.size { declared[at - 1].date <= declared[at].date }
    }
  }

  names = ["date", "share", "amount"]
  declared_by_share(text, "dividend", names, dividend_in, dividend => dividend.date)
}

// Returns each share's declarations of one kind, in order of date. It may have one for each date.
fn declared_by_share<T: Owned>(
  text: Str,
  kind: Str,
  names: [Str],
  parse: fn(csv.Reader) -> T fails Mistake,
  date_of: fn(T) -> time.Date,
) -> Map<Text, List<T>> {
  var found = Map<Text, List<T>>()
  each_row(text, names, row => {
    date = date_in(row)
    edit declared = found.get_or_insert(share_in(row), [])
    if declared.any(earlier => date_of(earlier) == date) {
      fail Mistake { line: row.line, message: "{share_in(row)} already has a {kind} on {date}" }
    }

    declared.push(parse(row))
  })

  for _, edit declared in found { declared.sort_by(date_of) }
  found
}

fn split_in(row: csv.Reader) -> Split {
  Split {
    date: date_in(row),
    new_shares: count_in(row, "new"),
    old_shares: count_in(row, "old"),
    rounding: rounding_in(row),
  }
}

fn dividend_in(row: csv.Reader) -> Dividend {
  Dividend { date: date_in(row), amount: amount_in(row), rounding: rounding_in(row) }
}

fn amount_in(row: csv.Reader) -> dividends.Amount {
  what = "like 3/8 or 0.30, above zero, under a billion and to at most six places"
  dividends.parse_amount(cell(row, "amount")) else fail expected(row, "amount", what)
}

fn rounding_in(row: csv.Reader) -> Rounding {
  text = readings.tidied(row.get("rounding") else "")
  Rounding.all.first_where(rounding => rounding.text == text)
    else fail expected(row, "rounding", one_of(Rounding.all.map(rounding => rounding.text)))
}

pub fn gaps(text: Str) -> List<Gap> {
  var found = List<Gap>()
  each_row(text, ["date", "reason"], row => {
    words = readings.tidied(cell(row, "reason"))
    reason = Reason.all.first_where(reason => reason.text == words)
      else fail expected(row, "reason", one_of(Reason.all.map(reason => reason.text)))
    share = (row.get("share") else "").trim()
    found.push(Gap {
      date: date_in(row),
      share: if share.is_empty() { none } else { share },
      reason,
    })
  })

  found
}

// Visits each row of a file that has these columns. It may have others, and any order.
fn each_row(text: Str, names: [Str], visit: fn(csv.Reader) fails Mistake) {
  {
    var reader = csv.named_reader(text, ',')
    refuse_joined_lines(reader.names, reader.line)
    reader.rename_columns(name => name.trim().lower_ascii())
    for name in names {
      if not reader.names.has(name) {
        fail Mistake { line: reader.line, message: "there's no {name} column" }
      }
    }

    while reader.next() {
      refuse_joined_lines(reader.row, reader.line)
      visit(reader)
    }
  } catch csv.ParseError(e) {
    fail Mistake { line: e.line, message: "{e.kind.message()}" }
  }
}

// To CSV, two ditto marks are the quotes around one cell, and the lines between them are its text.
// Unlike a note of several lines, that leaves a whole row's commas inside the cells.
fn refuse_joined_lines(cells: [Text], line: Size) {
  if cells.any(text => text.has('\n')) and cells.sum(text => text.count(",")) >= cells.size - 1 {
    fail Mistake {
      line,
      message: `a " joins this line to the next; write a ditto mark out in full`,
    }
  }
}

fn cell(row: csv.Reader, name: Str) -> Str { row.get(name) else panic("the header was checked") }

fn share_in(row: csv.Reader) -> Str {
  name = cell(row, "share").trim()
  if name.is_empty() { fail expected(row, "share", "a name") }
  name
}

fn count_in(row: csv.Reader, name: Str) -> Int {
  claim if succeeds { 1 <= result <= 1_000_000 }

  if cell(row, name).trim().to_int() is some(count) and 1 <= count <= 1_000_000 { return count }
  fail expected(row, name, "a whole number from 1 to 1,000,000")
}

fn date_in(row: csv.Reader) -> time.Date {
  time.Date.parse(cell(row, "date").trim())
    else fail expected(row, "date", "a day such as 1962-05-28")
}

fn expected(row: csv.Reader, name: Str, what: Str) -> Mistake {
  Mistake { line: row.line, message: "{name} should be {what}, but it's \"{cell(row, name)}\"" }
}

// Returns words such as "blank, up 1/8 or down 1/8".
fn one_of(choices: [Str]) -> Text {
  require choices.size >= 2

  words = choices.map(choice => if choice.is_empty() { "blank" } else { choice })
  "{words[..words.size - 1].join(", ")} or {words[words.size - 1]}"
}
