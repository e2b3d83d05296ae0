const header = "date,share,high,low,close,change\n"

test "rows are grouped by share and put in order of date, with their cells untouched" {
  found = shares(
    "\u{feff}Page, Share ,Date,Close,Change,High,Low\r\n"
      + "7,Zinc,1962-05-29,4S ,+l/8,\"4,6\",44\r\n"
      + "7,Acme,1962-05-28,2,,3,1\r\n"
      + "7, Zinc,1962-05-28,45,0,46,44\r\n"
  )

  expect found.map(share => share.name) == ["Zinc", "Acme"]
  expect found[0].rows.map(row => row.line) == [4, 2]
  expect found[0].rows[1].cells == Cells { high: "4,6", low: "44", close: "4S ", change: "+l/8" }
}

fn refusal(read: fn() fails Mistake) -> Text {
  read() catch e { return "{e.line}: {e.message}" }
  "accepted"
}

fn table_refusal(text: Str) -> Text {
  refusal(() => { _ = shares(text) })
}

test "a table that can't be placed is refused, with the line at fault" {
  expect table_refusal(header) == "accepted"
  expect table_refusal("") == "1: there's no date column"
  expect table_refusal("date,share,high,low,close\n") == "1: there's no change column"
  expect table_refusal(header + "1962-02-30,A,1,1,1,0")
    == `2: date should be a day such as 1962-05-28, but it's "1962-02-30"`
  expect table_refusal(header + "1962-02-01,,1,1,1,0") == `2: share should be a name, but it's ""`
  expect table_refusal(header + "1962-02-01,A,1,1,1").starts_with("2: ")
  expect table_refusal(header + "1962-02-01,A,1,1,1,0\n1962-01-31,A,1,1,1,0\n1962-02-01,A,2,2,2,0")
    == "4: A is already quoted for 1962-02-01, on line 2"
}

test "a missing column is reported on the header's line" {
  expect table_refusal("\n\ndate,share,high,low,close\n") == "3: there's no change column"
}

type FileKind = prices | confusions | splits | dividends | gaps

fn rows_read(kind: FileKind, text: Str) -> Int {
  match kind {
    :prices => shares(text).sum(share => share.rows.size)
    :confusions => confusions(text).size
    :splits => splits_by_share(text).values().sum(declared => declared.size)
    :dividends => dividends_by_share(text).values().sum(declared => declared.size)
    :gaps => gaps(text).size
  }
}

// This has the columns of every kind of file.
const three_rows = """
  date,share,high,low,close,change,scanned,printed,cost,new,old,amount,reason,page
  1962-05-28,Acme,23,21,22,0,S,5,1,3,2,0.3,missing,14
  1962-05-29,Acme,23,21,22,0,S,5,1,3,2,0.3,missing,14
  1962-05-30,Acme,23,21,22,0,S,5,1,3,2,0.3,missing,14
  """

test "wherever two stray quotes fall, a file is refused or has a row for each line" {
  kind = each(FileKind.all)
  lines = three_rows.lines().map(line => line.split(',').map(text => copy text))
  width = lines[0].size
  for last in 0..lines.size * width {
    for first in 0..=last {
      var quoted = copy lines
      quoted[first / width][first % width].insert(0, "\"")
      quoted[last / width][last % width].add("\"")
      text = quoted.map(line => line.join(",")).join("\n")
      count = rows_read(kind, text) catch _ { continue }
      expect count == 3
    }
  }
}

test "a note may have commas, or several lines, unless it could be a hidden row" {
  start = "date,share,high,low,close,change,note\n1962-05-28,Acme,21,20,20,0,"
  expect table_refusal(start + "\"a, b, c, d, e, f, g\"") == "accepted"
  expect table_refusal(start + "\"a, b, c,\nd, e, f\"") == "accepted"
  expect table_refusal(start + "\"a, b, c,\nd, e, f, g\"").starts_with(`2: a " joins this line`)
}

test "a confusion keeps its spaces, and has to cost something" {
  expect confusions("scanned,printed,cost\n, , 2\n")
    == [Confusion { scanned: "", printed: " ", cost: 2 }]

  cost = each("0", "-1", "1.5", "", "1000001")
  expect refusal(() => { _ = confusions("scanned,printed,cost\n3,5,{cost}\n") })
    == "2: cost should be a whole number from 1 to 1,000,000, but it's \"{cost}\""
}

fn split_refusal(rows: Str) -> Text {
  refusal(() => { _ = splits_by_share("date,share,new,old,rounding\n{rows}") })
}

test "splits are put in order of date, and have to make sense" {
  found = splits_by_share("date,share,new,old\n1970-01-01,A,3,2\n1960-01-01,A,2,1\n")
  expect found.get("A")?.map(split => split.new_shares) == [2, 3]

  expect split_refusal("1960-01-01,A,2,1,up 1/8") == "accepted"
  expect split_refusal("1960-01-01,A,2,0,")
    == `2: old should be a whole number from 1 to 1,000,000, but it's "0"`
  expect split_refusal("1960-01-01,A,2,1,up").starts_with("2: rounding should be blank, ")
  expect split_refusal("1960-01-01,A,2,1,\n1960-01-01,A,2,1,")
    == "3: A already has a split on 1960-01-01"
}

fn dividend_refusal(rows: Str) -> Text {
  refusal(() => { _ = dividends_by_share("date,share,amount,rounding\n{rows}") })
}

test "dividends are put in order of date, and have to make sense" {
  found = dividends_by_share("date,share,amount\n1970-01-01,A,.3\n1960-01-01, A , 3/8\n")
  expect found.get("A")?.map(dividend => dividend.amount.units) == [375_000, 300_000]

  expect dividend_refusal("1960-01-01,A,1,up 1/8\n1960-01-01,B,1,") == "accepted"
  expect dividend_refusal("1960-01-01,A,{each("25c", "", "0")},").starts_with("2: amount should ")
  expect dividend_refusal("1960-01-32,A,1,").starts_with("2: date should be ")
  expect dividend_refusal("1960-01-01,,1,").starts_with("2: share should be ")
  expect dividend_refusal("1960-01-01,A,1,up").starts_with("2: rounding should be blank, ")
  expect dividend_refusal("1960-01-01,A,1,\n1960-04-01,A,1,\n1960-01-01,A,2,")
    == "4: A already has a dividend on 1960-01-01"
}

test "a gap is for every share unless it names one" {
  found = gaps("date,share,reason\n1962-05-30,,no trading\n1962-05-31,A,missing\n")
  expect found.map(gap => (gap.share else "all", gap.reason))
    == [("all", :no_trading), ("A", :missing)]
  expect refusal(() => { _ = gaps("date,reason\n1962-05-30,lost\n") })
    == `2: reason should be missing or no trading, but it's "lost"`
}

test "each rounding is read as what it says" {
  (text, rounding) = each(
    ("", Rounding.undeclared),
    ("up 1/8", Rounding.up_eighth),
    ("down 1/8", Rounding.down_eighth),
    ("up 1/16", Rounding.up_sixteenth),
    ("down 1/16", Rounding.down_sixteenth),
    ("nearest 1/8", Rounding.nearest_eighth),
    ("nearest 1/16", Rounding.nearest_sixteenth),
  )
  found = splits_by_share("date,share,new,old,rounding\n1960-01-01, A ,3,2, {text} \n")
  expect found.get("A")?.map(split => split.rounding) == [rounding]
}

test "any other rounding is refused, with all the choices" {
  text = each("nearest", "nearest 1/4", "Nearest 1/8", "nearest ⅛")
  message = "2: rounding should be blank, up 1/8, down 1/8, up 1/16, down 1/16, nearest 1/8 or "
    + "nearest 1/16, but it's \"{text}\""
  expect split_refusal("1960-01-01,A,2,1,{text}") == message
  expect dividend_refusal("1960-01-01,A,1,{text}") == message
}

test "spaces around a gap's cells don't change which share it's for" {
  found = gaps("date,share,reason\n 1962-05-30 , , missing\n1962-05-31, A ,missing\n")
  expect found.map(gap => gap.share else "all") == ["all", "A"]
}

// Returns all that a file means, with a table's cells as the figures that they're read as.
fn meaning(kind: FileKind, text: Str) -> Text {
  match kind {
    :prices => {
      share = shares(text)[0]
      row = share.rows[0]
      values = columns.cells_by(column => {
        readings.as_transcribed(row.cells.get(column), column.notation)
      })

      "{share.name} {row.date} {values}"
    }
    :confusions => "{confusions(text)}"
    :splits => "{splits_by_share(text)}"
    :dividends => "{dividends_by_share(text)}"
    :gaps => "{gaps(text)}"
  }
}

test "spare spaces in any cell of any file change nothing, but around a confusion are refused" {
  names = "date,share,high,low,close,change,scanned,printed,cost,new,old,amount,rounding,reason"
  line = "1962-05-28,Acme,23 1/2,21 ¼,22 3/8,x + 1 1/8,S,5,1,3,2,1 3/8,up 1/8,no trading"
  kind = each(FileKind.all)
  spaces = each(" ", "   ", "\t")
  for at, name in names.split(',').list() {
    var cells = line.split(',').map(text => copy text)
    plain = copy cells[at]
    for spaced in ["{spaces}{plain}", "{plain}{spaces}", plain.replace(" ", " {spaces}")] {
      cells[at] = spaced
      text = "{names}\n{cells.join(",")}"
      if kind is :confusions and name is "scanned" | "printed" and spaced != plain {
        expect refusal(() => { _ = confusions(text) }).starts_with("2: {name} should be ")
      } else {
        expect meaning(kind, text) == meaning(kind, "{names}\n{line}")
      }
    }
  }
}

test "a confusion may be only spaces, or have them inside" {
  text = each(" ", "  ", "1 1", "1  1")
  expect confusions("scanned,printed,cost\n{text},{text},2\n")
    == [Confusion { scanned: text, printed: text, cost: 2 }]
}
