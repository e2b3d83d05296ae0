import ./figures

fn confusion(scanned: Str, printed: Str, cost: Cost) -> Confusion {
  Confusion { scanned, printed, cost }
}

fn listed(cell: Str, notation: Notation, confusions: [Confusion], max_swaps: SwapLimit) -> Text {
  of_cell(cell, notation, confusions, max_swaps)
    .map(reading => "{figures.printed(reading.value, notation)} at {reading.cost}")
    .join(", ")
}

test "a cell's own text is free, and each swap adds its cost" {
  confusions = [confusion("3", "5", 2), confusion("4", "1", 3)]
  expect listed("43 3/8", :price, confusions, 0) == "43 3/8 at 0"
  expect listed("43 3/8", :price, confusions, 1)
    == "43 3/8 at 0, 43 5/8 at 2, 45 3/8 at 2, 13 3/8 at 3"
  expect listed("3 3/8", :price, confusions, 2) == "3 3/8 at 0, 3 5/8 at 2, 5 3/8 at 2, 5 5/8 at 4"
}

test "a confusion goes one way, and isn't applied to its own result" {
  confusions = [confusion("S", "5", 1), confusion("5", "3", 1)]
  expect listed("4S", :price, confusions, 2) == "45 at 1"
  expect listed("43", :price, confusions, 2) == "43 at 0"
}

test "dropped signs, specks and whole fractions can be confusions" {
  expect listed("453/8", :price, [confusion("", " ", 1)], 2) == "45 3/8 at 1"
  expect listed("1/8", :change, [confusion("", "-", 1)], 2) == "+1/8 at 0, -1/8 at 1"
  expect listed("4'5⅜", :price, [confusion("'", "", 1)], 2) == "45 3/8 at 1"
  expect listed("45%", :price, [confusion("%", "⅜", 1), confusion("%", " 5/8", 2)], 2)
    == "45 3/8 at 1, 45 5/8 at 2"
}

test "two spellings of one value are one reading" {
  expect listed("4%", :price, [confusion("%", " 1/2", 5), confusion("%", "½", 2)], 2)
    == "4 1/2 at 2"
}

test "a long run of noise has no readings, and takes no time" {
  expect listed("1".repeat(10_000), :price, [confusion("1", "", 1), confusion("", "1", 1)], 2) == ""
}

table Fragment | text: Str {
  nothing      | ""
  one          | "1"
  three        | "3"
  eighths      | "/8"
  space        | " "
  glyph        | "⅜"
  minus        | "-"
}

// Lists every spelling with its cost, a character at a time and with no shortcuts.
fn spellings(text: Str, confusions: [Confusion], swaps: Int) -> List<(Text, Int)> {
  var found = List<(Text, Int)>()
  if text.char_list().first() is some(first) {
    for (tail, cost) in spellings(text[first.utf8_size()..], confusions, swaps) {
      found.push(("{first}{tail}", cost))
    }
  } else {
    found.push(("", 0))
  }

  for rule in confusions {
    if swaps == 0 or not text.starts_with(rule.scanned) { continue }
    for (tail, cost) in spellings(text[rule.scanned.size..], confusions, swaps - 1) {
      found.push(("{rule.printed}{tail}", cost + rule.cost))
    }
  }

  found
}

test "the readings are those of every spelling" (
  fragments: [Fragment; 4],
  rules: [(Fragment, Fragment, Cost); 3],
  notation: Notation,
  max_swaps: SwapLimit,
) {
  cell = fragments.map(fragment => fragment.text).join("").words().list().join(" ")
  confusions = rules.map(((from, to, cost)) => confusion(from.text, to.text, cost))

  var expected = List<Reading>()
  for (text, cost) in spellings(cell, confusions, max_swaps).sorted_by(spelling => spelling.1) {
    value = figures.parse(text, notation) else continue
    if expected.all(reading => reading.value != value) { expected.push(Reading { value, cost }) }
  }

  expected.sort_by(reading => (reading.cost, reading.value))
  expect of_cell(cell, notation, confusions, max_swaps) == expected
}

test "a speck is taken out wherever it falls, in each way of printing a figure" {
  figure =
    each("− 999999999 15\u{2044}16", "+ 45 3/8", "–45⅜", "-½", "15/16", "Unch.", "....", "…", "0")
  value = figures.parse(figure, :change) else panic("it's a figure")
  for at in 0..=figure.size {
    before = figure.slice(0, at) else continue
    expect of_cell("{before}'{figure[at..]}", :change, [confusion("'", "", 1)], 1)
      == [Reading { value, cost: 1 }]
  }
}

test "spaces don't change what a cell says" {
  gap = each("", " ", "  ", "\t", " \r\n", "\u{b}", "\u{c}", "\u{a0}")
  cell = each("_45_3/8_", "-_1_⅜", "+_3_/_8", "4_5", "_unch_", "._.", "_").replace("_", gap)
  notation = each(Notation.all)
  expect as_transcribed(cell, notation) == figures.parse(cell, notation)
}

test "a change's mark costs nothing, and the rest is read as any change is" {
  mark = each("x", "X", " x ", "X\t")
  rest = each("", "+3/8", "-l/8", "3", "unch", "...", "#")
  confusions = [confusion("3", "5", 2), confusion("l", "1", 1), confusion("", "-", 1)]
  expect of_cell("{mark}{rest}", :change, confusions, 1) == of_cell(rest, :change, confusions, 1)
  expect as_transcribed("{mark}{rest}", :change) == as_transcribed(rest, :change)
}

test "there's only one mark, and only at the start of a change" {
  expect as_transcribed(each("xx", "xX+1", "x x 1", "+x1", "+1x", "×1"), :change) is none
  expect as_transcribed("x20", :price) is none
}

test "no confusion makes, alters or removes a mark" {
  expect listed("k+1/8", :change, [confusion("k", "x", 1)], 2) == ""
  expect listed("'x+1/8", :change, [confusion("'", "", 1)], 2) == ""
  expect listed("x1/8", :change, [confusion("x", "-", 1), confusion("x1", "3", 1)], 2)
    == "+1/8 at 0"
  expect listed("x", :change, [confusion("x", "1", 1), confusion("x", "", 1)], 2) == "0 at 0"
}
