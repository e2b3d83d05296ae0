test "prices are read in each way that they were printed" {
  expect parse("45", :price) == 720
  expect parse(each("45 3/8", " 45  3/8 ", "45⅜", "45 ⅜", "45 3\u{2044}8"), :price) == 726
  expect parse("15/16", :price) == 15
  expect parse("999999999 15/16", :price) == 15_999_999_999
  for (glyph, worth) in [("⅛", 2), ("¼", 4), ("⅜", 6), ("½", 8), ("⅝", 10), ("¾", 12), ("⅞", 14)] {
    expect parse(glyph, :price) == worth
  }
}

test "a change may have a sign, or say that nothing changed" {
  expect parse(each("+1 1/4", "+ 1¼", "1 1/4"), :change) == 20
  expect parse(each("-1/16", "− 1/16", "–1/16"), :change) == -1
  expect parse(each("", "0", "Unch.", "...", "…"), :change) == 0
}

test "what a newspaper couldn't have printed has no value" {
  notation = each(Notation.all)
  expect parse(each("45 6/8", "45 9/8", "45 1/3", "453/8", "45 1/", "1/0"), notation) is none
  expect parse(each("4S", "045", "4 5", "45.375", "45 ⅜ ⅜", "-", "+-1", "-0"), notation) is none
  expect parse(each("1000000000", "9223372036854775807", "99999999999999999999"), notation) is none
  expect parse(each("", "0", "-3", "+3", "unch"), :price) is none
}

test "decimals are exact" {
  expect decimal(726) == "45.375"
  expect decimal(-1) == "-0.0625"
  expect decimal(1600) == "100"
  expect decimal(0) == "0"
}

test "an amount reads back from both of its written forms" (amount: Sixteenths) {
  expect parse(printed(amount, :change), :change) == amount
  if amount > 0 { expect parse(printed(amount, :price), :price) == amount }
  expect decimal(amount).to_float() == F64(amount) / 16.0
}

test "no text gives a price of zero or less" (text: Text) {
  if parse(text, :price) is some(amount) { expect amount > 0 }
}

test "stray text soon stops being laid out as a figure" {
  expect fitting_size("Page 7") == 0
  expect fitting_size("45 3/8 44 7/8") == "45 3/8 ".size
  expect fitting_size("unch. 7") == "unch. ".size
}
