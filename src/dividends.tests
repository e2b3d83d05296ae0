test "an amount is a price, or a decimal with one to six places" {
  expect parse_amount(each("3/8", "⅜", " 0.375 ", ".375000", "00.375")) == 0.375
  expect parse_amount(each("1", "1.0")) == 1
  expect parse_amount("1 1/16") == 1.0625
  expect parse_amount(".000001") == 0.000001
  expect parse_amount("999999999.999999") == 999_999_999.999999
}

test "nothing else is an amount" {
  expect parse_amount(each("", "0", "0.0", "-1", "-.3", "+0.3", "+1")) is none
  expect parse_amount(each(".", "1.", ".3000000", "1.2.3", "1 .5", "1. 5", ".-3")) is none
  expect parse_amount(each("25c", "$1", "1.5e1", "0,30", "1_0.5", "1/3", "2/8", "x1")) is none
  expect parse_amount(each("1000000000", "1000000000.0", "9999999999999.9")) is none
  expect parse_amount("99999999999999999999.9") is none
}

// Unless a direction from halfway is given, the test runs with each.
fn reduced(price: Str, amount: Amount, rounding: Rounding, halfway: Halfway? = none) -> Text? {
  dividend = Dividend { date: time.Date.from_day_number(0), amount, rounding }
  close = try figures.parse(price, :price)
  figures.printed(try dividend.adjust(close, halfway else each(Halfway.all)), :price)
}

test "a reduced close is rounded only as declared" {
  expect reduced("20", 0.375, each(Rounding.all)) == "19 5/8"
  expect reduced("20", 0.0625, :undeclared) == "19 15/16"
  expect reduced("20", 0.3, :undeclared) is none
  expect reduced("20", 0.3, :down_eighth) == "19 5/8"
  expect reduced("20", 0.3, :down_sixteenth) == "19 11/16"
  expect reduced("20", 0.3, each(:up_eighth, :up_sixteenth)) == "19 3/4"
  expect reduced("20", 0.3, :nearest_eighth) == "19 3/4"
  expect reduced("20", 0.3, :nearest_sixteenth) == "19 11/16"
}

test "a millionth from halfway, only one step is the nearest" {
  expect reduced("20", 0.3125, :nearest_eighth, :down) == "19 5/8"
  expect reduced("20", 0.3125, :nearest_eighth, :up) == "19 3/4"
  expect reduced("20", 0.312501, :nearest_eighth) == "19 5/8"
  expect reduced("20", 0.312499, :nearest_eighth) == "19 3/4"
  expect reduced("20", 0.031251, :nearest_sixteenth) == "19 15/16"
  expect reduced("20", 0.031249, :nearest_sixteenth) == "20"
}

test "once it's rounded, it has to be a price" {
  expect reduced("1/4", each(0.25, 0.3, 999_999_999), each(Rounding.all)) is none
  expect reduced("1/4", 0.2, :down_eighth) is none
  expect reduced("1/4", 0.2, :up_eighth) == "1/8"
  expect reduced("1/4", 0.1875, :nearest_eighth, :down) is none
  expect reduced("1/4", 0.1875, :nearest_eighth, :up) == "1/8"
  expect reduced("999999999 15/16", 0.01, :up_eighth) is none
}
