// How the command checks a change across a dividend, whether it is declared or only marked.
import server/scenarios { CommandResult, run_command }
import ./harness {
  cheap_digits, cheap_letter, command, header, refused, run_declaring, saved_cells,
  saved_change_from, saved_rows, saved_text, with_table,
}

// These are all true. Acme went ex-dividend by 1/4 on the 23rd.
const ex_dividend = header + """
  1962-05-21,Acme,20 1/4,19 3/4,20,+1/4
  1962-05-22,Acme,20 3/4,20,20 5/8,+5/8
  1962-05-23,Acme,21,20 1/4,20 1/2,+1/8
  1962-05-24,Acme,21 1/4,20 1/2,21,+1/2
  """

// Returns the dividend that review.txt says the figures imply.
fn implied_amount() -> Text? {
  review = saved_text("review.txt")
  (_, amount) = review.cut_text("the figures imply a dividend of ")
  copy (try amount).trim()
}

test "a change is measured from the close less a declared dividend" with scenarios {
  with_table(ex_dividend, cheap_letter, () => {
    expect run_declaring(dividends: "1962-05-23,Acme,{each("0.25", "1/4")},") == CommandResult {
      stdout: "4 rows for 1 share: 4 as transcribed, 0 repaired, 0 for review\n",
    }

    rows = saved_rows("prices.csv")
    expect rows[1].contains(",ok,20.75,20,20.625,0.625,previous close,")
    expect rows[2].contains(",ok,21,20.25,20.5,0.125,previous close less 0.25,")
  })
}

test "a bad dividend refuses the run, and one for an unknown share gets a warning" with scenarios {
  with_table(ex_dividend, cheap_letter, () => {
    expect run_declaring(dividends: "1962-05-23,Acme,25c,") == refused(
      "dividends, line 2: amount should be like 3/8 or 0.30, above zero, under a billion and to "
        + `at most six places, but it's "25c"`
    )
    expect run_declaring(dividends: "1962-05-23,Acme,0.25,\n1962-05-23,Acme,0.10,down 1/8")
      == refused("dividends, line 3: Acme already has a dividend on 1962-05-23")
    expect run_declaring(dividends: "1962-05-23,Acne,0.25,").stderr
      == "stock-repair: warning: Acne is declared, but isn't in the table\n"
  })
}

test "the results name the dividends and splits in the order that they apply" with scenarios {
  (declared, close, steps) = each(
    ("1962-05-26,Acme,0.30,down 1/8", "21 1/8", "less 0.3 and split 2-for-1 and 3-for-2"),
    ("1962-05-27,Acme,10,", "14 5/8", "split 2-for-1 and less 10 and split 3-for-2"),
    (
      "1962-05-28,Acme,1,\n1962-05-27,Acme,1/2,",
      "20 1/4",
      "split 2-for-1 and less 0.5 and 1 and split 3-for-2",
    ),
  )
  text = header + "1962-05-25,Acme,64,64,64,0\n1962-05-28,Acme,22,14,{close},0\n"
  with_table(text, cheap_letter, () => {
    splits = "1962-05-26,Acme,2,1,\n1962-05-28,Acme,3,2,down 1/8"
    expect run_declaring(splits: splits, dividends: declared).exit_code == 0
    expect saved_change_from()[1] == "previous close {steps}"
  })
}

test "a dividend comes before a split on its date, and after an earlier one" with scenarios {
  text = header + """
    1962-05-25,Acme,41 1/2,40 1/2,41,+1/4
    1962-05-28,Acme,20 1/2,20,20 1/4,x+1/4
    1962-05-25,Zinc,41 1/2,40 1/2,41,+1/4
    1962-05-28,Zinc,20,19 1/2,19 3/4,x+1/4
    """
  with_table(text, cheap_letter, () => {
    splits = "1962-05-28,Acme,2,1,\n1962-05-26,Zinc,2,1,"
    dividends = "1962-05-28,Acme,1,\n1962-05-28,Zinc,1,"
    expect run_declaring(splits: splits, dividends: dividends) == CommandResult {
      stdout: "4 rows for 2 shares: 4 as transcribed, 0 repaired, 0 for review\n",
    }
  })
}

test "a close that a dividend leaves at zero or less fits nothing" with scenarios {
  (terms, change) = each(("1,", "+1"), ("2,", "+2"), ("0.9,down 1/8", "+1"))
  text = header + "1962-05-22,Acme,1,1,1,0\n1962-05-23,Acme,1,1,1,{change}\n"
  with_table(text, cheap_letter, () => {
    expect run_declaring(dividends: "1962-05-23,Acme,{terms}").stdout
      == "2 rows for 1 share: 0 as transcribed, 0 repaired, 2 for review\n"
  })
}

test "without a rounding, repairs go ahead only across a dividend of whole eighths" with scenarios {
  text = header + """
    1962-05-21,Acme,20,19 1/2,19 3/4,+1/4
    1962-05-22,Acme,20 1/4,19 3/4,20,+1/4
    1962-05-23,Acme,20 3/4,19 3/4,20 3/8,+3/4
    1962-05-24,Acme,21,20 1/4,20 7/8,+1/2
    1962-05-21,Zinc,20,19 1/2,19 3/4,+1/4
    1962-05-22,Zinc,20 1/4,19 3/4,20,+1/4
    1962-05-23,Zinc,20 3/4,19 3/4,20 5/8,+3/4
    1962-05-24,Zinc,21,20 1/4,20 7/8,+1/2
    """
  with_table(text, cheap_letter, () => {
    declared = "1962-05-23,Acme,{each("0.30", "5/16")},\n1962-05-23,Zinc,3/8,"
    expect run_declaring(dividends: declared) == CommandResult {
      exit_code: 1,
      stdout: "8 rows for 2 shares: 5 as transcribed, 1 repaired, 2 for review\n",
    }

    expect saved_change_from()[2] == "unchecked: the dividend has no declared rounding"
    expect saved_text("review.txt") == """
      Acme, 1962-05-22 to 1962-05-23
         line  date        high    low     close   change
            2  1962-05-21  20      19 1/2  19 3/4  +1/4
      >     3  1962-05-22  20 1/4  19 3/4  20      +1/4    doesn't agree across a dividend with no declared rounding
      >     4  1962-05-23  20 3/4  19 3/4  20 3/8  +3/4    doesn't agree across a dividend with no declared rounding; change unchecked: the dividend has no declared rounding
            5  1962-05-24  21      20 1/4  20 7/8  +1/2


      """
  })
}

test "figures that agree exactly across a dividend need no rounding" with scenarios {
  with_table(ex_dividend.replace("+1/8", "+3/16"), cheap_letter, () => {
    expect run_declaring(dividends: "1962-05-23,Acme,5/16,").exit_code == 0
    expect saved_change_from()[2] == "previous close less 0.3125"
  })
}

test "an odd sixteenth that the paper may have rounded is never repaired away" with scenarios {
  // The reduced close is 19 13/16, which rounds to 19 3/4 or 19 7/8.
  (change, counts, change_from) = each(
    ("+3/16", "2 as transcribed, 0 repaired, 0", "previous close less 0.25"),
    ("+5/16", "1 as transcribed, 1 repaired, 0", "previous close less 0.25"),
    ("+3/l6", "1 as transcribed, 1 repaired, 0", "previous close less 0.25"),
    ("+1/4", "0 as transcribed, 0 repaired, 2", "unchecked: the dividend has no declared rounding"),
    ("+1/8", "0 as transcribed, 0 repaired, 2", "unchecked: the dividend has no declared rounding"),
  )
  text = header + "1962-05-22,Acme,21,20,20 1/16,0\n1962-05-23,Acme,21,20,20,{change}\n"
  with_table(text, "{cheap_digits}1/4,3/16,1\n1/8,3/16,1\n", () => {
    expect run_declaring(dividends: "1962-05-23,Acme,1/4,").stdout
      == "2 rows for 1 share: {counts} for review\n"
    expect saved_change_from()[1] == change_from
  })
}

test "misreadings are repaired across a dividend, and its mark is no repair" with scenarios {
  text = header + """
    1962-05-22,Acme,20 1/4,19 3/4,20,+1/4
    1962-05-23,Acme,20 3/4,19 3/4,20 5/8,x+3/4
    1962-05-24,Acme,21,20 1/4,20 7/8,+1/2
    1962-05-22,Zinc,20 1/4,19 3/4,20,+1/4
    1962-05-23,Zinc,20,19 3/4,19 7/8,X +l/8
    """
  with_table(text, cheap_letter, () => {
    dividends = "1962-05-23,Acme,0.30,down 1/8\n1962-05-23,Zinc,.3,up 1/8"
    expect run_declaring(dividends: dividends) == CommandResult {
      stdout: "5 rows for 2 shares: 3 as transcribed, 2 repaired, 0 for review\n",
    }

    headings = ["share", "column", "transcribed", "proposed", "decimal", "cost"]
    expect saved_cells("repairs.csv", headings).map(row => row.join(","))
      == ["Acme,close,20 5/8,20 3/8,20.375,2", "Zinc,change,X +l/8,+1/8,0.125,1"]
  })
}

test "a mark alone is a blank change, and a dividend counts there and across a gap" with scenarios {
  text = header + """
    1962-05-29,Acme,20 1/4,19 3/4,20,+1/4
    1962-05-31,Acme,19 3/4,19 1/4,19 1/2,x
    1962-05-28,Zinc,20 1/4,19 3/4,19 7/8,+1/4
    1962-05-29,Zinc,19 3/4,19 1/4,19 5/8,x
    """
  with_table(text, cheap_letter, () => {
    dividends = "1962-05-30,Acme,0.50,\n1962-05-29,Zinc,0.50,"
    expect run_declaring(dividends: dividends) == CommandResult {
      exit_code: 1,
      stdout: "4 rows for 2 shares: 2 as transcribed, 0 repaired, 2 for review\n",
    }

    rows = saved_rows("prices.csv")
    expect rows[1].ends_with(
      ",ok,19.75,19.25,19.5,0,previous close less 0.5,19 3/4,19 1/4,19 1/2,x"
    )
    expect rows[3].contains(",review,,,,,unchecked: the change is blank,")
  })
}

test "a mark with no declared dividend goes to review, unless the figures agree" with scenarios {
  text = ex_dividend.replace("+1/8", "x+1/8") + "\n" + """
    1962-05-21,Zinc,20 1/4,19 3/4,20,+1/4
    1962-05-22,Zinc,20 3/4,20,20 5/8,+5/8
    1962-05-23,Zinc,21,20 1/4,20 1/2,x-1/8
    1962-05-24,Zinc,21 1/4,20 1/2,21,+1/2
    """
  with_table(text, "scanned,printed,cost\n3,5,2\n5,3,2\nl,1,1\nx,,1\n", () => {
    expect run_command(command) == CommandResult {
      exit_code: 1,
      stdout: "8 rows for 2 shares: 6 as transcribed, 0 repaired, 2 for review\n",
    }

    rows = saved_rows("prices.csv")
    expect rows[2].contains(",review,,,,,unchecked: no dividend is declared,")
    expect rows[6].contains(",ok,21,20.25,20.5,-0.125,previous close,")
    expect saved_text("review.txt") == """
      Acme, 1962-05-22 to 1962-05-23
         line  date        high    low     close   change
            2  1962-05-21  20 1/4  19 3/4  20      +1/4
      >     3  1962-05-22  20 3/4  20      20 5/8  +5/8    doesn't agree across an undeclared dividend
      >     4  1962-05-23  21      20 1/4  20 1/2  x+1/8   doesn't agree across an undeclared dividend; change unchecked: no dividend is declared; the figures imply a dividend of 1/4
            5  1962-05-24  21 1/4  20 1/2  21      +1/2


      """
  })
}

test "no dividend is implied by a rise, a blank, an unreadable figure or a split" with scenarios {
  (previous_close, close_and_change, split) = each(
    ("20", "20 1/2,x+1/4", ""),
    ("20", "19 3/4,x ", ""),
    ("2l", "20,x+1/4", ""),
    ("20", "l9,x+1/4", ""),
    ("20", "20,x+l/4", ""),
    ("40", "20,x+1/4", "1962-05-23,Acme,2,1,up 1/8\n"),
  )
  text = "1962-05-22,Acme,40,19,{previous_close},0\n1962-05-23,Acme,21,19,{close_and_change}\n"
  with_table(header + text, cheap_letter, () => {
    expect run_declaring(splits: split).stdout
      == "2 rows for 1 share: 0 as transcribed, 0 repaired, 2 for review\n"
    expect saved_change_from()[1] == "unchecked: no dividend is declared"
    expect implied_amount() is none
  })
}

test "one is implied by a printed sign for no change, and may be over a billion" with scenarios {
  (change, amount) = each(("x...", "999999998"), ("x+999999999 1/16", "1999999997 1/16"))
  text = "1962-05-22,Acme,999999999,1,999999999,0\n1962-05-23,Acme,1,1,1,{change}\n"
  with_table(header + text, cheap_digits, () => {
    expect run_command(command).exit_code == 1
    expect implied_amount() == amount
  })
}
