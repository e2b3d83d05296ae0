// How the command checks a change from a close that was rounded to the nearest.
import server/scenarios { CommandResult }
import ./harness {
  cheap_letter, header, more_digits, refused, run_declaring, saved_change_from, saved_column,
  saved_rows, saved_text, with_table,
}
import ./splits { two_for_one }

test "a split may be rounded to the nearest eighth, but not quarter" with scenarios {
  text = header + """
    1962-05-01,Acme,50 1/2,49 1/2,50,+1/4
    1962-05-02,Acme,34,33,33 1/2,+1/8
    1962-05-01,Zinc,49 1/2,48 1/2,49,-1/4
    1962-05-02,Zinc,33,32,32 3/4,+1/8
    """
  splits = "1962-05-02,Acme,3,2,nearest 1/8\n1962-05-02,Zinc,3,2,nearest"
  with_table(text, cheap_letter, () => {
    expect run_declaring(splits: "{splits} 1/4") == refused(
      "splits, line 3: rounding should be blank, up 1/8, down 1/8, up 1/16, down 1/16, "
        + `nearest 1/8 or nearest 1/16, but it's "nearest 1/4"`
    )
    expect run_declaring(splits: "{splits} 1/8") == CommandResult {
      stdout: "4 rows for 2 shares: 4 as transcribed, 0 repaired, 0 for review\n",
    }
  })
}

test "a dividend may be rounded to the nearest eighth" with scenarios {
  text = header + """
    1962-05-01,Acme,20 1/4,19 3/4,20,+1/4
    1962-05-02,Acme,20,19 1/2,19 7/8,x+1/8
    1962-05-01,Zinc,20 1/4,19 3/4,20,-1/4
    1962-05-02,Zinc,20,19 1/2,19 3/4,+1/8
    """
  with_table(text, cheap_letter, () => {
    dividends = "1962-05-02,Acme,0.30,nearest 1/8\n1962-05-02,Zinc,0.35,nearest 1/8"
    expect run_declaring(dividends: dividends) == CommandResult {
      stdout: "4 rows for 2 shares: 4 as transcribed, 0 repaired, 0 for review\n",
    }
  })
}

test "either may be rounded to the nearest sixteenth" with scenarios {
  text = header + """
    1962-05-01,Acme,20 1/4,19 3/4,20,+1/4
    1962-05-02,Acme,20,19 1/2,19 3/4,x+1/16
    1962-05-01,Zinc,50 1/2,49 1/2,50,-1/4
    1962-05-02,Zinc,17,16 1/2,16 9/16,-1/8
    """
  with_table(text, cheap_letter, () => {
    splits = "1962-05-02,Zinc,3,1,nearest 1/16"
    dividends = "1962-05-02,Acme,0.30,nearest 1/16"
    expect run_declaring(splits: splits, dividends: dividends) == CommandResult {
      stdout: "4 rows for 2 shares: 4 as transcribed, 0 repaired, 0 for review\n",
    }
  })
}

test "a dividend and a split are each rounded to the nearest by itself" with scenarios {
  text = "1962-05-01,Acme,50 1/2,50,50 1/4,+1/4\n1962-05-02,Acme,34,33,33 1/2,x+1/8\n"
  with_table(header + text, cheap_letter, () => {
    splits = "1962-05-02,Acme,3,2,nearest 1/8"
    dividends = "1962-05-02,Acme,0.30,nearest 1/8"
    expect run_declaring(splits: splits, dividends: dividends) == CommandResult {
      stdout: "2 rows for 1 share: 2 as transcribed, 0 repaired, 0 for review\n",
    }

    expect saved_change_from()[1] == "previous close less 0.3 and split 3-for-2"
  })
}

test "misreadings are repaired across a rounding to the nearest" with scenarios {
  text = header + """
    1962-05-01,Acme,20 1/4,19 3/4,20,+1/4
    1962-05-02,Acme,20,19 1/4,19 3/8,x-1/8
    1962-05-03,Acme,20,19 1/2,19 7/8,+1/4
    """
  with_table(text, cheap_letter, () => {
    expect run_declaring(dividends: "1962-05-02,Acme,0.30,nearest 1/8") == CommandResult {
      stdout: "3 rows for 1 share: 2 as transcribed, 1 repaired, 0 for review\n",
    }

    expect saved_rows("prices.csv")[1].contains(",19.625,-0.125,previous close less 0.3,")
  })
}

test "the further eighth doesn't fit, and a blank rounding isn't the nearest" with scenarios {
  (close, terms, change) = each(("20", "0.30,nearest 1/8", "x+1/4"), ("20 1/16", "1/4,", "x+1/8"))
  text = "1962-05-01,Acme,20 1/4,19 3/4,{close},+1/4\n1962-05-02,Acme,20,19 1/2,19 7/8,{change}\n"
  with_table(header + text, cheap_letter, () => {
    expect run_declaring(dividends: "1962-05-02,Acme,{terms}") == CommandResult {
      exit_code: 1,
      stdout: "2 rows for 1 share: 0 as transcribed, 0 repaired, 2 for review\n",
    }
  })
}

test "a change may be from either side of a close that's exactly halfway" with scenarios {
  // The split close is 22 9/16, and the next is 22 7/8.
  (change, expected) = each(
    ("+1/4", "ok,23,22.5,22.875,0.25"),
    ("+3/8", "ok,23,22.5,22.875,0.375"),
    ("+l/4", "repaired,23,22.5,22.875,0.25"),
    ("+5/8", "repaired,23,22.5,22.875,0.375"),
    ("+5/16", "review,,,,"),
  )
  with_table(two_for_one.replace("22 7/8,+1/4", "22 7/8,{change}"), more_digits, () => {
    _ = run_declaring(splits: "1962-05-23,Acme,2,1,nearest 1/8")
    expect saved_rows("prices.csv")[2].contains(",{expected},previous close split 2-for-1,")
  })
}

test "a change can't be from halfway itself" with scenarios {
  text = header + """
    1962-05-07,A,46,45,45 1/8,0
    1962-05-08,A,23,22,22 3/4,+1/4
    1962-05-07,B,46,45,45 1/8,0
    1962-05-08,B,23,22,22 3/4,+1/8
    1962-05-07,C,46,45,45 1/8,0
    1962-05-08,C,23,22,22 9/16,0
    """
  with_table(text, cheap_letter, () => {
    splits = ["A", "B", "C"].map(share => "1962-05-08,{share},2,1,nearest 1/8\n").join("")
    expect run_declaring(splits: splits) == CommandResult {
      exit_code: 1,
      stdout: "6 rows for 3 shares: 4 as transcribed, 0 repaired, 2 for review\n",
    }

    expect saved_column("prices.csv", "status") == ["ok", "ok", "ok", "ok", "review", "review"]
  })
}

test "equally cheap repairs for the two sides of halfway go to review" with scenarios {
  confusions = "scanned,printed,cost\n%,¼,1\n%,⅜,1\n"
  with_table(two_for_one.replace("22 7/8,+1/4", "22 7/8,+%"), confusions, () => {
    expect run_declaring(splits: "1962-05-23,Acme,2,1,nearest 1/8").stdout
      == "4 rows for 1 share: 3 as transcribed, 0 repaired, 1 for review\n"
    expect saved_text("review.txt").contains("equally cheap repairs; change may be +1/4 or +3/8;")
  })
}

test "either side of halfway agrees across a blank change or an undeclared gap" with scenarios {
  (date, change) = each(("1962-05-23", ""), ("1962-05-24", "0"))
  (close, exit_code) = each(("22 3/8", 1), ("22 1/2", 0), ("22 9/16", 1), ("22 5/8", 0))
  text = header + "1962-05-22,Acme,46,45,45 1/8,0\n{date},Acme,23,22,{close},{change}\n"
  with_table(text, more_digits, () => {
    expect run_declaring(splits: "1962-05-23,Acme,2,1,nearest 1/8").exit_code == exit_code
  })
}
