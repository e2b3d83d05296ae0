// How the command checks a change across a split.
import server/scenarios { CommandResult }
import ./harness {
  cheap_digits, header, more_digits, run_declaring, sample_confusions, saved_rows, saved_text,
  with_table,
}

// These are true transcriptions, from a paper that rounded the adjusted close up to an eighth.
const three_for_two = header + """
  1962-05-21,Acme,25 5/8,25,25 1/2,-3/8
  1962-05-22,Acme,26 1/2,25 5/8,26 1/8,+5/8
  1962-05-23,Acme,17 3/8,16 3/4,16 7/8,-5/8
  1962-05-24,Acme,16 5/8,16 1/8,16 3/8,-1/2
  """

pub const two_for_one = header + """
  1962-05-21,Acme,45 1/4,44 3/4,45,+1/4
  1962-05-22,Acme,45 1/2,45,45 1/8,+1/8
  1962-05-23,Acme,23,22 1/2,22 7/8,+1/4
  1962-05-24,Acme,23 1/4,22 3/4,23,+1/8
  """

// The close before the split adjusts to exactly 17 1/2.
const evenly_split = three_for_two.replace("26 1/8,+5/8", "26 1/4,+3/4")

test "a change is measured from the close as declared splits adjust it" with scenarios {
  text = header + """
    1962-05-24,Acme,46,45,45 3/8,0
    1962-05-25,Acme,23,22,22 3/8,-1/8
    1962-05-28,Acme,23,22,22 1/2,-1/8
    1962-05-29,Acme,23,22,22 1/2,0
    1962-05-24,Zinc,2,1,1 1/2,0
    1962-05-25,Zinc,2,1,1 1/2,0
    1962-05-28,Zinc,11,10,10,0
    """
  with_table(text, cheap_digits, () => {
    splits = """
      1962-05-25,Acme,2,1,up 1/8
      1962-05-27,Zinc,3,2,
      1962-05-26,Zinc,1,10,
      1962-05-28,Acne,2,1,
      """
    expect run_declaring(splits: splits) == CommandResult {
      stdout: "7 rows for 2 shares: 6 as transcribed, 1 repaired, 0 for review\n",
      stderr: "stock-repair: warning: Acne is declared, but isn't in the table\n",
    }

    rows = saved_rows("prices.csv")
    expect rows[1].contains(",repaired,23,22,22.625,-0.125,previous close split 2-for-1,")
    expect rows[6].contains(",ok,11,10,10,0,previous close split 1-for-10 and 3-for-2,")
  })
}

test "a passage says that a change is from a split close" with scenarios {
  with_table(three_for_two.replace("17 3/8", "#"), more_digits, () => {
    _ = run_declaring(splits: "1962-05-23,Acme,3,2,up 1/8")
    expect saved_text("review.txt")
      .contains("high isn't a figure; change is from the previous close split 3-for-2\n")
  })
}

test "a rounding that isn't declared is never repaired away" with scenarios {
  (text, terms) = each((three_for_two, "3,2,"), (two_for_one, "2,1,"))
  with_table(text, each(sample_confusions, more_digits.bytes), () => {
    expect run_declaring(splits: "1962-05-23,Acme,{terms}") == CommandResult {
      exit_code: 1,
      stdout: "4 rows for 1 share: 2 as transcribed, 0 repaired, 2 for review\n",
    }

    expect saved_rows("repairs.csv").is_empty()
  })
}

test "the results say that the split has no declared rounding" with scenarios {
  with_table(three_for_two, more_digits, () => {
    _ = run_declaring(splits: "1962-05-23,Acme,3,2,")
    expect saved_rows("prices.csv")[2]
      .starts_with("4,1962-05-23,Acme,review,,,,,unchecked: the split has no declared rounding,")
    expect saved_text("review.txt") == """
      Acme, 1962-05-22 to 1962-05-23
         line  date        high    low     close   change
            2  1962-05-21  25 5/8  25      25 1/2  -3/8
      >     3  1962-05-22  26 1/2  25 5/8  26 1/8  +5/8    doesn't agree across a split with no declared rounding
      >     4  1962-05-23  17 3/8  16 3/4  16 7/8  -5/8    doesn't agree across a split with no declared rounding; change unchecked: the split has no declared rounding
            5  1962-05-24  16 5/8  16 1/8  16 3/8  -1/2


      """
  })
}

test "a declared rounding settles true figures, and repairs misread ones" with scenarios {
  (change, counts) =
    each(("-5/8", "4 as transcribed, 0 repaired"), ("-3/8", "3 as transcribed, 1 repaired"))
  with_table(three_for_two.replace("-5/8", change), more_digits, () => {
    expect run_declaring(splits: "1962-05-23,Acme,3,2,up 1/8")
      == CommandResult { stdout: "4 rows for 1 share: {counts}, 0 for review\n" }
    expect saved_rows("prices.csv")[2].contains(",16.875,-0.625,previous close split 3-for-2,")
  })
}

test "figures that agree exactly across a split need no rounding" with scenarios {
  with_table(evenly_split.replace("17 3/8", "l7 3/8"), more_digits, () => {
    expect run_declaring(splits: "1962-05-23,Acme,3,2,") == CommandResult {
      stdout: "4 rows for 1 share: 3 as transcribed, 1 repaired, 0 for review\n",
    }
  })
}

test "without a rounding, misreadings are repaired only beyond the split's two days"
    with scenarios {
  text = evenly_split.replace("-5/8", "-3/8").replace("16 3/8", "16 5/8")
  with_table(text + "\n1962-05-25,Acme,16 3/4,16 1/4,16 1/2,+1/8", more_digits, () => {
    expect run_declaring(splits: "1962-05-23,Acme,3,2,") == CommandResult {
      exit_code: 1,
      stdout: "5 rows for 1 share: 2 as transcribed, 1 repaired, 2 for review\n",
    }

    expect saved_rows("prices.csv")[3].contains(",repaired,16.625,16.125,16.375,-0.5,")
  })
}

test "a gap at a split is still treated as a gap" with scenarios {
  (gaps, exit_code, counts, reason) = each(
    (some("1962-05-23,missing,"), 0, "4 as transcribed, 0 repaired, 0", "1962-05-23 is missing"),
    (none, 1, "2 as transcribed, 0 repaired, 2", "nothing is declared for 1962-05-23"),
  )
  with_table(three_for_two.replace("05-24", "05-25").replace("05-23", "05-24"), more_digits, () => {
    expect run_declaring(splits: "1962-05-23,Acme,3,2,", gaps: gaps)
      == CommandResult { exit_code, stdout: "4 rows for 1 share: {counts} for review\n" }
    expect saved_rows("prices.csv")[2].contains(",unchecked: {reason},")
  })
}
