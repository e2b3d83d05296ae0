// Which reason the command gives, if several leave a change unchecked.
import server/scenarios { CommandResult }
import ./harness {
  cheap_letter, header, more_digits, remarks_in_review, run_declaring, saved_change_from,
  with_table,
}

test "of several reasons to leave a change unchecked, the first is given" with scenarios {
  lines = [14, 16, 18, 21, 22, 23, 24].map(day => "1962-05-{day},Acme,30,10,{day},x\n")
  with_table(header + lines.join(""), cheap_letter, () => {
    _ = run_declaring(
      splits: [14, 16, 18, 21].map(day => "1962-05-{day},Acme,2,1,\n").join(""),
      dividends: [14, 16, 21, 22].map(day => "1962-05-{day},Acme,0.3,\n").join("")
        + "1962-05-24,Acme,1/4,",
      gaps: "1962-05-15,missing,",
    )

    expect saved_change_from() == [
      "unchecked: first day",
      "unchecked: 1962-05-15 is missing",
      "unchecked: nothing is declared for 1962-05-17",
      "unchecked: the split has no declared rounding",
      "unchecked: the dividend has no declared rounding",
      "unchecked: no dividend is declared",
      "unchecked: the change is blank",
    ]
  })
}

test "a blank change that's unchecked for another reason keeps that reason" with scenarios {
  text = header + """
    1962-05-21,Acme,41,40,40 1/8,
    1962-05-22,Acme,20 1/2,20,20 1/8,
    1962-05-24,Acme,21 1/4,20 1/2,21,
    1962-05-25,Acme,22,21,22,+1
    1962-05-28,Acme,22 1/2,22,22 1/4,+1/4
    1962-05-29,Acme,22 1/2,22,22 1/4,
    """
  with_table(text + "  \n", cheap_letter, () => {
    splits = "1962-05-22,Acme,2,1,up 1/8\n1962-05-29,Acme,21,20,up 1/8"
    expect run_declaring(splits: splits, gaps: "1962-05-23,missing,") == CommandResult {
      exit_code: 1,
      stdout: "6 rows for 1 share: 4 as transcribed, 0 repaired, 2 for review\n",
    }

    expect saved_change_from() == [
      "unchecked: first day",
      "previous close split 2-for-1",
      "unchecked: 1962-05-23 is missing",
      "previous close",
      "previous close",
      "unchecked: the change is blank",
    ]
  })
}

test "a blank change at an undeclared gap or rounding is described as that" with scenarios {
  (date, reason) = each(
    ("1962-05-23", "the split has no declared rounding"),
    ("1962-05-24", "nothing is declared for 1962-05-23"),
  )
  with_table(header + "1962-05-22,Acme,41,40,40,0\n{date},Acme,21,20,21,\n", more_digits, () => {
    expect run_declaring(splits: "1962-05-23,Acme,2,1,").exit_code == 1
    expect saved_change_from()[1] == "unchecked: {reason}"
  })
}

test "a day between two changes in doubt is described by the first kind" with scenarios {
  // These are in order of precedence.
  kinds = [
    ("an undeclared gap", 2, false, false, "0"),
    ("a split with no declared rounding", 1, true, false, "0"),
    ("a dividend with no declared rounding", 1, false, true, "0"),
    ("an undeclared dividend", 1, false, false, "x0"),
    ("a blank change", 1, false, false, ""),
  ]

  (own, next) = (each(0..kinds.size), each(0..kinds.size))
  var day = 14, text = header + "1962-05-14,Acme,30,10,14,0\n", splits = "", dividends = ""
  for (_, days, has_split, has_dividend, change) in [kinds[own], kinds[next]] {
    day += days
    text.add("1962-05-{day},Acme,30,10,{day},{change}\n")
    if has_split { splits.add("1962-05-{day},Acme,2,1,\n") }
    if has_dividend { dividends.add("1962-05-{day},Acme,0.3,\n") }
  }

  with_table(text, cheap_letter, () => {
    _ = run_declaring(splits: splits, dividends: dividends)
    expect remarks_in_review()[1].starts_with("doesn't agree across {kinds[min(own, next)].0};")
  })
}
