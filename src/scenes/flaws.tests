// The repairs that the command doesn't trust, though they're the cheapest.
import server/scenarios { CommandResult, run_command }
import ./harness {
  command, header, remarks_in_review, run_declaring, sample_confusions, saved_column, saved_rows,
  with_table,
}

test "a high or low isn't repaired to a figure far from the close" with scenarios {
  (high_and_low, confusions, remark) = each(
    ("42 1/2,44 1/2", sample_confusions, "high may be 82 1/2, far from the close"),
    ("46,", "scanned,printed,cost\n,1,3\n".bytes, "low may be 1, far from the close"),
  )
  text = header + """
    1962-05-07,Acme,46,44,45,0
    1962-05-08,Acme,{high_and_low},45 1/4,+1/4
    1962-05-09,Acme,46,44,45,-1/4
    """
  with_table(text, confusions, () => {
    expect run_command(command) == CommandResult {
      exit_code: 1,
      stdout: "3 rows for 1 share: 2 as transcribed, 0 repaired, 1 for review\n",
    }

    expect saved_rows("prices.csv")[1]
      == "3,1962-05-08,Acme,review,,,,,previous close,{high_and_low},45 1/4,+1/4"
    expect saved_rows("repairs.csv").is_empty()
    expect remarks_in_review() == [remark]
  })
}

test "far is over a fifth of the close and over 1, and only a repair can be far" with scenarios {
  text = header + """
    1962-05-07,A,6O,49,50,0
    1962-05-07,B,6O 1/16,49,50,0
    1962-05-07,C,51,4O,50,0
    1962-05-07,D,51,39 l5/16,50,0
    1962-05-07,E,2,l,2,0
    1962-05-07,F,2,l5/16,2,0
    1962-05-07,G,80 1/2,30,3O 1/4,0
    1962-05-07,H,8O,l,3O,0
    1962-05-07,I,3l,l,30,0
    """
  with_table(text, "scanned,printed,cost\nl,1,1\nO,0,1\n", () => {
    expect run_command(command).stdout
      == "9 rows for 9 shares: 0 as transcribed, 4 repaired, 5 for review\n"
    expect saved_column("repairs.csv", "share") == ["A", "C", "E", "G"]
    expect remarks_in_review() == [
      "high may be 60 1/16, far from the close",
      "low may be 39 15/16, far from the close",
      "low may be 15/16, far from the close",
      "high may be 80, far from the close; low may be 1, far from the close; close may be 30",
      "high may be 31; low may be 1, far from the close",
    ]
  })
}

test "a change isn't repaired to fit a close whose own change is in doubt" with scenarios {
  // The second close is really 20 1/4.
  text = header + """
    1962-05-07,Acme,21,19,20 1/4,0
    1962-05-08,Acme,21,19,20 3/4,
    1962-05-09,Acme,21,19,20 1/2,+1/4
    1962-05-10,Acme,21,19,20 5/8,+1/8
    """
  with_table(text, sample_confusions, () => {
    expect run_command(command) == CommandResult {
      exit_code: 1,
      stdout: "4 rows for 1 share: 1 as transcribed, 0 repaired, 3 for review\n",
    }

    expect saved_rows("prices.csv")[2]
      == "4,1962-05-09,Acme,review,,,,,previous close,21,19,20 1/2,+1/4"
    expect saved_rows("repairs.csv").is_empty()
    expect remarks_in_review()[2] == "change may be -1/4, to fit a close in review"
  })
}

test "any doubt guards the next change, but a first day or a missing issue doesn't" with scenarios {
  // Each leads up to a close of 20 3/4 on the 9th.
  (lead, splits, dividends, is_in_doubt) = each(
    ("1962-05-07,Acme,21,19,20,0\n", "", "", true),
    ("1962-05-08,Acme,41,39,40,0\n", "1962-05-09,Acme,2,1,", "", true),
    ("1962-05-08,Acme,21,19,21,0\n", "", "1962-05-09,Acme,0.30,", true),
    ("1962-05-08,Acme,21,19,21,0\n", "", "", true),
    ("1962-05-03,Acme,21,19,20,0\n", "", "", false),
    ("", "", "", false),
  )
  (close_and_change, next_dividend) =
    each(("20 1/2,+1/4", ""), ("20 1/2,0", ""), ("20,x+1/4", "1962-05-10,Acme,1/2,"))
  text = "{lead}1962-05-09,Acme,21,19,20 3/4,x0\n1962-05-10,Acme,21,19,{close_and_change}\n"
  with_table(header + text, "scanned,printed,cost\n+,-,1\n0,-1/4,1\n", () => {
    _ = run_declaring(
      splits: splits,
      dividends: "{dividends}\n{next_dividend}",
      gaps: "1962-05-04,missing,",
    )

    status = saved_column("prices.csv", "status").last() else panic("prices.csv is empty")
    expect status == if is_in_doubt { "review" } else { "repaired" }
    expect remarks_in_review().count(remark => remark.contains("-1/4, to fit a close in review"))
      == Int(is_in_doubt)
  })
}

test "a row whose repair has two flaws is given both" with scenarios {
  text = header + """
    1962-05-07,Acme,21,19,20 1/4,0
    1962-05-08,Acme,21,19,20 3/4,
    1962-05-09,Acme,B1,19,20 1/2,+1/4
    """
  with_table(text, sample_confusions, () => {
    _ = run_command(command)
    expect remarks_in_review().last()
      == "high may be 81, far from the close; change may be -1/4, to fit a close in review"
  })
}

test "after a change in doubt, a close or a change that's no figure is still repaired"
    with scenarios {
  text = header + """
    1962-05-07,Acme,21,19,20,0
    1962-05-08,Acme,21,19,20 5/8,+3/8
    1962-05-09,Acme,21,19,20 1/2,+1/8
    1962-05-10,Acme,21,19,20 3/4,
    1962-05-11,Acme,21,19,{each("20 7/8,+l/8", "20 l/8,+1/8")}
    1962-05-14,Acme,21,19,20 1/2,-5/8
    """
  with_table(text, "scanned,printed,cost\nl,1,1\nl,7,2\n3,5,2\n5,3,2\n", () => {
    expect run_command(command).stdout
      == "6 rows for 1 share: 1 as transcribed, 3 repaired, 2 for review\n"
  })
}
