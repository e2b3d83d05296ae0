// How the command treats missing issues, holidays and weekends.
import server/scenarios { CommandResult, run_command }
import ./harness {
  cheap_digits, cheap_letter, command, header, repairable, run_declaring, saved_change_from,
  saved_column, saved_rows, saved_text, with_table,
}

// If there was no trading on the 30th, the change on the 31st is really +5/8.
pub const around_a_gap = header
  + "1962-05-29,Acme,21,20,20,0\n"
  + "1962-05-31,Acme,21,20,20 5/8,+3/8\n"
  + "1962-06-01,Acme,21,20,20 5/8,0\n"

// These are all true. Monday's change is from the close on Saturday the 6th, whose issue is lost.
const lost_saturday = header + """
  1950-05-04,Acme,20,19 1/2,19 3/4,-1/4
  1950-05-05,Acme,20 1/4,19 3/4,20,+1/4
  1950-05-08,Acme,20 3/4,20 1/4,20 5/8,+3/8
  1950-05-09,Acme,21 1/4,20 1/2,21 1/8,+1/2
  """

fn with_brill_on(date: Str) -> Text { "{lost_saturday}\n{date},Brill,9 1/4,9,9,-1/4\n" }

test "a change isn't checked across a missing issue, but is across a holiday" with scenarios {
  (reason, expected) = each(
    ("missing", ",ok,21,20,20.625,0.375,unchecked: 1962-05-30 is missing,"),
    ("no trading", ",repaired,21,20,20.625,0.625,previous close,"),
  )
  with_table(around_a_gap, cheap_digits, () => {
    expect run_declaring(gaps: "1962-05-30,{reason},").exit_code == 0
    expect saved_rows("prices.csv")[1].contains(expected)
  })
}

test "an undeclared gap is never repaired away" with scenarios {
  with_table(around_a_gap, cheap_digits, () => {
    expect run_command(command).exit_code == 1
    expect saved_text("review.txt") == """
      Acme, 1962-05-29 to 1962-05-31
         line  date        high  low  close   change
      >     2  1962-05-29  21    20   20      0       doesn't agree across an undeclared gap
      >     3  1962-05-31  21    20   20 5/8  +3/8    doesn't agree across an undeclared gap; change unchecked: nothing is declared for 1962-05-30
            4  1962-06-01  21    20   20 5/8  0


      """
  })
}

test "figures that agree across an undeclared gap need no review" with scenarios {
  with_table(around_a_gap.replace("+3/8", "+5/8"), cheap_digits, () => {
    expect run_command(command).exit_code == 0
  })
}

test "a day that's declared both ways is missing, and only for its own share" with scenarios {
  text = header + """
    1962-05-07,A,21,20,20,0
    1962-05-09,A,21,20,20 5/8,+5/8
    1962-05-07,B,21,20,20,0
    1962-05-09,B,21,20 1/2,20 5/8,+3/8
    1962-05-07,C,21,20,20,0
    1962-05-09,C,21,20 1/2,20 5/8,+3/8
    """
  with_table(text, cheap_letter, () => {
    gaps = "1962-05-08,no trading,C\n1962-05-08,missing,C"
    expect run_declaring(gaps: gaps) == CommandResult {
      exit_code: 1,
      stdout: "6 rows for 3 shares: 4 as transcribed, 0 repaired, 2 for review\n",
    }

    expect saved_column("prices.csv", "status") == ["ok", "ok", "review", "review", "ok", "ok"]
  })
}

test "an unexplained day takes no neighbor into review across a missing issue" with scenarios {
  text = header + """
    1962-05-07,Acme,21,19,20,0
    1962-05-08,Acme,21,19,20,0
    1962-05-09,Acme,21,19,2#,0
    1962-05-10,Acme,21,19,20,0
    1962-05-11,Acme,21,19,20,0
    1962-05-07,Zinc,21,19,20,0
    1962-05-09,Zinc,#,19,20,0
    1962-05-10,Zinc,21,19,20,0
    1962-05-11,Zinc,21,19,20,0
    """
  with_table(text, cheap_letter, () => {
    expect run_declaring(gaps: "1962-05-08,missing,Zinc") == CommandResult {
      exit_code: 1,
      stdout: "9 rows for 2 shares: 4 as transcribed, 0 repaired, 5 for review\n",
    }

    expect saved_column("prices.csv", "status")
      == ["ok", "review", "review", "review", "ok", "ok", "review", "review", "ok"]
  })
}

test "a lost Saturday is a gap if any share has a Saturday within 364 days" with scenarios {
  with_table(with_brill_on(each("1950-04-22", "1951-05-05", "1949-05-07")), cheap_letter, () => {
    expect run_command(command) == CommandResult {
      exit_code: 1,
      stdout: "5 rows for 2 shares: 3 as transcribed, 0 repaired, 2 for review\n",
    }

    expect saved_change_from()[2] == "unchecked: nothing is declared for 1950-05-06"
  })
}

test "a Saturday is no gap if the nearest one is further off" with scenarios {
  with_table(with_brill_on(each("1949-04-30", "1951-05-12")), cheap_letter, () => {
    expect run_command(command) == CommandResult {
      stdout: "5 rows for 2 shares: 4 as transcribed, 1 repaired, 0 for review\n",
    }
  })
}

test "a Saturday can be declared like any other gap" with scenarios {
  (reason, counts) = each(
    ("no trading", "4 as transcribed, 1 repaired"),
    ("missing", "5 as transcribed, 0 repaired"),
  )
  with_table(with_brill_on("1950-04-22"), cheap_letter, () => {
    expect run_declaring(gaps: "1950-05-06,{reason},")
      == CommandResult { stdout: "5 rows for 2 shares: {counts}, 0 for review\n" }
  })
}

test "a gap for a share that isn't in the table gets a warning" with scenarios {
  with_table(repairable, cheap_digits, () => {
    expect run_declaring(gaps: "1962-05-31,missing,Acne").stderr
      == "stock-repair: warning: Acne is declared, but isn't in the table\n"
  })
}
