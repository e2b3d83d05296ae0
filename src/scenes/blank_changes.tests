// How the command treats a change that is blank.
import server/scenarios { CommandResult, run_command }
import ./harness { cheap_letter, command, header, saved_rows, saved_text, with_table }

// The scanner dropped +1/4 on the 23rd, and all else is true.
const lost_change = header + """
  1962-05-21,Acme,20 1/4,19 3/4,20,+1/4
  1962-05-22,Acme,20 3/4,20,20 3/8,+3/8
  1962-05-23,Acme,21,20 1/4,20 5/8,
  1962-05-24,Acme,21 1/4,20 1/2,21 1/8,+1/2
  """

test "no close is repaired to fit a change that the scanner lost" with scenarios {
  with_table(lost_change.replace("20 5/8,", "20 5/8,{each("", "  ", "\t")}"), cheap_letter, () => {
    expect run_command(command) == CommandResult {
      exit_code: 1,
      stdout: "4 rows for 1 share: 2 as transcribed, 0 repaired, 2 for review\n",
    }
  })
}

test "the results say that the change is blank" with scenarios {
  with_table(lost_change, cheap_letter, () => {
    _ = run_command(command)
    expect saved_rows("prices.csv")[2]
      == "4,1962-05-23,Acme,review,,,,,unchecked: the change is blank,21,20 1/4,20 5/8,"
    expect saved_text("review.txt") == """
      Acme, 1962-05-22 to 1962-05-23
         line  date        high    low     close   change
            2  1962-05-21  20 1/4  19 3/4  20      +1/4
      >     3  1962-05-22  20 3/4  20      20 3/8  +3/8    doesn't agree across a blank change
      >     4  1962-05-23  21      20 1/4  20 5/8          doesn't agree across a blank change; change unchecked: the change is blank
            5  1962-05-24  21 1/4  20 1/2  21 1/8  +1/2


      """
  })
}

test "a close is repaired to fit a printed sign for no change" with scenarios {
  text = lost_change.replace("20 5/8,", "20 5/8,{each("...", "0", "unch")}")
  with_table(text, cheap_letter, () => {
    expect run_command(command) == CommandResult {
      stdout: "4 rows for 1 share: 3 as transcribed, 1 repaired, 0 for review\n",
    }
  })
}

test "a blank change between equal closes is checked as no change" with scenarios {
  text = header + """
    1962-05-21,Acme,20 1/4,19 3/4,20,+1/4
    1962-05-22,Acme,20 3/4,20,20 3/8,+5/8
    1962-05-23,Acme,20 3/4,20,20 3/8,
    """
  with_table(text, cheap_letter, () => {
    expect run_command(command) == CommandResult {
      stdout: "3 rows for 1 share: 2 as transcribed, 1 repaired, 0 for review\n",
    }

    expect saved_rows("prices.csv")[2].contains(",ok,20.75,20,20.375,0,previous close,")
  })
}
