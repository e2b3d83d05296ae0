// The command's options, what it accepts and how it saves. Its other tests are in scenes/.
import tasks
import server/scenarios {
  CommandResult, check_all_or_nothing, check_concurrent, read_file, run_command, write_file,
}
import ./scenes/gaps { around_a_gap }
import ./scenes/harness {
  cheap_digits, cheap_letter, command, header, refused, repairable, run_declaring,
  saved_change_from, saved_column, saved_rows, saved_text, with_table,
}

test "the options narrow what counts as a repair" with scenarios {
  with_table(repairable, cheap_digits, () => {
    expect run_command("{command} {each("--max-swaps 0", "--review-cost 1")}").stdout
      == "3 rows for 1 share: 0 as transcribed, 0 repaired, 3 for review\n"
  })
}

test "the review cost doesn't limit the cheapest way to make a cell a figure" with scenarios {
  text = header + """
    1962-05-07,A,20 3/8,20,20 1/2,0
    1962-05-07,B,2l,l9,2l,+l
    """
  with_table(text, cheap_letter, () => {
    expect run_command("{command} --review-cost 2") == CommandResult {
      exit_code: 1,
      stdout: "2 rows for 2 shares: 0 as transcribed, 1 repaired, 1 for review\n",
    }

    expect saved_column("prices.csv", "status") == ["review", "repaired"]
  })
}

test "an option that's given twice is refused, so no file goes unread" with scenarios {
  option = each("--confusions", "--splits", "--dividends", "--gaps")
  with_table(around_a_gap, cheap_digits, () => {
    write_file("lost", "date,reason\n1962-05-30,missing\n")
    write_file("splits", "date,share,new,old\n")
    write_file("paid", "date,share,amount\n")
    write_file("other", "date,share,new,old,amount,reason,scanned,printed,cost\n")
    expect run_command("{command} --splits splits --dividends paid --gaps lost {option} other")
      == refused("{option} was given twice (see --help)")
    expect read_file("out/prices.csv") is none
  })
}

test "by default a cell may have two confusions, but not three" with scenarios {
  (high, status) = each(("ll1", "repaired"), ("lll", "review"))
  with_table(header + "1962-05-28,Acme,{high},110,110,0\n", cheap_digits, () => {
    _ = run_command(command)
    expect saved_rows("prices.csv")[0].starts_with("2,1962-05-28,Acme,{status},")
  })
}

test "by default a repair may cost three times the dearest confusion, and no more" with scenarios {
  // Every digit of the high has to become a 9, which costs 9 or 10 in all.
  (high, status) = each(("3321", "repaired"), ("3322", "review"))
  text = header + "1962-05-28,Acme,{high},9999,9999,0\n"
  with_table(text, "scanned,printed,cost\n1,9,1\n3,9,3\n2,9,2\n", () => {
    _ = run_command("{command} --max-swaps 4")
    expect saved_rows("prices.csv")[0].starts_with("2,1962-05-28,Acme,{status},")
  })
}

test "the transcription is kept byte for byte, and is never written over" with scenarios {
  odd = "\u{feff}note,date,share,high,low,close,change\r\n\"a\r\nb\",1962-05-28,Acme, 2l ,20,20,\r\n\r\n"
  with_table(odd, cheap_digits, () => {
    expect run_command(command).exit_code == 0
    for taken in ["out", "table", "."] {
      expect run_command("table --confusions confusions --out {taken}")
        == refused("{taken} already exists, and results only go in a new folder")
    }

    expect read_file("table") == odd
    expect saved_text("transcription.csv") == odd
  })
}

test "a refused input is named, and nothing is saved" with scenarios {
  with_table(header + "28 May,Acme,1,1,1,0\n", cheap_digits, () => {
    expect run_command(command)
      == refused(`table, line 2: date should be a day such as 1962-05-28, but it's "28 May"`)
    write_file("table", [u8(0xff)])
    expect run_command(command) == refused("table: it isn't UTF-8")
    write_file("table", repairable)
    expect run_command("table --confusions x --out out") == refused("x: no such file or folder")
    expect run_command("table --confusions table --out out")
      == refused("table, line 1: there's no scanned column")
    expect run_command("table --confusions confusions --out no/out").exit_code == 3
    expect read_file("out/prices.csv") is none
  })
}

test "two lines for one share and date are refused" with scenarios {
  text = header + """
    1962-05-07,Acme,21,20,20,0
    1962-05-08,Acme,21,20,20,0
    1962-05-07,Acme,21,20,20,0
    """
  with_table(text, cheap_letter, () => {
    expect run_command(command)
      == refused("table, line 4: Acme is already quoted for 1962-05-07, on line 2")
  })
}

test "names have to match exactly, even in their spaces" with scenarios {
  text = header + """
    1962-05-07,Acme Steel,21,20,20,0
    1962-05-07,Acme  Steel,31,30,30,0
    1962-05-08,Acme Steel,21,20,20 1/4,+1/4
    """
  with_table(text, cheap_letter, () => {
    expect run_command(command) == CommandResult {
      stdout: "3 rows for 2 shares: 3 as transcribed, 0 repaired, 0 for review\n",
    }

    expect saved_column("prices.csv", "share") == ["Acme Steel", "Acme Steel", "Acme  Steel"]
  })
}

test "rows may be in any order, and print their figures in any of the usual ways" with scenarios {
  text = header + """
    1962-05-11,Acme,46,45,45¼,…
    1962-05-07,Acme,45⅞,44 15/16,45⅜,+⅛
    1962-05-09,Acme,46,45,45 ¼,1/8
    1962-05-08,Acme,45½,45,45 1\u{2044}8,−¼
    1962-05-10,Acme,46,45,45  1/4,Unch.
    """
  with_table(text, cheap_letter, () => {
    expect run_command(command) == CommandResult {
      stdout: "5 rows for 1 share: 5 as transcribed, 0 repaired, 0 for review\n",
    }

    expect saved_column("prices.csv", "change") == ["0.125", "-0.25", "0.125", "0", "0"]
  })
}

test "confusions with spaces after their commas are refused" with scenarios {
  text = header + "1962-05-07,Acme,25,23,24,0\n1962-05-08,Acme,25,23,23,+1\n"
  with_table(text, "scanned, printed, cost\n, ,1\n3, 5, 1\n+, -, 3\n", () => {
    expect run_command(command) == refused(
      `confusions, line 3: printed should be written with no spaces around it, but it's " 5"`
    )
    write_file("confusions", "scanned, printed, cost\n, ,1\n3,5, 1\n+,-, 3\n")
    expect run_command(command).exit_code == 0
    expect saved_rows("prices.csv")[1].contains(",repaired,25,23,25,1,")
  })
}

test "a gap's reason and a rounding may have a run of spaces" with scenarios {
  text = header + "1962-05-07,Acme,21,19,20,0\n1962-05-09,Acme,21,19,l9 3/4,x+1/8\n"
  with_table(text, cheap_letter, () => {
    gaps = "1962-05-08,no  trading,"
    expect run_declaring(dividends: "1962-05-09,Acme,0.30,down  1/8", gaps: gaps) == CommandResult {
      stdout: "2 rows for 1 share: 1 as transcribed, 1 repaired, 0 for review\n",
    }
  })
}

test "an optional column that's left out is blank" with scenarios {
  lines = [14, 16, 17, 18].map(day => "1962-05-{day},Acme,30,10,{day},0\n")
  with_table(header + lines.join(""), cheap_digits, () => {
    write_file("gaps", "date,reason\n1962-05-15,missing\n")
    write_file("splits", "date,share,new,old\n1962-05-17,Acme,2,1\n")
    write_file("dividends", "date,share,amount\n1962-05-18,Acme,0.3\n")
    _ = run_command("{command} --gaps gaps --splits splits --dividends dividends")
    expect saved_change_from() == [
      "unchecked: first day",
      "unchecked: 1962-05-15 is missing",
      "unchecked: the split has no declared rounding",
      "unchecked: the dividend has no declared rounding",
    ]
  })
}

test "ditto marks can't hide a line of the table" with scenarios {
  text = """
    date,share,high,low,close,change,page
    1962-05-28,Acme,21,20,20,0,14
    1962-05-28,Brass,21,20,20,0,"
    1962-05-28,Zinc,21,20,20,0,"
    """
  with_table(text, cheap_digits, () => {
    expect run_command(command)
      == refused(`table, line 3: a " joins this line to the next; write a ditto mark out in full`)
  })
}

test "whatever fails, the results are all there or not at all" with scenarios {
  with_table(repairable, cheap_digits, () => check_all_or_nothing(command))
}

test "two runs into one folder act as if one ran after the other" with scenarios {
  with_table(
    repairable,
    cheap_digits,
    () => check_concurrent(command, "{command} --max-swaps 0", busy: ["it's busy"]),
  )
}

// Changes one byte of a valid table, or truncates the table there.
test "a damaged table is repaired or refused, and doesn't hang" (position: u16, new_byte: u8?) {
  var input = copy repairable.bytes
  index = Int(position) % input.size
  if new_byte is some(byte) { input[index] = byte } else { input.truncate(index) }
  rules = Rules { confusions: inputs.confusions(cheap_digits), max_swaps: 2, review_cost: 7 }
  _ = tasks.isolated(limits: tasks.Limits { cpu: :total(1s), memory: 1 << 28 }, () => {
    shares = inputs.shares(input.utf8_lossy()) catch _ { return 0 }
    repair.of_shares(shares, rules).sum(history => {
      reports.prices(history).size + reports.repairs(history).size + passages.describe(history).size
    })
  })
}
