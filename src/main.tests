// These tests run the real main on a simulated machine.
import random
import tasks
import server/scenarios {
  CommandResult, check_all_or_nothing, check_concurrent, read_file, run_command, write_file,
}
import ./columns { Column }
import ./figures
import ./scenes/gaps { around_a_gap }
import ./scenes/harness {
  cheap_digits, cheap_letter, command, header, lines_in_review, refused, remarks_in_review,
  repairable, run_declaring, sample_confusions, saved_cells, saved_change_from, saved_column,
  saved_rows, saved_text, with_table,
}

test "prices are exact decimals, beside the cells that they came from" with scenarios {
  with_table(repairable, cheap_digits, () => {
    expect run_command(command) == CommandResult {
      stdout: "3 rows for 1 share: 2 as transcribed, 1 repaired, 0 for review\n",
    }

    expect saved_text("prices.csv") == """
      line,date,share,status,high,low,close,change,change_from,transcribed_high,transcribed_low,transcribed_close,transcribed_change
      2,1962-05-28,Acme,ok,21,19.9375,20,-0.0625,unchecked: first day,21,19 15/16,20,-1/16
      3,1962-05-29,Acme,repaired,21,20,20.625,0.625,previous close,2l,20,20 3/8,+5/8
      4,1962-05-30,Acme,ok,21,20,20.75,0.125,previous close,21,20,20¾,+⅛

      """
  })
}

test "a tie gets no prices, and the exit code says so" with scenarios {
  text = header + "1962-05-28,Acme,21,20,20,0\n1962-05-29,Acme,21,20,20 3/8,+5/8\n"
  with_table(text, cheap_digits, () => {
    expect run_command(command).exit_code == 1
    expect saved_rows("prices.csv")[1]
      == "3,1962-05-29,Acme,review,,,,,previous close,21,20,20 3/8,+5/8"
  })
}

test "each repaired cell is listed with its cost" with scenarios {
  with_table(repairable, cheap_digits, () => {
    _ = run_command(command)
    expect saved_text("review.txt") == ""
    expect saved_text("repairs.csv") == """
      line,date,share,column,transcribed,proposed,decimal,cost
      3,1962-05-29,Acme,high,2l,21,21,2
      "3","1962-05-29","Acme","close","'20 3/8","'20 5/8","20.625","1"

      """
  })
}

test "each passage for review is shown between its settled neighbors" with scenarios {
  text = header + """
    1962-05-21,Acme,21,20,20,0
    1962-05-22,Acme,21,20,20,0
    1962-05-23,Acme,2l,20,20,0
    1962-05-24,Acme,21,20,2#,0
    1962-05-25,Acme,21,20,20,0
    1962-05-28,Acme,2l,20,20,0
    1962-05-29,Acme,21,20,20 3/8,+5/8
    1962-05-29,Zinc,8,9,8,0
    """
  with_table(text, cheap_digits, () => {
    _ = run_command(command)
    expect saved_rows("repairs.csv") == ["7,1962-05-28,Acme,high,2l,21,21,2"]
    expect saved_text("review.txt") == """
      Acme, 1962-05-23 to 1962-05-25
         line  date        high  low  close  change
            3  1962-05-22  21    20   20     0
      >     4  1962-05-23  2l    20   20     0       next to an unexplained day; high may be 21
      >     5  1962-05-24  21    20   2#     0       unexplained; close isn't a figure
      >     6  1962-05-25  21    20   20     0       next to an unexplained day
            7  1962-05-28  2l    20   20     0       repaired; high is 21

      Acme, 1962-05-29
         line  date        high  low  close   change
            7  1962-05-28  2l    20   20      0       repaired; high is 21
      >     8  1962-05-29  21    20   20 3/8  +5/8    equally cheap repairs; close may be 20 3/8 or 20 5/8; change may be +3/8 or +5/8

      Zinc, 1962-05-29
         line  date        high  low  close  change
      >     9  1962-05-29  8     9    8      0       unexplained


      """
  })
}

test "a high or low isn't repaired to a figure far from the close" with scenarios {
  (high_and_low, confusions, remark) = each(
    ("42 1/2,44 1/2", sample_confusions, "high may be 82 1/2, far from the close"),
    ("46,", "scanned,printed,cost\n,1,3\n".bytes, "low may be 1, far from the close"),
  )
  text = header + """
    1962-05-07,Acme,46,44,45,0
    1962-05-08,Acme,{high_and_low},45 1/4,+1/4
    1962-05-09,Acme,46,44,45,-1/4
    """
  with_table(text, confusions, () => {
    expect run_command(command) == CommandResult {
      exit_code: 1,
      stdout: "3 rows for 1 share: 2 as transcribed, 0 repaired, 1 for review\n",
    }

    expect saved_rows("prices.csv")[1]
      == "3,1962-05-08,Acme,review,,,,,previous close,{high_and_low},45 1/4,+1/4"
    expect saved_rows("repairs.csv").is_empty()
    expect remarks_in_review() == [remark]
  })
}

test "far is over a fifth of the close and over 1, and only a repair can be far" with scenarios {
  text = header + """
    1962-05-07,A,6O,49,50,0
    1962-05-07,B,6O 1/16,49,50,0
    1962-05-07,C,51,4O,50,0
    1962-05-07,D,51,39 l5/16,50,0
    1962-05-07,E,2,l,2,0
    1962-05-07,F,2,l5/16,2,0
    1962-05-07,G,80 1/2,30,3O 1/4,0
    1962-05-07,H,8O,l,3O,0
    1962-05-07,I,3l,l,30,0
    """
  with_table(text, "scanned,printed,cost\nl,1,1\nO,0,1\n", () => {
    expect run_command(command).stdout
      == "9 rows for 9 shares: 0 as transcribed, 4 repaired, 5 for review\n"
    expect saved_column("repairs.csv", "share") == ["A", "C", "E", "G"]
    expect remarks_in_review() == [
      "high may be 60 1/16, far from the close",
      "low may be 39 15/16, far from the close",
      "low may be 15/16, far from the close",
      "high may be 80, far from the close; low may be 1, far from the close; close may be 30",
      "high may be 31; low may be 1, far from the close",
    ]
  })
}

test "a change isn't repaired to fit a close whose own change is in doubt" with scenarios {
  // The second close is really 20 1/4.
  text = header + """
    1962-05-07,Acme,21,19,20 1/4,0
    1962-05-08,Acme,21,19,20 3/4,
    1962-05-09,Acme,21,19,20 1/2,+1/4
    1962-05-10,Acme,21,19,20 5/8,+1/8
    """
  with_table(text, sample_confusions, () => {
    expect run_command(command) == CommandResult {
      exit_code: 1,
      stdout: "4 rows for 1 share: 1 as transcribed, 0 repaired, 3 for review\n",
    }

    expect saved_rows("prices.csv")[2]
      == "4,1962-05-09,Acme,review,,,,,previous close,21,19,20 1/2,+1/4"
    expect saved_rows("repairs.csv").is_empty()
    expect remarks_in_review()[2] == "change may be -1/4, to fit a close in review"
  })
}

test "any doubt guards the next change, but a first day or a missing issue doesn't" with scenarios {
  // Each leads up to a close of 20 3/4 on the 9th.
  (lead, splits, dividends, is_in_doubt) = each(
    ("1962-05-07,Acme,21,19,20,0\n", "", "", true),
    ("1962-05-08,Acme,41,39,40,0\n", "1962-05-09,Acme,2,1,", "", true),
    ("1962-05-08,Acme,21,19,21,0\n", "", "1962-05-09,Acme,0.30,", true),
    ("1962-05-08,Acme,21,19,21,0\n", "", "", true),
    ("1962-05-03,Acme,21,19,20,0\n", "", "", false),
    ("", "", "", false),
  )
  (close_and_change, next_dividend) =
    each(("20 1/2,+1/4", ""), ("20 1/2,0", ""), ("20,x+1/4", "1962-05-10,Acme,1/2,"))
  text = "{lead}1962-05-09,Acme,21,19,20 3/4,x0\n1962-05-10,Acme,21,19,{close_and_change}\n"
  with_table(header + text, "scanned,printed,cost\n+,-,1\n0,-1/4,1\n", () => {
    _ = run_declaring(
      splits: splits,
      dividends: "{dividends}\n{next_dividend}",
      gaps: "1962-05-04,missing,",
    )

    status = saved_column("prices.csv", "status").last() else panic("prices.csv is empty")
    expect status == if is_in_doubt { "review" } else { "repaired" }
    expect remarks_in_review().count(remark => remark.contains("-1/4, to fit a close in review"))
      == Int(is_in_doubt)
  })
}

test "a row whose repair has two flaws is given both" with scenarios {
  text = header + """
    1962-05-07,Acme,21,19,20 1/4,0
    1962-05-08,Acme,21,19,20 3/4,
    1962-05-09,Acme,B1,19,20 1/2,+1/4
    """
  with_table(text, sample_confusions, () => {
    _ = run_command(command)
    expect remarks_in_review().last()
      == "high may be 81, far from the close; change may be -1/4, to fit a close in review"
  })
}

test "after a change in doubt, a close or a change that's no figure is still repaired"
    with scenarios {
  text = header + """
    1962-05-07,Acme,21,19,20,0
    1962-05-08,Acme,21,19,20 5/8,+3/8
    1962-05-09,Acme,21,19,20 1/2,+1/8
    1962-05-10,Acme,21,19,20 3/4,
    1962-05-11,Acme,21,19,{each("20 7/8,+l/8", "20 l/8,+1/8")}
    1962-05-14,Acme,21,19,20 1/2,-5/8
    """
  with_table(text, "scanned,printed,cost\nl,1,1\nl,7,2\n3,5,2\n5,3,2\n", () => {
    expect run_command(command).stdout
      == "6 rows for 1 share: 1 as transcribed, 3 repaired, 2 for review\n"
  })
}

test "the options narrow what counts as a repair" with scenarios {
  with_table(repairable, cheap_digits, () => {
    expect run_command("{command} {each("--max-swaps 0", "--review-cost 1")}").stdout
      == "3 rows for 1 share: 0 as transcribed, 0 repaired, 3 for review\n"
  })
}

test "an option that's given twice is refused, so no file goes unread" with scenarios {
  option = each("--confusions", "--splits", "--dividends", "--gaps")
  with_table(around_a_gap, cheap_digits, () => {
    write_file("lost", "date,reason\n1962-05-30,missing\n")
    write_file("splits", "date,share,new,old\n")
    write_file("paid", "date,share,amount\n")
    write_file("other", "date,share,new,old,amount,reason,scanned,printed,cost\n")
    expect run_command("{command} --splits splits --dividends paid --gaps lost {option} other")
      == refused("{option} was given twice (see --help)")
    expect read_file("out/prices.csv") is none
  })
}

test "by default a cell may have two confusions, but not three" with scenarios {
  (high, status) = each(("ll1", "repaired"), ("lll", "review"))
  with_table(header + "1962-05-28,Acme,{high},110,110,0\n", cheap_digits, () => {
    _ = run_command(command)
    expect saved_rows("prices.csv")[0].starts_with("2,1962-05-28,Acme,{status},")
  })
}

test "by default a repair may cost three times the dearest confusion, and no more" with scenarios {
  // Every digit of the high has to become a 9, which costs 9 or 10 in all.
  (high, status) = each(("3321", "repaired"), ("3322", "review"))
  text = header + "1962-05-28,Acme,{high},9999,9999,0\n"
  with_table(text, "scanned,printed,cost\n1,9,1\n3,9,3\n2,9,2\n", () => {
    _ = run_command("{command} --max-swaps 4")
    expect saved_rows("prices.csv")[0].starts_with("2,1962-05-28,Acme,{status},")
  })
}

test "a repair's cost is that of all its confusions" with scenarios {
  with_table(header + "1962-05-28,Acme,l3,14,14,0\n", cheap_digits, () => {
    _ = run_command(command)
    expect saved_rows("repairs.csv") == ["2,1962-05-28,Acme,high,l3,15,15,3"]
  })
}

// Two shares' lines, in any order. Some are left out, and some cells are misread or blotted.
fn random_lines(edit rng: random.Rng) -> List<List<Text>> {
  var lines = List<List<Text>>()
  for share in ["Acme", "Zinc"] {
    var close = 16 * 31
    for day in [14, 15, 16, 17, 18, 21, 22, 23, 24, 25] {
      change = 2 * (rng.below(11) - 5)
      close += change
      var line: List<Text> = ["1962-05-{day}", share]
      for at, value in [close + rng.below(4), close - rng.below(4), close, change] {
        text = figures.printed(value, Column.all[at].notation)
        line.push(match rng.below(50) {
          0 => "#"
          1..=5 => text.replace("3", "5")
          6..=10 => text.replace("5", "3")
          11..=15 => text.replace("1", "l")
          else => text
        })
      }

      if rng.below(15) != 0 { lines.push(line) }
    }
  }

  rng.shuffle(edit lines)
  lines
}

// Reads a figure such as "-1 3/8", without the program's help. Sixteenths are exact as floats.
fn worth(figure: Str) -> F64? {
  var total = 0.0
  for term in figure.trim_prefix("-").words() {
    (above, below) = term.cut('/')
    total += (try above.to_float()) / (try (below else "1").to_float())
  }

  if figure.starts_with("-") { -total } else { total }
}

test "the saved files agree with the table, and with each other" (seed: u64) with scenarios {
  var rng = random.new(seed)
  lines = random_lines(edit rng)
  with_table(header + lines.map(line => line.join(",")).join("\n"), cheap_digits, () => {
    outcome = run_command(command)
    places = saved_cells("prices.csv", ["line", "date", "share"])
    statuses = saved_column("prices.csv", "status")
    prices = saved_cells("prices.csv", ["high", "low", "close", "change"])
    transcribed = saved_cells("prices.csv", [
      "transcribed_high", "transcribed_low", "transcribed_close", "transcribed_change",
    ])

    // Each line is there once, with its own number and cells.
    expect List.filled_by(places.size, row => (places[row] + transcribed[row]).join(",")).sorted()
      == List.filled_by(lines.size, at => "{at + 2},{lines[at].join(",")}").sorted()

    var changed = List<Text>(), in_review = List<Text>()
    for row, status in statuses {
      (place, decimals, cells) = (places[row], prices[row], transcribed[row])
      if status == "review" {
        expect decimals.all(decimal => decimal.is_empty())
        in_review.push("> {place[0]} {place[1]} {cells.join(" ")} ")
        continue
      }

      differing = [0, 1, 2, 3].filter(at => worth(cells[at]) != decimals[at].to_float())
      expect status == if differing.is_empty() { "ok" } else { "repaired" }
      for at in differing {
        changed.push("{place.join(",")},{Column.all[at].name},{cells[at]},{decimals[at]}")
      }
    }

    headings = ["line", "date", "share", "column", "transcribed", "decimal"]
    expect saved_cells("repairs.csv", headings).map(row => row.join(",")) == changed
    expect saved_cells("repairs.csv", ["proposed", "decimal"])
      .all(row => worth(row[0]) == row[1].to_float())

    shown = lines_in_review()
    expect shown.size == in_review.size
    for at, line in shown {
      expect line.words().list().join(" ").starts_with(in_review[at])
    }

    repaired = statuses.count(status => status == "repaired")
    expect outcome == CommandResult {
      exit_code: if in_review.is_empty() { 0 } else { 1 },
      stdout: "{lines.size} rows for 2 shares: {lines.size - repaired - in_review.size} as transcribed, "
        + "{repaired} repaired, {in_review.size} for review\n",
    }
  })
}

test "a line break in a cell or a name can't add a line to review.txt" with scenarios {
  with_table(header + "1962-05-28,\"A\n> B\",\"2\n> #\",20,20,0\n", cheap_digits, () => {
    expect run_command(command).exit_code == 1
    expect lines_in_review().size == 1
  })
}

test "a paragraph that was scanned into a cell is cut short in review.txt only" with scenarios {
  paragraph = "Steels led the market lower in heavy trading yesterday. ".repeat(20)
  padded = "21".pad_start(60)
  text = header + "1962-05-28,Acme,{paragraph},20,20,0\n1962-05-29,Acme,{padded},20,20,0\n"
  with_table(text, cheap_digits, () => {
    _ = run_command(command)
    expect saved_rows("prices.csv")[0].contains(paragraph)
    expect saved_text("review.txt") == """
      Acme, 1962-05-28 to 1962-05-29
         line  date        high                                               low  close  change
      >     2  1962-05-28  Steels led the market lower in heavy trading yes…  20   20     0       unexplained; high isn't a figure
      >     3  1962-05-29  21                                                 20   20     0       next to an unexplained day


      """
  })
}

test "the reports grow in step with the table, wherever a long cell is" with scenarios {
  var cells: List<Text> = ["Acme", "21", "20", "20", "0"]
  cells[each(0..5)].add(each("x", "3", " ").repeat(2_000))
  blotted = List.filled_by(100, at => "{1801 + at}-05-28,Acme,#,20,20,0\n")
  text = header + blotted.join("") + "1901-05-28,{cells.join(",")}\n"
  with_table(text, cheap_digits, () => {
    expect run_command(command).exit_code == 1
    for name in ["prices.csv", "repairs.csv", "review.txt"] {
      expect saved_rows(name).sum(line => line.size) < 10 * text.size
    }
  })
}

test "the transcription is kept byte for byte, and is never written over" with scenarios {
  odd = "\u{feff}note,date,share,high,low,close,change\r\n\"a\r\nb\",1962-05-28,Acme, 2l ,20,20,\r\n\r\n"
  with_table(odd, cheap_digits, () => {
    expect run_command(command).exit_code == 0
    for taken in ["out", "table", "."] {
      expect run_command("table --confusions confusions --out {taken}")
        == refused("{taken} already exists, and results only go in a new folder")
    }

    expect read_file("table") == odd
    expect saved_text("transcription.csv") == odd
  })
}

test "a refused input is named, and nothing is saved" with scenarios {
  with_table(header + "28 May,Acme,1,1,1,0\n", cheap_digits, () => {
    expect run_command(command)
      == refused(`table, line 2: date should be a day such as 1962-05-28, but it's "28 May"`)
    write_file("table", [u8(0xff)])
    expect run_command(command) == refused("table: it isn't UTF-8")
    write_file("table", repairable)
    expect run_command("table --confusions x --out out") == refused("x: no such file or folder")
    expect run_command("table --confusions table --out out")
      == refused("table, line 1: there's no scanned column")
    expect run_command("table --confusions confusions --out no/out").exit_code == 3
    expect read_file("out/prices.csv") is none
  })
}

test "confusions with spaces after their commas are refused" with scenarios {
  text = header + "1962-05-07,Acme,25,23,24,0\n1962-05-08,Acme,25,23,23,+1\n"
  with_table(text, "scanned, printed, cost\n, ,1\n3, 5, 1\n+, -, 3\n", () => {
    expect run_command(command) == refused(
      `confusions, line 3: printed should be written with no spaces around it, but it's " 5"`
    )
    write_file("confusions", "scanned, printed, cost\n, ,1\n3,5, 1\n+,-, 3\n")
    expect run_command(command).exit_code == 0
    expect saved_rows("prices.csv")[1].contains(",repaired,25,23,25,1,")
  })
}

test "a gap's reason and a rounding may have a run of spaces" with scenarios {
  text = header + "1962-05-07,Acme,21,19,20,0\n1962-05-09,Acme,21,19,l9 3/4,x+1/8\n"
  with_table(text, cheap_letter, () => {
    gaps = "1962-05-08,no  trading,"
    expect run_declaring(dividends: "1962-05-09,Acme,0.30,down  1/8", gaps: gaps) == CommandResult {
      stdout: "2 rows for 1 share: 1 as transcribed, 1 repaired, 0 for review\n",
    }
  })
}

test "an optional column that's left out is blank" with scenarios {
  lines = [14, 16, 17, 18].map(day => "1962-05-{day},Acme,30,10,{day},0\n")
  with_table(header + lines.join(""), cheap_digits, () => {
    write_file("gaps", "date,reason\n1962-05-15,missing\n")
    write_file("splits", "date,share,new,old\n1962-05-17,Acme,2,1\n")
    write_file("dividends", "date,share,amount\n1962-05-18,Acme,0.3\n")
    _ = run_command("{command} --gaps gaps --splits splits --dividends dividends")
    expect saved_change_from() == [
      "unchecked: first day",
      "unchecked: 1962-05-15 is missing",
      "unchecked: the split has no declared rounding",
      "unchecked: the dividend has no declared rounding",
    ]
  })
}

test "ditto marks can't hide a line of the table" with scenarios {
  text = """
    date,share,high,low,close,change,page
    1962-05-28,Acme,21,20,20,0,14
    1962-05-28,Brass,21,20,20,0,"
    1962-05-28,Zinc,21,20,20,0,"
    """
  with_table(text, cheap_digits, () => {
    expect run_command(command)
      == refused(`table, line 3: a " joins this line to the next; write a ditto mark out in full`)
  })
}

test "whatever fails, the results are all there or not at all" with scenarios {
  with_table(repairable, cheap_digits, () => check_all_or_nothing(command))
}

test "two runs into one folder act as if one ran after the other" with scenarios {
  with_table(
    repairable,
    cheap_digits,
    () => check_concurrent(command, "{command} --max-swaps 0", busy: ["it's busy"]),
  )
}

// Changes one byte of a valid table, or truncates the table there.
test "a damaged table is repaired or refused, and doesn't hang" (position: u16, new_byte: u8?) {
  var input = copy repairable.bytes
  index = Int(position) % input.size
  if new_byte is some(byte) { input[index] = byte } else { input.truncate(index) }
  rules = Rules { confusions: inputs.confusions(cheap_digits), max_swaps: 2, review_cost: 7 }
  _ = tasks.isolated(limits: tasks.Limits { cpu: :total(1s), memory: 1 << 28 }, () => {
    shares = inputs.shares(input.utf8_lossy()) catch _ { return 0 }
    repair.of_shares(shares, rules).sum(history => {
      reports.prices(history).size + reports.repairs(history).size + passages.describe(history).size
    })
  })
}
