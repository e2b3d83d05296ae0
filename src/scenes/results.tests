// What the command writes in prices.csv, repairs.csv and review.txt.
import random
import server/scenarios { CommandResult, run_command }
import ../columns { Column }
import ../figures
import ./harness {
  cheap_digits, cheap_letter, command, header, lines_in_review, repairable, saved_cells,
  saved_column, saved_rows, saved_text, with_table,
}

// Two shares' lines, in any order. Some are left out, and some cells are misread or blotted.
fn random_lines(edit rng: random.Rng) -> List<List<Text>> {
  var lines = List<List<Text>>()
  for share in ["Acme", "Zinc"] {
    var close = 16 * 31
    for day in [14, 15, 16, 17, 18, 21, 22, 23, 24, 25] {
      change = 2 * (rng.below(11) - 5)
      close += change
      var line: List<Text> = ["1962-05-{day}", share]
      for at, value in [close + rng.below(4), close - rng.below(4), close, change] {
        text = figures.printed(value, Column.all[at].notation)
        line.push(match rng.below(50) {
          0 => "#"
          1..=5 => text.replace("3", "5")
          6..=10 => text.replace("5", "3")
          11..=15 => text.replace("1", "l")
          else => text
        })
      }

      if rng.below(15) != 0 { lines.push(line) }
    }
  }

  rng.shuffle(edit lines)
  lines
}

// Reads a figure such as "-1 3/8", without the program's help. Sixteenths are exact as floats.
fn worth(figure: Str) -> F64? {
  var total = 0.0
  for term in figure.trim_prefix("-").words() {
    (above, below) = term.cut('/')
    total += (try above.to_float()) / (try (below else "1").to_float())
  }

  if figure.starts_with("-") { -total } else { total }
}

test "prices are exact decimals, beside the cells that they came from" with scenarios {
  with_table(repairable, cheap_digits, () => {
    expect run_command(command) == CommandResult {
      stdout: "3 rows for 1 share: 2 as transcribed, 1 repaired, 0 for review\n",
    }

    expect saved_text("prices.csv") == """
      line,date,share,status,high,low,close,change,change_from,transcribed_high,transcribed_low,transcribed_close,transcribed_change
      2,1962-05-28,Acme,ok,21,19.9375,20,-0.0625,unchecked: first day,21,19 15/16,20,-1/16
      3,1962-05-29,Acme,repaired,21,20,20.625,0.625,previous close,2l,20,20 3/8,+5/8
      4,1962-05-30,Acme,ok,21,20,20.75,0.125,previous close,21,20,20¾,+⅛

      """
  })
}

test "a tie gets no prices, and the exit code says so" with scenarios {
  text = header + "1962-05-28,Acme,21,20,20,0\n1962-05-29,Acme,21,20,20 3/8,+5/8\n"
  with_table(text, cheap_digits, () => {
    expect run_command(command).exit_code == 1
    expect saved_rows("prices.csv")[1]
      == "3,1962-05-29,Acme,review,,,,,previous close,21,20,20 3/8,+5/8"
  })
}

test "a high can rule out one of two equally cheap repairs" with scenarios {
  text = header + """
    1962-05-07,Acme,21,20,20,0
    1962-05-08,Acme,21,20,20 3/8,+5/8
    1962-05-07,Zinc,21,20,20,0
    1962-05-08,Zinc,20 1/2,20,20 3/8,+5/8
    """
  with_table(text, cheap_letter, () => {
    expect run_command(command) == CommandResult {
      exit_code: 1,
      stdout: "4 rows for 2 shares: 2 as transcribed, 1 repaired, 1 for review\n",
    }

    expect saved_column("prices.csv", "status") == ["ok", "review", "ok", "repaired"]
  })
}

test "each repaired cell is listed with its cost" with scenarios {
  with_table(repairable, cheap_digits, () => {
    _ = run_command(command)
    expect saved_text("review.txt") == ""
    expect saved_text("repairs.csv") == """
      line,date,share,column,transcribed,proposed,decimal,cost
      3,1962-05-29,Acme,high,2l,21,21,2
      "3","1962-05-29","Acme","close","'20 3/8","'20 5/8","20.625","1"

      """
  })
}

test "a repair's cost is that of all its confusions" with scenarios {
  with_table(header + "1962-05-28,Acme,l3,14,14,0\n", cheap_digits, () => {
    _ = run_command(command)
    expect saved_rows("repairs.csv") == ["2,1962-05-28,Acme,high,l3,15,15,3"]
  })
}

test "each passage for review is shown between its settled neighbors" with scenarios {
  text = header + """
    1962-05-21,Acme,21,20,20,0
    1962-05-22,Acme,21,20,20,0
    1962-05-23,Acme,2l,20,20,0
    1962-05-24,Acme,21,20,2#,0
    1962-05-25,Acme,21,20,20,0
    1962-05-28,Acme,2l,20,20,0
    1962-05-29,Acme,21,20,20 3/8,+5/8
    1962-05-29,Zinc,8,9,8,0
    """
  with_table(text, cheap_digits, () => {
    _ = run_command(command)
    expect saved_rows("repairs.csv") == ["7,1962-05-28,Acme,high,2l,21,21,2"]
    expect saved_text("review.txt") == """
      Acme, 1962-05-23 to 1962-05-25
         line  date        high  low  close  change
            3  1962-05-22  21    20   20     0
      >     4  1962-05-23  2l    20   20     0       next to an unexplained day; high may be 21
      >     5  1962-05-24  21    20   2#     0       unexplained; close isn't a figure
      >     6  1962-05-25  21    20   20     0       next to an unexplained day
            7  1962-05-28  2l    20   20     0       repaired; high is 21

      Acme, 1962-05-29
         line  date        high  low  close   change
            7  1962-05-28  2l    20   20      0       repaired; high is 21
      >     8  1962-05-29  21    20   20 3/8  +5/8    equally cheap repairs; close may be 20 3/8 or 20 5/8; change may be +3/8 or +5/8

      Zinc, 1962-05-29
         line  date        high  low  close  change
      >     9  1962-05-29  8     9    8      0       unexplained


      """
  })
}

test "the saved files agree with the table, and with each other" (seed: u64) with scenarios {
  var rng = random.new(seed)
  lines = random_lines(edit rng)
  with_table(header + lines.map(line => line.join(",")).join("\n"), cheap_digits, () => {
    outcome = run_command(command)
    places = saved_cells("prices.csv", ["line", "date", "share"])
    statuses = saved_column("prices.csv", "status")
    prices = saved_cells("prices.csv", ["high", "low", "close", "change"])
    transcribed = saved_cells("prices.csv", [
      "transcribed_high", "transcribed_low", "transcribed_close", "transcribed_change",
    ])

    // Each line is there once, with its own number and cells.
    expect List.filled_by(places.size, row => (places[row] + transcribed[row]).join(",")).sorted()
      == List.filled_by(lines.size, at => "{at + 2},{lines[at].join(",")}").sorted()

    var changed = List<Text>(), in_review = List<Text>()
    for row, status in statuses {
      (place, decimals, cells) = (places[row], prices[row], transcribed[row])
      if status == "review" {
        expect decimals.all(decimal => decimal.is_empty())
        in_review.push("> {place[0]} {place[1]} {cells.join(" ")} ")
        continue
      }

      differing = [0, 1, 2, 3].filter(at => worth(cells[at]) != decimals[at].to_float())
      expect status == if differing.is_empty() { "ok" } else { "repaired" }
      for at in differing {
        changed.push("{place.join(",")},{Column.all[at].name},{cells[at]},{decimals[at]}")
      }
    }

    headings = ["line", "date", "share", "column", "transcribed", "decimal"]
    expect saved_cells("repairs.csv", headings).map(row => row.join(",")) == changed
    expect saved_cells("repairs.csv", ["proposed", "decimal"])
      .all(row => worth(row[0]) == row[1].to_float())

    shown = lines_in_review()
    expect shown.size == in_review.size
    for at, line in shown {
      expect line.words().list().join(" ").starts_with(in_review[at])
    }

    repaired = statuses.count(status => status == "repaired")
    expect outcome == CommandResult {
      exit_code: if in_review.is_empty() { 0 } else { 1 },
      stdout: "{lines.size} rows for 2 shares: {lines.size - repaired - in_review.size} as transcribed, "
        + "{repaired} repaired, {in_review.size} for review\n",
    }
  })
}

test "a line break in a cell or a name can't add a line to review.txt" with scenarios {
  with_table(header + "1962-05-28,\"A\n> B\",\"2\n> #\",20,20,0\n", cheap_digits, () => {
    expect run_command(command).exit_code == 1
    expect lines_in_review().size == 1
  })
}

test "a paragraph that was scanned into a cell is cut short in review.txt only" with scenarios {
  paragraph = "Steels led the market lower in heavy trading yesterday. ".repeat(20)
  padded = "21".pad_start(60)
  text = header + "1962-05-28,Acme,{paragraph},20,20,0\n1962-05-29,Acme,{padded},20,20,0\n"
  with_table(text, cheap_digits, () => {
    _ = run_command(command)
    expect saved_rows("prices.csv")[0].contains(paragraph)
    expect saved_text("review.txt") == """
      Acme, 1962-05-28 to 1962-05-29
         line  date        high                                               low  close  change
      >     2  1962-05-28  Steels led the market lower in heavy trading yes…  20   20     0       unexplained; high isn't a figure
      >     3  1962-05-29  21                                                 20   20     0       next to an unexplained day


      """
  })
}

test "the reports grow in step with the table, wherever a long cell is" with scenarios {
  var cells: List<Text> = ["Acme", "21", "20", "20", "0"]
  cells[each(0..5)].add(each("x", "3", " ").repeat(2_000))
  blotted = List.filled_by(100, at => "{1801 + at}-05-28,Acme,#,20,20,0\n")
  text = header + blotted.join("") + "1901-05-28,{cells.join(",")}\n"
  with_table(text, cheap_digits, () => {
    expect run_command(command).exit_code == 1
    for name in ["prices.csv", "repairs.csv", "review.txt"] {
      expect saved_rows(name).sum(line => line.size) < 10 * text.size
    }
  })
}
