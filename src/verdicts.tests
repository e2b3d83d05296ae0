import ./candidates { Candidates }
import ./figures
import ./links { Link }
import ./readings { Confusion }

const confusions: List<Confusion> = [
  Confusion { scanned: "3", printed: "5", cost: 1 },
  Confusion { scanned: "5", printed: "3", cost: 1 },
  Confusion { scanned: "S", printed: "5", cost: 3 },
]

// Each line is "high,low,close,change", and follows the line before.
fn days_of(lines: [Str]) -> List<Day> {
  List.filled_by(lines.size, at => Day {
    link: if at == 0 { :first } else { :follows },
    cells: columns.cells_by(column => {
      cell = lines[at].split(',').list()[Int(column)]
      Frozen.of(Candidates(readings.of_cell(cell, column.notation, confusions, 2)))
    }),
  })
}

fn judged(lines: [Str], review_cost: ReviewCost = 4) -> List<Text> {
  judge(days_of(lines), review_cost).map(verdict => match verdict {
    :settled(day) =>
      Column.all.map(column => figures.printed(day.get(column).value, column.notation)).join(",")
    :review(reason, _) => "{reason}"
  })
}

test "figures that agree are left alone" {
  expect judged(["21,20,20 3/8,+3/8", "21,20,20 5/8,+1/4"])
    == ["21,20,20 3/8,+3/8", "21,20,20 5/8,+1/4"]
  expect judged([]).is_empty()
}

test "a close is repaired from the changes on both sides" {
  expect judged(["21,20,20,0", "21,20,20 3/8,+5/8", "21,20,20 3/4,+1/8"])
    == ["21,20,20,0", "21,20,20 5/8,+5/8", "21,20,20 3/4,+1/8"]
}

test "a high is repaired from the close" {
  expect judged(["20 3/8,20,20 1/2,0"]) == ["20 5/8,20,20 1/2,0"]
}

test "equally cheap repairs are left for review, unless the range rules one out" {
  expect judged(["21,20,20,0", "21,20,20 3/8,+5/8"]) == ["21,20,20,0", "tie"]
  expect judged(["21,20,20,0", "20 1/2,20,20 3/8,+5/8"]) == ["21,20,20,0", "20 1/2,20,20 3/8,+3/8"]
}

test "a day that can't be read takes only its neighbors into review" {
  good = "21,20,20,0"
  expect judged([good, good, each("21,20,??,0", "21,20,90,0", "21,22,20,0"), good, good])
    == [good, "beside_unexplained", "unexplained", "beside_unexplained", good]
}

test "a wrong change is never given out because the day before was cheaper to set aside" {
  expect judged(["21,20,20 1/2,0", "20 3/8,20,20 1/2,0", "21,20,20 1/2,+7", "21,20,20 1/2,0"])
    == ["beside_unexplained", "unexplained", "beside_unexplained", "21,20,20 1/2,0"]
}

test "a repair has to be cheaper than a review, but cells with no choice don't count" {
  expect judged(["20 3/8,20,20 1/2,0"], review_cost: 1) == ["unexplained"]
  expect judged(["2S,2S,2S,+S"], review_cost: 1) == ["25,25,25,+5"]
}

fn settled(high: Sixteenths, low: Sixteenths, close: Sixteenths, change: Sixteenths) -> Verdict {
  values = Cells { high, low, close, change }
  :settled(columns.cells_by(column => Reading { value: values.get(column), cost: 0 }))
}

fn is_consistent(day_links: [Link], verdicts: [Verdict]) -> Bool {
  require day_links.size == verdicts.size

  for at, verdict in verdicts {
    :settled(day) = verdict else continue
    if not (day.low.value <= day.close.value <= day.high.value) { return false }
    if at > 0 and day_links[at].is_checked() and verdicts[at - 1] is :settled(before) {
      if day_links[at].bases(before.close.value) != [day.close.value - day.change.value] {
        return false
      }
    }
  }

  true
}

test "that check refuses a close that's out of range or doesn't follow" {
  expect is_consistent([:first, :follows], [settled(9, 1, 5, 0), settled(9, 1, 6, 1)])
  expect not is_consistent([:first, :follows], [settled(9, 1, 5, 0), settled(9, 1, 6, 2)])
  expect not is_consistent([:first], [each(settled(4, 1, 5, 0), settled(9, 6, 5, 0))])
}

table Figure | text: Str {
  whole      | "20"
  three      | "20 3/8"
  five       | "20 5/8"
}

table Change | text: Str {
  unchanged  | "0"
  quarter    | "+1/4"
  rise       | "+3/8"
  fall       | "-5/8"
}

test "whatever is settled is consistent" (rows: [(Figure, Figure, Change); 5]) {
  lines = rows.map(((high, close, change)) => "{high.text},20,{close.text},{change.text}")
  days = days_of(lines.map(line => line[..]))
  expect is_consistent(days.map(day => day.link), judge(days, 4))
}
