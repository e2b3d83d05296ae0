import random
import ./calendar { Gap }
import ./columns { Cells, Column }
import ./dividends { Dividend }
import ./links { Doubt }
import ./readings { Confusion }
import ./roundings { Rounding }
import ./splits { Split }

type Step = Int where -3 <= it <= 3
type Event = ordinary | reverse_split | lost_issue | holiday

// With these, nearly any figure has other readings that are only a little dearer.
fn rules_confusing_every_digit() -> Rules {
  var confusions = List<Confusion>()
  for scanned in 0..10 {
    for printed in 0..10 {
      confusions.push(Confusion { scanned: "{scanned}", printed: "{printed}", cost: 1 })
    }
  }

  Rules { confusions, max_swaps: 1, review_cost: 4 }
}

fn transcribed(values: Cells<Int>) -> Cells<Text> {
  columns.cells_by(column => figures.printed(values.get(column), column.notation))
}

fn row_on(day_number: Int, values: Cells<Int>) -> Row {
  Row { line: 0, date: time.Date.from_day_number(day_number), cells: transcribed(values) }
}

// Returns the verdicts on a table whose only share is A.
fn verdicts_on(rows: [Row], rules: Rules) -> List<Verdict> {
  of_shares([Share { name: "A", rows }], rules)[0].verdicts
}

fn prices_in(verdict: Verdict) -> Cells<Int>? {
  :settled(day) = verdict else return none
  columns.cells_by(column => Int(day.get(column).value))
}

// How a paper really adjusts a close, and the rounding that would declare it, if there's one.
table Habit                   | step: Int | rounding: Rounding? {
  up_eighth                   | 2         | :up_eighth
  down_eighth                 | 2         | :down_eighth
  up_sixteenth                | 1         | :up_sixteenth
  down_sixteenth              | 1         | :down_sixteenth
  nearest_eighth_half_up      | 2         | :nearest_eighth
  nearest_eighth_half_down    | 2         | :nearest_eighth
  nearest_eighth_half_even    | 2         | :nearest_eighth
  nearest_sixteenth_half_even | 1         | :nearest_sixteenth
  nearest_quarter             | 4         | none
}

// Returns the quotient in sixteenths, as the paper would round it.
fn Habit.divide(self, amount: Int, divisor: Int) -> Int {
  per_step = divisor * @step
  (steps, left) = (amount / per_step, amount % per_step)
  goes_up = match self {
    :up_eighth | :up_sixteenth => left > 0
    :down_eighth | :down_sixteenth => false
    :nearest_eighth_half_up | :nearest_quarter => 2 * left >= per_step
    :nearest_eighth_half_down => 2 * left > per_step
    :nearest_eighth_half_even | :nearest_sixteenth_half_even => 2 * left + steps % 2 > per_step
  }

  (if goes_up { steps + 1 } else { steps }) * @step
}

fn Habit.adjust(self, close: Int, split: Split) -> Int {
  @divide(close * split.old_shares, split.new_shares)
}

// Takes millionths off a close in sixteenths.
fn Habit.reduce(self, close: Int, millionths: Int) -> Int {
  @divide(close * 62_500 - millionths, 62_500)
}

// Returns what a close may have become, going by the split's declaration.
fn as_declared(close: Int, split: Split, habit: Habit) -> List<Int> {
  holding = close * split.old_shares
  match split.rounding {
    :undeclared => if holding % split.new_shares == 0 { [holding / split.new_shares] } else { [] }
    :nearest_eighth | :nearest_sixteenth => {
      per_step = split.new_shares * habit.step
      below = holding / per_step * habit.step
      [below, below + habit.step].filter(
        base => 2 * (base * split.new_shares - holding).abs() <= per_step
      )
    }
    else => [habit.adjust(close, split)]
  }
}

fn random_split(edit rng: random.Rng, day_number: Int, rounding: Rounding) -> Split {
  Split {
    date: time.Date.from_day_number(day_number),
    new_shares: 1 + rng.below(4),
    old_shares: 1 + rng.below(3),
    rounding,
  }
}

// The change is small, and keeps the low above zero.
fn random_figures(edit rng: random.Rng, base: Int) -> Cells<Int> {
  close = max(base - 8, 9) + rng.below(17)
  Cells { high: close + rng.below(9), low: close - rng.below(9), close, change: close - base }
}

// In some cells, a digit is misread as a 5.
fn misread_row_on(edit rng: random.Rng, day_number: Int, values: Cells<Int>) -> Row {
  row = row_on(day_number, values)
  cells = columns.cells_by(column => row.cells.get(column).replace("{rng.below(20)}", "5"))
  Row { ..row, cells }
}

// There's a row once a week from day 0, and the fourth may have this doubt. Leaving the week before
// it undeclared should change nothing but the reason.
fn expect_judged_as_near_a_gap(rows: [Row], splits: [Split], doubt: Doubt) {
  var rules = rules_confusing_every_digit()
  rules.splits["A"] = splits
  rules.gaps = List.filled_by(42, day_number => {
    Gap { date: time.Date.from_day_number(day_number), share: none, reason: :no_trading }
  })

  near_doubt = verdicts_on(rows, rules)
  rules.gaps.remove_range(14, 21)
  expect near_doubt == verdicts_on(rows, rules).map(verdict => {
    :review(:beside_doubt(:undeclared_gap(_)), values) = verdict else return verdict
    Verdict.review(:beside_doubt(doubt), values)
  })
}

test "a true transcription is left alone, whatever happens to the share" (
  days: [(Event, Step); 8],
) {
  var rules = rules_confusing_every_digit()
  var rows = List<Row>(), expected = List<Cells<Int>>(), close = 100
  for at, (event, change) in days {
    date = time.Date.from_day_number(at)
    match event {
      :ordinary => {}
      :reverse_split => {
        rules.splits.get_or_insert("A", [])
          .push(Split { date, new_shares: 1, old_shares: 2, rounding: :undeclared })
        close *= 2
      }
      :lost_issue => {
        rules.gaps.push(Gap { date, share: none, reason: :missing })
        close += change
        continue
      }
      :holiday => continue
    }

    close += change
    values = Cells<Int> { high: close + 1, low: close, close, change }
    rows.push(Row { line: at, date, cells: transcribed(values) })
    expected.push(values)
  }

  judged = verdicts_on(rows, rules)
  expect judged == expected.map(values => {
    verdicts.Verdict.settled(columns.cells_by(column => Reading {
      value: values.get(column),
      cost: 0,
    }))
  })
}

test "a true transcription is never repaired, however the paper rounded its splits" (seed: u64) {
  var rng = random.new(seed)
  var rules = rules_confusing_every_digit()
  var rows = List<Row>(), expected = List<verdicts.Status>(), close = 100 + rng.below(900)
  habit = Habit.all[rng.below(Habit.all.size)]

  // There's a line every other day, so that two splits and a gap can lie between two lines.
  for at in 0..8 {
    reason = if rng.below(6) == 0 { calendar.Reason.missing } else { :no_trading }
    rules.gaps.push(Gap { date: time.Date.from_day_number(2 * at), share: none, reason })

    // The paper's change is from `base`, and the declarations lead to `declared_bases`.
    var base = close, declared_bases: List<Int> = [close]
    for day_number in 2 * at..=2 * at + 1 {
      if rng.below(4) != 0 { continue }
      rounding = if rng.below(2) == 0 { habit.rounding } else { none }
      split = random_split(edit rng, day_number, rounding else :undeclared)
      rules.splits.get_or_insert("A", []).push(split)

      base = habit.adjust(base, split)
      declared_bases = declared_bases.flat_map(before => as_declared(before, split, habit))
    }

    values = random_figures(edit rng, base)
    close = values.close
    date = time.Date.from_day_number(2 * at + 1)
    rows.push(Row { line: at, date, cells: transcribed(values) })
    expected.push(:ok)
    if at > 0 and reason is :no_trading and not declared_bases.has(base) {
      expected[at - 1] = :review
      expected[at] = :review
    }
  }

  judged = verdicts_on(rows, rules)
  expect judged.all(verdict => verdict.status() != :repaired)
  expect judged.map(verdict => verdict.status()) == expected
}

test "whichever changes are blanked, the prices that are given are the page's" (seed: u64) {
  var rng = random.new(seed)
  var rules = rules_confusing_every_digit()
  rules.confusions.push(Confusion { scanned: "", printed: "1/8", cost: 1 })  // This fits a blank.
  var rows = List<Row>(), expected = List<Cells<Int>?>(), close = 100 + rng.below(900)
  for at in 0..10 {
    reason = if rng.below(6) == 0 { calendar.Reason.missing } else { :no_trading }
    rules.gaps.push(Gap { date: time.Date.from_day_number(2 * at), share: none, reason })
    if rng.below(4) == 0 {
      split = random_split(edit rng, 2 * at + 1, :up_eighth)
      rules.splits.get_or_insert("A", []).push(split)
      close = Habit.up_eighth.adjust(close, split)
    }

    page = random_figures(edit rng, close)
    close = page.close
    is_blanked = page.change == 0 or rng.below(4) == 0
    var cells = transcribed(page)
    if is_blanked { cells.change = " ".repeat(rng.below(3)) }
    rows.push(Row { line: at, date: time.Date.from_day_number(2 * at + 1), cells })

    expected.push(Cells { ..page, change: if is_blanked { 0 } else { page.change } })
    if is_blanked and page.change != 0 and at > 0 and reason is :no_trading {
      expected[at - 1] = none
      expected[at] = none
    }
  }

  judged = verdicts_on(rows, rules)
  expect judged.all(verdict => verdict.status() != :repaired)
  expect judged.map(verdict => prices_in(verdict)) == expected
}

test "a lost weekend issue is never repaired away, if that day has a line within a year" (
  seed: u64,
) {
  var rng = random.new(seed)
  friday = 1 + 7 * (rng.below(4000) - 2000)  // Day 1 was a Friday.
  lost_day = friday + 1 + rng.below(2)
  other_day = lost_day + 7 * (rng.below(105) - 52)

  before = random_figures(edit rng, 100 + rng.below(900))
  lost = random_figures(edit rng, before.close)
  after = random_figures(edit rng, lost.close)
  shares = [
    Share { name: "A", rows: [row_on(friday, before), row_on(friday + 3, after)] },
    Share { name: "B", rows: [row_on(other_day, before)] },
  ]

  rules = rules_confusing_every_digit()
  expected = if lost.change == 0 { verdicts.Status.ok } else { :review }
  expect of_shares(shares, rules)[0].verdicts.map(verdict => verdict.status())
    == [expected, expected]
}

test "true figures are never repaired across a dividend that's declared or marked" (seed: u64) {
  var rng = random.new(seed)
  var rules = rules_confusing_every_digit()
  rules.confusions.push(Confusion { scanned: "x", printed: "", cost: 1 })
  var rows = List<Row>(), pages = List<Cells<Int>>(), close = 1000 + rng.below(9000)
  declarable = Habit.all.filter(habit => habit.rounding is not none)
  habit = declarable[rng.below(declarable.size)]
  declares_all = rng.below(3) == 0

  // There's a line every other day, so that two dividends and two splits can lie between two lines.
  for at in 0..12 {
    rules.gaps.push(Gap {
      date: time.Date.from_day_number(2 * at),
      share: none,
      reason: :no_trading,
    })

    is_declared = declares_all or rng.below(4) != 0
    for day_number in 2 * at..=2 * at + 1 {
      rounding =
        (if declares_all or rng.below(2) == 0 { habit.rounding } else { none }) else :undeclared
      if close > 32 and rng.below(2) == 0 {
        millionths = [10_000, 31_250, 62_500, 125_000][rng.below(4)] * (1 + rng.below(8))
        close = habit.reduce(close, millionths)
        date = time.Date.from_day_number(day_number)
        dividend = Dividend { date, amount: dividends.Millionths.units(millionths), rounding }
        if is_declared { rules.dividends.get_or_insert("A", []).push(dividend) }
      }

      if rng.below(6) == 0 {
        split = random_split(edit rng, day_number, rounding)
        rules.splits.get_or_insert("A", []).push(split)
        close = habit.adjust(close, split)
      }
    }

    page = random_figures(edit rng, close)
    close = page.close
    pages.push(page)
    rows.push(row_on(2 * at + 1, page))
    if not is_declared or rng.below(2) == 0 { rows[at].cells.change.insert(0, "x") }
  }

  for at, verdict in verdicts_on(rows, rules) {
    expect prices_in(verdict) == pages[at] or (verdict.status() is :review and not declares_all)
  }
}

test "misreadings near a split without a rounding are judged as near an undeclared gap" (
  seed: u64,
) {
  var rng = random.new(seed)
  split = random_split(edit rng, 21, :undeclared)
  habit = Habit.all[rng.below(Habit.all.size)]
  var rows = List<Row>(), close = 100 + rng.below(900)
  for week in 0..7 {
    if week == 3 { close = habit.adjust(close, split) }
    values = random_figures(edit rng, close)
    close = values.close
    rows.push(misread_row_on(edit rng, 7 * week, values))
  }

  expect_judged_as_near_a_gap(rows, [split], :split_rounding)
}

test "misreadings near a blank change are judged as near an undeclared gap" (seed: u64) {
  var rng = random.new(seed)
  var rows = List<Row>(), close = 100 + rng.below(900)
  for week in 0..7 {
    // Half the time, the blank is true.
    values = if week == 3 and rng.below(2) == 0 {
      Cells<Int> { high: close + 1, low: close - 1, close, change: 0 }
    } else {
      random_figures(edit rng, close)
    }

    close = values.close
    rows.push(misread_row_on(edit rng, 7 * week, values))
  }

  rows[3].cells.change = ""
  expect_judged_as_near_a_gap(rows, [], :blank_change)
}
