// Decides which of a share's days get prices, and which need a human eye.
import ./columns { Cells, Column }
import ./figures { Sixteenths }
import ./links { Doubt }
import ./readings { Reading }
import ./sequences { Sequence, Series }
import ./solver { Day, Finding, ReviewCost }

part proofs/verdicts

pub type ReviewReason =
  | unexplained          // No repair is cheaper than setting the day aside.
  | tie                  // Several repairs are equally cheap.
  | beside_doubt(Doubt)  // Its own change, or the next day's, is in doubt.
  | beside_unexplained   // It can't be checked against its neighbor, and may be the one at fault.
  | flawed(Flaws)        // There's one cheapest repair, but it isn't trusted.

// Why a cell's repair isn't trusted, though it's consistent.
pub type Flaw =
  | far_from_close      // Any high that's large enough would fit, or low that's small enough.
  | fits_doubted_close  // The change was a figure already, and the previous close may be misread.

pub type Flaws = Cells<Flaw?>

pub const no_flaws: Flaws = Cells { high: none, low: none, close: none, change: none }

// A day in review keeps the values that the cheapest repairs would give it.
pub type Verdict = settled(Cells<Reading>) | review(ReviewReason, Frozen<Cells<List<Sixteenths>>>)

pub type Status = ok | repaired | review

pub fn Verdict.status(self) -> Status {
  :settled(day) = self else return :review
  if Column.all.all(column => day.get(column).cost == 0) { :ok } else { :repaired }
}

// Says whether there's this reason to review a day.
pub spec fn ReviewReason.applies(self, series: Series, at: Int) -> Bool {
  link = series.days.get(at)?.link else :first
  next_link = series.days.get(at + 1)?.link else :first
  match self {
    :unexplained => series.may_set_aside(at)
    :tie => series.is_tied(at)
    :beside_doubt(doubt) => link == :in_doubt(doubt) or next_link == :in_doubt(doubt)
    :beside_unexplained => (link is :follows | :adjusted(_) and series.may_set_aside(at - 1))
      or (next_link is :follows | :adjusted(_) and series.may_set_aside(at + 1))
    :flawed(flaws) => flaws != no_flaws and any cells: Cells<Reading> {
      series.must_read(at, cells) and has_flaws(series.days, at, cells, flaws)
    }
  }
}

// Says whether a cell has this flaw, if day `at` is read as `cells`.
pub spec fn Flaw.applies(
  self,
  days: [Day],
  at: Int,
  cells: Cells<Reading>,
  column: Column,
) -> Bool {
  day = days.get(at) else return false
  distance = (cells.get(column).value - cells.close.value).abs()
  cells.get(column).cost > 0 and match self {
    // It's off by more than a fifth of the close, and more than 1, which is 16 sixteenths.
    :far_from_close => column is :high | :low and distance > max(cells.close.value / 5, 16)
    :fits_doubted_close => column is :change
      and (days.get(at - 1)?.link else :first).is_in_doubt()
      and day.link.is_checked()
      and any transcribed in day.cells.change.ranked { transcribed.cost == 0 }
  }
}

// The cells have these flaws, and no others.
pub spec fn has_flaws(days: [Day], at: Int, cells: Cells<Reading>, flaws: Flaws) -> Bool {
  opaque
  every column: Column {
    every flaw: Flaw {
      (flaws.get(column) == flaw) == flaw.applies(days, at, cells, column)
    }
  }
}

// A day gets prices just if there's no reason to review it, and every cheapest sequence gives it
// those. A day in review has a true reason, and each value that some cheapest sequence gives it.
pub spec fn Verdict.is_right(self, series: Series, at: Int) -> Bool {
  opaque
  match self {
    :settled(cells) => (every reason: ReviewReason { not reason.applies(series, at) })
      and series.must_read(at, cells)
      and has_flaws(series.days, at, cells, no_flaws)
    :review(reason, values) => reason.applies(series, at) and every column: Column {
      every value: Sixteenths {
        values.value.get(column).has(value) == series.may_give(at, column, value)
      }
    }
  }
}

pub spec fn Verdict.is_left_alone(self) -> Bool {
  @status() is :ok or self is :review(:beside_doubt(_), _)
}

// Returns a verdict for each of a share's days, which are in order of date.
pub fn judge(days: [Day], review_cost: ReviewCost) -> List<Verdict> {
  spec series = Series { days, review_cost }
  claim result.size == days.size
  claim any sequence: Sequence { series.is_cheapest(sequence) }
  claim every at, verdict in result { verdict.is_right(series, at) }

  // A run that already agrees is left alone, apart from the days beside a link that's in doubt.
  claim every sequence: Sequence {
    if series.is_free(sequence) {
      every verdict in result { verdict.is_left_alone() }
    }
  }

  // No figure is invented, or taken from another cell.
  claim every at, verdict in result {
    if verdict is :settled(day) {
      every column: Column { days[at].cells.get(column).ranked.has(day.get(column)) }
    }
  }

  claim every verdict in result {
    if verdict is :settled(day) { day.low.value <= day.close.value <= day.high.value }
  }

  claim every at, verdict in result {
    if verdict is :settled(day) { has_flaws(days, at, day, no_flaws) }
  }

  claim every at in 1..days.size {
    if result[at - 1] is :settled(before) and result[at] is :settled(day) {
      if days[at].link is :follows | :adjusted(_) {
        days[at].link.has_base(before.close.value, day.close.value - day.change.value)
      }
    }
  }

  // The two days beside a change in doubt both go without prices.
  claim every at in 1..days.size {
    if days[at].link is :in_doubt(_) {
      result[at - 1] is :review(_, _) and result[at] is :review(_, _)
    }
  }

  // So does a day whose change, or whose next day's, would be checked against an unexplained day.
  claim every at in 1..days.size {
    if days[at].link is :follows | :adjusted(_)
        and (result[at - 1] is :review(:unexplained, _) or result[at] is :review(:unexplained, _)) {
      result[at - 1] is :review(_, _) and result[at] is :review(_, _)
    }
  }

  findings = solver.solve(days, review_cost)
  verdicts = List.filled_by(days.size, at => verdict_on(days, findings, at))
  prove every at, verdict in verdicts { verdict.is_right(series, at) } by {
    from_findings(series, findings, at, verdict)
  }

  prove every at in 0..days.size { keeps_the_rules(series, verdicts, at) } by {
    right_verdicts_agree(series, verdicts, at)
  }

  prove every sequence: Sequence {
    if series.is_free(sequence) {
      every verdict in verdicts { verdict.is_left_alone() }
    }
  } by {
    prove every at, verdict in verdicts { verdict.is_left_alone() } by {
      free_is_left_alone(series, sequence, at, verdict)
    }
  }

  verdicts
}

fn verdict_on(days: [Day], findings: [Finding], at: Size) -> Verdict {
  require findings.size == days.size, at < days.size
  claim follows_findings(result, days, findings, at)

  values = findings[at].values
  if reason_to_review(days, findings, at) is some(reason) {
    return :review(reason, Frozen.of(values))
  }

  day = columns.cells_by(column => {
    days[at].cells.get(column).ranked.first_where(reading => reading.value == values.get(column)[0])
      else panic("the solver chooses among a cell's readings")
  })

  flaws = flaws_in(days, at, day)
  if flaws == no_flaws { :settled(day) } else { :review(:flawed(flaws), Frozen.of(values)) }
}

fn flaws_in(days: [Day], at: Size, cells: Cells<Reading>) -> Flaws {
  require at < days.size
  claim has_flaws(days, at, cells, result)

  Cells {
    high: flaw_in_range(cells.high, cells.close.value),
    low: flaw_in_range(cells.low, cells.close.value),
    close: none,
    change: if at > 0 { flaw_in_change(cells.change, days[at - 1], days[at]) } else { none },
  }
}

// A repaired high or low is far if it's off by more than a fifth of the close, and more than 1.
// Without the second test, a cheap share's ordinary range would be far.
fn flaw_in_range(high_or_low: Reading, close: Sixteenths) -> Flaw? {
  distance = (high_or_low.value - close).abs()
  if high_or_low.cost > 0 and 5 * distance > close and distance > figures.sixteenths_per_whole {
    :far_from_close
  } else {
    none
  }
}

fn flaw_in_change(change: Reading, day_before: Day, day: Day) -> Flaw? {
  is_fitted = change.cost > 0 and day.link.is_checked() and day_before.link.is_in_doubt()

  // A cell has a free reading just if it's a figure as transcribed.
  if is_fitted and day.cells.change.ranked.any(reading => reading.cost == 0) {
    :fits_doubted_close
  } else {
    none
  }
}

fn reason_to_review(days: [Day], findings: [Finding], at: Size) -> ReviewReason? {
  require findings.size == days.size, at < days.size
  claim if result is some(reason) {
    is_found(reason, days, findings, at)
  } else {
    every reason: ReviewReason { not is_found(reason, days, findings, at) }
  }

  if findings[at].is_set_aside { return :unexplained }
  if Column.all.any(column => findings[at].values.get(column).size != 1) { return :tie }
  if doubt_beside(days, at) is some(doubt) { return :beside_doubt(doubt) }

  follows_one = at > 0 and days[at].link.is_checked() and findings[at - 1].is_set_aside
  precedes_one =
    at + 1 < days.size and days[at + 1].link.is_checked() and findings[at + 1].is_set_aside
  if follows_one or precedes_one { :beside_unexplained } else { none }
}

// Returns the doubt about the day's own change or the next day's, if there's any.
fn doubt_beside(days: [Day], at: Size) -> Doubt? {
  require at < days.size

  own = days[at].link.doubt()
  next = days.get(at + 1)?.link.doubt() else return own
  if own is some(doubt) and doubt.rank() <= next.rank() { doubt } else { next }
}
