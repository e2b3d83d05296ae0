// Why verdicts that follow the search's findings are right, and agree with each other.
part of verdicts

spec fn is_found(reason: ReviewReason, days: [Day], findings: [Finding], at: Int) -> Bool {
  finding = findings.get(at) else return false
  link = days.get(at)?.link else :first
  next_link = days.get(at + 1)?.link else :first
  match reason {
    :unexplained => finding.is_set_aside
    :tie => not finding.is_set_aside
      and (finding.values.high.size != 1
        or finding.values.low.size != 1
        or finding.values.close.size != 1
        or finding.values.change.size != 1)
    :beside_doubt(doubt) => link == :in_doubt(doubt) or next_link == :in_doubt(doubt)
    :beside_unexplained => (link.is_checked() and (findings.get(at - 1)?.is_set_aside else false))
      or (next_link.is_checked() and (findings.get(at + 1)?.is_set_aside else false))
    :flawed(_) => false
  }
}

// The findings give no reason to review the day, and they leave each cell just this reading.
spec fn is_only_repair(cells: Cells<Reading>, days: [Day], findings: [Finding], at: Int) -> Bool {
  0 <= at < days.size
    and days.size == findings.size
    and (every reason: ReviewReason { not is_found(reason, days, findings, at) })
    and every column: Column {
      findings[at].values.get(column) == [cells.get(column).value]
        and days[at].cells.get(column).ranked.has(cells.get(column))
    }
}

spec fn follows_findings(verdict: Verdict, days: [Day], findings: [Finding], at: Int) -> Bool {
  opaque
  0 <= at < days.size and days.size == findings.size and match verdict {
    :review(:flawed(flaws), values) => values.value == findings[at].values
      and flaws != no_flaws
      and any cells: Cells<Reading> {
        is_only_repair(cells, days, findings, at) and has_flaws(days, at, cells, flaws)
      }
    :review(reason, values) =>
      is_found(reason, days, findings, at) and values.value == findings[at].values
    :settled(cells) =>
      is_only_repair(cells, days, findings, at) and has_flaws(days, at, cells, no_flaws)
  }
}

proof fn ties_are_found(series: Series, finding: Finding, at: Int) {
  require 0 <= at < series.days.size, finding.is_exact(series, at), not finding.is_set_aside
  require any sequence: Sequence { series.is_cheapest(sequence) }
  claim series.is_tied(at) == any column: Column { finding.values.get(column).size != 1 }

  prove every column: Column {
    if finding.values.get(column).size != 1 { series.is_tied(at) }
  } by {
    spec values = finding.values.get(column)
    prove every sequence: Sequence {
      if series.is_cheapest(sequence) { values.size > 0 }
    } by {
      spec value = sequences.value_in(sequence.choices[at], column)
      prove series.may_give(at, column, value) and finding.has(column, value)
    }

    prove values.size > 1 and values[0] < values[1]
    prove finding.has(column, values[0]) and finding.has(column, values[1])
    prove series.may_give(at, column, values[0]) and series.may_give(at, column, values[1])
  }
}

proof fn reasons_are_found(series: Series, findings: [Finding], at: Int, reason: ReviewReason) {
  require 0 <= at < series.days.size, findings.size == series.days.size
  require every day, finding in findings { finding.is_exact(series, day) }
  require any sequence: Sequence { series.is_cheapest(sequence) }
  claim if reason is not :flawed(_) and (reason is not :tie or not findings[at].is_set_aside) {
    is_found(reason, series.days, findings, at) == reason.applies(series, at)
  }

  if not findings[at].is_set_aside { ties_are_found(series, findings[at], at) }
}

proof fn from_findings(series: Series, findings: [Finding], at: Int, verdict: Verdict) {
  require follows_findings(verdict, series.days, findings, at)
  require every day, finding in findings { finding.is_exact(series, day) }
  require any sequence: Sequence { series.is_cheapest(sequence) }
  claim verdict.is_right(series, at)

  prove every cells: Cells<Reading> {
    if is_only_repair(cells, series.days, findings, at) { series.must_read(at, cells) }
  } by {
    only_repair_is_read(series, findings, at, cells)
  }

  if verdict is :review(reason, _) { reasons_are_found(series, findings, at, reason) }
}

proof fn only_repair_is_read(series: Series, findings: [Finding], at: Int, cells: Cells<Reading>) {
  require is_only_repair(cells, series.days, findings, at)
  require findings[at].is_exact(series, at)
  claim series.must_read(at, cells)

  spec finding = findings[at]
  prove not is_found(:unexplained, series.days, findings, at)
  prove every sequence: Sequence {
    if series.is_cheapest(sequence) { sequence.reads(at, cells) }
  } by {
    one_reading(series, finding, at, sequence, :high, cells.get(:high))
    one_reading(series, finding, at, sequence, :low, cells.get(:low))
    one_reading(series, finding, at, sequence, :close, cells.get(:close))
    one_reading(series, finding, at, sequence, :change, cells.get(:change))
  }
}

// If just one value was found for a cell, each cheapest sequence has the reading with that value.
proof fn one_reading(
  series: Series,
  finding: Finding,
  at: Int,
  sequence: Sequence,
  column: Column,
  reading: Reading,
) {
  require 0 <= at < series.days.size, series.is_cheapest(sequence)
  require finding.is_exact(series, at), not finding.is_set_aside
  require finding.values.get(column) == [reading.value],
    series.days[at].cells.get(column).ranked.has(reading)
  claim sequence.choices[at] is some(cells) and cells.get(column) == reading

  spec value = sequences.value_in(sequence.choices[at], column)
  prove series.may_give(at, column, value) and finding.has(column, value)
  prove sequences.is_allowed(series.days[at], sequence.close_before(at), sequence.choices[at])
}

spec fn keeps_the_rules(series: Series, verdicts: [Verdict], at: Int) -> Bool {
  day = series.days.get(at) else return false
  verdict = verdicts.get(at) else return false
  if verdict is :settled(cells) and not sequences.is_allowed(day, none, cells) { return false }

  before = verdicts.get(at - 1) else return true
  if before is :settled(previous)
      and verdict is :settled(cells)
      and not sequences.is_allowed(day, previous.close.value, cells) {
    return false
  }

  needs_review = day.link is :in_doubt(_)
    or (day.link.is_checked()
      and (before is :review(:unexplained, _) or verdict is :review(:unexplained, _)))
  if needs_review { before is :review(_, _) and verdict is :review(_, _) } else { true }
}

// The prover only tries the reasons that are named, so this names those that a neighbor can cause.
pub proof fn neighbors_go_to_review(series: Series, at: Int, verdict: Verdict) {
  require verdict.is_right(series, at)
  claim if ReviewReason.beside_unexplained.applies(series, at)
      or (series.days.get(at)?.link is some(:in_doubt(doubt))
        and ReviewReason.beside_doubt(doubt).applies(series, at))
      or (series.days.get(at + 1)?.link is some(:in_doubt(next))
        and ReviewReason.beside_doubt(next).applies(series, at)) {
    verdict is :review(_, _)
  }
}

proof fn right_verdicts_agree(series: Series, verdicts: [Verdict], at: Int) {
  require 0 <= at < verdicts.size, verdicts.size == series.days.size
  require every day, verdict in verdicts { verdict.is_right(series, day) }
  require any sequence: Sequence { series.is_cheapest(sequence) }
  claim keeps_the_rules(series, verdicts, at)

  neighbors_go_to_review(series, at, verdicts[at])

  // Settled days are all part of any one cheapest sequence, which is consistent.
  prove every sequence: Sequence {
    if series.is_cheapest(sequence) { keeps_the_rules(series, verdicts, at) }
  }
}

proof fn others_cost_more(
  day: Day,
  free: sequences.Choice,
  previous: Sixteenths?,
  other: sequences.Choice,
  review_cost: Int,
) {
  require sequences.is_free(day, free), sequences.is_allowed(day, previous, other), review_cost > 0
  claim sequences.cost(day, free, review_cost) == 0
  claim other == free or sequences.cost(day, other, review_cost) > 0
}

proof fn free_is_the_one_cheapest(series: Series, free: Sequence, other: Sequence) {
  require series.is_free(free), series.is_cheapest(other), series.review_cost > 0
  claim every at in 0..series.days.size { other.choices[at] == free.choices[at] }

  prove every at, day in series.days {
    sequences.cost(day, free.choices[at], series.review_cost) == 0
      and (other.choices[at] == free.choices[at]
        or sequences.cost(day, other.choices[at], series.review_cost) > 0)
  } by {
    others_cost_more(
      day,
      free.choices[at],
      other.close_before(at),
      other.choices[at],
      series.review_cost,
    )
  }

  prove series.total(other) <= series.total(free) and series.total(free) == 0
}

pub proof fn free_is_left_alone(series: Series, free: Sequence, at: Int, verdict: Verdict) {
  require series.is_free(free),
    series.review_cost > 0,
    0 <= at < series.days.size,
    verdict.is_right(series, at)
  require any sequence: Sequence { series.is_cheapest(sequence) }
  claim verdict.is_left_alone()

  prove every other: Sequence {
    if series.is_cheapest(other) { other == free }
  } by {
    free_is_the_one_cheapest(series, free, other)
  }
}
