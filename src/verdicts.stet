// Decides which of a share's days get prices, and which need a human eye.
import ./columns { Cells, Column }
import ./figures { Sixteenths }
import ./links { Link }
import ./readings { Reading }
import ./sequences
import ./solver { Day, Finding, ReviewCost }

pub type Doubt =
  | unexplained         // No repair is cheaper than setting the day aside.
  | tie                 // Several repairs are equally cheap.
  | beside_unexplained  // It can't be checked against its neighbor, and may be the one at fault.
  | beside_gap          // Either a figure is misread, or a day's trading is lost.
  | beside_split        // Either a figure is misread, or the paper rounded the adjusted close.

// A day in review keeps the values that the cheapest repairs would give it.
pub type Verdict = settled(Cells<Reading>) | review(Doubt, Frozen<Cells<List<Sixteenths>>>)

pub type Status = ok | repaired | review

pub fn Verdict.status(self) -> Status {
  :settled(day) = self else return :review
  if Column.all.all(column => day.get(column).cost == 0) { :ok } else { :repaired }
}

// Returns a verdict for each of a share's days, which are in order of date.
pub fn judge(days: [Day], review_cost: ReviewCost) -> List<Verdict> {
  proved require every day in days { sequences.is_ranked(day) }
  claim result.size == days.size
  claim every verdict in result {
    if verdict is :settled(day) { day.low.value <= day.close.value <= day.high.value }
  }

  claim every at in 1..days.size {
    if result[at - 1] is :settled(before) and result[at] is :settled(day) {
      if days[at].link is :follows | :after_splits(_) {
        days[at].link.base(before.close.value) is some(base)
          and day.close.value == base + day.change.value
      }
    }
  }

  // Two days that can't be checked across a split both go without prices.
  claim every at in 1..days.size {
    if days[at].link is :after_undeclared_rounding {
      result[at - 1] is :review(_, _) and result[at] is :review(_, _)
    }
  }

  findings = solver.solve(days, review_cost)
  verdicts = List.filled_by(days.size, at => verdict_on(days, findings, at))

  // The search isn't proved, so its answer is checked before anyone sees it.
  if not is_consistent(days.map(day => day.link), verdicts) { panic("a repair is inconsistent") }
  verdicts
}

fn verdict_on(days: [Day], findings: [Finding], at: Size) -> Verdict {
  require findings.size == days.size, at < days.size

  // A day is given prices only if every cheapest sequence reads it, and reads it in just that way.
  claim if result is :settled(day) {
    not findings[at].is_set_aside
      and every column: Column { findings[at].values.get(column) == [day.get(column).value] }
  }

  values = findings[at].values
  if doubt_about(days, findings, at) is some(doubt) { return :review(doubt, Frozen.of(values)) }

  :settled(columns.cells_by(column => {
    days[at].cells.get(column).first_where(reading => reading.value == values.get(column)[0])
      else panic("the solver chooses among a cell's readings")
  }))
}

fn doubt_about(days: [Day], findings: [Finding], at: Size) -> Doubt? {
  require findings.size == days.size, at < days.size

  if findings[at].is_set_aside { return :unexplained }
  if Column.all.any(column => findings[at].values.get(column).size != 1) { return :tie }

  this_and_next = days[at..min(at + 2, days.size)]
  if this_and_next.any(day => day.link is :after_undeclared_gap(_)) { return :beside_gap }
  if this_and_next.any(day => day.link is :after_undeclared_rounding) { return :beside_split }

  follows_one = at > 0 and days[at].link.is_checked() and findings[at - 1].is_set_aside
  precedes_one =
    at + 1 < days.size and days[at + 1].link.is_checked() and findings[at + 1].is_set_aside
  if follows_one or precedes_one { :beside_unexplained } else { none }
}

fn is_consistent(day_links: [Link], verdicts: [Verdict]) -> Bool {
  require day_links.size == verdicts.size

  for at, verdict in verdicts {
    :settled(day) = verdict else continue
    if not (day.low.value <= day.close.value <= day.high.value) { return false }
    if at > 0 and day_links[at].is_checked() and verdicts[at - 1] is :settled(before) {
      if day_links[at].base(before.close.value) != day.close.value - day.change.value {
        return false
      }
    }
  }

  true
}
