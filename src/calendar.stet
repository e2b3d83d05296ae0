// Accounts for the days between two of a share's lines.
import time { Date }

pub table Reason | text: Str {
  missing        | "missing"  // There may have been trades, but the issue or the line is lost.
  no_trading     | "no trading"
}

// A declared day without prices, for one share or else for all.
pub data Gap { date: Date, share: Text?, reason: Reason }

// What lies between two lines. Each date is the first of its kind.
pub type Interval =
  | nothing  // No trading day does.
  | missing(Date)
  | undeclared(Date)  // A day on which there may have been trades.

type Declared { missing: List<Date> = [], no_trading: Set<Date> = Set() }  // `missing` is in order.

pub type Calendar { issues: Set<Date>, for_all: Declared, by_share: Map<Text, Declared> }

// `issues` has each date that the table has a line for.
pub fn Calendar.new(take issues: Set<Date>, gaps: [Gap]) -> Calendar {
  var calendar = Calendar { issues, for_all: Declared {}, by_share: Map() }
  for gap in gaps.sorted_by(gap => gap.date) {
    edit declared = if gap.share is some(name) {
      calendar.by_share.get_or_insert(name, Declared {})
    } else {
      calendar.for_all
    }

    match gap.reason {
      :missing => declared.missing.push(gap.date)
      :no_trading => declared.no_trading.add(gap.date)
    }
  }

  calendar
}

pub fn Calendar.between(self, share: Str, previous: Date, date: Date) -> Interval {
  own = @by_share.get(share)
  missing = [@for_all.missing_after(previous), own?.missing_after(previous)].filter_map(day => day)
  if missing.min() is some(day) and day < date { return :missing(day) }

  for number in previous.day_number() + 1..date.day_number() {
    day = Date.from_day_number(number)
    is_declared = @for_all.no_trading.has(day) or (own?.no_trading.has(day) else false)
    if @expects_issue(day) and not is_declared { return :undeclared(day) }
  }

  :nothing
}

fn Declared.missing_after(self, previous: Date) -> Date? {
  @missing.get(@missing.partition_point(day => day <= previous))
}

// Many exchanges once opened on Saturdays, so the weeks on each side say whether this one did.
fn Calendar.expects_issue(self, day: Date) -> Bool {
  day.weekday() <= 5
    or [-7, 0, 7].any(days => day.plus_days(days) is some(other) and @issues.has(other))
}
