// Accounts for the days between two of a share's lines.
import time { Date }

pub table Reason | text: Str {
  missing        | "missing"  // There may have been trades, but the issue or the line is lost.
  no_trading     | "no trading"
}

// A declared day without prices, for one share or else for all.
pub data Gap { date: Date, share: Text?, reason: Reason }

// What lies between two lines. Each date is the first of its kind.
pub type Interval =
  | nothing  // No trading day does.
  | missing(Date)
  | undeclared(Date)  // A day on which there may have been trades.

pub spec fn is_declared(gaps: [Gap], share: Str, day: Date, reason: Reason) -> Bool {
  has_declaration(gaps, none, day, reason) or has_declaration(gaps, share, day, reason)
}

// The day is declared for just this share, or for all shares if that's none.
spec fn has_declaration(gaps: [Gap], share: Str?, day: Date, reason: Reason) -> Bool {
  any gap in gaps {
    gap.date == day and gap.share == share and gap.reason == reason
  }
}

// It's a weekday, or the table has a line on that day of the week within 364 days. And it isn't
// declared a day with no trading.
pub spec fn may_have_traded(issues: Set<Date>, gaps: [Gap], share: Str, day: Date) -> Bool {
  is_open = day.weekday() <= 5 or any issue in issues {
    issue.weekday() == day.weekday() and (issue.day_number() - day.day_number()).abs() <= 364
  }

  is_open and not is_declared(gaps, share, day, :no_trading)
}

// An issue, or the share's line in one, is declared missing between the two dates.
pub spec fn has_missing(gaps: [Gap], share: Str, previous: Date, date: Date) -> Bool {
  any day: Date {
    previous < day < date and is_declared(gaps, share, day, :missing)
  }
}

// The share may have traded between the two dates.
pub spec fn has_open_day(
  issues: Set<Date>,
  gaps: [Gap],
  share: Str,
  previous: Date,
  date: Date,
) -> Bool {
  any day: Date {
    previous < day < date and may_have_traded(issues, gaps, share, day)
  }
}

type Declared { missing: List<Date> = [], no_trading: Set<Date> = Set() }

// These are just the days that are declared for this share, or for all shares if that's none.
spec fn lists(declared: Declared?, gaps: [Gap], share: Str?) -> Bool {
  days = declared else return every gap in gaps { gap.share != share }
  days.missing.is_sorted() and every day: Date {
    days.missing.has(day) == has_declaration(gaps, share, day, :missing)
      and days.no_trading.has(day) == has_declaration(gaps, share, day, :no_trading)
  }
}

// These are the day numbers of just the issues on this day of the week, in order.
spec fn are_issues_on(numbers: [Int], issues: Set<Date>, weekday: Int) -> Bool {
  numbers.is_sorted()
    and (every issue in issues {
      if issue.weekday() == weekday { numbers.has(issue.day_number()) }
    })
    and every number in numbers {
      any issue in issues { issue.weekday() == weekday and issue.day_number() == number }
    }
}

pub type Calendar {
  pub readonly issues: ProofOnly<Set<Date>>,
  pub readonly gaps: ProofOnly<List<Gap>>,
  for_all: Declared,
  by_share: Map<Text, Declared>,
  saturdays: List<Int>,
  sundays: List<Int>,
}
  claim lists(@for_all, @gaps, none)
  claim every share: Text { lists(@by_share.get(share), @gaps, share) }
  claim are_issues_on(@saturdays, @issues, 6) and are_issues_on(@sundays, @issues, 7)

// `issues` has each date that the table has a line for.
pub fn Calendar.new(issues: Set<Date>, gaps: [Gap]) -> Calendar {
  claim identical(result.issues, issues) and result.gaps == gaps

  var for_all = Declared {}, by_share = Map<Text, Declared>()
  in_order = gaps.sorted_by(gap => gap.date)
  for at, gap in in_order {
    invariant lists(for_all, in_order[..at], none)
    invariant every share: Text { lists(by_share.get(share), in_order[..at], share) }

    edit declared = if gap.share is some(name) {
      by_share.get_or_insert(name, Declared {})
    } else {
      for_all
    }

    match gap.reason {
      :missing => declared.missing.push(gap.date)
      :no_trading => declared.no_trading.add(gap.date)
    }
  }

  Calendar {
    issues: proof_only(issues),
    gaps: proof_only(gaps),
    for_all,
    by_share,
    saturdays: issues_on(issues, 6),
    sundays: issues_on(issues, 7),
  }
}

fn issues_on(issues: Set<Date>, weekday: Int) -> List<Int> {
  claim are_issues_on(result, issues, weekday)

  issues.keys()
    .filter(issue => issue.weekday() == weekday)
    .map(issue => Int(issue.day_number()))
    .sorted()
}

pub fn Calendar.between(self, share: Str, previous: Date, date: Date) -> Interval {
  claim (result is :missing(_)) == has_missing(@gaps, share, previous, date)
  claim if result is not :missing(_) {
    (result is :undeclared(_)) == has_open_day(@issues, @gaps, share, previous, date)
  }

  // The day that's named is one of those.
  claim if result is :missing(day) {
    previous < day < date and is_declared(@gaps, share, day, :missing)
  }

  claim if result is :undeclared(day) {
    previous < day < date and may_have_traded(@issues, @gaps, share, day)
  }

  if @missing_after(share, previous) is some(day) and day < date { return :missing(day) }

  for number in previous.day_number() + 1..date.day_number() {
    invariant every earlier: Date {
      if previous.day_number() < earlier.day_number() < number {
        not may_have_traded(@issues, @gaps, share, earlier)
      }
    }

    day = Date.from_day_number(number)

    if @is_open(share, day) { return :undeclared(day) }
  }

  :nothing
}

// Returns the share's first missing day after this one.
fn Calendar.missing_after(self, share: Str, previous: Date) -> Date? {
  claim if result is some(day) { previous < day and is_declared(@gaps, share, day, :missing) }
  claim every day: Date {
    if previous < day and is_declared(@gaps, share, day, :missing) {
      result is some(first) and first <= day
    }
  }

  common = @for_all.missing_after(previous)
  own = @by_share.get(share)?.missing_after(previous) else return common
  if common is some(day) and day < own { day } else { own }
}

fn Declared.missing_after(self, previous: Date) -> Date? {
  proved require @missing.is_sorted()
  claim if result is some(day) { previous < day and @missing.has(day) }
  claim every day in @missing {
    if previous < day { result is some(first) and first <= day }
  }

  @missing.get(@missing.partition_point(day => day <= previous))
}

fn Calendar.is_open(self, share: Str, day: Date) -> Bool {
  claim result == may_have_traded(@issues, @gaps, share, day)

  if not @expects_issue(day) or @for_all.no_trading.has(day) { return false }
  not (@by_share.get(share)?.no_trading.has(day) else false)
}

const days_in_52_weeks = 364

// Many exchanges once opened on Saturdays, so the year on each side says whether this one did.
fn Calendar.expects_issue(self, day: Date) -> Bool {
  numbers = match day.weekday() {
    6 => @saturdays[..]
    7 => @sundays[..]
    else => return true
  }

  earliest = day.day_number() - days_in_52_weeks
  next = numbers.get(numbers.partition_point(number => number < earliest)) else return false
  next <= day.day_number() + days_in_52_weeks
}
