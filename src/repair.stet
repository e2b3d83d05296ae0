// Takes each share's transcribed rows through to their verdicts.
import time
import ./adjustments
import ./calendar { Calendar }
import ./columns { Cells, Column }
import ./figures { Sixteenths }
import ./inputs { Row, Share }
import ./known_cells { KnownCells, is_day_for }
import ./linking { agree_across, is_link_to, link_to, steps_between }
import ./links { Link }
import ./readings { Reading }
import ./rules { Rules }
import ./sequences { Sequence, Series }
import ./solver { Day }
import ./verdicts { Verdict }

part history, proofs/repair

// Returns a history for each share, in the same order.
pub fn of_shares(take shares: List<Share>, rules: Rules) -> List<History> {
  spec issues = issue_dates(old shares)

  // No row is lost or changed.
  claim result.size == (old shares).size
    and every at, history in result { history.share == (old shares)[at] }
  claim every history in result {
    history.is_right(issues, rules) and history.adds_up(issues, rules)
  }

  // A true transcription never has a row repaired, whichever of its changes are blank.
  claim every history in result {
    if could_be_true(history.share, issues, rules) {
      every verdict in history.verdicts { verdict.is_left_alone() }
    }
  }

  trading_days = Calendar(issue_dates(shares), rules.gaps)
  var known = KnownCells(rules.confusions, rules.max_swaps)
  var histories = List<History>()
  for at, share in take shares {
    invariant histories.size == at
      and every done, history in histories { history.share == (old shares)[done] }

    histories.push(of_share(share, trading_days, rules, edit known))
  }

  prove every history in histories { history.adds_up(issues, rules) } by {
    links_add_up(history, issues, rules)
  }

  prove every history in histories {
    if could_be_true(history.share, issues, rules) {
      every verdict in history.verdicts { verdict.is_left_alone() }
    }
  } by {
    truth_is_left_alone(history, issues, rules)
  }

  histories
}

fn issue_dates(shares: [Share]) -> Set<time.Date> {
  claim every date: time.Date {
    result.has(date) == shares.any(share => share.rows.any(row => row.date == date))
  }

  var issues = Set<time.Date>()
  for share in shares {
    for row in share.rows { issues.add(row.date) }
  }

  issues
}

fn of_share(
  take share: Share,
  trading_days: Calendar,
  rules: Rules,
  edit known: KnownCells,
) -> History {
  proved require trading_days.gaps == rules.gaps
  proved require known.confusions == rules.confusions and known.max_swaps == rules.max_swaps
  claim known.confusions == rules.confusions and known.max_swaps == rules.max_swaps
  claim result.share == old share and result.is_right(trading_days.issues, rules)

  row_links = List.filled_by(share.rows.size, at => link_to(share, at, trading_days, rules))
  days = List.filled_by(share.rows.size, at => known.day(share.rows[at], row_links[at]))
  judged = verdicts.judge(days, rules.review_cost)
  prove every at, verdict in judged {
    if verdict is :settled(cells) { costs_just_if_changed(share.rows[at], cells) }
  } by {
    // A settled figure is one of its cell's readings, and only the transcribed one is free.
    if verdict is :settled(cells) { only_changes_cost(days[at], share.rows[at], cells, rules) }
  }

  prove every at in 1..judged.size {
    if row_links[at - 1].is_in_doubt()
        and row_links[at].is_checked()
        and judged[at] is :settled(cells) {
      keeps_any_figure(share.rows[at].cells.change, cells.change)
    }
  } by {
    if judged[at] is :settled(cells) {
      // The lemma is about the days' links, and finding that they're the rows' takes a long search.
      prove days[at - 1].link == row_links[at - 1] and days[at].link == row_links[at]
      figure_is_not_fitted(days, at, share.rows[at], cells, rules)
    }
  }

  History { share, links: row_links, verdicts: judged, days: proof_only(days) }
}
