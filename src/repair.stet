// Takes each share's transcribed rows through to their verdicts.
import ./columns
import ./figures { Notation }
import ./inputs { Row, Share }
import ./links { Link }
import ./readings { Confusion, Reading, SwapLimit }
import ./solver { Day, ReviewCost }
import ./splits { Split }
import ./verdicts { Verdict }

pub data Rules {
  confusions: List<Confusion>,
  max_swaps: SwapLimit,
  review_cost: ReviewCost,
  splits: Map<Text, List<Split>> = Map(),
}

// `links` and `verdicts` have an item for each of the share's rows.
pub data History { share: Share, links: List<Link>, verdicts: List<Verdict> }

// Lets a repair cost as much as three of the dearest confusion.
pub fn default_review_cost(confusions: [Confusion]) -> ReviewCost {
  3 * (confusions.map(confusion => confusion.cost).max() else 0) + 1
}

// Returns the shares that the rules name and the table doesn't.
pub fn unquoted_shares(shares: [Share], rules: Rules) -> List<Text> {
  quoted = Set.of(shares.map(share => share.name))
  rules.splits.keys().filter(name => not quoted.has(name))
}

pub fn of_shares(take shares: List<Share>, rules: Rules) -> List<History> {
  var known = KnownCells {}, histories = List<History>()
  for share in take shares {
    row_links = links_of(share, rules)
    days = List.filled_by(share.rows.size, at => known.day(share.rows[at], row_links[at], rules))
    histories.push(History {
      share,
      links: row_links,
      verdicts: verdicts.judge(days, rules.review_cost),
    })
  }

  histories
}

fn links_of(share: Share, rules: Rules) -> List<Link> {
  List.filled_by(share.rows.size, at => {
    if at == 0 { return Link.first }
    links.between(
      share.rows[at - 1].date,
      share.rows[at].date,
      rules.splits.get(share.name) else [],
    )
  })
}

// The same few texts come up again and again, so each one's readings are worked out once.
type KnownCells { by_text: Map<(Notation, Text), Frozen<List<Reading>>> = Map() }

fn KnownCells.day(edit self, row: Row, link: Link, rules: Rules) -> Day {
  cells = columns.cells_by(column => {
    text = row.cells.get(column)
    copy @by_text.get_or_insert_by((column.notation, copy text), () => {
      Frozen.of(readings.of_cell(text, column.notation, rules.confusions, rules.max_swaps))
    })
  })

  Day { link, cells }
}
