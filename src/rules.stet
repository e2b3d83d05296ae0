// All that the user supplies besides the table.
import ./calendar { Gap }
import ./dividends { Dividend }
import ./inputs { Share }
import ./readings { Confusion, SwapLimit }
import ./solver { ReviewCost }
import ./splits { Split }

pub data Rules {
  confusions: List<Confusion>,
  max_swaps: SwapLimit,
  review_cost: ReviewCost,
  splits: Map<Text, List<Split>> = Map(),
  dividends: Map<Text, List<Dividend>> = Map(),
  gaps: List<Gap> = [],
}

// Lets a repair cost as much as three of the dearest confusion.
pub fn default_review_cost(confusions: [Confusion]) -> ReviewCost {
  3 * (confusions.map(confusion => confusion.cost).max() else 0) + 1
}

// Returns the shares that the rules name and the table doesn't.
pub fn Rules.unquoted_shares(self, shares: [Share]) -> List<Text> {
  quoted = Set.of(shares.map(share => share.name))
  named = Set.of(@splits.keys() + @dividends.keys() + @gaps.filter_map(gap => gap.share))
  named.keys().filter(name => not quoted.has(name))
}
