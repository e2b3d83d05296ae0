import random
import time
import ./splits { Split }

// One way to read a day, and what it costs. A day that's set aside has no figures.
data Pick { figures: Cells<Sixteenths>?, cost: Int }

fn every_pick(day: Day, review_cost: Int) -> List<Pick> {
  var set_aside = review_cost
  for column in Column.all {
    set_aside += day.cells.get(column).ranked.map(one => one.cost).min() else 0
  }

  var picks: List<Pick> = [Pick { figures: none, cost: set_aside }]
  for high in day.cells.high.ranked {
    for low in day.cells.low.ranked {
      for close in day.cells.close.ranked {
        if not (low.value <= close.value <= high.value) { continue }
        for change in day.cells.change.ranked {
          picks.push(Pick {
            figures: Cells {
              high: high.value,
              low: low.value,
              close: close.value,
              change: change.value,
            },
            cost: high.cost + low.cost + close.cost + change.cost,
          })
        }
      }
    }
  }

  picks
}

fn may_follow(previous: Pick, link: Link, pick: Pick) -> Bool {
  before = previous.figures else return true
  today = pick.figures else return true
  match link {
    :first | :after_missing(_) | :in_doubt(_) => true
    :follows => today.close == before.close + today.change
    :adjusted(due) if due == [:split(halving_to_nearest)] =>
      (2 * (today.close - today.change) - before.close).abs() <= 1
    :adjusted(_) => today.close == (before.close + 1) / 2 + today.change  // It's `halving`.
  }
}

// Lists every consistent sequence, and reports what the cheapest ones do.
fn solve_by_listing(days: [Day], review_cost: Int) -> List<Finding> {
  var sequences: List<List<Pick>> = [[]]
  for day in days {
    picks = every_pick(day, review_cost)
    sequences = sequences.flat_map(sequence => {
      picks
        .filter(
          pick => sequence.is_empty() or may_follow(sequence[sequence.size - 1], day.link, pick)
        )
        .map(pick => sequence + [pick])
    })
  }

  least = sequences.map(sequence => sequence.sum(pick => pick.cost)).min()
  sequences.retain(sequence => sequence.sum(pick => pick.cost) == least)
  List.filled_by(days.size, at => {
    read = sequences.filter_map(sequence => sequence[at].figures)
    Finding {
      values: columns.cells_by(column => Set.of(read.map(day => day.get(column))).keys().sorted()),
      is_set_aside: read.size < sequences.size,
    }
  })
}

// Values and costs are drawn from a few, so that days often agree and sequences often tie.
fn random_cell(edit rng: random.Rng, lowest: Int) -> Frozen<Candidates> {
  var values: List<Sixteenths> = [lowest, lowest + 1, lowest + 2]
  rng.shuffle(edit values)
  values.truncate(if rng.below(20) == 0 { 0 } else { 1 + rng.below(2) })

  var choices = List<Reading>()
  for value in values { choices.push(Reading { value, cost: rng.below(3) }) }
  Frozen.of(Candidates(choices.sorted_by(choice => choice.cost)))
}

// Two different closes can have the same base after this split.
const halving = Split {
  date: time.Date.from_day_number(0),
  new_shares: 2,
  old_shares: 1,
  rounding: :up_sixteenth,
}

// An odd close has two bases after this one.
const halving_to_nearest = Split { ..halving, rounding: :nearest_sixteenth }

fn random_link(edit rng: random.Rng) -> Link {
  match rng.below(8) {
    0 => :after_missing(halving.date)
    1 => :adjusted([:split(halving)])
    2 => :adjusted([:split(halving_to_nearest)])
    else => :follows
  }
}

test "the findings are those of listing every sequence" (seed: u64) {
  var rng = random.new(seed)
  for _ in 0..10 {
    var days = List<Day>()
    for _ in 0..rng.below(6) {
      days.push(Day {
        link: random_link(edit rng),
        cells: Cells {
          high: random_cell(edit rng, 3),
          low: random_cell(edit rng, 1),
          close: random_cell(edit rng, 2),
          change: random_cell(edit rng, -1),
        },
      })
    }

    review_cost = [1, 2, 4, 1000][rng.below(4)]
    expect solve(days, review_cost) == solve_by_listing(days, review_cost)
  }
}

// A day whose high and low allow anything. Each reading is a value and its cost.
fn wide_day(link: Link, closes: [(Int, Int)], changes: [(Int, Int)]) -> Day {
  Day {
    link,
    cells: Cells {
      high: cell([(99, 0)]),
      low: cell([(1, 0)]),
      close: cell(closes),
      change: cell(changes),
    },
  }
}

fn cell(choices: [(Int, Int)]) -> Frozen<Candidates> {
  Frozen.of(Candidates(choices.map(((value, cost)) => Reading { value, cost })))
}

test "a later issue overrules the repair that's cheapest on the day" {
  days = [
    wide_day(:first, [(10, 0)], [(0, 0)]),
    wide_day(:follows, [(13, 0), (15, 2)], [(5, 0), (3, 1)]),
    wide_day(:follows, [(16, 0)], [(1, 0)]),
  ]

  expect solve(days[..2], 9)[1].values.close == [13]
  expect solve(days, 9)[1].values.close == [15]
}
