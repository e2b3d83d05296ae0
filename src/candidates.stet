// A cell's readings, indexed for the search. If digits may be dropped, there are hundreds of them.
import ./figures { Sixteenths }
import ./readings { Reading }

pub type Candidates {
  pub readonly ranked: List<Reading>,
  costs: Map<Sixteenths, Int>,
  highest: List<Reading>,
  lowest: List<Reading>,
}
  claim readings.is_ranked(@ranked)
  claim every reading: Reading {
    @ranked.has(reading) == (@costs.get(reading.value) == reading.cost)
  }
  claim are_extremes(@highest, @ranked, :up) and are_extremes(@lowest, @ranked, :down)

pub fn Candidates.new(take ranked: List<Reading>) -> Candidates {
  proved require readings.is_ranked(ranked)
  claim result.ranked == old ranked

  Candidates {
    costs: Map.of(ranked, reading => (reading.value, reading.cost)),
    highest: extremes(ranked, :up),
    lowest: extremes(ranked, :down),
    ranked,
  }
}

// The values that a cell may have.
pub type Span = any_value | at_least(Int) | at_most(Int) | exactly(Int) | one_of(List<Int>)

pub inline fn Span.has(self, value: Int) -> Bool {
  match self {
    :any_value => true
    :at_least(least) => value >= least
    :at_most(most) => value <= most
    :exactly(only) => value == only
    :one_of(values) => values.has(value)
  }
}

// Returns one of the cheapest readings in the span, if there's any.
pub inline fn Candidates.cheapest_in(self, span: Span) -> Reading? {
  claim if result is some(cheapest) { @ranked.has(cheapest) and span.has(cheapest.value) }
  claim every reading in @ranked {
    if span.has(reading.value) { result is some(cheapest) and cheapest.cost <= reading.cost }
  }

  match span {
    :exactly(value) => @with_value(value)
    :at_least(least) => @highest.first_where(reading => reading.value >= least)
    :at_most(most) => @lowest.first_where(reading => reading.value <= most)
    :any_value | :one_of(_) => @ranked.first_where(reading => span.has(reading.value))
  }
}

pub inline fn Candidates.with_value(self, amount: Int) -> Reading? {
  claim every reading: Reading {
    (result == reading) == (@ranked.has(reading) and reading.value == amount)
  }

  value = try Sixteenths.of(amount)
  Reading { value, cost: try @costs.get(value) }
}

// Returns the readings that cost no more than the budget.
pub fn Candidates.up_to(self, budget: Int) -> [Reading] {
  claim every reading: Reading {
    result.has(reading) == (@ranked.has(reading) and reading.cost <= budget)
  }

  @ranked[..@ranked.partition_point(reading => reading.cost <= budget)]
}

type Direction = up | down

fn Direction.passes(self, reading: Reading, other: Reading) -> Bool {
  if self is :up { reading.value > other.value } else { reading.value < other.value }
}

// They're some of the readings, cheapest first, and no reading passes all that cost no more.
spec fn are_extremes(found: [Reading], ranked: [Reading], direction: Direction) -> Bool {
  (every extreme in found { ranked.has(extreme) })
    and (every later in 0..found.size {
      every earlier in 0..later { found[earlier].cost <= found[later].cost }
    })
    and every reading in ranked {
      any extreme in found {
        extreme.cost <= reading.cost and not direction.passes(reading, extreme)
      }
    }
}

// Returns the furthest that each cost can take the cell, if that's further than a lower cost can.
fn extremes(ranked: [Reading], direction: Direction) -> List<Reading> {
  proved require readings.is_ranked(ranked)
  claim are_extremes(result, ranked, direction)

  var found = List<Reading>()
  for reading in ranked {
    if found.last() is some(furthest) {
      if not direction.passes(reading, furthest) { continue }
      if reading.cost == furthest.cost { _ = found.pop() }
    }

    found.push(reading)
  }

  found
}
