// What "the cheapest consistent sequence" means. Only claims use this, so it's never run.
import ./columns { Cells, Column }
import ./figures { Sixteenths }
import ./readings { Reading }
import ./solver { Day }

// What a sequence does with a day: it takes a reading for each cell, or none to set the day aside.
pub type Choice = Cells<Reading>?

pub spec data Sequence { choices: List<Choice> }

// One share's days, and what it costs to set one of them aside.
pub spec data Series { days: List<Day>, review_cost: Int }

// `previous` is the close of the day before, if that day was read.
pub spec fn is_allowed(day: Day, previous: Sixteenths?, choice: Choice) -> Bool {
  opaque
  cells = choice else return true
  is_own = every column: Column { day.cells.get(column).ranked.has(cells.get(column)) }
  adds_up = if previous is some(close) and day.link is :follows | :adjusted(_) {
    day.link.has_base(close, cells.close.value - cells.change.value)
  } else {
    true
  }

  is_own and adds_up and cells.low.value <= cells.close.value <= cells.high.value
}

pub spec fn cost(day: Day, choice: Choice, review_cost: Int) -> Int {
  opaque
  cells = choice
    else return review_cost
      + least_cost(day.cells.high.ranked)
      + least_cost(day.cells.low.ranked)
      + least_cost(day.cells.close.ranked)
      + least_cost(day.cells.change.ranked)
  cells.high.cost + cells.low.cost + cells.close.cost + cells.change.cost
}

pub spec fn least_cost(ranked: [Reading]) -> Int { ranked.first()?.cost else 0 }

// Returns the sequence for just the first few days.
pub spec fn Sequence.first(self, count: Int) -> Sequence {
  Sequence { choices: @choices[..max(0, min(count, @choices.size))] }
}

pub spec fn Sequence.reads(self, at: Int, cells: Cells<Reading>) -> Bool {
  0 <= at < @choices.size and @choices[at] == cells
}

pub spec fn Sequence.close_before(self, at: Int) -> Sixteenths? {
  if 0 < at <= @choices.size and @choices[at - 1] is some(cells) { cells.close.value } else { none }
}

// The sequence has an allowed choice for each of the first `count` days.
pub spec fn Series.allows(self, sequence: Sequence, count: Int) -> Bool {
  opaque

  claim if result { sequence.choices.size == count <= @days.size }

  sequence.choices.size == count <= @days.size and every at in 0..count {
    is_allowed(@days[at], sequence.close_before(at), sequence.choices[at])
  }
}

pub spec fn Series.total(self, sequence: Sequence) -> Int {
  opaque
  range_list(0, min(sequence.choices.size, @days.size))
    .sum(at => cost(@days[at], sequence.choices[at], @review_cost))
}

pub spec fn Series.is_cheapest(self, sequence: Sequence) -> Bool {
  opaque

  claim if result { @allows(sequence, @days.size) }

  @allows(sequence, @days.size) and every other: Sequence {
    if @allows(other, @days.size) { @total(sequence) <= @total(other) }
  }
}

// Every cheapest sequence reads the day in this way.
pub spec fn Series.must_read(self, at: Int, cells: Cells<Reading>) -> Bool {
  every sequence: Sequence {
    if @is_cheapest(sequence) { sequence.reads(at, cells) }
  }
}

pub spec fn value_in(choice: Choice, column: Column) -> Sixteenths? { choice?.get(column).value }

// Some cheapest sequence gives the cell this value or, if that's none, sets its day aside.
pub spec fn Series.may_give(self, at: Int, column: Column, value: Sixteenths?) -> Bool {
  opaque
  any sequence: Sequence {
    @is_cheapest(sequence)
      and 0 <= at < sequence.choices.size
      and value_in(sequence.choices[at], column) == value
  }
}

pub spec fn Series.may_set_aside(self, at: Int) -> Bool { @may_give(at, :close, none) }

// Two cheapest sequences give one of the day's cells different values.
pub spec fn Series.is_tied(self, at: Int) -> Bool {
  opaque
  any column: Column {
    any one: Sixteenths {
      any other: Sixteenths {
        one != other and @may_give(at, column, one) and @may_give(at, column, other)
      }
    }
  }
}

// The sequence is consistent, and takes each cell's one reading that costs nothing.
pub spec fn Series.is_free(self, sequence: Sequence) -> Bool {
  opaque
  @allows(sequence, @days.size) and every at, day in @days { is_free(day, sequence.choices[at]) }
}

pub spec fn is_free(day: Day, choice: Choice) -> Bool {
  opaque
  choice is some(cells) and every column: Column {
    cells.get(column).cost == 0 and every other in day.cells.get(column).ranked {
      other.cost > 0 or other == cells.get(column)
    }
  }
}
