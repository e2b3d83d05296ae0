// The same few texts come up again and again, so each one's readings are worked out once.
import ./candidates { Candidates }
import ./columns { Column }
import ./figures { Notation }
import ./inputs { Row }
import ./links { Link }
import ./readings { Confusion, SwapLimit }
import ./solver { Day }

pub type KnownCells {
  pub readonly confusions: [Confusion],
  pub readonly max_swaps: SwapLimit,
  by_text: Map<(Notation, Text), Frozen<Candidates>> = Map(),
}
  claim every key, known in @by_text {
    readings.are_of_cell(known.ranked, key.1, key.0, @confusions, @max_swaps)
  }

pub fn KnownCells.new(confusions: [Confusion], max_swaps: SwapLimit) -> KnownCells {
  KnownCells { confusions, max_swaps }
}

pub fn KnownCells.day(edit self, row: Row, link: Link) -> Day {
  claim result.link == link and is_day_for(result, row, @confusions, @max_swaps)

  Day {
    link,
    cells: columns.cells_by(column => @readings_of(row.cells.get(column), column.notation)),
  }
}

// Each of the day's cells has the readings of that cell in the row.
pub spec fn is_day_for(day: Day, row: Row, confusions: [Confusion], max_swaps: SwapLimit) -> Bool {
  every column: Column {
    readings.are_of_cell(
      day.cells.get(column).ranked,
      row.cells.get(column),
      column.notation,
      confusions,
      max_swaps,
    )
  }
}

fn KnownCells.readings_of(edit self, text: Str, notation: Notation) -> Frozen<Candidates> {
  claim readings.are_of_cell(result.ranked, text, notation, @confusions, @max_swaps)

  copy @by_text.get_or_insert_by((notation, copy text), () => {
    Frozen.of(Candidates(readings.of_cell(text, notation, @confusions, @max_swaps)))
  })
}
