// Works out what a transcribed cell may really have said.
import ./figures { Notation, Sixteenths }

// No confusion is free, so a cell's own text is always its one cheapest reading.
pub type Cost = Int where 1 <= it <= 1_000_000

// The number of spellings grows exponentially with this.
pub type SwapLimit = Int where 0 <= it <= 4

// The scanner sometimes gives `scanned` where the page has `printed`. An empty `scanned` is a mark
// that it dropped, and an empty `printed` is a speck that it took for one.
pub data Confusion { scanned: Text, printed: Text, cost: Cost }

pub data Reading { value: Sixteenths, cost: Int }

// Every figure fits in this, even with spaces to spare, so a longer spelling isn't followed
// further.
const max_spelling_bytes = 48

// Returns each value that the cell can have after at most `max_swaps` confusions, cheapest first.
pub fn of_cell(
  cell: Str,
  notation: Notation,
  confusions: [Confusion],
  max_swaps: SwapLimit,
) -> List<Reading> {
  var search = Search { notation, confusions, cheapest: Map() }
  search.respell("", cell.words().list().join(" "), 0, max_swaps)
  search.cheapest
    .map((value, cost) => Reading { value, cost })
    .sorted_by(reading => (reading.cost, reading.value))
}

type Search { notation: Notation, confusions: [Confusion], cheapest: Map<Sixteenths, Int> }

// Tries every way to spell `rest` after `done`. What a swap puts in is never swapped again.
fn Search.respell(edit self, done: Str, rest: Str, cost: Int, swaps_left: Int) {
  if done.size > max_spelling_bytes { return }

  if figures.parse("{done}{rest}", @notation) is some(value) {
    edit cheapest = @cheapest.get_or_insert(value, cost)
    cheapest = min(cheapest, cost)
  }

  if swaps_left == 0 { return }

  // This chooses where the next swap goes.
  for at in 0..=min(rest.size, max_spelling_bytes) {
    kept = rest.slice(0, at) else continue  // It's inside a character.
    for confusion in @confusions {
      after = rest[at..].strip_prefix(confusion.scanned) else continue
      @respell("{done}{kept}{confusion.printed}", after, cost + confusion.cost, swaps_left - 1)
    }
  }
}
