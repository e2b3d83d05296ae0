// Works out what a transcribed cell may really have said.
import ./figures { Notation, Sixteenths }

// No confusion is free, so a cell's own text is always its one cheapest reading.
pub type Cost = Int where 1 <= it <= 1_000_000

// The number of spellings grows exponentially with this.
pub type SwapLimit = Int where 0 <= it <= 4

// The scanner sometimes gives `scanned` where the page has `printed`. An empty `scanned` is a mark
// that it dropped, and an empty `printed` is a speck that it took for one.
pub data Confusion { scanned: Text, printed: Text, cost: Cost }

pub data Reading { value: Sixteenths, cost: Int }

// Every figure fits in this, even with spaces to spare, so a longer spelling isn't followed
// further.
const max_spelling_bytes = 48

// The readings are cheapest first, and no two have the same value.
pub spec fn is_ranked(choices: [Reading]) -> Bool {
  every later in 0..choices.size {
    choices[later].cost >= 0 and every earlier in 0..later {
      choices[earlier].cost <= choices[later].cost
        and choices[earlier].value != choices[later].value
    }
  }
}

// Spaces around a cell are ignored, and a run of them counts as one.
pub fn tidied(cell: Str) -> Text { cell.words().list().join(" ") }

// Returns what the cell says if nothing in it was misread.
pub fn as_transcribed(cell: Str, notation: Notation) -> Sixteenths? {
  figures.parse(tidied(cell), notation)
}

// Returns each value that the cell can have after at most `max_swaps` confusions, cheapest first.
pub fn of_cell(
  cell: Str,
  notation: Notation,
  confusions: [Confusion],
  max_swaps: SwapLimit,
) -> List<Reading> {
  claim is_ranked(result)

  // What was transcribed is always a reading, and is the only free one.
  claim if as_transcribed(cell, notation) is some(value) { result.has(Reading { value, cost: 0 }) }
  claim every reading in result {
    (reading.cost == 0) == (as_transcribed(cell, notation) == reading.value)
  }

  var search = Search { notation, confusions, cheapest: Map() }
  search.respell("", tidied(cell), 0, max_swaps)
  search.cheapest
    .map((value, cost) => Reading { value, cost })
    .sorted_by(reading => (reading.cost, reading.value))
}

type Search { notation: Notation, confusions: [Confusion], cheapest: Map<Sixteenths, Int> }

// Tries every way to spell `rest` after `done`. What a swap puts in is never swapped again.
fn Search.respell(edit self, done: Str, rest: Str, cost: Int, swaps_left: Int) {
  proved require cost >= 0

  // No value is lost or gets dearer, and this spelling's is found.
  claim is_no_dearer(old @cheapest, @cheapest)
  claim if done.size <= max_spelling_bytes
      and figures.parse("{done}{rest}", @notation) is some(value) {
    @cheapest.get(value) is some(now) and now <= cost
  }

  // Any other spelling costs more.
  claim every value, now in @cheapest {
    (old @cheapest).get(value) == now
      or now > cost
      or (now == cost and figures.parse("{done}{rest}", @notation) == value)
  }

  if done.size > max_spelling_bytes { return }

  if figures.parse("{done}{rest}", @notation) is some(value) {
    edit cheapest = @cheapest.get_or_insert(value, cost)
    cheapest = min(cheapest, cost)
  }

  if swaps_left == 0 { return }

  spec unswapped = @cheapest

  // This chooses where the next swap goes.
  for at in 0..min(rest.size, max_spelling_bytes) + 1 {
    invariant is_no_dearer(unswapped, @cheapest) and adds_only_above(unswapped, @cheapest, cost)

    kept = rest.slice(0, at) else continue  // It's inside a character.
    for confusion in @confusions {
      invariant is_no_dearer(unswapped, @cheapest) and adds_only_above(unswapped, @cheapest, cost)

      after = rest[at..].strip_prefix(confusion.scanned) else continue
      @respell("{done}{kept}{confusion.printed}", after, cost + confusion.cost, swaps_left - 1)
    }
  }
}

spec fn is_no_dearer(before: Map<Sixteenths, Int>, after: Map<Sixteenths, Int>) -> Bool {
  every value: Sixteenths {
    if before.get(value) is some(was) { after.get(value) is some(now) and now <= was }
  }
}

spec fn adds_only_above(
  before: Map<Sixteenths, Int>,
  after: Map<Sixteenths, Int>,
  cost: Int,
) -> Bool {
  every value: Sixteenths {
    if after.get(value) is some(now) { before.get(value) == now or now > cost }
  }
}
