// Works out what a transcribed cell may really have said.
import ./figures { Notation, Sixteenths }

// No confusion is free, so a cell's own text is always its one cheapest reading.
pub type Cost = Int where 1 <= it <= 1_000_000

// The number of spellings grows exponentially with this.
pub type SwapLimit = Int where 0 <= it <= 4

// The scanner sometimes gives `scanned` where the page has `printed`. An empty `scanned` is a mark
// that it dropped, and an empty `printed` is a speck that it took for one.
pub data Confusion { scanned: Text, printed: Text, cost: Cost }

pub data Reading { value: Sixteenths, cost: Int }

// Every figure fits in this, even with spaces to spare, so a longer spelling isn't followed
// further.
const max_spelling_bytes = 48

// The readings are cheapest first, and no two have the same value.
pub spec fn is_ranked(choices: [Reading]) -> Bool {
  every later in 0..choices.size {
    choices[later].cost >= 0 and every earlier in 0..later {
      choices[earlier].cost <= choices[later].cost
        and choices[earlier].value != choices[later].value
    }
  }
}

// Some text that was scanned rightly, and then a confusion.
pub data Swap { kept: Text, confusion: Confusion }

pub spec fn as_scanned(swaps: [Swap]) -> [u8] {
  swaps.flat_map(swap => swap.kept.bytes + swap.confusion.scanned.bytes)
}

pub spec fn as_printed(swaps: [Swap]) -> [u8] {
  swaps.flat_map(swap => swap.kept.bytes + swap.confusion.printed.bytes)
}

// What a cell may have said. After its swaps, `rest` was scanned rightly.
pub spec data Spelling { swaps: List<Swap>, rest: List<u8> }

// A text that's worth the reading's value is scanned as `cell`, by confusions from the table whose
// costs add up to the reading's.
pub spec fn is_explained(
  reading: Reading,
  cell: Str,
  notation: Notation,
  confusions: [Confusion],
  max_swaps: Int,
) -> Bool {
  opaque
  any text: Text {
    figures.parse(text, notation) == reading.value and any spelling: Spelling {
      text.bytes == as_printed(spelling.swaps) + spelling.rest
        and spells(spelling, cell, confusions, reading.cost)
        and spelling.swaps.size <= max_swaps
    }
  }
}

pub spec fn spells(spelling: Spelling, cell: Str, confusions: [Confusion], cost: Int) -> Bool {
  cell.bytes == as_scanned(spelling.swaps) + spelling.rest
    and cost == spelling.swaps.sum(swap => swap.confusion.cost)
    and every swap in spelling.swaps { confusions.has(swap.confusion) }
}

// Spaces around a cell are ignored, and a run of them counts as one.
pub fn tidied(cell: Str) -> Text { cell.words().list().join(" ") }

// Returns what the cell says if nothing in it was misread.
pub fn as_transcribed(cell: Str, notation: Notation) -> Sixteenths? {
  figures.parse(tidied(cell), notation)
}

// Returns each value that the cell can have after at most `max_swaps` confusions, cheapest first.
pub fn of_cell(
  cell: Str,
  notation: Notation,
  confusions: [Confusion],
  max_swaps: SwapLimit,
) -> List<Reading> {
  claim is_ranked(result)
  claim every reading in result {
    is_explained(reading, tidied(cell), notation, confusions, max_swaps)
  }

  // What was transcribed is always a reading, and is the only free one.
  claim if as_transcribed(cell, notation) is some(value) { result.has(Reading { value, cost: 0 }) }
  claim every reading in result {
    (reading.cost == 0) == (as_transcribed(cell, notation) == reading.value)
  }

  text = tidied(cell)
  var search = Search { cell: text, notation, confusions, max_swaps, cheapest: Map() }
  search.respell("", text, 0, max_swaps, proof_only([]))
  search.cheapest
    .map((value, cost) => Reading { value, cost })
    .sorted_by(reading => (reading.cost, reading.value))
}

type Search {
  cell: Str,
  notation: Notation,
  confusions: [Confusion],
  max_swaps: SwapLimit,
  cheapest: Map<Sixteenths, Int>,
}
  claim every value, cost in @cheapest {
    is_explained(Reading { value, cost }, @cell, @notation, @confusions, @max_swaps)
  }

// Tries every way to spell `rest` after `done`. What a swap puts in is never swapped again.
fn Search.respell(
  edit self,
  done: Str,
  rest: Str,
  cost: Int,
  swaps_left: Int,
  swaps: ProofOnly<List<Swap>>,
) {
  proved require cost >= 0 and swaps_left >= 0 and swaps.size + swaps_left == @max_swaps
  proved require done.bytes == as_printed(swaps)
  proved require spells(Spelling { swaps, rest: rest.bytes }, @cell, @confusions, cost)

  // No value is lost or gets dearer, and this spelling's is found.
  claim is_no_dearer(old @cheapest, @cheapest)
  claim if done.size <= max_spelling_bytes
      and figures.parse("{done}{rest}", @notation) is some(value) {
    @cheapest.get(value) is some(now) and now <= cost
  }

  // Any other spelling costs more.
  claim every value, now in @cheapest {
    (old @cheapest).get(value) == now
      or now > cost
      or (now == cost and figures.parse("{done}{rest}", @notation) == value)
  }

  if done.size > max_spelling_bytes { return }

  if figures.parse("{done}{rest}", @notation) is some(value) {
    edit cheapest = @cheapest.get_or_insert(value, cost)
    cheapest = min(cheapest, cost)
  }

  if swaps_left == 0 { return }

  spec unswapped = @cheapest

  // This chooses where the next swap goes.
  for at in 0..min(rest.size, max_spelling_bytes) + 1 {
    invariant is_no_dearer(unswapped, @cheapest) and adds_only_above(unswapped, @cheapest, cost)

    kept = rest.slice(0, at) else continue  // It's inside a character.
    for confusion in @confusions {
      invariant is_no_dearer(unswapped, @cheapest) and adds_only_above(unswapped, @cheapest, cost)

      after = rest[at..].strip_prefix(confusion.scanned) else continue
      spec longer = swaps + [Swap { kept, confusion }]
      prove rest.bytes == kept.bytes + confusion.scanned.bytes + after.bytes
      @respell(
        "{done}{kept}{confusion.printed}",
        after,
        cost + confusion.cost,
        swaps_left - 1,
        proof_only(longer),
      )
    }
  }
}

spec fn is_no_dearer(before: Map<Sixteenths, Int>, after: Map<Sixteenths, Int>) -> Bool {
  every value: Sixteenths {
    if before.get(value) is some(was) { after.get(value) is some(now) and now <= was }
  }
}

spec fn adds_only_above(
  before: Map<Sixteenths, Int>,
  after: Map<Sixteenths, Int>,
  cost: Int,
) -> Bool {
  every value: Sixteenths {
    if after.get(value) is some(now) { before.get(value) == now or now > cost }
  }
}
