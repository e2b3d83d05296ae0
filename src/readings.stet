// Works out what a transcribed cell may really have said.
import ./figures { Notation, Sixteenths }

part proofs/readings

// No confusion is free, so a cell's own text is always its one cheapest reading.
pub type Cost = Int where 1 <= it <= 1_000_000

// The number of spellings grows exponentially with this.
pub type SwapLimit = Int where 0 <= it <= 4

// The scanner sometimes gives `scanned` where the page has `printed`. An empty `scanned` is a
// character that it dropped, and an empty `printed` is a speck that it took for one.
pub data Confusion { scanned: Text, printed: Text, cost: Cost }

pub data Reading { value: Sixteenths, cost: Int }

// Every figure fits in this, even with spaces to spare, so a longer spelling isn't followed
// further.
const max_spelling_bytes = 48

// The readings are cheapest first, and no two have the same value.
pub spec fn is_ranked(choices: [Reading]) -> Bool {
  every later in 0..choices.size {
    choices[later].cost >= 0 and every earlier in 0..later {
      choices[earlier].cost <= choices[later].cost
        and choices[earlier].value != choices[later].value
    }
  }
}

// Some text that was scanned rightly, and then a confusion.
pub data Swap { kept: Text, confusion: Confusion }

pub spec fn as_scanned(swaps: [Swap]) -> [u8] {
  swaps.flat_map(swap => swap.kept.bytes + swap.confusion.scanned.bytes)
}

pub spec fn as_printed(swaps: [Swap]) -> [u8] {
  swaps.flat_map(swap => swap.kept.bytes + swap.confusion.printed.bytes)
}

// A text that a cell may have said. After its swaps, `rest` was scanned rightly.
pub spec data Spelling { text: List<u8>, swaps: List<Swap>, rest: List<u8> }

pub spec fn Spelling.cost(self) -> Int { @swaps.sum(swap => swap.confusion.cost) }

pub spec fn Spelling.value(self, notation: Notation) -> Sixteenths? {
  if is_utf8(@text) and @text.size <= figures.max_text_bytes {
    figures.parse(@text, notation)
  } else {
    none
  }
}

// What follows `done` in the text is scanned as `cell`, by a few confusions from the table.
pub spec fn Spelling.explains(
  self,
  done: [u8],
  cell: [u8],
  confusions: [Confusion],
  max_swaps: Int,
) -> Bool {
  @text == done + as_printed(@swaps) + @rest
    and cell == as_scanned(@swaps) + @rest
    and @swaps.size <= max_swaps
    and every swap in @swaps { confusions.has(swap.confusion) }
}

// The cell has a spelling with just this value and cost.
pub spec fn is_explained(
  reading: Reading,
  cell: Str,
  notation: Notation,
  confusions: [Confusion],
  max_swaps: Int,
) -> Bool {
  opaque
  any spelling: Spelling {
    spelling.explains([], cell, confusions, max_swaps)
      and spelling.value(notation) == reading.value
      and spelling.cost() == reading.cost
  }
}

// Spaces around a cell are ignored, and a run of them counts as one.
pub fn tidied(cell: Str) -> Text { cell.words().list().join(" ") }

// A change may begin with an `x`, which marks the first day of trading without a dividend.
pub fn is_marked(change: Str) -> Bool { change.trim().get(0) is some('x' | 'X') }

pub fn unmarked(change: Str) -> Str {
  if is_marked(change) { change.trim()[1..] } else { change }
}

// Returns the part of a cell that confusions apply to. A mark is left out, so that none can alter
// it. Nor can one make a mark, since no figure has an `x`.
pub fn figure_text(cell: Str, notation: Notation) -> Text {
  tidied(if notation is :change { unmarked(cell) } else { cell })
}

// Returns what the cell says if nothing in it was misread.
pub fn as_transcribed(cell: Str, notation: Notation) -> Sixteenths? {
  figures.parse(figure_text(cell, notation), notation)
}

pub spec fn says(cell: Str, notation: Notation, value: Sixteenths) -> Bool {
  as_transcribed(cell, notation) returns _ and as_transcribed(cell, notation) == value
}

// Returns each value that the cell can have after at most `max_swaps` confusions, cheapest first.
pub fn of_cell(
  cell: Str,
  notation: Notation,
  confusions: [Confusion],
  max_swaps: SwapLimit,
) -> List<Reading> {
  claim is_ranked(result)
  claim every reading in result {
    is_explained(reading, figure_text(cell, notation), notation, confusions, max_swaps)
  }

  // No spelling that's short enough to be a figure is missed, or given too high a cost.
  claim every spelling: Spelling {
    if spelling.explains([], figure_text(cell, notation), confusions, max_swaps)
        and spelling.text.size <= 48
        and spelling.value(notation) is some(value) {
      any reading in result { reading.value == value and reading.cost <= spelling.cost() }
    }
  }

  // What was transcribed is always a reading, and is the only free one.
  claim if as_transcribed(cell, notation) is some(value) { result.has(Reading { value, cost: 0 }) }
  claim every reading in result {
    (reading.cost == 0) == (as_transcribed(cell, notation) == reading.value)
  }

  text = figure_text(cell, notation)
  var search = Search { cell: text, notation, confusions, max_swaps, cheapest: Map() }
  search.respell("", text, 0, max_swaps, proof_only([]))
  search.cheapest
    .map((value, cost) => Reading { value, cost })
    .sorted_by(reading => (reading.cost, reading.value))
}

// These are what `of_cell` gives for the cell.
pub spec fn are_of_cell(
  choices: [Reading],
  cell: Str,
  notation: Notation,
  confusions: [Confusion],
  max_swaps: SwapLimit,
) -> Bool {
  opaque

  claim if result { is_ranked(choices) }
  claim if result {
    every reading in choices { (reading.cost == 0) == says(cell, notation, reading.value) }
  }

  claim if result and as_transcribed(cell, notation) is some(value) {
    choices.has(Reading { value, cost: 0 })
      and every other in choices { other.cost > 0 or other == Reading { value, cost: 0 } }
  }

  of_cell(cell, notation, confusions, max_swaps) returns _
    and choices == of_cell(cell, notation, confusions, max_swaps)
}

type Search {
  cell: Str,
  notation: Notation,
  confusions: [Confusion],
  max_swaps: SwapLimit,
  cheapest: Map<Sixteenths, Int>,
}
  claim every value, cost in @cheapest {
    is_explained(Reading { value, cost }, @cell, @notation, @confusions, @max_swaps)
  }

// Tries every way to spell `rest` after `done`. What a swap puts in is never swapped again.
fn Search.respell(
  edit self,
  done: Str,
  rest: Str,
  cost: Int,
  swaps_left: Int,
  swaps: ProofOnly<List<Swap>>,
) {
  proved require cost >= 0 and swaps_left >= 0 and swaps.size + swaps_left == @max_swaps
  spec so_far = Spelling { text: done.bytes + rest.bytes, swaps, rest: rest.bytes }
  proved require so_far.explains([], @cell, @confusions, @max_swaps) and cost == so_far.cost()

  spec branch = Branch {
    done,
    rest,
    cost,
    swaps_left,
    notation: old @notation,
    confusions: old @confusions,
  }

  claim @notation == old @notation and @confusions == old @confusions
  claim every spelling: Spelling {
    if branch.has(spelling) { branch.is_found(spelling, @cheapest) }
  }

  // No value is lost or gets dearer, and this spelling's is found.
  claim is_no_dearer(old @cheapest, @cheapest)
  claim if done.size <= max_spelling_bytes
      and figures.parse("{done}{rest}", @notation) is some(value) {
    @cheapest.get(value) is some(now) and now <= cost
  }

  // Any other spelling costs more.
  claim every value, now in @cheapest {
    (old @cheapest).get(value) == now
      or now > cost
      or (now == cost and figures.parse("{done}{rest}", @notation) == value)
  }

  if done.size > max_spelling_bytes { return }

  text = "{done}{rest}"
  if figures.parse(text, @notation) is some(value) {
    edit cheapest = @cheapest.get_or_insert(value, cost)
    cheapest = min(cheapest, cost)
  }

  if swaps_left == 0 { return }

  spec unswapped = @cheapest

  // This chooses where the next swap goes. All that's before it stays, so has to begin a figure.
  max_kept = min(figures.fitting_size(text) - done.size, max_spelling_bytes)
  proof later_swaps_are_useless(branch, text)
  for at in 0..max_kept + 1 {
    invariant is_no_dearer(unswapped, @cheapest) and adds_only_above(unswapped, @cheapest, cost)

    invariant branch.is_searched_before(at, [], @cheapest)

    proof first_swaps_at(branch, at)
    kept = rest.slice(0, at) else continue  // It's inside a character.
    for tried, confusion in @confusions {
      invariant branch.is_searched_before(at, @confusions[..tried], @cheapest)
      invariant is_no_dearer(unswapped, @cheapest) and adds_only_above(unswapped, @cheapest, cost)

      after = rest[at..].strip_prefix(confusion.scanned) else continue
      spec next = Branch {
        ..branch,
        done: done.bytes + kept.bytes + confusion.printed.bytes,
        rest: after,
        cost: cost + confusion.cost,
        swaps_left: swaps_left - 1,
      }

      proof branches_off(branch, at, confusion, next)
      spec longer = swaps + [Swap { kept, confusion }]
      @respell(
        "{done}{kept}{confusion.printed}",
        after,
        cost + confusion.cost,
        swaps_left - 1,
        proof_only(longer),
      )
    }
  }
}
