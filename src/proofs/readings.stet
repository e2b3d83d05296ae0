// Why the search for a cell's spellings misses none.
part of readings

spec fn is_no_dearer(before: Map<Sixteenths, Int>, after: Map<Sixteenths, Int>) -> Bool {
  every value: Sixteenths {
    if before.get(value) is some(was) { after.get(value) is some(now) and now <= was }
  }
}

spec fn adds_only_above(
  before: Map<Sixteenths, Int>,
  after: Map<Sixteenths, Int>,
  cost: Int,
) -> Bool {
  every value: Sixteenths {
    if after.get(value) is some(now) { before.get(value) == now or now > cost }
  }
}

// The spellings that one call of `respell` has to try.
spec data Branch {
  done: List<u8>,
  rest: List<u8>,
  cost: Int,
  swaps_left: Int,
  notation: Notation,
  confusions: List<Confusion>,
}

spec fn Branch.has(self, spelling: Spelling) -> Bool {
  spelling.explains(@done, @rest, @confusions, @swaps_left)
    and spelling.text.size <= max_spelling_bytes
}

spec fn Branch.is_found(self, spelling: Spelling, cheapest: Map<Sixteenths, Int>) -> Bool {
  value = spelling.value(@notation) else return true
  cheapest.get(value) is some(found) and found <= @cost + spelling.cost()
}

// Each spelling is found unless its first swap is after `at`, or is there and is still to be tried.
spec fn Branch.is_searched_before(
  self,
  at: Int,
  tried: [Confusion],
  cheapest: Map<Sixteenths, Int>,
) -> Bool {
  every spelling: Spelling {
    is_due = spelling.swaps.is_empty()
      or spelling.swaps[0].kept.size < at
      or (spelling.swaps[0].kept.size == at and tried.has(spelling.swaps[0].confusion))
    if @has(spelling) and is_due { @is_found(spelling, cheapest) }
  }
}

spec fn Spelling.after_first_swap(self) -> Spelling {
  Spelling { ..self, swaps: @swaps[min(1, @swaps.size)..] }
}

proof fn first_swap(branch: Branch, spelling: Spelling) {
  require branch.has(spelling), spelling.swaps.size > 0

  spec first = spelling.swaps[0]
  spec later = spelling.after_first_swap()
  claim branch.rest
    == first.kept.bytes + first.confusion.scanned.bytes + as_scanned(later.swaps) + later.rest
  claim spelling.text
    == branch.done
      + first.kept.bytes
      + first.confusion.printed.bytes
      + as_printed(later.swaps)
      + later.rest
  claim spelling.cost() == first.confusion.cost + later.cost()
  claim if is_utf8(branch.rest) { branch.rest.is_boundary(first.kept.size) }

  prove spelling.swaps == [first] + later.swaps
  if is_utf8(branch.rest) { utf8_match(branch.rest, first.kept.bytes, 0) }
}

proof fn first_swaps_at(branch: Branch, at: Int) {
  require is_utf8(branch.rest)
  claim every spelling: Spelling {
    if branch.has(spelling) and spelling.swaps.size > 0 and spelling.swaps[0].kept.size == at {
      branch.rest.is_boundary(at)
        and appears_at(branch.rest, spelling.swaps[0].confusion.scanned.bytes, at)
    }
  } by {
    first_swap(branch, spelling)
  }
}

// The spellings that begin with one swap are those of the next call.
proof fn branches_off(branch: Branch, at: Int, confusion: Confusion, next: Branch) {
  require 0 <= at and at + confusion.scanned.size <= branch.rest.size
  require next.done == branch.done + branch.rest[..at] + confusion.printed.bytes
  require next.rest == branch.rest[at + confusion.scanned.size..]
  require next.confusions == branch.confusions and next.swaps_left == branch.swaps_left - 1
  claim every spelling: Spelling {
    if branch.has(spelling)
        and spelling.swaps.size > 0
        and spelling.swaps[0].kept.size == at
        and spelling.swaps[0].confusion == confusion {
      next.has(spelling.after_first_swap())
        and spelling.cost() == confusion.cost + spelling.after_first_swap().cost()
    }
  }
}

// A spelling is no figure if it keeps more of the text than could begin one.
proof fn later_swaps_are_useless(branch: Branch, text: Str) {
  require text.bytes == branch.done + branch.rest
  claim every spelling: Spelling {
    if branch.has(spelling)
        and spelling.swaps.size > 0
        and spelling.value(branch.notation) is not none {
      branch.done.size + spelling.swaps[0].kept.size <= figures.fitting_size(text)
    }
  } by {
    first_swap(branch, spelling)
    spec size = branch.done.size + spelling.swaps[0].kept.size
    figures.no_figure_goes_further(text, spelling.text, branch.notation, size)
  }
}
