part of cuts

// The items from `start` up to, but not including, `end`.
pub data Stretch { start: Int, end: Int }

// Each caller reports these two kinds of fault as a `Problem` of its own.
type StretchFault = outside | covers_nothing
type CutFault = outside(Int) | repeated(Int)

// Checks that the stretch is inside a list of this length, and covers a position.
fn Stretch.check(self, length: Int) fails StretchFault {
  claim succeeds == (0 <= @start and @start + 1 < @end <= length)

  if min(@start, @end) < 0 or max(@start, @end) > length { fail :outside }
  if @end - @start < 2 { fail :covers_nothing }
}

// Returns the cuts in order, if the stretch covers them all and none is repeated.
fn Stretch.checked_cuts(self, cuts: [Int]) -> List<Int> fails CutFault {
  claim succeeds == ((every cut in cuts { @holds(cut) }) and is_rising(cuts.sorted()))
  claim if succeeds { result == cuts.sorted() }

  if cuts.first_where(cut => cut <= @start or cut >= @end) is some(cut) { fail :outside(cut) }

  in_order = cuts.sorted()
  for at in 1..in_order.size {
    if in_order[at - 1] == in_order[at] { fail :repeated(in_order[at]) }
  }

  in_order
}

// Whether a cut at this position would have items of the stretch on both sides.
spec fn Stretch.holds(self, position: Int) -> Bool { @start < position < @end }

spec fn cover_the_same_position(one: Stretch, other: Stretch) -> Bool {
  max(one.start, other.start) + 1 < min(one.end, other.end)
}
