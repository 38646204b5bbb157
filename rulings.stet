part of cuts

// A judge's decision: these cuts, in any order, are the ones that belong in this stretch. It covers
// the positions strictly between the stretch's start and end.
pub data Ruling { stretch: Stretch, cuts: List<Int> }

// Valid rulings, in the order of the list, and each with its cuts in order.
type SortedRulings { items: List<Ruling> }

fn SortedRulings.new(rulings: [Ruling], length: Int) -> SortedRulings fails Problem {
  for index, ruling in rulings { check_ruling(ruling, index, length) }

  var order = List.filled_by(rulings.size, index => index)
  order.sort_by_int(index => rulings[index].stretch.start)
  for at in 1..order.size {
    (earlier, later) = (order[at - 1], order[at])

    // Two stretches may share one item, since neither covers the position at its own edge.
    if rulings[earlier].stretch.end - 1 > rulings[later].stretch.start {
      fail :overlapping_rulings(min(earlier, later), max(earlier, later))
    }
  }

  SortedRulings {
    items: order.map(index => Ruling { ..rulings[index], cuts: rulings[index].cuts.sorted() }),
  }
}

fn check_ruling(ruling: Ruling, index: Int, length: Int) fails Problem {
  Stretch { start, end } = ruling.stretch
  if min(start, end) < 0 or max(start, end) > length { fail :ruling_outside(index) }
  if end - start < 2 { fail :ruling_covers_nothing(index) }
  if ruling.cuts.first_where(cut => cut <= start or cut >= end) is some(cut) {
    fail :ruled_cut_not_covered(index, cut)
  }

  in_order = ruling.cuts.sorted()
  for at in 1..in_order.size {
    if in_order[at - 1] == in_order[at] { fail :ruled_cut_repeated(index, in_order[at]) }
  }
}

fn SortedRulings.cover(self, position: Int) -> Bool {
  @items.get(@count_before(position)) is some(next) and next.stretch.start < position
}

// Shortens the stretch around a position that isn't covered, so that on each side it stops short of
// the first one that is.
fn SortedRulings.stop_short(self, reach: Stretch, position: Int) -> Stretch {
  var start = reach.start, end = reach.end
  at = @count_before(position)
  if @items.get(at - 1) is some(previous) { start = max(start, previous.stretch.end - 1) }
  if @items.get(at) is some(next) { end = min(end, next.stretch.start + 1) }
  Stretch { start, end }
}

// Counts the rulings that only cover earlier positions.
fn SortedRulings.count_before(self, position: Int) -> Int {
  @items.partition_point(ruling => ruling.stretch.end <= position)
}
