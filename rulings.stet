part of cuts

// A judge's decision: these cuts, in any order, are the ones that belong in this stretch. It covers
// the positions strictly between the stretch's start and end.
pub data Ruling { stretch: Stretch, cuts: List<Int> }

// Valid rulings, in the order of the list, and each with its cuts in order.
type SortedRulings { items: List<Ruling> }
  claim every ruling in @items { ruling.is_well_formed() and is_rising(ruling.cuts) }
  claim every j in 0..@items.size {
    every i in 0..j { @items[i].stretch.end - 1 <= @items[j].stretch.start }
  }

fn SortedRulings.new(rulings: [Ruling], length: Int) -> SortedRulings fails Problem {
  claim succeeds == are_valid_rulings(rulings, length)
  claim if succeeds { result.are_made_of(rulings) }

  for index, ruling in rulings {
    invariant every done in rulings[..index] { done.is_valid(length) }

    check_ruling(ruling, index, length)
  }

  var order = List.filled_by(rulings.size, index => index)
  order.sort_by_int(index => rulings[index].stretch.start)

  for at in 1..order.size {
    invariant every j in 0..min(at, order.size) {
      every i in 0..j {
        rulings[order[i]].stretch.end - 1 <= rulings[order[j]].stretch.start
      }
    }

    (earlier, later) = (order[at - 1], order[at])

    // Two stretches may share one item, since neither covers the position at its own edge.
    if rulings[earlier].stretch.end - 1 > rulings[later].stretch.start {
      fail :overlapping_rulings(min(earlier, later), max(earlier, later))
    }
  }

  items = order.map(index => Ruling { ..rulings[index], cuts: rulings[index].cuts.sorted() })

  SortedRulings { items }
}

fn check_ruling(ruling: Ruling, index: Int, length: Int) fails Problem {
  claim succeeds == ruling.is_valid(length)

  ruling.stretch.check(length) catch fault {
    match fault {
      :outside => fail :ruling_outside(index)
      :covers_nothing => fail :ruling_covers_nothing(index)
    }
  }

  _ = ruling.stretch.checked_cuts(ruling.cuts) catch fault {
    match fault {
      :outside(cut) => fail :ruled_cut_not_covered(index, cut)
      :repeated(cut) => fail :ruled_cut_repeated(index, cut)
    }
  }
}

fn SortedRulings.cover(self, position: Int) -> Bool {
  claim result == is_covered(position, @items)

  @items.get(@count_before(position)) is some(next) and next.stretch.start < position
}

// Returns the positions of the candidates that are covered, in one pass over both lists.
fn SortedRulings.covered_positions(self, candidates: [Candidate]) -> List<Int> {
  proved require is_rising(positions_of(candidates))
  claim result == positions_of(candidates).filter(position => is_covered(position, @items))

  var covered = List<Int>(), passed = 0
  for at, candidate in candidates {
    // A ruling that was passed can cover no later candidate.
    invariant 0 <= passed <= @items.size and every k in 0..passed {
      at > 0 and @items[k].stretch.end <= candidates[at - 1].position
    }

    position = candidate.position
    while passed < @items.size and @items[passed].stretch.end <= position { passed += 1 }
    if @items.get(passed) is some(next) and next.stretch.start < position { covered.push(position) }
  }

  covered
}

// Shortens the stretch around a position that isn't covered, so that on each side it stops short of
// the first one that is.
fn SortedRulings.stop_short(self, reach: Stretch, position: Int) -> Stretch {
  proved require reach.holds(position), not is_covered(position, @items)
  claim reach.start <= result.start and result.end <= reach.end and result.holds(position)
  claim every other: Int {
    result.holds(other) == (reach.holds(other) and is_clear_between(position, other, @items))
  }

  var start = reach.start, end = reach.end
  at = @count_before(position)
  if @items.get(at - 1) is some(previous) { start = max(start, previous.stretch.end - 1) }
  if @items.get(at) is some(next) { end = min(end, next.stretch.start + 1) }
  Stretch { start, end }
}

// Counts the rulings that only cover earlier positions.
fn SortedRulings.count_before(self, position: Int) -> Int {
  claim 0 <= result <= @items.size
  claim every at, ruling in @items { (at < result) == (ruling.stretch.end <= position) }

  @items.partition_point(ruling => ruling.stretch.end <= position)
}

spec fn is_covered(position: Int, rulings: [Ruling]) -> Bool {
  any ruling in rulings { ruling.stretch.holds(position) }
}

// Whether the rulings cover neither of these positions, nor any between them.
spec fn is_clear_between(one: Int, other: Int, rulings: [Ruling]) -> Bool {
  every ruling in rulings {
    ruling.stretch.end <= min(one, other) or ruling.stretch.start >= max(one, other)
  }
}

spec fn Ruling.is_well_formed(self) -> Bool {
  0 <= @stretch.start
    and @stretch.holds(@stretch.start + 1)
    and every cut in @cuts { @stretch.holds(cut) }
}

spec fn Ruling.is_valid(self, length: Int) -> Bool {
  @is_well_formed() and @stretch.end <= length and is_rising(@cuts.sorted())
}

spec fn are_valid_rulings(rulings: [Ruling], length: Int) -> Bool {
  (every ruling in rulings { ruling.is_valid(length) }) and every j in 0..rulings.size {
    every i in 0..j {
      not cover_the_same_position(rulings[i].stretch, rulings[j].stretch)
    }
  }
}

spec fn Ruling.is_sorted_from(self, given: Ruling) -> Bool {
  @stretch == given.stretch and @cuts == given.cuts.sorted()
}

spec fn SortedRulings.are_made_of(self, rulings: [Ruling]) -> Bool {
  (every ruling in @items {
    any given in rulings { ruling.is_sorted_from(given) }
  })
    and every given in rulings {
      any ruling in @items { ruling.is_sorted_from(given) }
    }
}
