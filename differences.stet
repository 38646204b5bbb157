part of cuts

// What the second division did with a stretch, compared with the first.
pub type Kind =
  | split  // It made several pieces of one.
  | merge  // It made one piece of several.
  | recut  // Both cut the stretch, but in unrelated places.

// A stretch that has unpaired cuts. It runs from one pair to the next, or to an end of the list.
// Where that pair is a near miss, the two divisions see the stretch a little differently.
pub data Difference { first: Stretch, second: Stretch, missed: List<Int>, extra: List<Int> }

pub fn Difference.kind(self) -> Kind {
  if @missed.is_empty() { :split } else if @extra.is_empty() { :merge } else { :recut }
}

// Groups the missed and extra cuts into splits, merges and recuts, in the order of the list.
pub fn Comparison.differences(self) -> List<Difference> {
  spec count = @pairs.size + 1

  claim result.flat_map(difference => difference.missed) == @missed
  claim result.flat_map(difference => difference.extra) == @extra
  claim every difference in result { difference.is_inside_its_stretches() }
  claim every difference in result { @is_between_neighbors(difference) }
  claim every difference in result { difference.missed.size + difference.extra.size > 0 }
  claim every j in 0..result.size {
    every i in 0..j {
      result[i].first.end <= result[j].first.start
        and result[i].second.end <= result[j].second.start
    }
  }

  claim result.map(difference => difference.kind()) == @kinds_before(count)

  var differences = List<Difference>(), start = Pair { first: 0, second: 0 }
  var missed_done = 0, extra_done = 0
  for at, end in @pairs + [Pair { first: @length, second: @length }] {
    invariant start == @edge(at)
    invariant is_past(@missed, missed_done, start.first)
      and is_past(@extra, extra_done, start.second)
    invariant differences.flat_map(difference => difference.missed) == @missed[..missed_done]
    invariant differences.flat_map(difference => difference.extra) == @extra[..extra_done]
    invariant every difference in differences {
      difference.first.end <= start.first and difference.second.end <= start.second
    }

    prove end == @edge(at + 1)
    missed = leading_cuts(@missed[missed_done..], end.first)
    extra = leading_cuts(@extra[extra_done..], end.second)
    prove (missed.size > 0) == has_between(@missed, start.first, end.first)
    prove (extra.size > 0) == has_between(@extra, start.second, end.second)
    if missed.size + extra.size > 0 {
      first = Stretch { start: start.first, end: end.first }
      second = Stretch { start: start.second, end: end.second }
      differences.push(Difference { first, second, missed, extra })
    }

    missed_done += missed.size
    extra_done += extra.size
    start = end
  }

  differences
}

// Returns the cuts up to the first one that isn't before `end`.
fn leading_cuts(cuts: [Int], end: Int) -> [Int] {
  cuts[..cuts.find_where(cut => cut >= end) else cuts.size]
}

// The first four count cuts, and the last three count differences.
pub data Counts {
  exact: Int,
  near: Int,
  missed: Int,
  extra: Int,
  splits: Int,
  merges: Int,
  recuts: Int,
}

pub fn Comparison.counts(self) -> Counts {
  spec all = @kinds_before(@pairs.size + 1)

  claim result.exact == @pairs.count(pair => pair.first == pair.second)
  claim result.exact + result.near == @pairs.size
  claim result.missed == @missed.size and result.extra == @extra.size
  claim result.splits == all.count(kind => kind is :split)
  claim result.merges == all.count(kind => kind is :merge)
  claim result.recuts == all.count(kind => kind is :recut)

  kinds = @differences().map(difference => difference.kind())
  Counts {
    exact: @exact().size,
    near: @near_misses().size,
    missed: @missed.size,
    extra: @extra.size,
    splits: kinds.count(kind => kind is :split),
    merges: kinds.count(kind => kind is :merge),
    recuts: kinds.count(kind => kind is :recut),
  }
}

// The start of the list, then each pair, and then the end of the list.
spec fn Comparison.edge(self, index: Int) -> Pair {
  if index <= 0 { return Pair { first: 0, second: 0 } }
  @pairs.get(index - 1) else Pair { first: @length, second: @length }
}

// Whether the difference runs from one edge to the next, in both divisions.
spec fn Comparison.is_between_neighbors(self, difference: Difference) -> Bool {
  any index in 0..@pairs.size + 1 {
    @edge(index) == Pair { first: difference.first.start, second: difference.second.start }
      and @edge(index + 1) == Pair { first: difference.first.end, second: difference.second.end }
  }
}

// The kinds of the differences up to an edge.
spec fn Comparison.kinds_before(self, index: Int) -> [Kind] {
  decreases index

  if index <= 0 { return [] }
  start = @edge(index - 1)
  end = @edge(index)
  has_missed = has_between(@missed, start.first, end.first)
  has_extra = has_between(@extra, start.second, end.second)
  earlier = @kinds_before(index - 1)
  if has_missed and has_extra { return earlier + [Kind.recut] }
  if has_missed { return earlier + [Kind.merge] }
  if has_extra { earlier + [Kind.split] } else { earlier }
}

spec fn has_between(cuts: [Int], start: Int, end: Int) -> Bool {
  any cut in cuts { start < cut < end }
}

spec fn Difference.is_inside_its_stretches(self) -> Bool {
  (every cut in @missed { @first.holds(cut) }) and every cut in @extra { @second.holds(cut) }
}

// Whether the first `count` cuts are before the position, and the others after it.
spec fn is_past(cuts: [Int], count: Int, position: Int) -> Bool {
  0 <= count <= cuts.size and every at, cut in cuts {
    if at < count { cut < position } else { cut > position }
  }
}
