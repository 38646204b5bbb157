part of cuts

// What the second division did with a stretch, compared with the first.
pub type Kind =
  | split  // It made several pieces of one.
  | merge  // It made one piece of several.
  | recut  // Both cut the stretch, but in unrelated places.

// A stretch that has unpaired cuts. It runs from one pair to the next, or to an end of the list.
// Where that pair is a near miss, the two divisions see the stretch a little differently.
pub data Difference { first: Stretch, second: Stretch, missed: List<Int>, extra: List<Int> }

pub fn Difference.kind(self) -> Kind {
  if @missed.is_empty() { :split } else if @extra.is_empty() { :merge } else { :recut }
}

// Groups the missed and extra cuts into splits, merges and recuts, in the order of the list.
pub fn Comparison.differences(self) -> List<Difference> {
  var differences = List<Difference>(), start = Pair { first: 0, second: 0 }
  var missed_done = 0, extra_done = 0
  for end in @pairs + [Pair { first: @length, second: @length }] {
    missed = leading_cuts(@missed[missed_done..], end.first)
    extra = leading_cuts(@extra[extra_done..], end.second)
    if missed.size + extra.size > 0 {
      first = Stretch { start: start.first, end: end.first }
      second = Stretch { start: start.second, end: end.second }
      differences.push(Difference { first, second, missed, extra })
    }

    missed_done += missed.size
    extra_done += extra.size
    start = end
  }

  differences
}

// Returns the cuts up to the first one that isn't before `end`.
fn leading_cuts(cuts: [Int], end: Int) -> [Int] {
  cuts[..cuts.find_where(cut => cut >= end) else cuts.size]
}

// The first four count cuts, and the last three count differences.
pub data Counts {
  exact: Int,
  near: Int,
  missed: Int,
  extra: Int,
  splits: Int,
  merges: Int,
  recuts: Int,
}

pub fn Comparison.counts(self) -> Counts {
  kinds = @differences().map(difference => difference.kind())
  Counts {
    exact: @exact().size,
    near: @near_misses().size,
    missed: @missed.size,
    extra: @extra.size,
    splits: kinds.count(kind => kind is :split),
    merges: kinds.count(kind => kind is :merge),
    recuts: kinds.count(kind => kind is :recut),
  }
}
