// A comparison reports every cut once, and it doesn't matter which division goes first.
part of cuts

// A cut is in one of the three lists, and any other position is in none. Those lists all rise, so
// none of them has it twice.
pub proof fn each_cut_is_reported_once(a: Division, b: Division, tolerance: Int, cut: Int) {
  claim if compare(a, b, tolerance) returns found {
    Int(found.exact().has(cut))
        + Int(found.near_misses().any(pair => pair.first == cut))
        + Int(found.missed.has(cut))
      == Int(a.cuts.has(cut))
  }

  claim if compare(a, b, tolerance) returns found {
    Int(found.exact().has(cut))
        + Int(found.near_misses().any(pair => pair.second == cut))
        + Int(found.extra.has(cut))
      == Int(b.cuts.has(cut))
  }
}

pub proof fn near_misses_are_near(a: Division, b: Division, tolerance: Int) {
  claim if compare(a, b, tolerance) returns found {
    every pair in found.near_misses() { 0 < apart(pair.first, pair.second) <= tolerance }
  }
}

// Missed cuts become extra and splits become merges. The other counts and the distance stay.
pub proof fn swapping_only_exchanges_the_sides(a: Division, b: Division, tolerance: Int) {
  claim if compare(a, b, tolerance) returns forward and compare(b, a, tolerance) returns backward {
    are_swapped(forward, backward)
      and forward.total_distance() == backward.total_distance()
      and are_swapped_counts(forward.counts(), backward.counts())
  }

  if compare(a, b, tolerance) returns forward and compare(b, a, tolerance) returns backward {
    pairing.plain_is_symmetric(a.cuts, b.cuts, tolerance, a.cuts.size, b.cuts.size)
    prove are_swapped(forward, backward)
    mirrors_are_worth_the_same(forward.pairs, backward.pairs)
    kinds_are_swapped(forward, backward, forward.pairs.size + 1)
  }
}

// Precision and recall change places, and both agreements stay.
pub proof fn swapping_keeps_the_scores(a: Division, b: Division, tolerance: Int) {
  claim if compare(a, b, tolerance) returns forward and compare(b, a, tolerance) returns backward {
    forward.agreement() == backward.agreement()
      and forward.exact_agreement() == backward.exact_agreement()
      and forward.precision() == backward.recall()
      and forward.recall() == backward.precision()
  }

  if compare(a, b, tolerance) returns forward and compare(b, a, tolerance) returns backward {
    pairing.plain_is_symmetric(a.cuts, b.cuts, tolerance, a.cuts.size, b.cuts.size)
    prove forward.exact().size == forward.pairs.count(pair => pair.first == pair.second)
    prove backward.exact().size == backward.pairs.count(pair => pair.first == pair.second)
    prove forward.exact().size == backward.exact().size
  }
}

pub proof fn swapping_keeps_the_matches(a: Division, b: Division, tolerance: Int) {
  claim if compare(a, b, tolerance) returns forward and compare(b, a, tolerance) returns backward {
    forward.exact() == backward.exact() and is_mirror(forward.near_misses(), backward.near_misses())
  }

  if compare(a, b, tolerance) returns forward and compare(b, a, tolerance) returns backward {
    pairing.plain_is_symmetric(a.cuts, b.cuts, tolerance, a.cuts.size, b.cuts.size)
    mirrors_match_alike(forward.pairs, backward.pairs)
  }
}

// The terms that those laws use.

spec fn are_swapped_counts(one: Counts, other: Counts) -> Bool {
  one == Counts {
    ..other,
    missed: other.extra,
    extra: other.missed,
    splits: other.merges,
    merges: other.splits,
  }
}

spec fn are_swapped(one: Comparison, other: Comparison) -> Bool {
  one.length == other.length
    and is_mirror(one.pairs, other.pairs)
    and one.missed == other.extra
    and one.extra == other.missed
}
