// It doesn't matter which division goes first.
part of cuts

pub proof fn swapping_only_exchanges_the_sides(a: Division, b: Division, tolerance: Int) {
  claim if compare(a, b, tolerance) returns forward and compare(b, a, tolerance) returns backward {
    are_swapped(forward, backward)
      and forward.total_distance() == backward.total_distance()
      and are_swapped_counts(forward.counts(), backward.counts())
  }

  if compare(a, b, tolerance) returns forward and compare(b, a, tolerance) returns backward {
    pairing.plain_is_symmetric(a.cuts, b.cuts, tolerance, a.cuts.size, b.cuts.size)
    prove are_swapped(forward, backward)
    mirrors_are_worth_the_same(forward.pairs, backward.pairs)
    kinds_are_swapped(forward, backward, forward.pairs.size + 1)
  }
}

pub proof fn swapping_keeps_the_scores(a: Division, b: Division, tolerance: Int) {
  claim if compare(a, b, tolerance) returns forward and compare(b, a, tolerance) returns backward {
    forward.agreement() == backward.agreement()
      and forward.exact_agreement() == backward.exact_agreement()
      and forward.precision() == backward.recall()
      and forward.recall() == backward.precision()
  }

  if compare(a, b, tolerance) returns forward and compare(b, a, tolerance) returns backward {
    pairing.plain_is_symmetric(a.cuts, b.cuts, tolerance, a.cuts.size, b.cuts.size)
    mirrors_are_worth_the_same(forward.pairs, backward.pairs)
    prove forward.exact().size == forward.pairs.count(pair => pair.first == pair.second)
    prove backward.exact().size == backward.pairs.count(pair => pair.first == pair.second)
    prove forward.exact().size == backward.exact().size
  }
}

pub proof fn swapping_keeps_the_matches(a: Division, b: Division, tolerance: Int) {
  claim if compare(a, b, tolerance) returns forward and compare(b, a, tolerance) returns backward {
    forward.exact() == backward.exact() and is_mirror(forward.near_misses(), backward.near_misses())
  }

  if compare(a, b, tolerance) returns forward and compare(b, a, tolerance) returns backward {
    pairing.plain_is_symmetric(a.cuts, b.cuts, tolerance, a.cuts.size, b.cuts.size)
    mirrors_match_alike(forward.pairs, backward.pairs)
  }
}

spec fn are_swapped_counts(one: Counts, other: Counts) -> Bool {
  one == Counts {
    ..other,
    missed: other.extra,
    extra: other.missed,
    splits: other.merges,
    merges: other.splits,
  }
}

spec fn are_swapped(one: Comparison, other: Comparison) -> Bool {
  one.length == other.length
    and is_mirror(one.pairs, other.pairs)
    and one.missed == other.extra
    and one.extra == other.missed
}

proof fn mirrors_are_worth_the_same(pairs: [Pair], others: [Pair]) {
  require is_mirror(pairs, others)
  claim rules.worth(pairs) == rules.worth(others)

  if pairs.size > 0 {
    mirrors_are_worth_the_same(pairs[..pairs.size - 1], others[..pairs.size - 1])
  }
}

proof fn mirrors_match_alike(pairs: [Pair], others: [Pair]) {
  require is_mirror(pairs, others)
  claim pairs.filter(pair => pair.first == pair.second)
    == others.filter(pair => pair.first == pair.second)
  claim is_mirror(
    pairs.filter(pair => pair.first != pair.second),
    others.filter(pair => pair.first != pair.second),
  )

  if pairs.size > 0 {
    mirrors_match_alike(pairs[..pairs.size - 1], others[..pairs.size - 1])
  }
}

proof fn kinds_are_swapped(one: Comparison, other: Comparison, index: Int) {
  require are_swapped(one, other), index >= 0
  decreases index

  spec ours = one.kinds_before(index)
  spec theirs = other.kinds_before(index)

  claim ours.count(kind => kind is :split) == theirs.count(kind => kind is :merge)
  claim ours.count(kind => kind is :merge) == theirs.count(kind => kind is :split)
  claim ours.count(kind => kind is :recut) == theirs.count(kind => kind is :recut)

  if index > 0 { kinds_are_swapped(one, other, index - 1) }
}
