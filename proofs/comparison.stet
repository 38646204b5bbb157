// Why swapping the two divisions only exchanges the sides.
part of cuts

proof fn mirrors_are_worth_the_same(pairs: [Pair], others: [Pair]) {
  require is_mirror(pairs, others)
  claim rules.worth(pairs) == rules.worth(others)

  if pairs.size > 0 {
    mirrors_are_worth_the_same(pairs[..pairs.size - 1], others[..pairs.size - 1])
  }
}

proof fn mirrors_match_alike(pairs: [Pair], others: [Pair]) {
  require is_mirror(pairs, others)
  claim pairs.filter(pair => pair.first == pair.second)
    == others.filter(pair => pair.first == pair.second)
  claim is_mirror(
    pairs.filter(pair => pair.first != pair.second),
    others.filter(pair => pair.first != pair.second),
  )

  if pairs.size > 0 {
    mirrors_match_alike(pairs[..pairs.size - 1], others[..pairs.size - 1])
  }
}

proof fn kinds_are_swapped(one: Comparison, other: Comparison, index: Int) {
  require are_swapped(one, other), index >= 0
  decreases index

  spec ours = one.kinds_before(index)
  spec theirs = other.kinds_before(index)

  claim ours.count(kind => kind is :split) == theirs.count(kind => kind is :merge)
  claim ours.count(kind => kind is :merge) == theirs.count(kind => kind is :split)
  claim ours.count(kind => kind is :recut) == theirs.count(kind => kind is :recut)

  if index > 0 { kinds_are_swapped(one, other, index - 1) }
}
