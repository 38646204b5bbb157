// Why the pairing is the best. A plain recursion on the prefixes a[..i] and b[..j] is shown to be
// the best, and the code's claims then say that it gives the same pairs.
part of pairing

spec fn can_pair(a: [Int], b: [Int], tolerance: Int) -> Bool {
  are_cuts(a) and are_cuts(b) and tolerance >= 0
}

spec fn with_pair(before: Worth, x: Int, y: Int) -> Worth {
  Worth {
    matches: before.matches + 1,
    distance: before.distance + apart(x, y),
    exact: before.exact + if x == y { 1 } else { 0 },
  }
}

// Either the two last cuts are partners, or the later of them has none.
spec fn plain_worth(a: [Int], b: [Int], tolerance: Int, i: Int, j: Int) -> Worth {
  decreases i + j

  if not (0 < i <= a.size and 0 < j <= b.size) {
    return Worth { matches: 0, distance: 0, exact: 0 }
  }

  paired = with_pair(plain_worth(a, b, tolerance, i - 1, j - 1), a[i - 1], b[j - 1])
  if a[i - 1] == b[j - 1] { return paired }
  unpaired = if a[i - 1] > b[j - 1] {
    plain_worth(a, b, tolerance, i - 1, j)
  } else {
    plain_worth(a, b, tolerance, i, j - 1)
  }

  if apart(a[i - 1], b[j - 1]) <= tolerance and is_better(paired, unpaired) {
    paired
  } else {
    unpaired
  }
}

// Whether `plain_worth` pairs the two last cuts.
spec fn pairs_last(a: [Int], b: [Int], tolerance: Int, i: Int, j: Int) -> Bool {
  if not (0 < i <= a.size and 0 < j <= b.size) { return false }
  paired = with_pair(plain_worth(a, b, tolerance, i - 1, j - 1), a[i - 1], b[j - 1])
  if a[i - 1] == b[j - 1] { return true }
  unpaired = if a[i - 1] > b[j - 1] {
    plain_worth(a, b, tolerance, i - 1, j)
  } else {
    plain_worth(a, b, tolerance, i, j - 1)
  }

  apart(a[i - 1], b[j - 1]) <= tolerance and is_better(paired, unpaired)
}

pub spec fn plain_pairs(a: [Int], b: [Int], tolerance: Int, i: Int, j: Int) -> [Pair] {
  require can_pair(a, b, tolerance)
  decreases i + j

  if not (0 < i <= a.size and 0 < j <= b.size) { return [] }
  if pairs_last(a, b, tolerance, i, j) {
    plain_pairs(a, b, tolerance, i - 1, j - 1) + [Pair { first: a[i - 1], second: b[j - 1] }]
  } else if a[i - 1] > b[j - 1] {
    plain_pairs(a, b, tolerance, i - 1, j)
  } else {
    plain_pairs(a, b, tolerance, i, j - 1)
  }
}

// The recursion loses nothing by never leaving out the earlier of the two last cuts alone.
proof fn no_choice_is_better(a: [Int], b: [Int], tolerance: Int, i: Int, j: Int) {
  require can_pair(a, b, tolerance), 0 <= i <= a.size, 0 <= j <= b.size
  decreases i + j

  spec best = plain_worth(a, b, tolerance, i, j)

  claim not is_better(Worth { matches: 0, distance: 0, exact: 0 }, best)
  claim not is_better(plain_worth(a, b, tolerance, i - 1, j), best)
  claim not is_better(plain_worth(a, b, tolerance, i, j - 1), best)
  claim if i > 0 and j > 0 and apart(a[i - 1], b[j - 1]) <= tolerance {
    not is_better(with_pair(plain_worth(a, b, tolerance, i - 1, j - 1), a[i - 1], b[j - 1]), best)
  }

  if i > 0 and j > 0 {
    no_choice_is_better(a, b, tolerance, i - 1, j)
    no_choice_is_better(a, b, tolerance, i, j - 1)
    no_choice_is_better(a, b, tolerance, i - 1, j - 1)
  }
}

// Whether the pairs only have cuts from a[..i] and b[..j].
spec fn stays_in(pairs: [Pair], a: [Int], b: [Int], i: Int, j: Int) -> Bool {
  every pair in pairs {
    0 < i <= a.size and 0 < j <= b.size and pair.first <= a[i - 1] and pair.second <= b[j - 1]
  }
}

proof fn no_pairing_is_better(other: [Pair], a: [Int], b: [Int], tolerance: Int, i: Int, j: Int) {
  require can_pair(a, b, tolerance), 0 <= i <= a.size, 0 <= j <= b.size
  require is_pairing(other, a, b, tolerance), stays_in(other, a, b, i, j)
  decreases i + j
  claim not is_better(worth(other), plain_worth(a, b, tolerance, i, j))

  no_choice_is_better(a, b, tolerance, i, j)
  if other.last() is some(last) {
    if last.first < a[i - 1] {
      no_pairing_is_better(other, a, b, tolerance, i - 1, j)
    } else if last.second < b[j - 1] {
      no_pairing_is_better(other, a, b, tolerance, i, j - 1)
    } else {
      rest = other[..other.size - 1]
      no_pairing_is_better(rest, a, b, tolerance, i - 1, j - 1)
    }
  }
}

proof fn plain_is_a_pairing(a: [Int], b: [Int], tolerance: Int, i: Int, j: Int) {
  require can_pair(a, b, tolerance), 0 <= i <= a.size, 0 <= j <= b.size
  decreases i + j

  spec pairs = plain_pairs(a, b, tolerance, i, j)

  claim stays_in(pairs, a, b, i, j)
  claim is_pairing(pairs, a, b, tolerance)
  claim worth(pairs) == plain_worth(a, b, tolerance, i, j)

  if i > 0 and j > 0 {
    if pairs_last(a, b, tolerance, i, j) {
      plain_is_a_pairing(a, b, tolerance, i - 1, j - 1)
    } else if a[i - 1] > b[j - 1] {
      plain_is_a_pairing(a, b, tolerance, i - 1, j)
    } else {
      plain_is_a_pairing(a, b, tolerance, i, j - 1)
    }
  }
}

pub proof fn plain_is_best(a: [Int], b: [Int], tolerance: Int) {
  require can_pair(a, b, tolerance)

  spec pairs = plain_pairs(a, b, tolerance, a.size, b.size)

  claim is_best_pairing(pairs, a, b, tolerance)

  plain_is_a_pairing(a, b, tolerance, a.size, b.size)
  prove every other: List<Pair> {
    if is_pairing(other, a, b, tolerance) { not is_better(worth(other), worth(pairs)) }
  } by {
    no_pairing_is_better(other, a, b, tolerance, a.size, b.size)
  }
}

pub proof fn plain_is_symmetric(a: [Int], b: [Int], tolerance: Int, i: Int, j: Int) {
  require can_pair(a, b, tolerance), 0 <= i <= a.size, 0 <= j <= b.size
  decreases i + j
  claim plain_worth(a, b, tolerance, i, j) == plain_worth(b, a, tolerance, j, i)
  claim is_mirror(plain_pairs(a, b, tolerance, i, j), plain_pairs(b, a, tolerance, j, i))

  if i > 0 and j > 0 {
    plain_is_symmetric(a, b, tolerance, i - 1, j)
    plain_is_symmetric(a, b, tolerance, i, j - 1)
    plain_is_symmetric(a, b, tolerance, i - 1, j - 1)
  }
}

// That's the only way to pair them all.
pub proof fn close_lists_pair_in_order(a: [Int], b: [Int], tolerance: Int, i: Int) {
  require can_pair(a, b, tolerance), are_close(a, b, tolerance), 0 <= i <= a.size
  decreases i
  claim plain_worth(a, b, tolerance, i, i).matches == i
  claim every k in 0..i {
    plain_pairs(a, b, tolerance, i, i).has(Pair { first: a[k], second: b[k] })
  }

  if i > 0 {
    close_lists_pair_in_order(a, b, tolerance, i - 1)

    // Leaving out either of the two last cuts would cost a match.
    matches_are_limited(a, b, tolerance, i - 1, i)
    matches_are_limited(a, b, tolerance, i, i - 1)
  }
}

proof fn matches_are_limited(a: [Int], b: [Int], tolerance: Int, i: Int, j: Int) {
  require i >= 0, j >= 0
  decreases i + j
  claim plain_worth(a, b, tolerance, i, j).matches <= min(i, j)

  if i > 0 and j > 0 {
    matches_are_limited(a, b, tolerance, i - 1, j)
    matches_are_limited(a, b, tolerance, i, j - 1)
    matches_are_limited(a, b, tolerance, i - 1, j - 1)
  }
}

// Whether `near` has some of b's cuts in order, and among them all that could have a partner in
// `a`.
spec fn has_all_partners(near: [Int], a: [Int], b: [Int], tolerance: Int) -> Bool {
  is_rising(near) and (every other in near { b.has(other) }) and every cut in a {
    every other in b {
      if apart(cut, other) <= tolerance { near.has(other) }
    }
  }
}

// Here near[..k] is what's kept of b[..j].
proof fn far_cuts_change_nothing(
  a: [Int],
  b: [Int],
  near: [Int],
  tolerance: Int,
  i: Int,
  j: Int,
  k: Int,
) {
  require can_pair(a, b, tolerance), are_cuts(near), has_all_partners(near, a, b, tolerance)
  require 0 <= i <= a.size, 0 <= j <= b.size, 0 <= k <= near.size
  require every at in 0..near.size { (at < k) == (j > 0 and near[at] <= b[j - 1]) }
  decreases i + j
  claim plain_worth(a, near, tolerance, i, k) == plain_worth(a, b, tolerance, i, j)
  claim plain_pairs(a, near, tolerance, i, k) == plain_pairs(a, b, tolerance, i, j)

  if i > 0 and j > 0 {
    far_cuts_change_nothing(a, b, near, tolerance, i - 1, j, k)
    if k > 0 and near[k - 1] == b[j - 1] {
      far_cuts_change_nothing(a, b, near, tolerance, i, j - 1, k - 1)
      far_cuts_change_nothing(a, b, near, tolerance, i - 1, j - 1, k - 1)
    } else {
      // A cut that was left out can't be paired, so both recursions pass over it.
      prove not near.has(b[j - 1])
      prove apart(a[i - 1], b[j - 1]) > tolerance
      far_cuts_change_nothing(a, b, near, tolerance, i, j - 1, k)
    }
  }
}

// What the table holds.

spec fn at_gap(a: [Int], b: [Int], i: Int, j: Int) -> Bool {
  0 <= i <= a.size
    and 0 <= j <= b.size
    and (i == 0 or j == b.size or a[i - 1] < b[j])
    and (j == 0 or i == a.size or b[j - 1] < a[i])
}

spec fn Merit.as_worth(self) -> Worth {
  Worth { matches: @matches, distance: @distance, exact: @exact }
}

spec fn added(run: Merit, before: Worth) -> Worth {
  Worth {
    matches: before.matches + run.matches,
    distance: before.distance + run.distance,
    exact: before.exact + run.exact,
  }
}

spec fn is_run(a: [Int], b: [Int], tolerance: Int, i: Int, j: Int, size: Int) -> Bool {
  decreases size

  size <= 0
    or (pairs_last(a, b, tolerance, i - size + 1, j - size + 1)
      and is_run(a, b, tolerance, i, j, size - 1))
}

spec fn is_entry(entry: Best, a: [Int], b: [Int], tolerance: Int, i: Int, j: Int) -> Bool {
  size = entry.run_size
  entry.merit.as_worth() == plain_worth(a, b, tolerance, i, j)
    and size >= 0
    and (size > 0) == pairs_last(a, b, tolerance, i, j)
    and is_run(a, b, tolerance, i, j, size)
    and at_gap(a, b, i - size, j - size)
}

// Whether the table is right for each gap up to (i, j) whose entry is before `end`.
spec fn is_filled(
  table: [Best],
  a: [Int],
  b: [Int],
  tolerance: Int,
  i: Int,
  j: Int,
  end: Int,
) -> Bool {
  table.size == a.size + b.size + 1 and every x in 0..i + 1 {
    every y in 0..j + 1 {
      if at_gap(a, b, x, y) and x + y < end { is_entry(table[x + y], a, b, tolerance, x, y) }
    }
  }
}

// A run only stops at a gap. Anywhere else, the cut that it left unpaired would be a closer
// partner.
proof fn run_goes_on(a: [Int], b: [Int], tolerance: Int, i: Int, j: Int) {
  require can_pair(a, b, tolerance), 0 < i <= a.size, 0 < j <= b.size
  claim if pairs_last(a, b, tolerance, i, j) and not at_gap(a, b, i - 1, j - 1) {
    pairs_last(a, b, tolerance, i - 1, j - 1)
  }

  no_choice_is_better(a, b, tolerance, i - 1, j)
  no_choice_is_better(a, b, tolerance, i, j - 1)
}

proof fn run_has(a: [Int], b: [Int], tolerance: Int, i: Int, j: Int, size: Int, k: Int) {
  require is_run(a, b, tolerance, i, j, size), 0 <= k < size
  decreases size
  claim pairs_last(a, b, tolerance, i - k, j - k)

  if k < size - 1 { run_has(a, b, tolerance, i, j, size - 1, k) }
}
