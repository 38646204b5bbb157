part of cuts

pub type Pair = pairing.Pair

// How two divisions' cuts correspond. Every cut is in exactly one of the three lists, and each list
// is in order.
pub type Comparison {
  pub readonly length: Int,
  pub readonly pairs: List<Pair>,
  // The first division's cuts that have no partner.
  pub readonly missed: List<Int>,
  // The second division's cuts that have no partner.
  pub readonly extra: List<Int>,
}
  claim @length >= 0 and is_in_order(@pairs) and is_rising(@missed) and is_rising(@extra)
  claim every pair in @pairs { 0 < pair.first < @length and 0 < pair.second < @length }
  claim every cut in @missed { 0 < cut < @length and @pairs.all(pair => pair.first != cut) }
  claim every cut in @extra { 0 < cut < @length and @pairs.all(pair => pair.second != cut) }

pub Comparison is Equal

// Pairs the cuts of two divisions in order. Partners are at most `tolerance` items apart. The
// pairing has the most matches possible, then the least total distance, and then the most exact
// matches.
pub fn compare(first: Division, second: Division, tolerance: Int) -> Comparison fails Problem {
  claim succeeds == (tolerance >= 0 and first.length == second.length)
  claim terminates
  claim if succeeds {
    result.length == first.length
      and is_best_pairing(result.pairs, first.cuts, second.cuts, tolerance)
  }

  // Ties are broken in one fixed way, on which the laws of swapping rely.
  claim if succeeds {
    result.pairs
      == pairing.plain_pairs(first.cuts, second.cuts, tolerance, first.cuts.size, second.cuts.size)
  }

  // No cut is lost, made up or reported twice.
  claim if succeeds {
    result.missed == first.cuts.filter(cut => result.pairs.all(pair => pair.first != cut))
      and result.extra == second.cuts.filter(cut => result.pairs.all(pair => pair.second != cut))
      and result.pairs.size + result.missed.size == first.cuts.size
      and result.pairs.size + result.extra.size == second.cuts.size
  }

  if tolerance < 0 { fail :negative_tolerance(tolerance) }
  if first.length != second.length { fail :different_lengths(first.length, second.length) }

  pairs = pairing.best_pairs(first.cuts, second.cuts, tolerance)
  missed = without(first.cuts, pairs.map(pair => pair.first))
  extra = without(second.cuts, pairs.map(pair => pair.second))
  Comparison { length: first.length, pairs, missed, extra }
}

// Returns the cuts that aren't in `paired`, which has some of them in the same order.
fn without(cuts: [Int], paired: [Int]) -> List<Int> {
  proved require is_rising(cuts), is_rising(paired), every cut in paired { cuts.has(cut) }
  claim result == cuts.filter(cut => not paired.has(cut))
  claim result.size + paired.size == cuts.size

  var rest = List<Int>(), next = 0
  for at, cut in cuts {
    invariant 0 <= next <= paired.size and rest.size + next == at
    invariant rest == cuts[..at].filter(done => not paired.has(done))
    invariant every k in 0..paired.size { (k < next) == (at > 0 and paired[k] <= cuts[at - 1]) }

    if next < paired.size and paired[next] == cut { next += 1 } else { rest.push(cut) }
  }

  rest
}

// Returns the positions where both divisions cut, and the two cuts are paired with each other.
pub fn Comparison.exact(self) -> List<Int> {
  claim is_rising(result)
  claim every cut: Int {
    result.has(cut) == @pairs.has(Pair { first: cut, second: cut })
  }

  @pairs.filter(pair => pair.first == pair.second).map(pair => pair.first)
}

// Returns the pairs whose cuts are apart, but within the tolerance.
pub fn Comparison.near_misses(self) -> List<Pair> {
  claim is_in_order(result)
  claim every pair: Pair {
    result.has(pair) == (@pairs.has(pair) and pair.first != pair.second)
  }

  @pairs.filter(pair => pair.first != pair.second)
}

// Adds up the distances between partners, which may be too much for an Int.
pub fn Comparison.total_distance(self) -> i128 {
  claim result == @pairs.sum(pair => apart(pair.first, pair.second))

  @pairs.sum(pair => i128(pair.distance()))
}
