// The terms in which the claims are written. None of this is compiled, and it calls no code.
import ./pairing { Pair }

pub spec fn is_rising(positions: [Int]) -> Bool {
  every j in 0..positions.size {
    every i in 0..j { positions[i] < positions[j] }
  }
}

// Whether these could be the cuts of some list.
pub spec fn are_cuts(positions: [Int]) -> Bool {
  is_rising(positions) and every position in positions { 0 < position < Int.max_value() }
}

pub spec fn apart(x: Int, y: Int) -> Int { max(x - y, y - x) }

// Each pair has a cut from each list, within the tolerance. Since the pairs rise on both sides, no
// cut is in two of them.
pub spec fn is_pairing(pairs: [Pair], a: [Int], b: [Int], tolerance: Int) -> Bool {
  is_in_order(pairs) and every pair in pairs {
    a.has(pair.first) and b.has(pair.second) and apart(pair.first, pair.second) <= tolerance
  }
}

pub spec fn is_in_order(pairs: [Pair]) -> Bool {
  every j in 0..pairs.size {
    every i in 0..j {
      pairs[i].first < pairs[j].first and pairs[i].second < pairs[j].second
    }
  }
}

pub spec data Worth { matches: Int, distance: Int, exact: Int }

pub spec fn worth(pairs: [Pair]) -> Worth {
  Worth {
    matches: pairs.size,
    distance: pairs.sum(pair => apart(pair.first, pair.second)),
    exact: pairs.count(pair => pair.first == pair.second),
  }
}

pub spec fn is_better(one: Worth, other: Worth) -> Bool {
  if one.matches != other.matches { return one.matches > other.matches }
  if one.distance != other.distance { return one.distance < other.distance }
  one.exact > other.exact
}

pub spec fn is_best_pairing(pairs: [Pair], a: [Int], b: [Int], tolerance: Int) -> Bool {
  is_pairing(pairs, a, b, tolerance) and every other: List<Pair> {
    if is_pairing(other, a, b, tolerance) { not is_better(worth(other), worth(pairs)) }
  }
}
