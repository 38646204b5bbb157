// The terms in which the claims are written. None of this is compiled, and it calls no code.
import ./pairing { Pair }
import ./voting { Candidate, Vote }

pub spec fn is_rising(positions: [Int]) -> Bool {
  every j in 0..positions.size {
    every i in 0..j { positions[i] < positions[j] }
  }
}

// Whether these could be the cuts of some list.
pub spec fn are_cuts(positions: [Int]) -> Bool {
  is_rising(positions) and every position in positions { 0 < position < Int.max_value() }
}

pub spec fn apart(x: Int, y: Int) -> Int { max(x - y, y - x) }

// Whether the lists are as long, and each cut is within the tolerance of the other's at its index.
pub spec fn are_close(a: [Int], b: [Int], tolerance: Int) -> Bool {
  a.size == b.size and every at, cut in a { apart(cut, b[at]) <= tolerance }
}

// Each pair has a cut from each list, within the tolerance. Since the pairs rise on both sides, no
// cut is in two of them.
pub spec fn is_pairing(pairs: [Pair], a: [Int], b: [Int], tolerance: Int) -> Bool {
  is_in_order(pairs) and every pair in pairs {
    a.has(pair.first) and b.has(pair.second) and apart(pair.first, pair.second) <= tolerance
  }
}

pub spec fn is_in_order(pairs: [Pair]) -> Bool {
  every j in 0..pairs.size {
    every i in 0..j {
      pairs[i].first < pairs[j].first and pairs[i].second < pairs[j].second
    }
  }
}

pub spec data Worth { matches: Int, distance: Int, exact: Int }

pub spec fn worth(pairs: [Pair]) -> Worth {
  Worth {
    matches: pairs.size,
    distance: pairs.sum(pair => apart(pair.first, pair.second)),
    exact: pairs.count(pair => pair.first == pair.second),
  }
}

pub spec fn is_better(one: Worth, other: Worth) -> Bool {
  if one.matches != other.matches { return one.matches > other.matches }
  if one.distance != other.distance { return one.distance < other.distance }
  one.exact > other.exact
}

pub spec fn is_best_pairing(pairs: [Pair], a: [Int], b: [Int], tolerance: Int) -> Bool {
  is_pairing(pairs, a, b, tolerance) and every other: List<Pair> {
    if is_pairing(other, a, b, tolerance) { not is_better(worth(other), worth(pairs)) }
  }
}

// Whether these are the same pairs, seen from the other side.
pub spec fn is_mirror(pairs: [Pair], others: [Pair]) -> Bool {
  pairs.size == others.size and every at, pair in pairs {
    pair.first == others[at].second and pair.second == others[at].first
  }
}

pub spec fn positions_of(candidates: [Candidate]) -> [Int] {
  candidates.map(candidate => candidate.position)
}

// So no division has two of the votes.
pub spec fn are_in_division_order(votes: [Vote]) -> Bool {
  every j in 0..votes.size {
    every i in 0..j { votes[i].division < votes[j].division }
  }
}

pub spec fn is_cut_of(vote: Vote, divisions: [List<Int>]) -> Bool {
  0 <= vote.division < divisions.size and divisions[vote.division].has(vote.position)
}

// The votes are real cuts within the tolerance, and each is from a different division.
pub spec fn has_fair_votes(candidate: Candidate, divisions: [List<Int>], tolerance: Int) -> Bool {
  are_in_division_order(candidate.votes) and every vote in candidate.votes {
    is_cut_of(vote, divisions) and apart(vote.position, candidate.position) <= tolerance
  }
}

pub spec fn is_someones_cut(candidate: Candidate) -> Bool {
  any vote in candidate.votes { vote.position == candidate.position }
}

pub spec fn share_no_vote(one: Candidate, other: Candidate) -> Bool {
  every vote in one.votes {
    every other_vote in other.votes { vote != other_vote }
  }
}

pub spec fn is_counted(candidates: [Candidate], division: Int, cut: Int) -> Bool {
  any candidate in candidates {
    any vote in candidate.votes { vote.division == division and vote.position == cut }
  }
}

// Every cut is a vote for exactly one of the candidates, which are in order of position.
pub spec fn is_fair_count(candidates: [Candidate], divisions: [List<Int>], tolerance: Int) -> Bool {
  (every candidate in candidates {
    has_fair_votes(candidate, divisions, tolerance) and is_someones_cut(candidate)
  })
    and (every j in 0..candidates.size {
      every i in 0..j {
        candidates[i].position < candidates[j].position
          and share_no_vote(candidates[i], candidates[j])
      }
    })
    and every division, cuts in divisions {
      every cut in cuts { is_counted(candidates, division, cut) }
    }
}
