// What a consensus has to be: candidates take turns, and the strongest goes first. These are terms
// for claims, like those in rules.stet. `unused` has each division's cuts that haven't voted yet.
import ./rules { apart, are_in_division_order }
import ./voting { Candidate, Vote }

// The cut with which a division votes for a position. It's the nearest one within the tolerance, or
// the earlier of two.
pub spec fn vote_from(cuts: [Int], position: Int, tolerance: Int) -> Int? {
  opaque

  claim if result is some(cut) {
    cuts.has(cut)
      and apart(cut, position) <= tolerance
      and every other in cuts { not is_nearer(other, cut, position) }
  } else {
    every cut in cuts { apart(cut, position) > tolerance }
  }

  last = cuts.last() else return none
  earlier = vote_from(cuts[..cuts.size - 1], position, tolerance)
  if apart(last, position) > tolerance { return earlier }
  if earlier is some(cut) and is_nearer(cut, last, position) { cut } else { last }
}

pub spec fn is_nearer(one: Int, other: Int, position: Int) -> Bool {
  apart(one, position) < apart(other, position)
    or (apart(one, position) == apart(other, position) and one < other)
}

pub spec fn is_unused(unused: [List<Int>], position: Int) -> Bool {
  any cuts in unused { cuts.has(position) }
}

// How many divisions have a cut at exactly this position.
pub spec fn makers(unused: [List<Int>], position: Int) -> Int {
  unused.count(cuts => cuts.has(position))
}

// The fewest makers that are more than half of the divisions, and at least the support asked for.
pub spec fn quorum_of(division_count: Int, min_support: Int) -> Int {
  if 2 * min_support > division_count { min_support } else { division_count / 2 + 1 }
}

pub spec fn is_firm(unused: [List<Int>], position: Int, quorum: Int) -> Bool {
  makers(unused, position) >= quorum
}

// How many divisions would vote for a position.
pub spec fn support_for(unused: [List<Int>], position: Int, tolerance: Int) -> Int {
  unused.count(cuts => vote_from(cuts, position, tolerance) is not none)
}

// How far away their votes would be, in all.
pub spec fn distance_to(unused: [List<Int>], position: Int, tolerance: Int) -> Int {
  unused.sum(cuts => apart(vote_from(cuts, position, tolerance) else position, position))
}

// All that decides whose turn it is, with what matters most first.
pub spec data Standing { is_firm: Bool, support: Int, distance: Int, position: Int }

pub spec fn standing(unused: [List<Int>], position: Int, tolerance: Int, quorum: Int) -> Standing {
  Standing {
    is_firm: is_firm(unused, position, quorum),
    support: support_for(unused, position, tolerance),
    distance: distance_to(unused, position, tolerance),
    position,
  }
}

pub spec fn is_ahead(one: Standing, other: Standing) -> Bool {
  if one.is_firm != other.is_firm { return one.is_firm }
  if one.support != other.support { return one.support > other.support }
  if one.distance != other.distance { return one.distance < other.distance }
  one.position < other.position
}

pub spec fn is_strongest(unused: [List<Int>], position: Int, tolerance: Int, quorum: Int) -> Bool {
  best = standing(unused, position, tolerance, quorum)
  is_unused(unused, position) and every other: Int {
    if is_unused(unused, other) {
      not is_ahead(standing(unused, other, tolerance, quorum), best)
    }
  }
}

pub spec fn has_vote(votes: [Vote], division: Int, cut: Int) -> Bool {
  any vote in votes { vote.division == division and vote.position == cut }
}

// Whether these are the votes of all the divisions that can vote for the position, in their order.
pub spec fn are_all_votes(
  votes: [Vote],
  unused: [List<Int>],
  position: Int,
  tolerance: Int,
) -> Bool {
  (every vote in votes {
    0 <= vote.division < unused.size
      and vote_from(unused[vote.division], position, tolerance) == vote.position
  })
    and are_in_division_order(votes)
    and every division, cuts in unused {
      if vote_from(cuts, position, tolerance) is some(cut) { has_vote(votes, division, cut) }
    }
}

pub spec fn after_turn(unused: [List<Int>], position: Int, tolerance: Int) -> [List<Int>] {
  unused.map(cuts => cuts.filter(cut => vote_from(cuts, position, tolerance) != cut))
}

pub spec fn unused_after(
  taken: [Candidate],
  divisions: [List<Int>],
  tolerance: Int,
) -> [List<Int>] {
  claim result.size == divisions.size and every division, cuts in result {
    cuts.size <= divisions[division].size and every cut in cuts { divisions[division].has(cut) }
  }

  last = taken.last() else return divisions
  after_turn(unused_after(taken[..taken.size - 1], divisions, tolerance), last.position, tolerance)
}

// Whether each candidate was the strongest at its turn, and got all the votes that it could.
pub spec fn took_turns(
  taken: [Candidate],
  divisions: [List<Int>],
  tolerance: Int,
  quorum: Int,
) -> Bool {
  last = taken.last() else return true
  earlier = taken[..taken.size - 1]
  unused = unused_after(earlier, divisions, tolerance)
  took_turns(earlier, divisions, tolerance, quorum)
    and is_strongest(unused, last.position, tolerance, quorum)
    and are_all_votes(last.votes, unused, last.position, tolerance)
}

pub spec fn is_whole_count(
  taken: [Candidate],
  divisions: [List<Int>],
  tolerance: Int,
  quorum: Int,
) -> Bool {
  took_turns(taken, divisions, tolerance, quorum) and every cut: Int {
    not is_unused(unused_after(taken, divisions, tolerance), cut)
  }
}

// Whether the candidates, in some order, took turns until no cut was unused.
pub spec fn is_strongest_first(
  candidates: [Candidate],
  divisions: [List<Int>],
  tolerance: Int,
  quorum: Int,
) -> Bool {
  any taken: List<Candidate> {
    is_permutation(candidates, taken) and is_whole_count(taken, divisions, tolerance, quorum)
  }
}
