// Why the sets of unused cuts give the votes that turns.stet asks for.
part of unused

spec fn are_valid(sets: [CutSet]) -> Bool {
  every cuts in sets { cuts.is_valid() }
}

// Whether the sets have just these cuts.
spec fn holds(sets: [CutSet], unused: [List<Int>]) -> Bool {
  are_valid(sets) and sets.size == unused.size and every division in 0..sets.size {
    every cut: Int { sets[division].has(cut) == unused[division].has(cut) }
  }
}

spec fn is_nearest(cut: Int, cuts: CutSet, position: Int) -> Bool {
  cuts.has(cut) and every other: Int {
    if cuts.has(other) { not is_nearer(other, cut, position) }
  }
}

// Whether no other division has an unused cut within the tolerance.
spec fn are_all_voters(voters: [Int], sets: [CutSet], position: Int, tolerance: Int) -> Bool {
  is_rising(voters)
    and (every division in voters { 0 <= division < sets.size })
    and every division in 0..sets.size {
      voters.has(division) or every cut: Int {
        if sets[division].has(cut) { apart(cut, position) > tolerance }
      }
    }
}

// Whether these are the votes of the first `count` divisions.
spec fn are_gathered(
  votes: [Vote],
  sets: [CutSet],
  count: Int,
  position: Int,
  tolerance: Int,
) -> Bool {
  0 <= count <= sets.size
    and (every vote in votes {
      0 <= vote.division < count
        and is_nearest(vote.position, sets[vote.division], position)
        and apart(vote.position, position) <= tolerance
    })
    and are_in_division_order(votes)
    and every division in 0..count {
      (any vote in votes { vote.division == division }) or every cut: Int {
        if sets[division].has(cut) { apart(cut, position) > tolerance }
      }
    }
}

proof fn gathered_are_all(
  votes: [Vote],
  sets: [CutSet],
  unused: [List<Int>],
  position: Int,
  tolerance: Int,
) {
  require holds(sets, unused), are_gathered(votes, sets, sets.size, position, tolerance)
  claim are_all_votes(votes, unused, position, tolerance)

  // The set's nearest cut is in the list, and the list's is in the set, so they're the same.
  prove every vote in votes {
    vote_from(unused[vote.division], position, tolerance) == vote.position
  } by {
    prove unused[vote.division].has(vote.position)
    if vote_from(unused[vote.division], position, tolerance) is some(cut) {
      prove sets[vote.division].has(cut)
    }
  }

  // So a division that can vote has voted.
  prove every division, cuts in unused {
    if vote_from(cuts, position, tolerance) is some(cut) { has_vote(votes, division, cut) }
  } by {
    if vote_from(cuts, position, tolerance) is some(cut) { prove sets[division].has(cut) }
  }
}

spec fn are_without(sets: [CutSet], before: [CutSet], votes: [Vote]) -> Bool {
  are_valid(sets) and sets.size == before.size and every division in 0..sets.size {
    every cut: Int {
      sets[division].has(cut) == (before[division].has(cut) and not has_vote(votes, division, cut))
    }
  }
}

proof fn votes_leave(
  before: [CutSet],
  sets: [CutSet],
  unused: [List<Int>],
  candidate: Candidate,
  tolerance: Int,
) {
  require holds(before, unused), are_without(sets, before, candidate.votes)
  require are_all_votes(candidate.votes, unused, candidate.position, tolerance)
  claim holds(sets, after_turn(unused, candidate.position, tolerance))
}
