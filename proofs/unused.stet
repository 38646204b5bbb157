// Why the sets of unused cuts give the votes that turns.stet asks for.
part of unused

spec fn are_valid(sets: [CutSet]) -> Bool {
  every cuts in sets { cuts.is_valid() }
}

// Whether the sets have just these cuts.
spec fn holds(sets: [CutSet], unused: [List<Int>]) -> Bool {
  are_valid(sets) and sets.size == unused.size and every division in 0..sets.size {
    every cut: Int { sets[division].has(cut) == unused[division].has(cut) }
  }
}

spec fn is_nearest(cut: Int, cuts: CutSet, position: Int) -> Bool {
  cuts.has(cut) and every other: Int {
    if cuts.has(other) { not is_nearer(other, cut, position) }
  }
}

// Whether no other division has an unused cut within the tolerance.
spec fn are_all_voters(voters: [Int], sets: [CutSet], position: Int, tolerance: Int) -> Bool {
  is_rising(voters)
    and (every division in voters { 0 <= division < sets.size })
    and every division in 0..sets.size {
      voters.has(division) or every cut: Int {
        if sets[division].has(cut) { apart(cut, position) > tolerance }
      }
    }
}

// Whether these are the votes of the first `count` divisions.
spec fn are_gathered(
  votes: [Vote],
  sets: [CutSet],
  count: Int,
  position: Int,
  tolerance: Int,
) -> Bool {
  0 <= count <= sets.size
    and (every vote in votes {
      0 <= vote.division < count
        and is_nearest(vote.position, sets[vote.division], position)
        and apart(vote.position, position) <= tolerance
    })
    and are_in_division_order(votes)
    and every division in 0..count {
      (any vote in votes { vote.division == division }) or every cut: Int {
        if sets[division].has(cut) { apart(cut, position) > tolerance }
      }
    }
}

spec fn are_without(sets: [CutSet], before: [CutSet], votes: [Vote]) -> Bool {
  are_valid(sets) and sets.size == before.size and every division in 0..sets.size {
    every cut: Int {
      sets[division].has(cut) == (before[division].has(cut) and not has_vote(votes, division, cut))
    }
  }
}

proof fn votes_leave(
  before: [CutSet],
  sets: [CutSet],
  unused: [List<Int>],
  candidate: Candidate,
  tolerance: Int,
) {
  require holds(before, unused), are_without(sets, before, candidate.votes)
  require are_all_votes(candidate.votes, unused, candidate.position, tolerance)
  claim holds(sets, after_turn(unused, candidate.position, tolerance))
}
