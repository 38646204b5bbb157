// What stays true while the cuts are counted.
part of voting

spec fn has_vote(votes: [Vote], division: Int, cut: Int) -> Bool {
  any vote in votes { vote.division == division and vote.position == cut }
}

spec fn are_valid(free: [FreeCuts]) -> Bool {
  every cuts in free { cuts.is_valid() }
}

spec fn are_left_of(free: [FreeCuts], divisions: [List<Int>]) -> Bool {
  are_valid(free) and free.size == divisions.size and every division, cuts in free {
    every cut: Int {
      if cuts.has(cut) { divisions[division].has(cut) }
    }
  }
}

spec fn are_queued(free: [FreeCuts], queue: [Rank]) -> Bool {
  every cuts in free {
    every cut: Int {
      if cuts.has(cut) {
        any rank in queue { rank.position == cut }
      }
    }
  }
}

// Whether these are the votes of the first `count` divisions. A cut at the position itself always
// votes.
spec fn are_gathered(
  votes: [Vote],
  free: [FreeCuts],
  count: Int,
  position: Int,
  tolerance: Int,
) -> Bool {
  0 <= count <= free.size
    and (every vote in votes {
      0 <= vote.division < count
        and free[vote.division].has(vote.position)
        and apart(vote.position, position) <= tolerance
    })
    and (every j in 0..votes.size {
      every i in 0..j { votes[i].division < votes[j].division }
    })
    and every division in 0..count {
      if free[division].has(position) { has_vote(votes, division, position) }
    }
}

// Neither a chosen candidate's votes nor its position can be used again.
spec fn are_used_up(
  chosen: [Candidate],
  free: [FreeCuts],
  divisions: [List<Int>],
  tolerance: Int,
) -> Bool {
  every candidate in chosen {
    has_fair_votes(candidate, divisions, tolerance)
      and is_someones_cut(candidate)
      and (every cuts in free { not cuts.has(candidate.position) })
      and every vote in candidate.votes {
        0 <= vote.division < free.size and not free[vote.division].has(vote.position)
      }
  }
}

spec fn are_distinct(chosen: [Candidate]) -> Bool {
  every j in 0..chosen.size {
    every i in 0..j {
      chosen[i].position != chosen[j].position and share_no_vote(chosen[i], chosen[j])
    }
  }
}

spec fn are_free_or_counted(free: [FreeCuts], chosen: [Candidate], divisions: [List<Int>]) -> Bool {
  free.size == divisions.size and every division, cuts in divisions {
    every cut in cuts { free[division].has(cut) or is_counted(chosen, division, cut) }
  }
}
