// Why a ruled cut has just the freed votes that are paired with it.
part of cuts

spec fn are_by_division(votes: [Vote]) -> Bool {
  every j in 0..votes.size {
    every i in 0..j {
      votes[i].division < votes[j].division
        or (votes[i].division == votes[j].division and votes[i].position < votes[j].position)
    }
  }
}

spec fn Consensus.are_freed_votes(self, votes: [Vote], stretch: Stretch) -> Bool {
  are_by_division(votes)
    and (every vote in votes { @is_freed(vote.division, vote.position, stretch) })
    and every candidate in @candidates {
      if stretch.holds(candidate.position) {
        every vote in candidate.votes { votes.has(vote) }
      }
    }
}

proof fn votes_are_distinct(candidates: [Candidate]) {
  require every candidate in candidates { are_in_division_order(candidate.votes) }

  require every j in 0..candidates.size {
    every i in 0..j { share_no_vote(candidates[i], candidates[j]) }
  }

  decreases candidates.size

  spec votes = candidates.flat_map(candidate => candidate.votes)
  claim every vote in votes {
    any candidate in candidates { candidate.votes.has(vote) }
  }

  claim every candidate in candidates {
    every vote in candidate.votes { votes.has(vote) }
  }

  claim every j in 0..votes.size {
    every i in 0..j { votes[i] != votes[j] }
  }

  if candidates.last() is some(last) {
    earlier = candidates[..candidates.size - 1]
    votes_are_distinct(earlier)
    prove votes == earlier.flat_map(candidate => candidate.votes) + last.votes
  }
}

proof fn rising_lists_are_equal(one: [Int], other: [Int]) {
  require is_rising(one), is_rising(other)
  require every cut in one { other.has(cut) }, every cut in other { one.has(cut) }
  claim one == other
}

proof fn own_are_the_freed_cuts(
  found: Consensus,
  stretch: Stretch,
  freed: [Vote],
  division: Int,
  own: [Int],
) {
  require found.are_freed_votes(freed, stretch), is_rising(own)
  require every cut in own { turns.has_vote(freed, division, cut) }
  require every vote in freed {
    if vote.division == division { own.has(vote.position) }
  }

  claim own == found.freed_cuts(division, stretch)

  prove every cut in found.freed_cuts(division, stretch) { found.is_freed(division, cut, stretch) }

  rising_lists_are_equal(own, found.freed_cuts(division, stretch))
}

proof fn absent_divisions_have_no_pairs(
  found: Consensus,
  ruling: Ruling,
  freed: [Vote],
  voters: [Int],
) {
  require found.are_freed_votes(freed, ruling.stretch),
    every vote in freed { voters.has(vote.division) }
  claim every division in 0..found.division_count {
    voters.has(division) or found.freed_pairs(division, ruling.stretch, ruling.cuts).size == 0
  }

  prove every division in 0..found.division_count {
    if not voters.has(division) {
      found.freed_pairs(division, ruling.stretch, ruling.cuts).size == 0
    }
  } by {
    own_are_the_freed_cuts(found, ruling.stretch, freed, division, [])
  }
}

// Whether these are the ruling's cuts, with the votes of the first `count` divisions.
spec fn Consensus.have_votes_before(self, count: Int, cuts: [FinalCut], ruling: Ruling) -> Bool {
  cuts.size == ruling.cuts.size and every at, cut in cuts {
    cut.position == ruling.cuts[at]
      and cut.basis is :ruled
      and @has_paired_votes(cut, ruling.stretch, ruling.cuts, count)
  }
}

spec fn has_new_vote(cut: FinalCut, before: FinalCut, division: Int, pairs: [Pair]) -> Bool {
  cut.position == before.position
    and cut.basis == before.basis
    and (cut.votes == before.votes or any pair in pairs { pair.second == cut.position })
    and every pair in pairs {
      if pair.second == cut.position {
        cut.votes == before.votes + [Vote { division, position: pair.first }]
      }
    }
}

spec fn have_new_votes(cuts: [FinalCut], before: [FinalCut], division: Int, pairs: [Pair]) -> Bool {
  cuts.size == before.size
    and every at, cut in cuts { has_new_vote(cut, before[at], division, pairs) }
}

proof fn division_is_done(
  found: Consensus,
  ruling: Ruling,
  before: [FinalCut],
  after: [FinalCut],
  division: Int,
  next: Int,
) {
  require 0 <= division < next, found.have_votes_before(division, before, ruling)
  require have_new_votes(
    after,
    before,
    division,
    found.freed_pairs(division, ruling.stretch, ruling.cuts),
  )
  require every skipped in division + 1..next {
    found.freed_pairs(skipped, ruling.stretch, ruling.cuts).size == 0
  }

  claim found.have_votes_before(next, after, ruling)

  prove every at, cut in after {
    found.has_paired_votes(cut, ruling.stretch, ruling.cuts, next)
  } by {
    prove found.has_paired_votes(before[at], ruling.stretch, ruling.cuts, division)
  }
}
