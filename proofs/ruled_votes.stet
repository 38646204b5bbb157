// Why a ruled cut has just the freed votes that are paired with it.
part of cuts

spec fn Consensus.has_every_voter(self, voters: [Int], stretch: Stretch) -> Bool {
  every candidate in @candidates {
    if stretch.holds(candidate.position) {
      every vote in candidate.votes { voters.has(vote.division) }
    }
  }
}

proof fn absent_divisions_have_no_pairs(found: Consensus, ruling: Ruling, voters: [Int]) {
  require found.has_every_voter(voters, ruling.stretch)
  claim every division in 0..found.division_count {
    voters.has(division) or found.freed_pairs(division, ruling.stretch, ruling.cuts).size == 0
  }
}

// Whether these are the ruling's cuts, with the votes of the first `count` divisions.
spec fn Consensus.have_votes_before(self, count: Int, cuts: [FinalCut], ruling: Ruling) -> Bool {
  cuts.size == ruling.cuts.size and every at, cut in cuts {
    cut.position == ruling.cuts[at]
      and cut.basis is :ruled
      and @has_paired_votes(cut, ruling.stretch, ruling.cuts, count)
  }
}

spec fn has_new_vote(cut: FinalCut, before: FinalCut, division: Int, pairs: [Pair]) -> Bool {
  cut.position == before.position
    and cut.basis == before.basis
    and (cut.votes == before.votes or any pair in pairs { pair.second == cut.position })
    and every pair in pairs {
      if pair.second == cut.position {
        cut.votes == before.votes + [Vote { division, position: pair.first }]
      }
    }
}

spec fn have_new_votes(cuts: [FinalCut], before: [FinalCut], division: Int, pairs: [Pair]) -> Bool {
  cuts.size == before.size
    and every at, cut in cuts { has_new_vote(cut, before[at], division, pairs) }
}

proof fn division_is_done(
  found: Consensus,
  ruling: Ruling,
  before: [FinalCut],
  after: [FinalCut],
  division: Int,
  next: Int,
) {
  require 0 <= division < next, found.have_votes_before(division, before, ruling)
  require have_new_votes(
    after,
    before,
    division,
    found.freed_pairs(division, ruling.stretch, ruling.cuts),
  )
  require every skipped in division + 1..next {
    found.freed_pairs(skipped, ruling.stretch, ruling.cuts).size == 0
  }

  claim found.have_votes_before(next, after, ruling)

  prove every at, cut in after {
    found.has_paired_votes(cut, ruling.stretch, ruling.cuts, next)
  } by {
    prove found.has_paired_votes(before[at], ruling.stretch, ruling.cuts, division)
  }
}
