part of cuts

// Returns a ruling's cuts, which have to be in order, with the freed votes that are paired with
// them.
fn Consensus.ruled_cuts(self, ruling: Ruling) -> List<FinalCut> {
  proved require ruling.is_well_formed(),
    is_rising(ruling.cuts),
    every cut in ruling.cuts { 0 < cut < @length }
  claim result.size == ruling.cuts.size and every at, cut in result {
    cut.position == ruling.cuts[at] and @is_ruled(cut, ruling.stretch, ruling.cuts)
  }

  var cuts = ruling.cuts.map(position => FinalCut { position, basis: :ruled, votes: [] })
  freed = @votes_within(ruling.stretch)

  var voters = freed.map(vote => vote.division)
  voters.dedup()
  prove is_rising(voters)
  prove every division in voters { 0 <= division < @division_count }
  proof absent_divisions_have_no_pairs(self, ruling, freed, voters)
  for at, division in voters {
    invariant @have_votes_before(voters.get(at) else @division_count, cuts, ruling)

    own = cuts_from(freed, division)
    proof own_are_the_freed_cuts(self, ruling.stretch, freed, division, own)
    pairs = pairing.best_pairs_for_few(own, ruling.cuts, @tolerance)
    prove pairs == @freed_pairs(division, ruling.stretch, ruling.cuts)
    spec before = cuts
    add_votes(edit cuts, division, pairs)
    proof division_is_done(
      self,
      ruling,
      before,
      cuts,
      division,
      voters.get(at + 1) else @division_count,
    )
  }

  cuts
}

// Counts the first cut of each pair as this division's vote for the second.
fn add_votes(edit cuts: [FinalCut], division: Int, pairs: [Pair]) {
  proved require are_in_order(cuts),
    is_in_order(pairs),
    every pair in pairs { has_cut_at(cuts, pair.second) }
  claim have_new_votes(cuts, old cuts, division, pairs)

  for done, pair in pairs {
    // A cut is in at most one pair, so it gains at most one vote.
    invariant have_new_votes(cuts, old cuts, division, pairs[..done])

    at = cuts.partition_point(cut => cut.position < pair.second)
    cuts[at].votes.push(Vote { division, position: pair.first })
  }
}

// Returns all the votes for the candidates inside the stretch, in order of division and then of
// position. The candidates' own order won't do, since votes can cross.
fn Consensus.votes_within(self, stretch: Stretch) -> List<Vote> {
  proved require stretch.start <= stretch.end
  claim @are_freed_votes(result, stretch)

  start = @candidates.partition_point(candidate => candidate.position <= stretch.start)
  end = @candidates.partition_point(candidate => candidate.position < stretch.end)

  var votes = @candidates[start..end].flat_map(candidate => candidate.votes)
  proof votes_are_distinct(@candidates[start..end])

  votes.sort_by(vote => (vote.division, vote.position))
  votes
}

// Returns the positions of one division's votes, from a list that's in order of division.
fn cuts_from(votes: [Vote], division: Int) -> List<Int> {
  proved require are_by_division(votes)
  claim is_rising(result)
  claim every position: Int {
    result.has(position) == turns.has_vote(votes, division, position)
  }

  start = votes.partition_point(vote => vote.division < division)
  end = votes.partition_point(vote => vote.division <= division)
  votes[start..end].map(vote => vote.position)
}

spec fn Consensus.is_freed(self, division: Int, cut: Int, stretch: Stretch) -> Bool {
  any candidate in @candidates {
    stretch.holds(candidate.position) and turns.has_vote(candidate.votes, division, cut)
  }
}

// One division's votes for the candidates inside the stretch, in order.
spec fn Consensus.freed_cuts(self, division: Int, stretch: Stretch) -> [Int] {
  claim rules.are_cuts(result)
  claim every cut: Int { result.has(cut) == @is_freed(division, cut, stretch) }

  prove every cut: Int {
    if @is_freed(division, cut, stretch) {
      0 < cut < @length and range_list(1, @length)[cut - 1] == cut
    }
  }

  range_list(1, @length).filter(cut => @is_freed(division, cut, stretch))
}

// What `compare` claims to make of those and a ruling's cuts.
spec fn Consensus.freed_pairs(self, division: Int, stretch: Stretch, cuts: [Int]) -> [Pair] {
  freed = @freed_cuts(division, stretch)
  if not rules.are_cuts(cuts) { return [] }
  pairing.plain_pairs(freed, cuts, @tolerance, freed.size, cuts.size)
}

// Whether it's one of a ruling's cuts, and its votes are just those that are paired with it.
spec fn Consensus.is_ruled(self, cut: FinalCut, stretch: Stretch, cuts: [Int]) -> Bool {
  cut.basis is :ruled
    and cuts.has(cut.position)
    and @has_paired_votes(cut, stretch, cuts, @division_count)
}

// That's of the first `count` divisions.
spec fn Consensus.has_paired_votes(
  self,
  cut: FinalCut,
  stretch: Stretch,
  cuts: [Int],
  count: Int,
) -> Bool {
  are_in_division_order(cut.votes)
    and (every vote in cut.votes {
      0 <= vote.division < count and any pair in @freed_pairs(vote.division, stretch, cuts) {
        pair.first == vote.position and pair.second == cut.position
      }
    })
    and every division in 0..count {
      every pair in @freed_pairs(division, stretch, cuts) {
        if pair.second == cut.position { turns.has_vote(cut.votes, division, pair.first) }
      }
    }
}
