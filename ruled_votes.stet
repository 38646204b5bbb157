part of cuts

// Returns a ruling's cuts, which have to be in order, with the freed votes that are paired with
// them.
fn Consensus.ruled_cuts(self, ruling: Ruling) -> List<FinalCut> {
  proved require ruling.is_well_formed(),
    is_rising(ruling.cuts),
    every cut in ruling.cuts { 0 < cut < @length }
  claim result.size == ruling.cuts.size and every at, cut in result {
    cut.position == ruling.cuts[at] and @is_ruled(cut, ruling.stretch, ruling.cuts)
  }

  // With no cut to pair them with, nobody's ballots have to be read.
  if ruling.cuts.is_empty() { return [] }

  var cuts = ruling.cuts.map(position => FinalCut { position, basis: :ruled, votes: [] })
  voters = @voters_within(ruling.stretch)
  proof absent_divisions_have_no_pairs(self, ruling, voters)
  for at, division in voters {
    invariant @have_votes_before(voters.get(at) else @division_count, cuts, ruling)

    freed = @own_votes_within(division, ruling.stretch)
    pairs = pairing.best_pairs_for_few(freed, ruling.cuts, @tolerance)
    spec before = cuts
    add_votes(edit cuts, division, pairs)
    proof division_is_done(
      self,
      ruling,
      before,
      cuts,
      division,
      voters.get(at + 1) else @division_count,
    )
  }

  cuts
}

// Counts the first cut of each pair as this division's vote for the second.
fn add_votes(edit cuts: [FinalCut], division: Int, pairs: [Pair]) {
  proved require are_in_order(cuts),
    is_in_order(pairs),
    every pair in pairs { has_cut_at(cuts, pair.second) }
  claim have_new_votes(cuts, old cuts, division, pairs)

  for done, pair in pairs {
    // A cut is in at most one pair, so it gains at most one vote.
    invariant have_new_votes(cuts, old cuts, division, pairs[..done])

    at = cuts.partition_point(cut => cut.position < pair.second)
    cuts[at].votes.push(Vote { division, position: pair.first })
  }
}

// Returns, in order, the divisions that voted for a candidate inside the stretch. A ruling only
// reads their ballots, so that it costs nothing for the rest of a crowd.
fn Consensus.voters_within(self, stretch: Stretch) -> List<Int> {
  proved require stretch.start <= stretch.end
  claim is_rising(result) and every division in result { 0 <= division < @division_count }
  claim @has_every_voter(result, stretch)

  later = @candidates[@candidates.partition_point(one => one.position <= stretch.start)..]
  count = later.find_where(one => one.position >= stretch.end) else later.size

  var voters = List<Int>()
  for candidate in later[..count] {
    for vote in candidate.votes { voters.push(vote.division) }
  }

  voters.sort()
  voters.dedup()
  voters
}

// What `compare` claims to make of one division's freed cuts and a ruling's cuts.
spec fn Consensus.freed_pairs(self, division: Int, stretch: Stretch, cuts: [Int]) -> [Pair] {
  freed = @freed_cuts(division, stretch)
  if not rules.are_cuts(cuts) { return [] }
  pairing.plain_pairs(freed, cuts, @tolerance, freed.size, cuts.size)
}

// Whether it's one of a ruling's cuts, and its votes are just those that are paired with it.
spec fn Consensus.is_ruled(self, cut: FinalCut, stretch: Stretch, cuts: [Int]) -> Bool {
  cut.basis is :ruled
    and cuts.has(cut.position)
    and @has_paired_votes(cut, stretch, cuts, @division_count)
}

// That's of the first `count` divisions.
spec fn Consensus.has_paired_votes(
  self,
  cut: FinalCut,
  stretch: Stretch,
  cuts: [Int],
  count: Int,
) -> Bool {
  are_in_division_order(cut.votes)
    and (every vote in cut.votes {
      0 <= vote.division < count and any pair in @freed_pairs(vote.division, stretch, cuts) {
        pair.first == vote.position and pair.second == cut.position
      }
    })
    and every division in 0..count {
      every pair in @freed_pairs(division, stretch, cuts) {
        if pair.second == cut.position { turns.has_vote(cut.votes, division, pair.first) }
      }
    }
}
