part of cuts

// Returns a ruling's cuts, which have to be in order, with the freed votes that are paired with
// them.
fn Consensus.ruled_cuts(self, ruling: Ruling) -> List<FinalCut> {
  var cuts = ruling.cuts.map(position => FinalCut { position, basis: :ruled, votes: [] })
  freed = @freed_votes(ruling.stretch)

  var voters = freed.map(vote => vote.division)
  voters.dedup()
  for division in voters {
    for pair in pairing.best_pairs_for_few(cuts_from(freed, division), ruling.cuts, @tolerance) {
      at = ruling.cuts.partition_point(cut => cut < pair.second)
      cuts[at].votes.push(Vote { division, position: pair.first })
    }
  }

  cuts
}

// Returns all the votes for the candidates inside the stretch, in order of division and then of
// position. The candidates' own order won't do, since votes can cross.
fn Consensus.freed_votes(self, stretch: Stretch) -> List<Vote> {
  start = @candidates.partition_point(candidate => candidate.position <= stretch.start)
  end = @candidates.partition_point(candidate => candidate.position < stretch.end)

  var votes = @candidates[start..end].flat_map(candidate => candidate.votes)
  votes.sort_by(vote => (vote.division, vote.position))
  votes
}

// Returns the positions of one division's votes, from a list that's in order of division.
fn cuts_from(votes: [Vote], division: Int) -> List<Int> {
  start = votes.partition_point(vote => vote.division < division)
  end = votes.partition_point(vote => vote.division <= division)
  votes[start..end].map(vote => vote.position)
}
