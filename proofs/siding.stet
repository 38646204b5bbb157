// Why a division's votes always fit in the stretch, and why settling pairs each with its cut.
part of cuts

// The position of the candidate that a division's cut is a vote for.
spec fn Consensus.candidate_of(self, division: Int, cut: Int) -> Int {
  @candidates.first_where(candidate => turns.has_vote(candidate.votes, division, cut))?.position
    else 0
}

// Each vote is for a different covered candidate, so they all fit. The first few are for as many
// candidates, one of which lies at least that far into the stretch, and the same goes for the last.
proof fn freed_cuts_have_room(found: Consensus, division: Int, stretch: Stretch) {
  require stretch.start < stretch.end

  spec votes = found.freed_cuts(division, stretch)

  claim votes.size < stretch.end - stretch.start
  claim every at, vote in votes {
    stretch.start + at < vote + found.tolerance
      and vote - found.tolerance < stretch.end - (votes.size - 1 - at)
  }

  prove every vote in votes {
    stretch.holds(found.candidate_of(division, vote))
      and apart(vote, found.candidate_of(division, vote)) <= found.tolerance
  }

  few_votes_fit(found, division, votes, stretch.start, stretch.end)
  prove every at, vote in votes { stretch.start + at < vote + found.tolerance } by {
    few_votes_fit(found, division, votes[..at + 1], stretch.start, vote + found.tolerance + 1)
  }

  prove every at, vote in votes {
    vote - found.tolerance < stretch.end - (votes.size - 1 - at)
  } by {
    few_votes_fit(found, division, votes[at..], vote - found.tolerance - 1, stretch.end)
  }
}

proof fn few_votes_fit(found: Consensus, division: Int, votes: [Int], start: Int, end: Int) {
  require is_rising(votes), start < end
  require every vote in votes {
    is_counted(found.candidates, division, vote)
      and start < found.candidate_of(division, vote) < end
  }

  claim votes.size < end - start

  pigeonhole_in_range(votes, vote => found.candidate_of(division, vote), start + 1, end)
}

proof fn covered_votes_stay(cuts: [Int], votes: [Int], stretch: Stretch) {
  require are_moved_inside(cuts, votes, stretch), is_rising(votes)
  require every vote in votes { stretch.holds(vote) }
  claim cuts == votes

  rising_cuts_spread(votes)
  prove every at, vote in votes { cuts[at] == vote } by {
    prove stretch.leaves_room(vote, at, votes.size - 1 - at)
  }
}

proof fn sided_cuts_are_close(found: Consensus, division: Int, sided: Ruling) {
  spec votes = found.freed_cuts(division, sided.stretch)

  require sided.stretch.start < sided.stretch.end,
    are_moved_inside(sided.cuts, votes, sided.stretch)

  claim are_close(votes, sided.cuts, found.tolerance)

  freed_cuts_have_room(found, division, sided.stretch)
  prove every at, vote in votes { apart(vote, sided.cuts[at]) <= found.tolerance } by {
    later = votes.size - 1 - at
    nearest = max(sided.stretch.start + at + 1, min(vote, sided.stretch.end - later - 1))
    prove sided.stretch.leaves_room(nearest, at, later)
  }
}

proof fn a_sided_cut_keeps_its_vote(
  found: Consensus,
  division: Int,
  sided: Ruling,
  rulings: [Ruling],
  cuts: [FinalCut],
  at: Int,
) {
  spec votes = found.freed_cuts(division, sided.stretch)

  require are_valid_rulings(rulings, found.length), found.are_final_cuts(cuts, rulings)
  require 0 <= division < found.division_count, rulings.has(sided), is_rising(sided.cuts)
  require are_moved_inside(sided.cuts, votes, sided.stretch), 0 <= at < votes.size

  claim has_ruled_vote(cuts, sided.cuts[at], division, votes[at])

  position = sided.cuts[at]
  sided_cuts_are_close(found, division, sided)
  pairing.close_lists_pair_in_order(votes, sided.cuts, found.tolerance, votes.size)
  prove sided.stretch.holds(position) and has_cut_at(cuts, position)
  prove every twin in rulings {
    if twin.stretch.holds(position) { twin == sided }
  }
}
