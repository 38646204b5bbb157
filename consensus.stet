part of cuts

pub type Candidate = voting.Candidate
pub type Vote = voting.Vote

// What several divisions of one list agree on.
pub type Consensus {
  pub readonly length: Int,
  pub readonly division_count: Int,
  pub readonly tolerance: Int,
  pub readonly min_support: Int,
  // In order of position, with those that have too little support. Every cut of every division is a
  // vote for exactly one of them.
  pub readonly candidates: List<Candidate>,
  // The same votes by division.
  ballots: Ballots,
}
  claim @length >= 0 and @tolerance >= 0
  claim every candidate in @candidates { 0 < candidate.position < @length }
  claim every candidate in @candidates { 0 < candidate.votes.size <= @division_count }
  claim every j in 0..@candidates.size {
    every i in 0..j { @candidates[i].position < @candidates[j].position }
  }
  claim every candidate in @candidates {
    are_sound_votes(candidate.votes, candidate.position, @length, @division_count, @tolerance)
  }
  claim every j in 0..@candidates.size {
    every i in 0..j { share_no_vote(@candidates[i], @candidates[j]) }
  }
  claim @ballots.division_count() == @division_count and every division in 0..@division_count {
    are_ballots_of(@ballots.of(division), division, @candidates)
  }

pub Consensus is Equal

// Finds the cuts that at least `min_support` of the divisions support. A division supports a
// position if it has a cut within `tolerance` of it, which isn't counted for a stronger candidate.
//
// A position is firm if more than half of the divisions, and at least `min_support`, cut exactly
// there. Firm positions get their votes first, so that a few strays can't move such a cut.
pub fn consensus(divisions: [Division], tolerance: Int, min_support: Int) -> Consensus
    fails Problem {
  claim succeeds
    == (tolerance >= 0
      and 1 <= min_support <= divisions.size
      and divisions.all(division => division.length == divisions[0].length))
  claim terminates
  claim if succeeds {
    is_fair_count(result.candidates, cuts_of(divisions), tolerance)
  }

  claim if succeeds {
    is_strongest_first(
      result.candidates,
      cuts_of(divisions),
      tolerance,
      quorum_of(divisions.size, min_support),
    )
  }

  claim if succeeds {
    result.length == divisions[0].length
      and result.division_count == divisions.size
      and result.tolerance == tolerance
      and result.min_support == min_support
  }

  length = divisions.first()?.length else fail :no_divisions
  if tolerance < 0 { fail :negative_tolerance(tolerance) }
  if min_support < 1 or min_support > divisions.size { fail :support_out_of_range(min_support) }
  if divisions.first_where(division => division.length != length) is some(other) {
    fail :different_lengths(length, other.length)
  }

  quorum = voting.quorum_for(divisions.size, min_support)
  candidates = voting.candidates(divisions.map(division => division.cuts), tolerance, quorum)
  prove every candidate in candidates { candidate.votes.size <= divisions.size } by {
    pigeonhole_in_range(candidate.votes, vote => vote.division, 0, divisions.size)
  }

  ballots = Ballots(ballots_by_division(candidates, divisions.size))
  Consensus { length, division_count: divisions.size, tolerance, min_support, candidates, ballots }
}

// Returns the candidates that have enough support.
pub fn Consensus.accepted(self) -> List<Candidate> {
  claim result == @candidates.filter(candidate => candidate.votes.size >= @min_support)

  @candidates.filter(candidate => candidate.support() >= @min_support)
}

// Returns the accepted cuts as a division, which can be compared with any other.
pub fn Consensus.division(self) -> Division {
  claim result.length == @length
  claim result.cuts == @candidates
    .filter(candidate => candidate.votes.size >= @min_support)
    .map(candidate => candidate.position)

  Division { length: @length, cuts: @accepted().map(candidate => candidate.position) }
}

spec fn cuts_of(divisions: [Division]) -> [List<Int>] { divisions.map(division => division.cuts) }

// The votes are inside the list and within the tolerance, and in the order of their divisions.
spec fn are_sound_votes(
  votes: [Vote],
  position: Int,
  length: Int,
  division_count: Int,
  tolerance: Int,
) -> Bool {
  (every vote in votes {
    0 <= vote.division < division_count
      and 0 < vote.position < length
      and apart(vote.position, position) <= tolerance
  }) and are_in_division_order(votes)
}
