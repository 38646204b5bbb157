// Keeps the cuts that haven't voted yet, and finds the votes that they would give a position.

part proofs/unused

import sorted { SortedMap }
import ./nearby { CutIndex }
import ./rules { apart, are_in_division_order, is_rising }
import ./turns { after_turn, are_all_votes, has_vote, is_nearer, is_unused, vote_from }
import ./voting { Candidate, Vote }

type CutSet = SortedMap<Int, ()>

pub type UnusedCuts {
  pub readonly tolerance: Int,
  // One for each division.
  sets: List<CutSet>,
  // It keeps the cuts that were used up as well, which can only add divisions to ask.
  index: CutIndex,
  // The same cuts as `sets`, in the form that turns.stet speaks of.
  pub readonly lists: ProofOnly<List<List<Int>>>,
}
  claim @tolerance >= 0 and holds(@sets, @lists) and @index.has_cuts_of(@lists)

pub fn UnusedCuts.new(divisions: [List<Int>], tolerance: Int) -> UnusedCuts {
  proved require tolerance >= 0
  claim result.lists == divisions and result.tolerance == tolerance

  sets = divisions.map(cuts => set_of(cuts))
  UnusedCuts { tolerance, sets, index: CutIndex(divisions), lists: proof_only(divisions) }
}

// Returns each position where someone cut, whether or not that cut is still unused.
pub fn UnusedCuts.positions(self) -> List<Int> {
  claim every position: Int {
    if is_unused(@lists, position) { result.has(position) }
  }

  @index.positions()
}

// Returns the position with the votes that it would get now.
pub fn UnusedCuts.candidate_at(self, position: Int) -> Candidate {
  claim result.position == position and are_all_votes(result.votes, @lists, position, @tolerance)

  @gather(@voters_near(position), position)
}

// The same, but none if all the cuts at exactly that position are used up.
pub fn UnusedCuts.candidate_if_unused(self, position: Int) -> Candidate? {
  claim (result is not none) == is_unused(@lists, position)
  claim if result is some(candidate) {
    candidate.position == position and are_all_votes(candidate.votes, @lists, position, @tolerance)
  }

  voters = @voters_near(position)
  if not voters.any(division => @sets[division].has(position)) { return none }
  @gather(voters, position)
}

pub fn UnusedCuts.use_up(edit self, candidate: Candidate) {
  proved require are_all_votes(candidate.votes, @lists, candidate.position, @tolerance)
  claim @tolerance == old @tolerance
  claim @lists == after_turn(old @lists, candidate.position, @tolerance)

  spec before = @sets
  remove_votes(edit @sets, candidate.votes)
  proof votes_leave(before, @sets, @lists, candidate, @tolerance)
  @lists = proof_only(after_turn(@lists, candidate.position, @tolerance))
}

fn UnusedCuts.voters_near(self, position: Int) -> List<Int> {
  claim are_all_voters(result, @sets, position, @tolerance)

  @index.divisions_near(position, @tolerance)
}

// Each of the voters votes with its nearest unused cut, if that's within the tolerance.
fn UnusedCuts.gather(self, voters: [Int], position: Int) -> Candidate {
  proved require are_all_voters(voters, @sets, position, @tolerance)
  claim result.position == position and are_all_votes(result.votes, @lists, position, @tolerance)

  var votes = List<Vote>()
  for at, division in voters {
    invariant are_gathered(votes, @sets, voters.get(at) else @sets.size, position, @tolerance)

    if nearest(@sets[division], position) is some(cut) and (cut - position).abs() <= @tolerance {
      votes.push(Vote { division, position: cut })
    }
  }

  Candidate { position, votes }
}

// A tie goes to the earlier cut.
fn nearest(cuts: CutSet, position: Int) -> Int? {
  proved require cuts.is_valid()
  claim if result is some(cut) {
    is_nearest(cut, cuts, position)
  } else {
    every cut: Int { not cuts.has(cut) }
  }

  var earlier = cuts.iter().at_most(position).descending()
  var later = cuts.iter().greater_than(position)
  before = earlier.next()?.key
  after = later.next()?.key
  if before is some(low) and after is some(high) and high - position < position - low {
    return high
  }

  before else after
}

fn set_of(cuts: [Int]) -> CutSet {
  claim result.is_valid() and every cut: Int { result.has(cut) == cuts.has(cut) }

  var set = CutSet.new()
  for cut in cuts { _ = set.put(cut, ()) }
  set
}

fn remove_votes(edit sets: [CutSet], votes: [Vote]) {
  proved require are_valid(sets)
  claim are_without(sets, old sets, votes)

  for at, vote in votes {
    invariant are_without(sets, old sets, votes[..at])

    _ = sets[vote.division].remove(vote.position)
  }
}
