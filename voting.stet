// Groups the cuts of several divisions into candidates for their consensus.
//
// It repeatedly takes the position that has the most support among the cuts that are still free.
// Firm positions go before all others, so that a few strays can't move what most people agree on. A
// position is firm while `quorum` divisions have a free cut at exactly that position.
//
// Only a position where someone cut can be a candidate. Otherwise two cuts that are too far apart
// to mean the same thing could support a point between them.

part proofs/voting

import sorted { SortedMap }
import ./nearby { CutIndex }
import ./rules {
  apart, are_in_division_order, has_fair_votes, is_counted, is_fair_count, is_rising,
  is_someones_cut, share_no_vote,
}
import ./turns {
  Standing, after_turn, are_all_votes, distance_to, has_vote, is_ahead, is_left, is_nearer,
  is_strongest, is_strongest_first, is_whole_count, left_after, makers, standing, support_for,
  took_turns, vote_from,
}

// One division's cut. `division` is an index into the divisions that were given.
pub data Vote { division: Int, position: Int }

// A position where someone cut, and the cuts that are counted for it, in the order of their
// divisions.
pub data Candidate { position: Int, votes: List<Vote> }

pub fn Candidate.support(self) -> Int { @votes.size }

// Returns how many divisions have to cut at exactly one position to make it firm. That's more than
// half of them, and never so few that a firm position could be rejected.
pub fn quorum_for(division_count: Size, min_support: Int) -> Int {
  claim result == turns.quorum_of(division_count, min_support)

  max(division_count / 2 + 1, min_support)
}

// One division's cuts that haven't been counted yet.
type FreeCuts = SortedMap<Int, ()>

// What decides a position's turn, with what matters most first. Firm positions go before all
// others. After that comes the most support, then the least total distance to the votes, and then
// the earliest position. None of it depends on the order of the divisions.
data Rank { is_firm: Bool, support: Size, distance: i128, position: Int }

fn Candidate.rank(self, quorum: Int) -> Rank {
  claim result.is_firm == (exact_count(@votes, @position) >= quorum)
  claim result.support == @votes.size and result.position == @position
  claim result.distance == distance_of(@votes, @position)

  is_firm = @votes.count(vote => vote.position == @position) >= quorum
  distance = @votes.sum(vote => i128((vote.position - @position).abs()))
  Rank { is_firm, support: @support(), distance, position: @position }
}

fn goes_before(a: Rank, b: Rank) -> Bool {
  claim result == is_ahead(a.as_standing(), b.as_standing())

  (not a.is_firm, -a.support, a.distance, a.position)
    < (not b.is_firm, -b.support, b.distance, b.position)
}

// Returns candidates in order of position. Every cut is a vote for exactly one of them.
pub fn candidates(divisions: [List<Int>], tolerance: Int, quorum: Int) -> List<Candidate> {
  proved require tolerance >= 0
  claim is_fair_count(result, divisions, tolerance)
  claim is_strongest_first(result, divisions, tolerance, quorum)

  var chosen = take_turns(divisions, tolerance, quorum)
  proof turns_are_fair(chosen, divisions, tolerance, quorum)
  chosen.sort_by(candidate => candidate.position)
  chosen
}

// Returns the candidates in the order in which they're taken.
fn take_turns(divisions: [List<Int>], tolerance: Int, quorum: Int) -> List<Candidate> {
  proved require tolerance >= 0
  claim is_whole_count(result, divisions, tolerance, quorum)
  claim terminates

  var free = divisions.map(cuts => all_free(cuts))
  prove holds(free, divisions)
  index = CutIndex(divisions)
  var queue = first_queue(divisions, index, free, tolerance, quorum)

  // A rank only gets worse as cuts are used up. So if the first in the queue is still what it was,
  // it's the best of all, and the others needn't be brought up to date.
  var chosen = List<Candidate>()
  loop {
    invariant took_turns(chosen, divisions, tolerance, quorum)
    invariant holds(free, left_after(chosen, divisions, tolerance))
    invariant is_heap(queue.items(), goes_before)
    invariant are_queued(queue.items(), left_after(chosen, divisions, tolerance), tolerance, quorum)
    decreases (
      queue.size,
      stale_count(queue.items(), left_after(chosen, divisions, tolerance), tolerance, quorum),
    )

    spec left = left_after(chosen, divisions, tolerance)
    spec waiting = queue.items()
    queued = queue.pop(goes_before) else break
    voters = index.divisions_near(queued.position, tolerance)
    proof near_are_all_voters(index, divisions, voters, free, left, queued.position, tolerance)
    if not voters.any(division => free[division].has(queued.position)) {
      prove not is_left(left, queued.position)
      continue
    }

    prove is_left(left, queued.position)
    candidate = gather(free, voters, queued.position, tolerance)
    proof gathered_are_all(candidate.votes, free, left, queued.position, tolerance)
    proof votes_make_standing(candidate.votes, left, queued.position, tolerance)
    rank = candidate.rank(quorum)
    prove rank.as_standing() == standing(left, queued.position, tolerance, quorum)
    if rank == queued {
      prove is_strongest(left, queued.position, tolerance, quorum)
      spec before = free
      use_up(edit free, candidate.votes)
      proof votes_leave(before, free, left, candidate, tolerance)
      proof queue_outlasts_turn(queue.items(), left, queued.position, tolerance, quorum)
      chosen.push(candidate)
    } else {
      spec rest = queue.items()
      queue.push(rank, goes_before)
      proof requeuing_helps(waiting, rest, queue.items(), queued, rank, left, tolerance, quorum)
    }
  }

  chosen
}

// Ranks every position where someone cut.
fn first_queue(
  divisions: [List<Int>],
  index: CutIndex,
  free: [FreeCuts],
  tolerance: Int,
  quorum: Int,
) -> Heap<Rank> {
  proved require index.has_cuts_of(divisions), holds(free, divisions), tolerance >= 0
  claim is_heap(result.items(), goes_before)
    and are_queued(result.items(), divisions, tolerance, quorum)

  positions = index.positions()
  prove every position: Int {
    if is_left(divisions, position) { positions.has(position) }
  }

  ranks = positions.map(position => {
    voters = index.divisions_near(position, tolerance)
    proof near_are_all_voters(index, divisions, voters, free, divisions, position, tolerance)
    candidate = gather(free, voters, position, tolerance)
    proof gathered_are_all(candidate.votes, free, divisions, position, tolerance)
    proof votes_make_standing(candidate.votes, divisions, position, tolerance)
    candidate.rank(quorum)
  })

  prove every at, rank in ranks {
    rank.as_standing() == standing(divisions, positions[at], tolerance, quorum)
  }

  prove are_queued(ranks, divisions, tolerance, quorum)
  Heap.of(ranks, goes_before)
}

fn all_free(cuts: [Int]) -> FreeCuts {
  claim result.is_valid() and every cut: Int { result.has(cut) == cuts.has(cut) }

  var free = FreeCuts.new()
  for cut in cuts { _ = free.put(cut, ()) }
  free
}

fn use_up(edit free: [FreeCuts], votes: [Vote]) {
  proved require are_valid(free)
  claim are_without(free, old free, votes)

  for at, vote in votes {
    invariant are_without(free, old free, votes[..at])

    _ = free[vote.division].remove(vote.position)
  }
}

// Each of the voters votes with its nearest free cut, if that's within the tolerance.
fn gather(free: [FreeCuts], voters: [Int], position: Int, tolerance: Int) -> Candidate {
  proved require are_valid(free), are_all_voters(voters, free, position, tolerance), tolerance >= 0
  claim result.position == position
  claim are_gathered(result.votes, free, free.size, position, tolerance)

  var votes = List<Vote>()
  for at, division in voters {
    invariant are_gathered(votes, free, voters.get(at) else free.size, position, tolerance)

    if nearest(free[division], position) is some(cut) and (cut - position).abs() <= tolerance {
      votes.push(Vote { division, position: cut })
    }
  }

  Candidate { position, votes }
}

// A tie goes to the earlier cut.
fn nearest(cuts: FreeCuts, position: Int) -> Int? {
  proved require cuts.is_valid()
  claim if result is some(cut) {
    is_nearest(cut, cuts, position)
  } else {
    every cut: Int { not cuts.has(cut) }
  }

  var earlier = cuts.iter().at_most(position).descending()
  var later = cuts.iter().greater_than(position)
  before = earlier.next()?.key
  after = later.next()?.key
  if before is some(low) and after is some(high) and high - position < position - low {
    return high
  }

  before else after
}
