// Groups the cuts of several divisions into candidates for their consensus.
//
// It repeatedly takes the position that has the most support among the cuts that are still unused.
// Firm positions go before all others, so that a few strays can't move what most people agree on. A
// position is firm while `quorum` divisions have an unused cut at exactly that position.
//
// Only a position where someone cut can be a candidate. Otherwise two cuts that are too far apart
// to mean the same thing could support a point between them.

part proofs/voting

import ./rules { apart, has_fair_votes, is_counted, is_fair_count, is_someones_cut, share_no_vote }
import ./turns {
  Standing, after_turn, are_all_votes, distance_to, is_ahead, is_strongest, is_strongest_first,
  is_unused, is_whole_count, makers, standing, support_for, took_turns, unused_after, vote_from,
}
import ./unused { UnusedCuts }

// One division's cut. `division` is an index into the divisions that were given.
pub data Vote { division: Int, position: Int }

// A position where someone cut, and the cuts that are counted for it, in the order of their
// divisions.
pub data Candidate { position: Int, votes: List<Vote> }

pub fn Candidate.support(self) -> Int { @votes.size }

// Returns how many divisions have to cut at exactly one position to make it firm. That's more than
// half of them, and never so few that a firm position could be rejected.
pub fn quorum_for(division_count: Size, min_support: Int) -> Int {
  claim result == turns.quorum_of(division_count, min_support)

  max(division_count / 2 + 1, min_support)
}

// What decides a position's turn, with what matters most first. Firm positions go before all
// others. After that comes the most support, then the least total distance to the votes, and then
// the earliest position. None of it depends on the order of the divisions.
data Rank { is_firm: Bool, support: Size, distance: i128, position: Int }

fn rank_of(candidate: Candidate, unused: UnusedCuts, quorum: Int) -> Rank {
  proved require are_all_votes(candidate.votes, unused.lists, candidate.position, unused.tolerance)
  claim result.as_standing() == standing(unused.lists, candidate.position, unused.tolerance, quorum)

  Candidate { position, votes } = candidate
  proof votes_make_standing(votes, unused.lists, position, unused.tolerance)
  is_firm = votes.count(vote => vote.position == position) >= quorum
  distance = votes.sum(vote => i128((vote.position - position).abs()))
  Rank { is_firm, support: votes.size, distance, position }
}

fn goes_before(a: Rank, b: Rank) -> Bool {
  claim result == is_ahead(a.as_standing(), b.as_standing())

  (not a.is_firm, -a.support, a.distance, a.position)
    < (not b.is_firm, -b.support, b.distance, b.position)
}

// Returns candidates in order of position. Every cut is a vote for exactly one of them.
pub fn candidates(divisions: [List<Int>], tolerance: Int, quorum: Int) -> List<Candidate> {
  proved require tolerance >= 0
  claim is_fair_count(result, divisions, tolerance)
  claim is_strongest_first(result, divisions, tolerance, quorum)

  var chosen = take_turns(divisions, tolerance, quorum)
  proof turns_are_fair(chosen, divisions, tolerance, quorum)
  chosen.sort_by(candidate => candidate.position)
  chosen
}

// Returns the candidates in the order in which they're taken.
fn take_turns(divisions: [List<Int>], tolerance: Int, quorum: Int) -> List<Candidate> {
  proved require tolerance >= 0
  claim is_whole_count(result, divisions, tolerance, quorum)
  claim terminates

  var unused = UnusedCuts(divisions, tolerance)
  var queue = first_queue(unused, quorum)
  var chosen = List<Candidate>()
  loop {
    invariant took_turns(chosen, divisions, tolerance, quorum)
    invariant unused.tolerance == tolerance
      and unused.lists == unused_after(chosen, divisions, tolerance)

    // Every unused cut has a rank in the queue, which is at least as good as its true one.
    invariant is_queue_for(queue.items(), unused.lists, tolerance, quorum)
    decreases queue.size

    strongest = pop_strongest(edit queue, unused, quorum) else return chosen
    unused.use_up(strongest)
    chosen.push(strongest)
  }
}

// Ranks every position where someone cut.
fn first_queue(unused: UnusedCuts, quorum: Int) -> Heap<Rank> {
  claim is_queue_for(result.items(), unused.lists, unused.tolerance, quorum)

  positions = unused.positions()
  ranks = positions.map(position => rank_of(unused.candidate_at(position), unused, quorum))
  prove every at, rank in ranks {
    rank.as_standing() == standing(unused.lists, positions[at], unused.tolerance, quorum)
  }

  prove are_queued(ranks, unused.lists, unused.tolerance, quorum)
  Heap.of(ranks, goes_before)
}

// Returns the candidate whose turn it is, or none once every cut is used up.
//
// A rank only gets worse as cuts are used up. So if the first in the queue is still what it was,
// it's the best of all, and the others needn't be brought up to date.
fn pop_strongest(edit queue: Heap<Rank>, unused: UnusedCuts, quorum: Int) -> Candidate? {
  spec lists = unused.lists
  spec tolerance = unused.tolerance

  proved require is_queue_for(queue.items(), lists, tolerance, quorum)
  claim if result is some(strongest) {
    is_strongest(lists, strongest.position, tolerance, quorum)
      and are_all_votes(strongest.votes, lists, strongest.position, tolerance)
      and is_queue_for(
        queue.items(),
        after_turn(lists, strongest.position, tolerance),
        tolerance,
        quorum,
      )
      and queue.size < old queue.size
  } else {
    every cut: Int { not is_unused(lists, cut) }
  }

  claim terminates

  loop {
    invariant is_queue_for(queue.items(), lists, tolerance, quorum) and queue.size <= old queue.size
    decreases (queue.size, stale_count(queue.items(), lists, tolerance, quorum))

    spec waiting = queue.items()
    queued = try queue.pop(goes_before)
    candidate = unused.candidate_if_unused(queued.position) else continue
    rank = rank_of(candidate, unused, quorum)
    if rank == queued {
      prove is_strongest(lists, queued.position, tolerance, quorum)
      proof queue_outlasts_turn(queue.items(), lists, queued.position, tolerance, quorum)
      return candidate
    }

    spec rest = queue.items()
    queue.push(rank, goes_before)
    proof requeuing_helps(waiting, rest, queue.items(), queued, rank, lists, tolerance, quorum)
  }
}
