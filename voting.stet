// Groups the cuts of several divisions into candidates for their consensus.
//
// It repeatedly takes the position that has the most support among the cuts that are still free.
// Only a position where someone cut can be a candidate. Otherwise two cuts that are too far apart
// to mean the same thing could support a point between them.

part proofs/voting

import sorted { SortedMap }
import ./rules { apart, has_fair_votes, is_counted, is_fair_count, is_someones_cut, share_no_vote }

// One division's cut. `division` is an index into the divisions that were given.
pub data Vote { division: Int, position: Int }

// A position where someone cut, and the cuts that are counted for it, in the order of their
// divisions.
pub data Candidate { position: Int, votes: List<Vote> }

pub fn Candidate.support(self) -> Int { @votes.size }

// One division's cuts that haven't been counted yet.
type FreeCuts = SortedMap<Int, ()>

// The order in which candidates are taken. It doesn't depend on the order of the divisions.
data Rank { support: Int, distance: i128, position: Int }

fn Candidate.rank(self) -> Rank {
  distance = @votes.sum(vote => i128((vote.position - @position).abs()))
  Rank { support: @support(), distance, position: @position }
}

fn goes_before(a: Rank, b: Rank) -> Bool {
  (-a.support, a.distance, a.position) < (-b.support, b.distance, b.position)
}

// Returns candidates in order of position. Every cut is a vote for exactly one of them.
pub fn candidates(divisions: [List<Int>], tolerance: Int) -> List<Candidate> {
  proved require tolerance >= 0
  claim is_fair_count(result, divisions, tolerance)

  var free = divisions.map(cuts => all_free(cuts))
  positions = Set.of(divisions.flat_map(cuts => cuts)).keys()
  var queue = Heap.of(positions.map(at => gather(free, at, tolerance).rank()), goes_before)

  // A rank only gets worse as cuts are used up. So if the first in the queue is still what it was,
  // it's the best of all, and the others needn't be brought up to date.
  var chosen = List<Candidate>()
  while queue.pop(goes_before) is some(queued) {
    invariant are_left_of(free, divisions)
    invariant are_queued(free, queue.items())
    invariant are_used_up(chosen, free, divisions, tolerance)
    invariant are_distinct(chosen)
    invariant are_free_or_counted(free, chosen, divisions)

    if not free.any(cuts => cuts.has(queued.position)) { continue }
    candidate = gather(free, queued.position, tolerance)
    if candidate.rank() == queued {
      use_up(edit free, candidate.votes)
      chosen.push(candidate)
    } else {
      queue.push(candidate.rank(), goes_before)
    }
  }

  chosen.sort_by(candidate => candidate.position)
  chosen
}

fn all_free(cuts: [Int]) -> FreeCuts {
  claim result.is_valid() and every cut: Int { result.has(cut) == cuts.has(cut) }

  var free = FreeCuts.new()
  for cut in cuts { _ = free.put(cut, ()) }
  free
}

fn use_up(edit free: [FreeCuts], votes: [Vote]) {
  proved require are_valid(free)
  claim are_valid(free)
  claim every division in 0..free.size {
    every cut: Int {
      free[division].has(cut)
        == ((old free)[division].has(cut) and not has_vote(votes, division, cut))
    }
  }

  for at, vote in votes {
    invariant are_valid(free)
    invariant every division in 0..free.size {
      every cut: Int {
        free[division].has(cut)
          == ((old free)[division].has(cut) and not has_vote(votes[..at], division, cut))
      }
    }

    _ = free[vote.division].remove(vote.position)
  }
}

// Each division votes with its nearest free cut, if that's within the tolerance.
fn gather(free: [FreeCuts], position: Int, tolerance: Int) -> Candidate {
  proved require are_valid(free), tolerance >= 0
  claim result.position == position
  claim are_gathered(result.votes, free, free.size, position, tolerance)

  var votes = List<Vote>()
  for division, cuts in free {
    if nearest(cuts, position) is some(cut) and (cut - position).abs() <= tolerance {
      votes.push(Vote { division, position: cut })
    }
  }

  Candidate { position, votes }
}

// A tie goes to the earlier cut.
fn nearest(cuts: FreeCuts, position: Int) -> Int? {
  proved require cuts.is_valid()
  claim if result is some(cut) { cuts.has(cut) }
  claim if cuts.has(position) { result == position }

  var earlier = cuts.iter().at_most(position).descending()
  var later = cuts.iter().greater_than(position)
  before = earlier.next()?.key
  after = later.next()?.key
  if before is some(low) and after is some(high) and high - position < position - low {
    return high
  }

  before else after
}
