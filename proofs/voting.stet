// Why the queue takes the candidates in turn, and why that's a fair count.
part of voting

spec fn distance_of(votes: [Vote], position: Int) -> Int {
  votes.sum(vote => apart(vote.position, position))
}

spec fn exact_count(votes: [Vote], position: Int) -> Int {
  votes.count(vote => vote.position == position)
}

spec fn Rank.as_standing(self) -> Standing {
  Standing { is_firm: @is_firm, support: @support, distance: @distance, position: @position }
}

pub proof fn votes_make_standing(votes: [Vote], left: [List<Int>], position: Int, tolerance: Int) {
  require are_all_votes(votes, left, position, tolerance)
  decreases left.size
  claim support_for(left, position, tolerance) == votes.size
  claim distance_to(left, position, tolerance) == distance_of(votes, position)
  claim if tolerance >= 0 { makers(left, position) == exact_count(votes, position) }

  if left.last() is some(cuts) {
    earlier = left[..left.size - 1]
    if vote_from(cuts, position, tolerance) is none {
      votes_make_standing(votes, earlier, position, tolerance)
    } else {
      votes_make_standing(votes[..votes.size - 1], earlier, position, tolerance)
    }
  }
}

spec fn is_queue_for(queue: [Rank], left: [List<Int>], tolerance: Int, quorum: Int) -> Bool {
  is_heap(queue, goes_before) and are_queued(queue, left, tolerance, quorum)
}

// Each cut that's left has a rank in the queue, which is at least as good as its true one.
spec fn are_queued(queue: [Rank], left: [List<Int>], tolerance: Int, quorum: Int) -> Bool {
  every position: Int {
    if is_left(left, position) { is_queued(queue, left, position, tolerance, quorum) }
  }
}

spec fn is_queued(
  queue: [Rank],
  left: [List<Int>],
  position: Int,
  tolerance: Int,
  quorum: Int,
) -> Bool {
  any rank in queue {
    rank.position == position
      and not is_ahead(standing(left, position, tolerance, quorum), rank.as_standing())
  }
}

// How many ranks are out of date. Between two turns, each is only brought up to date once.
spec fn stale_count(queue: [Rank], left: [List<Int>], tolerance: Int, quorum: Int) -> Int {
  queue.count(rank => rank.as_standing() != standing(left, rank.position, tolerance, quorum))
}

proof fn requeuing_helps(
  before: [Rank],
  rest: [Rank],
  after: [Rank],
  stale: Rank,
  fresh: Rank,
  left: [List<Int>],
  tolerance: Int,
  quorum: Int,
) {
  require is_permutation(rest + [stale], before), is_permutation(after, rest + [fresh])
  require fresh.as_standing() == standing(left, stale.position, tolerance, quorum), stale != fresh
  require are_queued(before, left, tolerance, quorum)
  claim are_queued(after, left, tolerance, quorum)
  claim 0
    <= stale_count(after, left, tolerance, quorum)
    < stale_count(before, left, tolerance, quorum)

  prove after.has(fresh) and every other in rest { after.has(other) }
  prove stale_count(after, left, tolerance, quorum) == stale_count(rest, left, tolerance, quorum)
}

proof fn queue_outlasts_turn(
  queue: [Rank],
  left: [List<Int>],
  taken: Int,
  tolerance: Int,
  quorum: Int,
) {
  require tolerance >= 0
  require every position: Int {
    if is_left(left, position) and position != taken {
      is_queued(queue, left, position, tolerance, quorum)
    }
  }

  spec after = after_turn(left, taken, tolerance)

  claim are_queued(queue, after, tolerance, quorum)

  prove every position: Int {
    if is_left(after, position) { is_queued(queue, after, position, tolerance, quorum) }
  } by {
    prove is_left(left, position) and position != taken
    no_turn_improves(left, taken, position, tolerance)
  }
}

proof fn no_turn_improves(left: [List<Int>], taken: Int, position: Int, tolerance: Int) {
  decreases left.size

  spec after = after_turn(left, taken, tolerance)

  claim makers(after, position) <= makers(left, position)
  claim support_for(after, position, tolerance) <= support_for(left, position, tolerance)
  claim if support_for(after, position, tolerance) == support_for(left, position, tolerance) {
    distance_to(after, position, tolerance) >= distance_to(left, position, tolerance)
  }

  if left.size > 0 {
    no_turn_improves(left[..left.size - 1], taken, position, tolerance)
  }
}

proof fn turns_are_fair(taken: [Candidate], divisions: [List<Int>], tolerance: Int, quorum: Int) {
  require took_turns(taken, divisions, tolerance, quorum), tolerance >= 0
  decreases taken.size

  spec left = left_after(taken, divisions, tolerance)

  claim are_used_up(taken, left, divisions, tolerance)
  claim are_distinct(taken)
  claim are_left_or_counted(left, taken, divisions)

  if taken.size > 0 {
    turns_are_fair(taken[..taken.size - 1], divisions, tolerance, quorum)
  }
}

// Neither a chosen candidate's votes nor its position can be used again.
spec fn are_used_up(
  chosen: [Candidate],
  left: [List<Int>],
  divisions: [List<Int>],
  tolerance: Int,
) -> Bool {
  every candidate in chosen {
    has_fair_votes(candidate, divisions, tolerance)
      and is_someones_cut(candidate)
      and not is_left(left, candidate.position)
      and every vote in candidate.votes {
        0 <= vote.division < left.size and not left[vote.division].has(vote.position)
      }
  }
}

spec fn are_distinct(chosen: [Candidate]) -> Bool {
  every j in 0..chosen.size {
    every i in 0..j {
      chosen[i].position != chosen[j].position and share_no_vote(chosen[i], chosen[j])
    }
  }
}

spec fn are_left_or_counted(
  left: [List<Int>],
  chosen: [Candidate],
  divisions: [List<Int>],
) -> Bool {
  left.size == divisions.size and every division, cuts in divisions {
    every cut in cuts { left[division].has(cut) or is_counted(chosen, division, cut) }
  }
}
