// Why the queue takes the candidates in turn, and why that's a fair count.
part of voting

spec fn distance_of(votes: [Vote], position: Int) -> Int {
  votes.sum(vote => apart(vote.position, position))
}

spec fn exact_count(votes: [Vote], position: Int) -> Int {
  votes.count(vote => vote.position == position)
}

spec fn Rank.as_standing(self) -> Standing {
  Standing { is_firm: @is_firm, support: @support, distance: @distance, position: @position }
}

pub proof fn votes_make_standing(
  votes: [Vote],
  unused: [List<Int>],
  position: Int,
  tolerance: Int,
) {
  require are_all_votes(votes, unused, position, tolerance)
  decreases unused.size
  claim support_for(unused, position, tolerance) == votes.size
  claim distance_to(unused, position, tolerance) == distance_of(votes, position)
  claim if tolerance >= 0 { makers(unused, position) == exact_count(votes, position) }

  if unused.last() is some(cuts) {
    earlier = unused[..unused.size - 1]
    if vote_from(cuts, position, tolerance) is none {
      votes_make_standing(votes, earlier, position, tolerance)
    } else {
      votes_make_standing(votes[..votes.size - 1], earlier, position, tolerance)
    }
  }
}

spec fn is_queue_for(queue: [Rank], unused: [List<Int>], tolerance: Int, quorum: Int) -> Bool {
  is_heap(queue, goes_before) and are_queued(queue, unused, tolerance, quorum)
}

// Each unused cut has a rank in the queue, which is at least as good as its true one.
spec fn are_queued(queue: [Rank], unused: [List<Int>], tolerance: Int, quorum: Int) -> Bool {
  every position: Int {
    if is_unused(unused, position) { is_queued(queue, unused, position, tolerance, quorum) }
  }
}

spec fn is_queued(
  queue: [Rank],
  unused: [List<Int>],
  position: Int,
  tolerance: Int,
  quorum: Int,
) -> Bool {
  any rank in queue {
    rank.position == position
      and not is_ahead(standing(unused, position, tolerance, quorum), rank.as_standing())
  }
}

// How many ranks are out of date. Between two turns, each is only brought up to date once.
spec fn stale_count(queue: [Rank], unused: [List<Int>], tolerance: Int, quorum: Int) -> Int {
  queue.count(rank => rank.as_standing() != standing(unused, rank.position, tolerance, quorum))
}

proof fn requeuing_helps(
  before: [Rank],
  rest: [Rank],
  after: [Rank],
  stale: Rank,
  fresh: Rank,
  unused: [List<Int>],
  tolerance: Int,
  quorum: Int,
) {
  require is_permutation(rest + [stale], before), is_permutation(after, rest + [fresh])
  require fresh.as_standing() == standing(unused, stale.position, tolerance, quorum), stale != fresh
  require are_queued(before, unused, tolerance, quorum)
  claim are_queued(after, unused, tolerance, quorum)
  claim 0
    <= stale_count(after, unused, tolerance, quorum)
    < stale_count(before, unused, tolerance, quorum)

  prove after.has(fresh) and every other in rest { after.has(other) }
}

proof fn queue_outlasts_turn(
  queue: [Rank],
  unused: [List<Int>],
  taken: Int,
  tolerance: Int,
  quorum: Int,
) {
  require tolerance >= 0
  require every position: Int {
    if is_unused(unused, position) and position != taken {
      is_queued(queue, unused, position, tolerance, quorum)
    }
  }

  spec after = after_turn(unused, taken, tolerance)

  claim are_queued(queue, after, tolerance, quorum)

  prove every position: Int {
    if is_unused(after, position) { is_queued(queue, after, position, tolerance, quorum) }
  } by {
    no_turn_improves(unused, taken, position, tolerance)
  }
}

proof fn no_turn_improves(unused: [List<Int>], taken: Int, position: Int, tolerance: Int) {
  decreases unused.size

  spec after = after_turn(unused, taken, tolerance)

  claim makers(after, position) <= makers(unused, position)
  claim support_for(after, position, tolerance) <= support_for(unused, position, tolerance)
  claim if support_for(after, position, tolerance) == support_for(unused, position, tolerance) {
    distance_to(after, position, tolerance) >= distance_to(unused, position, tolerance)
  }

  if unused.size > 0 {
    no_turn_improves(unused[..unused.size - 1], taken, position, tolerance)
  }
}

proof fn turns_are_fair(taken: [Candidate], divisions: [List<Int>], tolerance: Int, quorum: Int) {
  require took_turns(taken, divisions, tolerance, quorum), tolerance >= 0
  decreases taken.size

  spec unused = unused_after(taken, divisions, tolerance)

  claim are_used_up(taken, unused, divisions, tolerance)
  claim are_distinct(taken)
  claim are_unused_or_counted(unused, taken, divisions)

  if taken.size > 0 {
    turns_are_fair(taken[..taken.size - 1], divisions, tolerance, quorum)
  }
}

// Neither a chosen candidate's votes nor its position can be used again.
spec fn are_used_up(
  chosen: [Candidate],
  unused: [List<Int>],
  divisions: [List<Int>],
  tolerance: Int,
) -> Bool {
  every candidate in chosen {
    has_fair_votes(candidate, divisions, tolerance)
      and is_someones_cut(candidate)
      and not is_unused(unused, candidate.position)
      and every vote in candidate.votes {
        0 <= vote.division < unused.size and not unused[vote.division].has(vote.position)
      }
  }
}

spec fn are_distinct(chosen: [Candidate]) -> Bool {
  every j in 0..chosen.size {
    every i in 0..j {
      chosen[i].position != chosen[j].position and share_no_vote(chosen[i], chosen[j])
    }
  }
}

spec fn are_unused_or_counted(
  unused: [List<Int>],
  chosen: [Candidate],
  divisions: [List<Int>],
) -> Bool {
  unused.size == divisions.size and every division, cuts in divisions {
    every cut in cuts {
      unused[division].has(cut) or is_counted(chosen, division, cut)
    }
  }
}
