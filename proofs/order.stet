// The order in which the divisions are listed doesn't change their consensus.
part of cuts

pub proof fn reordering_only_renumbers_the_votes(
  a: [Division],
  b: [Division],
  tolerance: Int,
  min_support: Int,
) {
  require is_permutation(a, b)
  claim (consensus(a, tolerance, min_support) succeeds)
    == (consensus(b, tolerance, min_support) succeeds)
  claim if consensus(a, tolerance, min_support) returns one
      and consensus(b, tolerance, min_support) returns other {
    are_renumbered(one.candidates, other.candidates, cuts_of(a), cuts_of(b))
      and are_alike(one, other)
      and one.division() == other.division()
  }

  if consensus(a, tolerance, min_support) returns one
      and consensus(b, tolerance, min_support) returns other {
    one_count_is_strongest_first(
      one.candidates,
      other.candidates,
      cuts_of(a),
      cuts_of(b),
      tolerance,
      quorum_of(a.size, min_support),
    )
    same_are_accepted(one.candidates, other.candidates, min_support)
  }
}

// Whether the candidates are the same, and each division gives them the same votes wherever it's
// listed.
spec fn are_renumbered(
  ours: [Candidate],
  theirs: [Candidate],
  a: [List<Int>],
  b: [List<Int>],
) -> Bool {
  ours.size == theirs.size
    and every at in 0..ours.size { is_renumbered(ours[at], theirs[at], a, b) }
}

spec fn is_renumbered(one: Candidate, other: Candidate, a: [List<Int>], b: [List<Int>]) -> Bool {
  one.position == other.position and one.votes.size == other.votes.size and every i in 0..a.size {
    every j in 0..b.size {
      if a[i] == b[j] {
        every cut: Int {
          turns.has_vote(one.votes, i, cut) == turns.has_vote(other.votes, j, cut)
        }
      }
    }
  }
}

// Whether two consensuses are the same, apart from who gave the votes.
spec fn are_alike(one: Consensus, other: Consensus) -> Bool {
  one.length == other.length
    and one.division_count == other.division_count
    and one.tolerance == other.tolerance
    and have_same_support(one.candidates, other.candidates)
}

spec fn have_same_support(ours: [Candidate], theirs: [Candidate]) -> Bool {
  ours.size == theirs.size and every at in 0..ours.size {
    ours[at].position == theirs[at].position and ours[at].votes.size == theirs[at].votes.size
  }
}

proof fn same_are_accepted(ours: [Candidate], theirs: [Candidate], min_support: Int) {
  require have_same_support(ours, theirs)
  decreases ours.size
  claim positions_of(ours.filter(candidate => candidate.votes.size >= min_support))
    == positions_of(theirs.filter(candidate => candidate.votes.size >= min_support))

  if ours.size > 0 {
    same_are_accepted(ours[..ours.size - 1], theirs[..ours.size - 1], min_support)
  }
}

proof fn one_count_is_strongest_first(
  one: [Candidate],
  other: [Candidate],
  a: [List<Int>],
  b: [List<Int>],
  tolerance: Int,
  quorum: Int,
) {
  require is_permutation(a, b), is_rising(positions_of(one)), is_rising(positions_of(other))
  require is_strongest_first(one, a, tolerance, quorum),
    is_strongest_first(other, b, tolerance, quorum)
  claim are_renumbered(one, other, a, b)

  prove every ours: List<Candidate> {
    every theirs: List<Candidate> {
      if is_permutation(one, ours)
          and is_whole_count(ours, a, tolerance, quorum)
          and is_permutation(other, theirs)
          and is_whole_count(theirs, b, tolerance, quorum) {
        are_renumbered(one, other, a, b)
      }
    }
  } by {
    size = min(ours.size, theirs.size)
    earlier_turns(ours, a, tolerance, quorum, size)
    earlier_turns(theirs, b, tolerance, quorum, size)
    turns_are_the_same(ours[..size], theirs[..size], a, b, tolerance, quorum)
    sorting_keeps_them_alike(one, other, ours, theirs, a, b)
  }
}

proof fn sorting_keeps_them_alike(
  one: [Candidate],
  other: [Candidate],
  ours: [Candidate],
  theirs: [Candidate],
  a: [List<Int>],
  b: [List<Int>],
) {
  require is_permutation(one, ours),
    is_permutation(other, theirs),
    are_renumbered(ours, theirs, a, b)
  require is_rising(positions_of(one)), is_rising(positions_of(other))
  claim are_renumbered(one, other, a, b)

  prove every at in 0..one.size { is_renumbered(one[at], other[at], a, b) } by {
    if ours.find_where(candidate => identical(candidate, one[at])) is some(turn) {
      prove theirs[turn].position == other[at].position
    }
  }
}

proof fn earlier_turns(
  taken: [Candidate],
  divisions: [List<Int>],
  tolerance: Int,
  quorum: Int,
  size: Int,
) {
  require took_turns(taken, divisions, tolerance, quorum), 0 <= size <= taken.size
  decreases taken.size
  claim took_turns(taken[..size], divisions, tolerance, quorum)
  claim if size < taken.size {
    is_unused(unused_after(taken[..size], divisions, tolerance), taken[size].position)
  }

  if size < taken.size {
    earlier_turns(taken[..taken.size - 1], divisions, tolerance, quorum, size)
  }
}

// No two positions stand equally well, and a standing is a count and a sum over the divisions. So
// each turn goes to the same position, and leaves each division with the same cuts.
proof fn turns_are_the_same(
  ours: [Candidate],
  theirs: [Candidate],
  a: [List<Int>],
  b: [List<Int>],
  tolerance: Int,
  quorum: Int,
) {
  require is_permutation(a, b), ours.size == theirs.size
  require took_turns(ours, a, tolerance, quorum), took_turns(theirs, b, tolerance, quorum)
  decreases ours.size
  claim are_renumbered(ours, theirs, a, b)
  claim is_permutation(unused_after(ours, a, tolerance), unused_after(theirs, b, tolerance))
  claim every i in 0..a.size {
    every j in 0..b.size {
      if a[i] == b[j] {
        unused_after(ours, a, tolerance)[i] == unused_after(theirs, b, tolerance)[j]
      }
    }
  }

  if ours.last() is some(one) and theirs.last() is some(other) {
    our_unused = unused_after(ours[..ours.size - 1], a, tolerance)
    their_unused = unused_after(theirs[..theirs.size - 1], b, tolerance)
    turns_are_the_same(ours[..ours.size - 1], theirs[..theirs.size - 1], a, b, tolerance, quorum)
    order_is_ignored(our_unused, their_unused, one.position, tolerance)
    order_is_ignored(our_unused, their_unused, other.position, tolerance)
    prove one.position == other.position
    voting.votes_make_standing(one.votes, our_unused, one.position, tolerance)
    voting.votes_make_standing(other.votes, their_unused, other.position, tolerance)
  }
}

proof fn order_is_ignored(a: [List<Int>], b: [List<Int>], position: Int, tolerance: Int) {
  require is_permutation(a, b)
  claim is_unused(a, position) == is_unused(b, position)
  claim makers(a, position) == makers(b, position)
  claim support_for(a, position, tolerance) == support_for(b, position, tolerance)
  claim distance_to(a, position, tolerance) == distance_to(b, position, tolerance)
  claim is_permutation(after_turn(a, position, tolerance), after_turn(b, position, tolerance))
}
