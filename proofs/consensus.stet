// Why the turns overlook no cut that enough people made, and ignore the order of the divisions.
part of cuts

// Cuts that enough people made outlast the other turns.

// Whether a candidate within the tolerance was firm from the start, and has at least a quorum's
// votes.
spec fn has_firm_near(
  candidates: [Candidate],
  divisions: [List<Int>],
  cut: Int,
  tolerance: Int,
  quorum: Int,
) -> Bool {
  any candidate in candidates {
    apart(candidate.position, cut) <= tolerance
      and is_firm(divisions, candidate.position, quorum)
      and candidate.votes.size >= quorum
  }
}

spec fn are_among(some_cuts: [List<Int>], all: [List<Int>]) -> Bool {
  some_cuts.size == all.size and every index, cuts in some_cuts {
    every cut in cuts { all[index].has(cut) }
  }
}

proof fn support_grows(fewer: [List<Int>], more: [List<Int>], position: Int, tolerance: Int) {
  require fewer.size == more.size,
    every index, cuts in fewer {
      every cut in cuts {
        if apart(cut, position) <= tolerance { more[index].has(cut) }
      }
    }

  decreases fewer.size
  claim supporters(fewer, position, tolerance) <= supporters(more, position, tolerance)
  claim supporters(more, position, tolerance) == support_for(more, position, tolerance)

  if fewer.size > 0 {
    support_grows(fewer[..fewer.size - 1], more[..more.size - 1], position, tolerance)
  }
}

// While the spare cuts have enough support for one of them, so has the strongest candidate. Then
// it's accepted, and takes none of them.
proof fn spare_cuts_stay(
  taken: [Candidate],
  divisions: [List<Int>],
  spare: [List<Int>],
  cut: Int,
  tolerance: Int,
  quorum: Int,
  min_support: Int,
) {
  require took_turns(taken, divisions, tolerance, quorum), are_among(spare, divisions)
  require tolerance >= 0, quorum >= min_support
  require 0 < cut < Int.max_value(),
    is_unused(spare, cut),
    supporters(spare, cut, tolerance) >= min_support
  require every candidate in taken {
    candidate.votes.size < min_support or every vote in candidate.votes {
      not (0 <= vote.division < spare.size and spare[vote.division].has(vote.position))
    }
  }

  decreases taken.size
  claim are_among(spare, unused_after(taken, divisions, tolerance))

  if taken.last() is some(last) {
    earlier = taken[..taken.size - 1]
    unused = unused_after(earlier, divisions, tolerance)
    spare_cuts_stay(earlier, divisions, spare, cut, tolerance, quorum, min_support)
    support_grows(spare, unused, cut, tolerance)
    voting.votes_make_standing(last.votes, unused, last.position, tolerance)
    prove last.votes.size >= min_support
  }
}

// Only a candidate whose votes are all exact can go before a cut that everyone still has.
proof fn shared_cut_stays(
  taken: [Candidate],
  divisions: [List<Int>],
  cut: Int,
  tolerance: Int,
  quorum: Int,
) {
  require took_turns(taken, divisions, tolerance, quorum), tolerance >= 0, 0 < cut < Int.max_value()
  require every cuts in divisions { cuts.has(cut) }, quorum <= divisions.size
  decreases taken.size
  claim has_unanimous(taken, cut, divisions.size)
    or every cuts in unused_after(taken, divisions, tolerance) { cuts.has(cut) }

  if taken.last() is some(last) {
    earlier = taken[..taken.size - 1]
    unused = unused_after(earlier, divisions, tolerance)
    shared_cut_stays(earlier, divisions, cut, tolerance, quorum)
    if not has_unanimous(earlier, cut, divisions.size) {
      prove every cuts in unused { vote_from(cuts, cut, tolerance) == cut }
      prove distance_to(unused, cut, tolerance) == 0
      voting.votes_make_standing(last.votes, unused, last.position, tolerance)
      prove not is_ahead(
        standing(unused, cut, tolerance, quorum),
        standing(unused, last.position, tolerance, quorum),
      )
      prove last.votes.size == unused.size
      prove every vote in last.votes { vote.position == last.position }
    }
  }
}

// Only a firm position can go before a firm cut, and only one within the tolerance takes its votes.
proof fn firm_cut_stays(
  taken: [Candidate],
  divisions: [List<Int>],
  cut: Int,
  tolerance: Int,
  quorum: Int,
) {
  require took_turns(taken, divisions, tolerance, quorum), tolerance >= 0, quorum > 0
  require is_firm(divisions, cut, quorum)
  decreases taken.size
  claim has_firm_near(taken, divisions, cut, tolerance, quorum)
    or is_firm(unused_after(taken, divisions, tolerance), cut, quorum)

  if taken.last() is some(last) {
    earlier = taken[..taken.size - 1]
    unused = unused_after(earlier, divisions, tolerance)
    firm_cut_stays(earlier, divisions, cut, tolerance, quorum)
    if not has_firm_near(earlier, divisions, cut, tolerance, quorum) {
      // The cut was still firm at this turn, so whatever took the turn was firm too.
      prove is_firm(unused, last.position, quorum)
      if apart(last.position, cut) <= tolerance {
        voting.votes_make_standing(last.votes, unused, last.position, tolerance)
        makers_grow(unused, divisions, last.position)
      } else {
        makers_grow(unused, after_turn(unused, last.position, tolerance), cut)
      }
    }
  }
}

proof fn makers_grow(fewer: [List<Int>], more: [List<Int>], position: Int) {
  require fewer.size == more.size,
    every index, cuts in fewer {
      if cuts.has(position) { more[index].has(position) }
    }

  decreases fewer.size
  claim makers(fewer, position) <= makers(more, position)

  if fewer.size > 0 {
    makers_grow(fewer[..fewer.size - 1], more[..more.size - 1], position)
  }
}

// Reordered divisions take the same turns.

proof fn same_are_accepted(ours: [Candidate], theirs: [Candidate], min_support: Int) {
  require have_same_support(ours, theirs)
  decreases ours.size
  claim positions_of(ours.filter(candidate => candidate.votes.size >= min_support))
    == positions_of(theirs.filter(candidate => candidate.votes.size >= min_support))

  if ours.size > 0 {
    same_are_accepted(ours[..ours.size - 1], theirs[..ours.size - 1], min_support)
  }
}

proof fn one_count_is_strongest_first(
  one: [Candidate],
  other: [Candidate],
  a: [List<Int>],
  b: [List<Int>],
  tolerance: Int,
  quorum: Int,
) {
  require is_permutation(a, b), is_rising(positions_of(one)), is_rising(positions_of(other))
  require is_strongest_first(one, a, tolerance, quorum),
    is_strongest_first(other, b, tolerance, quorum)
  claim are_renumbered(one, other, a, b)

  prove every ours: List<Candidate> {
    every theirs: List<Candidate> {
      if is_permutation(one, ours)
          and is_whole_count(ours, a, tolerance, quorum)
          and is_permutation(other, theirs)
          and is_whole_count(theirs, b, tolerance, quorum) {
        are_renumbered(one, other, a, b)
      }
    }
  } by {
    size = min(ours.size, theirs.size)
    earlier_turns(ours, a, tolerance, quorum, size)
    earlier_turns(theirs, b, tolerance, quorum, size)
    turns_are_the_same(ours[..size], theirs[..size], a, b, tolerance, quorum)
    sorting_keeps_them_alike(one, other, ours, theirs, a, b)
  }
}

proof fn sorting_keeps_them_alike(
  one: [Candidate],
  other: [Candidate],
  ours: [Candidate],
  theirs: [Candidate],
  a: [List<Int>],
  b: [List<Int>],
) {
  require is_permutation(one, ours),
    is_permutation(other, theirs),
    are_renumbered(ours, theirs, a, b)
  require is_rising(positions_of(one)), is_rising(positions_of(other))
  claim are_renumbered(one, other, a, b)

  prove every at in 0..one.size { is_renumbered(one[at], other[at], a, b) } by {
    if ours.find_where(candidate => identical(candidate, one[at])) is some(turn) {
      prove theirs[turn].position == other[at].position
    }
  }
}

proof fn earlier_turns(
  taken: [Candidate],
  divisions: [List<Int>],
  tolerance: Int,
  quorum: Int,
  size: Int,
) {
  require took_turns(taken, divisions, tolerance, quorum), 0 <= size <= taken.size
  decreases taken.size
  claim took_turns(taken[..size], divisions, tolerance, quorum)
  claim if size < taken.size {
    is_unused(unused_after(taken[..size], divisions, tolerance), taken[size].position)
  }

  if size < taken.size {
    earlier_turns(taken[..taken.size - 1], divisions, tolerance, quorum, size)
  }
}

// No two positions stand equally well, and a standing is a count and a sum over the divisions. So
// each turn goes to the same position, and leaves each division with the same cuts.
proof fn turns_are_the_same(
  ours: [Candidate],
  theirs: [Candidate],
  a: [List<Int>],
  b: [List<Int>],
  tolerance: Int,
  quorum: Int,
) {
  require is_permutation(a, b), ours.size == theirs.size
  require took_turns(ours, a, tolerance, quorum), took_turns(theirs, b, tolerance, quorum)
  decreases ours.size
  claim are_renumbered(ours, theirs, a, b)
  claim is_permutation(unused_after(ours, a, tolerance), unused_after(theirs, b, tolerance))
  claim every i in 0..a.size {
    every j in 0..b.size {
      if a[i] == b[j] {
        unused_after(ours, a, tolerance)[i] == unused_after(theirs, b, tolerance)[j]
      }
    }
  }

  if ours.last() is some(one) and theirs.last() is some(other) {
    our_unused = unused_after(ours[..ours.size - 1], a, tolerance)
    their_unused = unused_after(theirs[..theirs.size - 1], b, tolerance)
    turns_are_the_same(ours[..ours.size - 1], theirs[..theirs.size - 1], a, b, tolerance, quorum)
    order_is_ignored(our_unused, their_unused, one.position, tolerance)
    order_is_ignored(our_unused, their_unused, other.position, tolerance)
    prove one.position == other.position
    voting.votes_make_standing(one.votes, our_unused, one.position, tolerance)
    voting.votes_make_standing(other.votes, their_unused, other.position, tolerance)
  }
}

proof fn order_is_ignored(a: [List<Int>], b: [List<Int>], position: Int, tolerance: Int) {
  require is_permutation(a, b)
  claim is_unused(a, position) == is_unused(b, position)
  claim makers(a, position) == makers(b, position)
  claim support_for(a, position, tolerance) == support_for(b, position, tolerance)
  claim distance_to(a, position, tolerance) == distance_to(b, position, tolerance)
  claim is_permutation(after_turn(a, position, tolerance), after_turn(b, position, tolerance))
}
