// A consensus doesn't overlook a cut that enough people made. These laws don't mention how the
// candidates are chosen, so they would catch a mistake in turns.stet too.
part of cuts

// The accepted cut may be twice the tolerance away, if a stronger one took some of these votes.
pub proof fn a_well_supported_cut_is_found(
  divisions: [Division],
  tolerance: Int,
  min_support: Int,
  cut: Int,
) {
  require any division in divisions { division.cuts.has(cut) }
  require divisions.count(division => division.cuts.any(own => apart(own, cut) <= tolerance))
    >= min_support
  claim if consensus(divisions, tolerance, min_support) returns found {
    any accepted in found.division().cuts { apart(accepted, cut) <= 2 * tolerance }
  }

  if consensus(divisions, tolerance, min_support) returns found {
    all = cuts_of(divisions)
    accepted = found.accepted()
    if not accepted.any(candidate => apart(candidate.position, cut) <= 2 * tolerance) {
      no_other_cut_could_be_accepted(divisions, tolerance, min_support, cut)
      prove every candidate in accepted {
        every vote in candidate.votes { apart(vote.position, cut) > tolerance }
      }

      prove every index, division in divisions {
        every own in division.cuts {
          if apart(own, cut) <= tolerance { spare_cuts(accepted, all)[index].has(own) }
        }
      }

      prove is_unused(spare_cuts(accepted, all), cut)
      support_grows(all, spare_cuts(accepted, all), cut, tolerance)
    }
  }
}

// The cuts that weren't counted for an accepted one don't have enough support for another.
pub proof fn no_other_cut_could_be_accepted(
  divisions: [Division],
  tolerance: Int,
  min_support: Int,
  cut: Int,
) {
  claim if consensus(divisions, tolerance, min_support) returns found {
    spare = spare_cuts(found.accepted(), cuts_of(divisions))
    if is_unused(spare, cut) { supporters(spare, cut, tolerance) < min_support }
  }

  if consensus(divisions, tolerance, min_support) returns found {
    all = cuts_of(divisions)
    quorum = quorum_of(divisions.size, min_support)
    spare = spare_cuts(found.accepted(), all)
    prove quorum >= min_support and are_among(spare, all)
    prove every taken: List<Candidate> {
      if is_permutation(found.candidates, taken)
          and is_whole_count(taken, all, tolerance, quorum)
          and is_unused(spare, cut) {
        supporters(spare, cut, tolerance) < min_support
      }
    } by {
      if supporters(spare, cut, tolerance) >= min_support {
        prove every candidate in taken {
          if candidate.votes.size >= min_support { found.accepted().has(candidate) }
        }

        spare_cuts_stay(taken, all, spare, cut, tolerance, quorum, min_support)
        prove is_unused(unused_after(taken, all, tolerance), cut)
      }
    }
  }
}

// If everyone cut at a position, it's a candidate with all their votes, and so is accepted.
pub proof fn a_cut_that_everyone_made_is_kept(
  divisions: [Division],
  tolerance: Int,
  min_support: Int,
  cut: Int,
) {
  require every division in divisions { division.cuts.has(cut) }
  claim if consensus(divisions, tolerance, min_support) returns found {
    has_unanimous(found.candidates, cut, divisions.size) and found.division().cuts.has(cut)
  }

  if consensus(divisions, tolerance, min_support) returns found {
    all = cuts_of(divisions)
    quorum = quorum_of(divisions.size, min_support)
    prove every taken: List<Candidate> {
      if is_permutation(found.candidates, taken) and is_whole_count(taken, all, tolerance, quorum) {
        has_unanimous(found.candidates, cut, divisions.size)
      }
    } by {
      shared_cut_stays(taken, all, cut, tolerance, quorum)
      prove not is_unused(unused_after(taken, all, tolerance), cut)
      prove not unused_after(taken, all, tolerance)[0].has(cut)
    }
  }
}

// A cut that most people made exactly, and enough of them, can only give way to another such cut.
pub proof fn a_cut_that_a_majority_made_is_kept(
  divisions: [Division],
  tolerance: Int,
  min_support: Int,
  cut: Int,
) {
  claim if consensus(divisions, tolerance, min_support) returns found
      and is_majority_cut(divisions, cut, min_support) {
    any accepted in found.division().cuts {
      apart(accepted, cut) <= tolerance and is_majority_cut(divisions, accepted, min_support)
    }
  }

  if consensus(divisions, tolerance, min_support) returns found
      and is_majority_cut(divisions, cut, min_support) {
    all = cuts_of(divisions)
    quorum = quorum_of(divisions.size, min_support)
    prove every position: Int {
      is_majority_cut(divisions, position, min_support) == is_firm(all, position, quorum)
    }

    prove every taken: List<Candidate> {
      if is_permutation(found.candidates, taken) and is_whole_count(taken, all, tolerance, quorum) {
        has_firm_near(found.candidates, all, cut, tolerance, quorum)
      }
    } by {
      firm_cut_stays(taken, all, cut, tolerance, quorum)
    }
  }
}

spec fn is_majority_cut(divisions: [Division], cut: Int, min_support: Int) -> Bool {
  makers = divisions.count(division => division.cuts.has(cut))
  2 * makers > divisions.size and makers >= min_support
}

// How many of the divisions have a cut within the tolerance of this position.
spec fn supporters(divisions: [List<Int>], position: Int, tolerance: Int) -> Int {
  divisions.count(cuts => cuts.any(cut => apart(cut, position) <= tolerance))
}

// Each division's cuts that aren't a vote for one of these candidates.
spec fn spare_cuts(candidates: [Candidate], divisions: [List<Int>]) -> [List<Int>] {
  claim result.size == divisions.size and every index, cuts in result {
    cuts == divisions[index].filter(cut => not is_counted(candidates, index, cut))
  }

  range_list(0, divisions.size)
    .map(index => divisions[index].filter(cut => not is_counted(candidates, index, cut)))
}

spec fn has_unanimous(candidates: [Candidate], cut: Int, division_count: Int) -> Bool {
  any candidate in candidates {
    candidate.position == cut
      and candidate.votes.size == division_count
      and every vote in candidate.votes { vote.position == cut }
  }
}

// Whether a candidate within the tolerance was firm from the start, and has at least a quorum's
// votes.
spec fn has_firm_near(
  candidates: [Candidate],
  divisions: [List<Int>],
  cut: Int,
  tolerance: Int,
  quorum: Int,
) -> Bool {
  any candidate in candidates {
    apart(candidate.position, cut) <= tolerance
      and is_firm(divisions, candidate.position, quorum)
      and candidate.votes.size >= quorum
  }
}

spec fn are_among(some_cuts: [List<Int>], all: [List<Int>]) -> Bool {
  some_cuts.size == all.size and every index, cuts in some_cuts {
    every cut in cuts { all[index].has(cut) }
  }
}

proof fn support_grows(fewer: [List<Int>], more: [List<Int>], position: Int, tolerance: Int) {
  require fewer.size == more.size,
    every index, cuts in fewer {
      every cut in cuts {
        if apart(cut, position) <= tolerance { more[index].has(cut) }
      }
    }

  decreases fewer.size
  claim supporters(fewer, position, tolerance) <= supporters(more, position, tolerance)
  claim supporters(more, position, tolerance) == support_for(more, position, tolerance)

  if fewer.size > 0 {
    support_grows(fewer[..fewer.size - 1], more[..more.size - 1], position, tolerance)
  }
}

// While the spare cuts have enough support for one of them, so has the strongest candidate. Then
// it's accepted, and takes none of them.
proof fn spare_cuts_stay(
  taken: [Candidate],
  divisions: [List<Int>],
  spare: [List<Int>],
  cut: Int,
  tolerance: Int,
  quorum: Int,
  min_support: Int,
) {
  require took_turns(taken, divisions, tolerance, quorum), are_among(spare, divisions)
  require tolerance >= 0, quorum >= min_support
  require 0 < cut < Int.max_value(),
    is_unused(spare, cut),
    supporters(spare, cut, tolerance) >= min_support
  require every candidate in taken {
    candidate.votes.size < min_support or every vote in candidate.votes {
      not (0 <= vote.division < spare.size and spare[vote.division].has(vote.position))
    }
  }

  decreases taken.size
  claim are_among(spare, unused_after(taken, divisions, tolerance))

  if taken.last() is some(last) {
    earlier = taken[..taken.size - 1]
    unused = unused_after(earlier, divisions, tolerance)
    spare_cuts_stay(earlier, divisions, spare, cut, tolerance, quorum, min_support)
    support_grows(spare, unused, cut, tolerance)
    voting.votes_make_standing(last.votes, unused, last.position, tolerance)
    prove last.votes.size >= min_support
  }
}

// Only a candidate whose votes are all exact can go before a cut that everyone still has.
proof fn shared_cut_stays(
  taken: [Candidate],
  divisions: [List<Int>],
  cut: Int,
  tolerance: Int,
  quorum: Int,
) {
  require took_turns(taken, divisions, tolerance, quorum), tolerance >= 0, 0 < cut < Int.max_value()
  require every cuts in divisions { cuts.has(cut) }, quorum <= divisions.size
  decreases taken.size
  claim has_unanimous(taken, cut, divisions.size)
    or every cuts in unused_after(taken, divisions, tolerance) { cuts.has(cut) }

  if taken.last() is some(last) {
    earlier = taken[..taken.size - 1]
    unused = unused_after(earlier, divisions, tolerance)
    shared_cut_stays(earlier, divisions, cut, tolerance, quorum)
    if not has_unanimous(earlier, cut, divisions.size) {
      prove every cuts in unused { vote_from(cuts, cut, tolerance) == cut }
      prove support_for(unused, cut, tolerance) == unused.size
      prove distance_to(unused, cut, tolerance) == 0
      voting.votes_make_standing(last.votes, unused, last.position, tolerance)
      prove is_unused(unused, cut)
      prove makers(unused, cut) == unused.size
      prove not is_ahead(
        standing(unused, cut, tolerance, quorum),
        standing(unused, last.position, tolerance, quorum),
      )
      prove last.votes.size == unused.size
      prove every vote in last.votes { vote.position == last.position }
    }
  }
}

// Only a firm position can go before a firm cut, and only one within the tolerance takes its votes.
proof fn firm_cut_stays(
  taken: [Candidate],
  divisions: [List<Int>],
  cut: Int,
  tolerance: Int,
  quorum: Int,
) {
  require took_turns(taken, divisions, tolerance, quorum), tolerance >= 0, quorum > 0
  require is_firm(divisions, cut, quorum)
  decreases taken.size
  claim has_firm_near(taken, divisions, cut, tolerance, quorum)
    or is_firm(unused_after(taken, divisions, tolerance), cut, quorum)

  if taken.last() is some(last) {
    earlier = taken[..taken.size - 1]
    unused = unused_after(earlier, divisions, tolerance)
    firm_cut_stays(earlier, divisions, cut, tolerance, quorum)
    if not has_firm_near(earlier, divisions, cut, tolerance, quorum) {
      // The cut was still firm at this turn, so whatever took the turn was firm too.
      prove is_firm(unused, last.position, quorum)
      if apart(last.position, cut) <= tolerance {
        voting.votes_make_standing(last.votes, unused, last.position, tolerance)
        makers_grow(unused, divisions, last.position)
      } else {
        makers_grow(unused, after_turn(unused, last.position, tolerance), cut)
      }
    }
  }
}

proof fn makers_grow(fewer: [List<Int>], more: [List<Int>], position: Int) {
  require fewer.size == more.size,
    every index, cuts in fewer {
      if cuts.has(position) { more[index].has(position) }
    }

  decreases fewer.size
  claim makers(fewer, position) <= makers(more, position)

  if fewer.size > 0 {
    makers_grow(fewer[..fewer.size - 1], more[..more.size - 1], position)
  }
}
