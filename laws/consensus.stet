// A consensus doesn't overlook a cut that enough people made, and doesn't depend on the order of
// the divisions. These laws don't mention how the candidates are chosen, so they would catch a
// mistake in turns.stet too.
part of cuts

// If everyone cut at a position, it's a candidate with all their votes, and so is accepted.
pub proof fn a_cut_that_everyone_made_is_kept(
  divisions: [Division],
  tolerance: Int,
  min_support: Int,
  cut: Int,
) {
  require every division in divisions { division.cuts.has(cut) }
  claim if consensus(divisions, tolerance, min_support) returns found {
    has_unanimous(found.candidates, cut, divisions.size) and found.division().cuts.has(cut)
  }

  if consensus(divisions, tolerance, min_support) returns found {
    all = cuts_of(divisions)
    quorum = quorum_of(divisions.size, min_support)
    prove every taken: List<Candidate> {
      if is_permutation(found.candidates, taken) and is_whole_count(taken, all, tolerance, quorum) {
        has_unanimous(found.candidates, cut, divisions.size)
      }
    } by {
      shared_cut_stays(taken, all, cut, tolerance, quorum)
      prove not is_unused(unused_after(taken, all, tolerance), cut)
      prove not unused_after(taken, all, tolerance)[0].has(cut)
    }
  }
}

// A cut that most people made exactly, and enough of them, can only give way to another such cut.
pub proof fn a_cut_that_a_majority_made_is_kept(
  divisions: [Division],
  tolerance: Int,
  min_support: Int,
  cut: Int,
) {
  claim if consensus(divisions, tolerance, min_support) returns found
      and is_majority_cut(divisions, cut, min_support) {
    any accepted in found.division().cuts {
      apart(accepted, cut) <= tolerance and is_majority_cut(divisions, accepted, min_support)
    }
  }

  if consensus(divisions, tolerance, min_support) returns found
      and is_majority_cut(divisions, cut, min_support) {
    all = cuts_of(divisions)
    quorum = quorum_of(divisions.size, min_support)
    prove every position: Int {
      is_majority_cut(divisions, position, min_support) == is_firm(all, position, quorum)
    }

    prove every taken: List<Candidate> {
      if is_permutation(found.candidates, taken) and is_whole_count(taken, all, tolerance, quorum) {
        has_firm_near(found.candidates, all, cut, tolerance, quorum)
      }
    } by {
      firm_cut_stays(taken, all, cut, tolerance, quorum)
    }
  }
}

// The accepted cut may be twice the tolerance away, if a stronger one took some of these votes.
pub proof fn a_well_supported_cut_is_found(
  divisions: [Division],
  tolerance: Int,
  min_support: Int,
  cut: Int,
) {
  require any division in divisions { division.cuts.has(cut) }
  require divisions.count(division => division.cuts.any(own => apart(own, cut) <= tolerance))
    >= min_support
  claim if consensus(divisions, tolerance, min_support) returns found {
    any accepted in found.division().cuts { apart(accepted, cut) <= 2 * tolerance }
  }

  if consensus(divisions, tolerance, min_support) returns found {
    all = cuts_of(divisions)
    accepted = found.accepted()
    if not accepted.any(candidate => apart(candidate.position, cut) <= 2 * tolerance) {
      no_other_cut_could_be_accepted(divisions, tolerance, min_support, cut)
      prove every candidate in accepted {
        every vote in candidate.votes { apart(vote.position, cut) > tolerance }
      }

      prove every index, division in divisions {
        every own in division.cuts {
          if apart(own, cut) <= tolerance { spare_cuts(accepted, all)[index].has(own) }
        }
      }

      prove is_unused(spare_cuts(accepted, all), cut)
      support_grows(all, spare_cuts(accepted, all), cut, tolerance)
    }
  }
}

// The cuts that weren't counted for an accepted one don't have enough support for another.
pub proof fn no_other_cut_could_be_accepted(
  divisions: [Division],
  tolerance: Int,
  min_support: Int,
  cut: Int,
) {
  claim if consensus(divisions, tolerance, min_support) returns found {
    spare = spare_cuts(found.accepted(), cuts_of(divisions))
    if is_unused(spare, cut) { supporters(spare, cut, tolerance) < min_support }
  }

  if consensus(divisions, tolerance, min_support) returns found {
    all = cuts_of(divisions)
    quorum = quorum_of(divisions.size, min_support)
    spare = spare_cuts(found.accepted(), all)
    prove quorum >= min_support and are_among(spare, all)
    prove every taken: List<Candidate> {
      if is_permutation(found.candidates, taken)
          and is_whole_count(taken, all, tolerance, quorum)
          and is_unused(spare, cut) {
        supporters(spare, cut, tolerance) < min_support
      }
    } by {
      if supporters(spare, cut, tolerance) >= min_support {
        prove every candidate in taken {
          if candidate.votes.size >= min_support { found.accepted().has(candidate) }
        }

        // So none of the accepted candidates took a spare cut.
        prove every candidate in taken {
          candidate.votes.size < min_support or every vote in candidate.votes {
            not (0 <= vote.division < spare.size and spare[vote.division].has(vote.position))
          }
        }

        spare_cuts_stay(taken, all, spare, cut, tolerance, quorum, min_support)
        prove is_unused(unused_after(taken, all, tolerance), cut)
      }
    }
  }
}

pub proof fn support_up_to_a_bare_majority_only_decides_what_is_accepted(
  divisions: [Division],
  tolerance: Int,
  low: Int,
  high: Int,
) {
  require max(low, high) <= divisions.size / 2 + 1
  claim if consensus(divisions, tolerance, low) returns one
      and consensus(divisions, tolerance, high) returns other {
    one.candidates == other.candidates and are_same_disputes(one.disputes(), other.disputes())
  }
}

pub proof fn reordering_only_renumbers_the_votes(
  a: [Division],
  b: [Division],
  tolerance: Int,
  min_support: Int,
) {
  require is_permutation(a, b)
  claim (consensus(a, tolerance, min_support) succeeds)
    == (consensus(b, tolerance, min_support) succeeds)
  claim if consensus(a, tolerance, min_support) returns one
      and consensus(b, tolerance, min_support) returns other {
    are_renumbered(one.candidates, other.candidates, cuts_of(a), cuts_of(b))
      and are_alike(one, other)
      and one.division() == other.division()
  }

  if consensus(a, tolerance, min_support) returns one
      and consensus(b, tolerance, min_support) returns other {
    one_count_is_strongest_first(
      one.candidates,
      other.candidates,
      cuts_of(a),
      cuts_of(b),
      tolerance,
      quorum_of(a.size, min_support),
    )
    same_are_accepted(one.candidates, other.candidates, min_support)
  }
}

pub proof fn reordering_keeps_the_disputes(
  a: [Division],
  b: [Division],
  tolerance: Int,
  min_support: Int,
) {
  require is_permutation(a, b)
  claim if consensus(a, tolerance, min_support) returns one
      and consensus(b, tolerance, min_support) returns other {
    are_same_disputes(one.disputes(), other.disputes())
  }

  if consensus(a, tolerance, min_support) returns one
      and consensus(b, tolerance, min_support) returns other {
    reordering_only_renumbers_the_votes(a, b, tolerance, min_support)
    disputes_are_alike(one, other, one.disputes(), other.disputes())
  }
}

// The terms that those laws use.

spec fn has_unanimous(candidates: [Candidate], cut: Int, division_count: Int) -> Bool {
  any candidate in candidates {
    candidate.position == cut
      and candidate.votes.size == division_count
      and every vote in candidate.votes { vote.position == cut }
  }
}

spec fn is_majority_cut(divisions: [Division], cut: Int, min_support: Int) -> Bool {
  makers = divisions.count(division => division.cuts.has(cut))
  2 * makers > divisions.size and makers >= min_support
}

// How many of the divisions have a cut within the tolerance of this position.
spec fn supporters(divisions: [List<Int>], position: Int, tolerance: Int) -> Int {
  divisions.count(cuts => cuts.any(cut => apart(cut, position) <= tolerance))
}

// Each division's cuts that aren't a vote for one of these candidates.
spec fn spare_cuts(candidates: [Candidate], divisions: [List<Int>]) -> [List<Int>] {
  claim result.size == divisions.size and every index, cuts in result {
    cuts == divisions[index].filter(cut => not is_counted(candidates, index, cut))
  }

  range_list(0, divisions.size)
    .map(index => divisions[index].filter(cut => not is_counted(candidates, index, cut)))
}

// Whether the candidates are the same, and each division gives them the same votes wherever it's
// listed.
spec fn are_renumbered(
  ours: [Candidate],
  theirs: [Candidate],
  a: [List<Int>],
  b: [List<Int>],
) -> Bool {
  ours.size == theirs.size
    and every at in 0..ours.size { is_renumbered(ours[at], theirs[at], a, b) }
}

spec fn is_renumbered(one: Candidate, other: Candidate, a: [List<Int>], b: [List<Int>]) -> Bool {
  one.position == other.position and one.votes.size == other.votes.size and every i in 0..a.size {
    every j in 0..b.size {
      if a[i] == b[j] {
        every cut: Int {
          turns.has_vote(one.votes, i, cut) == turns.has_vote(other.votes, j, cut)
        }
      }
    }
  }
}

// Whether two consensuses are the same, apart from who gave the votes.
spec fn are_alike(one: Consensus, other: Consensus) -> Bool {
  one.length == other.length
    and one.division_count == other.division_count
    and one.tolerance == other.tolerance
    and have_same_support(one.candidates, other.candidates)
}

spec fn have_same_support(ours: [Candidate], theirs: [Candidate]) -> Bool {
  ours.size == theirs.size and every at in 0..ours.size {
    ours[at].position == theirs[at].position and ours[at].votes.size == theirs[at].votes.size
  }
}

spec fn are_same_disputes(ours: [Dispute], theirs: [Dispute]) -> Bool {
  ours.size == theirs.size and every at in 0..ours.size { is_same_dispute(ours[at], theirs[at]) }
}

spec fn is_same_dispute(one: Dispute, other: Dispute) -> Bool {
  one.stretch == other.stretch
    and one.disagreements == other.disagreements
    and have_same_support(one.candidates, other.candidates)
}
