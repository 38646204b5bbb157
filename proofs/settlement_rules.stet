// The three rules that every settlement has to keep, in terms of what a caller reads.
part of cuts

pub proof fn a_ruling_has_the_last_word(
  found: Consensus,
  rulings: [Ruling],
  ruling: Ruling,
  position: Int,
) {
  require rulings.has(ruling), ruling.stretch.holds(position)
  claim if found.settle(rulings) returns settled {
    settled.division().cuts.has(position) == ruling.cuts.has(position)
  }

  if found.settle(rulings) returns settled {
    prove has_cut_at(settled.final_cuts, position) == ruling.cuts.has(position)
  }
}

// A `FinalCut` includes its votes.
pub proof fn a_ruling_changes_nothing_elsewhere(
  found: Consensus,
  rulings: [Ruling],
  added: Ruling,
  all: [Ruling],
  cut: FinalCut,
) {
  require all == rulings + [added]
  require not added.stretch.holds(cut.position)
  claim if found.settle(rulings) returns before and found.settle(all) returns after {
    before.final_cuts.has(cut) == after.final_cuts.has(cut)
  }

  if found.settle(rulings) returns before and found.settle(all) returns after {
    final_cuts_are_known(found, rulings, before.final_cuts, cut)
    final_cuts_are_known(found, all, after.final_cuts, cut)
  }
}

pub proof fn every_cut_is_accounted_for(
  divisions: [Division],
  tolerance: Int,
  min_support: Int,
  rulings: [Ruling],
) {
  claim if consensus(divisions, tolerance, min_support) returns found
      and found.settle(rulings) returns settled {
    settled.accounts.size == divisions.size and every index, account in settled.accounts {
      account.map(entry => entry.position) == divisions[index].cuts
    }
  }

  if consensus(divisions, tolerance, min_support) returns found {
    prove every index, division in divisions { found.own_cuts(index) == division.cuts } by {
      prove cuts_of(divisions)[index] == division.cuts
      prove every cut in division.cuts { is_counted(found.candidates, index, cut) }

      prove every cut in found.own_cuts(index) { division.cuts.has(cut) } by {
        prove is_counted(found.candidates, index, cut)
      }

      rising_lists_are_equal(found.own_cuts(index), division.cuts)
    }
  }
}

// Each vote is a cut from an account, and is within the tolerance. No division votes twice for one
// final cut, and no cut is a vote for two.
pub proof fn no_cut_votes_twice_or_too_far(found: Consensus, rulings: [Ruling]) {
  claim if found.settle(rulings) returns settled {
    every cut in settled.final_cuts {
      are_sound_votes(cut.votes, cut.position, found.length, found.division_count, found.tolerance)
        and every vote in cut.votes {
          settled.accounts[vote.division].has(AccountEntry {
            position: vote.position,
            outcome: :upheld,
          })
        }
    }
  }

  claim if found.settle(rulings) returns settled {
    every one in settled.final_cuts {
      every other in settled.final_cuts {
        every vote in one.votes {
          if other.votes.has(vote) { one.position == other.position }
        }
      }
    }
  }

  if found.settle(rulings) returns settled {
    prove every cut in settled.final_cuts {
      are_sound_votes(cut.votes, cut.position, found.length, found.division_count, found.tolerance)
        and every vote in cut.votes { is_counted(found.candidates, vote.division, vote.position) }
    } by {
      final_votes_are_sound(found, rulings, cut)
    }

    prove every cut in settled.final_cuts {
      every vote in cut.votes {
        settled.accounts[vote.division].has(AccountEntry {
          position: vote.position,
          outcome: :upheld,
        })
      }
    } by {
      prove found.own_cuts(vote.division).has(vote.position)
      prove found.is_account(
        settled.accounts[vote.division],
        vote.division,
        settled.final_cuts,
        rulings,
      )
      prove any entry in settled.accounts[vote.division] { entry.position == vote.position }
    }

    prove every one in settled.final_cuts {
      every other in settled.final_cuts {
        every vote in one.votes {
          if other.votes.has(vote) { one.position == other.position }
        }
      }
    } by {
      a_vote_has_one_final_cut(found, rulings, one, other, vote)
    }
  }
}

// `settle` gives this outcome to whatever is neither upheld nor freed.
pub proof fn an_outvoted_cut_had_too_little_support(
  found: Consensus,
  rulings: [Ruling],
  candidate: Candidate,
  vote: Vote,
) {
  require found.candidates.has(candidate), candidate.votes.has(vote)
  claim if found.settle(rulings) returns settled {
    settled.accounts[vote.division].has(AccountEntry {
      position: vote.position,
      outcome: :outvoted,
    }) == (candidate.votes.size < found.min_support and not is_covered(candidate.position, rulings))
  }

  if found.settle(rulings) returns settled {
    account = settled.accounts[vote.division]
    prove found.is_account(account, vote.division, settled.final_cuts, rulings)
    prove is_counted(found.candidates, vote.division, vote.position)
    prove found.own_cuts(vote.division).has(vote.position)
    prove any entry in account { entry.position == vote.position }
    a_vote_has_one_candidate(found, candidate, vote)
    if not is_covered(candidate.position, rulings) {
      prove every cut in settled.final_cuts {
        if cut.votes.has(vote) { candidate.votes.size >= found.min_support }
      } by {
        a_vote_follows_its_candidate(found, rulings, cut, candidate, vote)
      }

      final_cuts_are_known(found, rulings, settled.final_cuts, FinalCut {
        position: candidate.position,
        basis: :voted,
        votes: candidate.votes,
      })
    }
  }
}

pub proof fn a_contested_candidate_is_covered_or_open(
  found: Consensus,
  rulings: [Ruling],
  candidate: Candidate,
) {
  require found.candidates.has(candidate), candidate.votes.size < found.division_count
  claim if found.settle(rulings) returns settled {
    Int(is_covered(candidate.position, rulings))
        + settled.open_disputes.count(open => open.candidates.has(candidate))
      == 1
  }

  if found.settle(rulings) returns settled {
    disputes = settled.open_disputes
    open_disputes_are_clear(found, disputes, settled.final_cuts, rulings)
    prove every open in disputes {
      open.candidates.has(candidate) == open.stretch.holds(candidate.position)
    }

    listed_once(disputes, candidate)
  }
}

// What those rest on.

// A position has only one final cut that fits the definition.
proof fn final_cuts_are_known(
  found: Consensus,
  rulings: [Ruling],
  cuts: [FinalCut],
  cut: FinalCut,
) {
  require are_valid_rulings(rulings, found.length), found.are_final_cuts(cuts, rulings)
  claim cuts.has(cut) == found.is_final_cut(cut, rulings)

  if found.is_final_cut(cut, rulings) {
    prove every ruling in rulings {
      if ruling.cuts.sorted().has(cut.position) {
        ruling.cuts.has(cut.position) and ruling.stretch.holds(cut.position)
      }
    }

    prove every twin in cuts {
      if twin.position == cut.position { twin == cut }
    } by {
      if rulings.first_where(ruling => ruling.stretch.holds(cut.position)) is some(ruling) {
        ruled_votes_are_known(found, ruling.stretch, ruling.cuts.sorted(), cut, twin)
      }
    }
  }
}

proof fn freed_pairs_are_a_pairing(found: Consensus, division: Int, stretch: Stretch, cuts: [Int]) {
  claim rules.is_pairing(
    found.freed_pairs(division, stretch, cuts),
    found.freed_cuts(division, stretch),
    cuts,
    found.tolerance,
  )

  if rules.are_cuts(cuts) {
    pairing.plain_is_best(found.freed_cuts(division, stretch), cuts, found.tolerance)
  }
}

proof fn ruled_votes_are_known(
  found: Consensus,
  stretch: Stretch,
  cuts: [Int],
  one: FinalCut,
  other: FinalCut,
) {
  require found.is_ruled(one, stretch, cuts),
    found.is_ruled(other, stretch, cuts),
    one.position == other.position
  claim one == other
}

proof fn ruled_votes_were_freed(found: Consensus, stretch: Stretch, cuts: [Int], cut: FinalCut) {
  require found.is_ruled(cut, stretch, cuts)
  claim every vote in cut.votes {
    found.is_freed(vote.division, vote.position, stretch)
      and apart(vote.position, cut.position) <= found.tolerance
  }

  prove every vote in cut.votes {
    found.is_freed(vote.division, vote.position, stretch)
      and apart(vote.position, cut.position) <= found.tolerance
  } by {
    freed_pairs_are_a_pairing(found, vote.division, stretch, cuts)
  }
}

proof fn final_votes_are_sound(found: Consensus, rulings: [Ruling], cut: FinalCut) {
  require found.is_final_cut(cut, rulings)
  claim are_sound_votes(
    cut.votes, cut.position, found.length, found.division_count, found.tolerance,
  )
  claim every vote in cut.votes { is_counted(found.candidates, vote.division, vote.position) }

  if rulings.first_where(ruling => found.is_ruled(cut, ruling.stretch, ruling.cuts.sorted()))
      is some(ruling) {
    ruled_votes_were_freed(found, ruling.stretch, ruling.cuts.sorted(), cut)
  }
}

proof fn a_vote_has_one_candidate(found: Consensus, candidate: Candidate, vote: Vote) {
  require found.candidates.has(candidate), candidate.votes.has(vote)
  claim every other in found.candidates {
    if turns.has_vote(other.votes, vote.division, vote.position) { other == candidate }
  }
}

// A final cut's vote comes from the candidate that it is, or from one that its ruling covers.
proof fn a_vote_follows_its_candidate(
  found: Consensus,
  rulings: [Ruling],
  cut: FinalCut,
  candidate: Candidate,
  vote: Vote,
) {
  require are_valid_rulings(rulings, found.length),
    found.is_final_cut(cut, rulings),
    cut.votes.has(vote)
  require found.candidates.has(candidate), candidate.votes.has(vote)
  claim if is_covered(candidate.position, rulings) {
    any ruling in rulings {
      ruling.stretch.holds(candidate.position)
        and found.is_ruled(cut, ruling.stretch, ruling.cuts.sorted())
    }
  } else {
    cut.position == candidate.position and candidate.votes.size >= found.min_support
  }

  a_vote_has_one_candidate(found, candidate, vote)
  if rulings.first_where(ruling => found.is_ruled(cut, ruling.stretch, ruling.cuts.sorted()))
      is some(ruling) {
    ruled_votes_were_freed(found, ruling.stretch, ruling.cuts.sorted(), cut)
  }
}

proof fn a_vote_has_one_final_cut(
  found: Consensus,
  rulings: [Ruling],
  one: FinalCut,
  other: FinalCut,
  vote: Vote,
) {
  require are_valid_rulings(rulings, found.length), one.votes.has(vote), other.votes.has(vote)
  require found.is_final_cut(one, rulings), found.is_final_cut(other, rulings)
  claim one.position == other.position

  final_votes_are_sound(found, rulings, one)
  if found.candidates.first_where(candidate => candidate.votes.has(vote)) is some(candidate) {
    a_vote_follows_its_candidate(found, rulings, one, candidate, vote)
    a_vote_follows_its_candidate(found, rulings, other, candidate, vote)
    if rulings.first_where(ruling => ruling.stretch.holds(candidate.position)) is some(ruling) {
      prove every twin in rulings {
        if twin.stretch.holds(candidate.position) { twin == ruling }
      }

      freed_pairs_are_a_pairing(found, vote.division, ruling.stretch, ruling.cuts.sorted())
    }
  }
}

proof fn open_disputes_are_clear(
  found: Consensus,
  disputes: [OpenDispute],
  cuts: [FinalCut],
  rulings: [Ruling],
) {
  require found.are_open_disputes(disputes, cuts, rulings)
  claim every open in disputes {
    found.is_dispute(open.as_dispute(), found.candidates, rulings)
      and open.disagreements > 0
      and 0 <= open.stretch.start < open.stretch.end <= found.length
  }

  claim every open in disputes {
    every position: Int {
      if open.stretch.holds(position) { not is_covered(position, rulings) }
    }
  }

  claim every j in 0..disputes.size {
    every i in 0..j {
      are_apart(disputes[i].as_dispute(), disputes[j].as_dispute())
    }
  }

  claim every candidate in found.candidates {
    if found.is_contested(candidate) and not is_covered(candidate.position, rulings) {
      any open in disputes { open.stretch.holds(candidate.position) }
    }
  }

  prove every open in disputes {
    every position: Int {
      if open.stretch.holds(position) { not is_covered(position, rulings) }
    }
  } by {
    prove found.is_in_doubt(position, found.candidates, rulings)
  }
}

proof fn listed_once(disputes: [OpenDispute], candidate: Candidate) {
  require every j in 0..disputes.size {
    every i in 0..j {
      not (disputes[i].candidates.has(candidate) and disputes[j].candidates.has(candidate))
    }
  }

  decreases disputes.size
  claim disputes.count(open => open.candidates.has(candidate))
    == Int(disputes.any(open => open.candidates.has(candidate)))

  if disputes.size > 0 { listed_once(disputes[..disputes.size - 1], candidate) }
}
