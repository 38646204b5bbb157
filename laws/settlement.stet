// What every settlement keeps to, in terms of what a caller reads. A ruling decides just what it
// covers, no cut or dispute is lost, and a judge may rule in any order and can always finish.
part of cuts

pub proof fn a_ruling_has_the_last_word(
  found: Consensus,
  rulings: [Ruling],
  ruling: Ruling,
  position: Int,
) {
  require rulings.has(ruling), ruling.stretch.holds(position)
  claim if found.settle(rulings) returns settled {
    settled.division().cuts.has(position) == ruling.cuts.has(position)
  }

  if found.settle(rulings) returns settled {
    prove has_cut_at(settled.final_cuts, position) == ruling.cuts.has(position)
  }
}

// A `FinalCut` includes its votes.
pub proof fn a_ruling_changes_nothing_elsewhere(
  found: Consensus,
  rulings: [Ruling],
  added: Ruling,
  all: [Ruling],
  cut: FinalCut,
) {
  require all == rulings + [added]
  require not added.stretch.holds(cut.position)
  claim if found.settle(rulings) returns before and found.settle(all) returns after {
    before.final_cuts.has(cut) == after.final_cuts.has(cut)
  }

  if found.settle(rulings) returns before and found.settle(all) returns after {
    final_cuts_are_known(found, rulings, before.final_cuts, cut)
    final_cuts_are_known(found, all, after.final_cuts, cut)
  }
}

pub proof fn every_cut_is_accounted_for(
  divisions: [Division],
  tolerance: Int,
  min_support: Int,
  rulings: [Ruling],
) {
  claim if consensus(divisions, tolerance, min_support) returns found
      and found.settle(rulings) returns settled {
    settled.accounts.size == divisions.size and every index, account in settled.accounts {
      account.map(entry => entry.position) == divisions[index].cuts
    }
  }

  if consensus(divisions, tolerance, min_support) returns found {
    prove every index, division in divisions { found.own_cuts(index) == division.cuts } by {
      prove cuts_of(divisions)[index] == division.cuts
      prove every cut in found.own_cuts(index) { division.cuts.has(cut) } by {
        prove is_counted(found.candidates, index, cut)
      }

      rising_lists_are_equal(found.own_cuts(index), division.cuts)
    }
  }
}

// Each vote is a cut from an account, and is within the tolerance. No division votes twice for one
// final cut, and no cut is a vote for two.
pub proof fn no_cut_votes_twice_or_too_far(found: Consensus, rulings: [Ruling]) {
  claim if found.settle(rulings) returns settled {
    every cut in settled.final_cuts {
      are_sound_votes(cut.votes, cut.position, found.length, found.division_count, found.tolerance)
        and every vote in cut.votes {
          settled.accounts[vote.division].has(AccountEntry {
            position: vote.position,
            outcome: :upheld,
          })
        }
    }
  }

  claim if found.settle(rulings) returns settled {
    every one in settled.final_cuts {
      every other in settled.final_cuts {
        every vote in one.votes {
          if other.votes.has(vote) { one.position == other.position }
        }
      }
    }
  }

  if found.settle(rulings) returns settled {
    prove every cut in settled.final_cuts {
      are_sound_votes(cut.votes, cut.position, found.length, found.division_count, found.tolerance)
        and every vote in cut.votes { is_counted(found.candidates, vote.division, vote.position) }
    } by {
      final_votes_are_sound(found, rulings, cut)
    }

    prove every cut in settled.final_cuts {
      every vote in cut.votes {
        settled.accounts[vote.division].has(AccountEntry {
          position: vote.position,
          outcome: :upheld,
        })
      }
    } by {
      prove found.own_cuts(vote.division).has(vote.position)
      prove found.is_account(
        settled.accounts[vote.division],
        vote.division,
        settled.final_cuts,
        rulings,
      )
      prove any entry in settled.accounts[vote.division] { entry.position == vote.position }
    }

    prove every one in settled.final_cuts {
      every other in settled.final_cuts {
        every vote in one.votes {
          if other.votes.has(vote) { one.position == other.position }
        }
      }
    } by {
      a_vote_has_one_final_cut(found, rulings, one, other, vote)
    }
  }
}

// `settle` gives this outcome to whatever is neither upheld nor freed.
pub proof fn an_outvoted_cut_had_too_little_support(
  found: Consensus,
  rulings: [Ruling],
  candidate: Candidate,
  vote: Vote,
) {
  require found.candidates.has(candidate), candidate.votes.has(vote)
  claim if found.settle(rulings) returns settled {
    settled.accounts[vote.division].has(AccountEntry {
      position: vote.position,
      outcome: :outvoted,
    }) == (candidate.votes.size < found.min_support and not is_covered(candidate.position, rulings))
  }

  if found.settle(rulings) returns settled {
    account = settled.accounts[vote.division]
    prove found.is_account(account, vote.division, settled.final_cuts, rulings)
    prove is_counted(found.candidates, vote.division, vote.position)
    prove found.own_cuts(vote.division).has(vote.position)
    prove any entry in account { entry.position == vote.position }
    a_vote_has_one_candidate(found, candidate, vote)
    if not is_covered(candidate.position, rulings) {
      prove every cut in settled.final_cuts {
        if cut.votes.has(vote) { candidate.votes.size >= found.min_support }
      } by {
        a_vote_follows_its_candidate(found, rulings, cut, candidate, vote)
      }

      final_cuts_are_known(found, rulings, settled.final_cuts, FinalCut {
        position: candidate.position,
        basis: :voted,
        votes: candidate.votes,
      })
    }
  }
}

pub proof fn a_contested_candidate_is_covered_or_open(
  found: Consensus,
  rulings: [Ruling],
  candidate: Candidate,
) {
  require found.candidates.has(candidate), candidate.votes.size < found.division_count
  claim if found.settle(rulings) returns settled {
    Int(is_covered(candidate.position, rulings))
        + settled.open_disputes.count(open => open.candidates.has(candidate))
      == 1
  }

  if found.settle(rulings) returns settled {
    disputes = settled.open_disputes
    open_disputes_are_clear(found, disputes, settled.final_cuts, rulings)
    prove every open in disputes {
      open.candidates.has(candidate) == open.stretch.holds(candidate.position)
    }

    listed_once(disputes, candidate)
  }
}

pub proof fn no_rulings_leave_the_consensus_as_it_is(found: Consensus) {
  claim if found.settle([]) returns settled {
    settled.division() == found.division()
      and settled.open_disputes.map(open => open.as_dispute()) == found.disputes()
  }

  if found.settle([]) returns settled {
    rising_lists_are_equal(settled.division().cuts, found.division().cuts)

    ours = settled.open_disputes.map(open => open.as_dispute())
    disputes_are_alike(found, found, ours, found.disputes())
  }
}

pub proof fn the_order_of_the_rulings_changes_nothing(found: Consensus, a: [Ruling], b: [Ruling]) {
  require is_permutation(a, b)
  claim if found.settle(a) returns settled { found.settle(b) == settled }

  if SortedRulings(a, found.length) returns one {
    other = SortedRulings(b, found.length)
    same_members_sorted(one.items, other.items, (x, y) => x.stretch.start < y.stretch.start)
  }
}

// The longer list is valid, so `settle` doesn't refuse it.
pub proof fn confirming_the_open_disputes_closes_them(
  found: Consensus,
  rulings: [Ruling],
  all: [Ruling],
) {
  claim if found.settle(rulings) returns settled and all == rulings + confirmations(settled) {
    are_valid_rulings(all, found.length)
      and if found.settle(all) returns confirmed {
        confirmed.open_disputes.size == 0 and confirmed.division() == settled.division()
      }
  }

  if found.settle(rulings) returns settled and all == rulings + confirmations(settled) {
    confirmations_fit(found, rulings, settled, all)
    if found.settle(all) returns confirmed {
      none_stay_open(found, all, confirmed)
      no_cut_moves(found, rulings, settled, all, confirmed)
      rising_lists_are_equal(confirmed.division().cuts, settled.division().cuts)
    }
  }
}

spec fn confirmations(settled: Settlement) -> [Ruling] {
  settled.open_disputes.map(open => Ruling { stretch: open.stretch, cuts: open.standing_cuts })
}
