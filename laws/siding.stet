// A judge can side with anyone on any dispute, and that never overrules them.
part of cuts

pub proof fn siding_on_a_dispute_is_never_refused(
  found: Consensus,
  division: Int,
  dispute: Dispute,
) {
  require 0 <= division < found.division_count
  claim if found.disputes().has(dispute) { found.side_with(division, dispute.stretch) succeeds }
}

// Nor does `settle` refuse the ruling, along with the earlier ones.
pub proof fn siding_on_an_open_dispute_is_never_refused(
  found: Consensus,
  division: Int,
  rulings: [Ruling],
  open: OpenDispute,
) {
  require 0 <= division < found.division_count
  claim if found.settle(rulings) returns settled and settled.open_disputes.has(open) {
    found.side_with(division, open.stretch) returns sided
      and are_valid_rulings(rulings + [sided], found.length)
  }

  if found.settle(rulings) returns settled and settled.open_disputes.has(open) {
    open_disputes_are_clear(found, settled.open_disputes, settled.final_cuts, rulings)
    prove every ruling in rulings { not cover_the_same_position(ruling.stretch, open.stretch) } by {
      shared = max(ruling.stretch.start, open.stretch.start) + 1
      prove not (open.stretch.holds(shared) and ruling.stretch.holds(shared))
    }
  }
}

// Each cut is within the tolerance of its own vote, and none moves if all the votes are covered.
pub proof fn siding_has_one_cut_for_each_covered_vote(
  found: Consensus,
  division: Int,
  stretch: Stretch,
  votes: [Int],
) {
  require is_rising(votes),
    every cut: Int {
      votes.has(cut) == any candidate in found.candidates {
        stretch.holds(candidate.position) and turns.has_vote(candidate.votes, division, cut)
      }
    }

  claim if found.side_with(division, stretch) returns sided {
    is_rising(sided.cuts)
      and are_close(sided.cuts, votes, found.tolerance)
      and if votes.all(vote => stretch.holds(vote)) { sided.cuts == votes }
  }

  if found.side_with(division, stretch) returns sided {
    rising_lists_are_equal(votes, found.freed_cuts(division, stretch))
    sided_cuts_are_close(found, division, sided)
    if votes.all(vote => stretch.holds(vote)) { covered_votes_stay(sided.cuts, votes, stretch) }
  }
}

// Each cut is final and ruled, with the vote that gave it. Only another ruling can overrule the
// division.
pub proof fn siding_never_overrules_the_division(
  found: Consensus,
  division: Int,
  stretch: Stretch,
  rulings: [Ruling],
) {
  spec votes = found.freed_cuts(division, stretch)

  claim if found.side_with(division, stretch) returns sided
      and rulings.has(sided)
      and found.settle(rulings) returns settled {
    (every at, position in votes {
      settled.accounts[division].has(AccountEntry { position, outcome: :upheld })
        and has_ruled_vote(settled.final_cuts, sided.cuts[at], division, position)
    })
      and every entry in settled.accounts[division] {
        if entry.outcome is :overruled {
          not found.is_freed(division, entry.position, stretch) and any other in rulings {
            other != sided and found.is_freed(division, entry.position, other.stretch)
          }
        }
      }
  }

  if found.side_with(division, stretch) returns sided
      and rulings.has(sided)
      and found.settle(rulings) returns settled {
    account = settled.accounts[division]
    prove found.is_account(account, division, settled.final_cuts, rulings)
    prove every at, position in votes {
      is_upheld(division, position, settled.final_cuts)
        and account.has(AccountEntry { position, outcome: :upheld })
        and has_ruled_vote(settled.final_cuts, sided.cuts[at], division, position)
    } by {
      a_sided_cut_keeps_its_vote(found, division, sided, rulings, settled.final_cuts, at)
      prove found.own_cuts(division).has(position)
      prove any entry in account { entry.position == position }
    }
  }
}

spec fn has_ruled_vote(cuts: [FinalCut], position: Int, division: Int, vote: Int) -> Bool {
  any cut in cuts {
    cut.position == position and cut.basis is :ruled and turns.has_vote(cut.votes, division, vote)
  }
}
