// The rules that siding with a division has to keep, in terms of what a caller reads.
part of cuts

pub proof fn siding_on_a_dispute_is_never_refused(
  found: Consensus,
  division: Int,
  dispute: Dispute,
) {
  require 0 <= division < found.division_count
  claim if found.disputes().has(dispute) { found.side_with(division, dispute.stretch) succeeds }
}

// Nor does `settle` refuse the ruling, along with the earlier ones.
pub proof fn siding_on_an_open_dispute_is_never_refused(
  found: Consensus,
  division: Int,
  rulings: [Ruling],
  open: OpenDispute,
) {
  require 0 <= division < found.division_count
  claim if found.settle(rulings) returns settled and settled.open_disputes.has(open) {
    found.side_with(division, open.stretch) returns sided
      and are_valid_rulings(rulings + [sided], found.length)
  }
}

// The cuts rise, so none is there twice.
pub proof fn siding_has_one_cut_for_each_covered_vote(
  found: Consensus,
  division: Int,
  stretch: Stretch,
  cut: Int,
) {
  claim if found.side_with(division, stretch) returns sided {
    is_rising(sided.cuts)
      and sided.cuts.has(cut) == any candidate in found.candidates {
        stretch.start < candidate.position < stretch.end
          and candidate.votes.has(Vote { division, position: cut })
      }
  }
}

// Each cut is final and ruled, with the division's own vote. Only another ruling can overrule it.
pub proof fn siding_never_overrules_the_division(
  found: Consensus,
  division: Int,
  stretch: Stretch,
  rulings: [Ruling],
) {
  claim if found.side_with(division, stretch) returns sided
      and rulings.has(sided)
      and found.settle(rulings) returns settled {
    (every position in sided.cuts {
      settled.accounts[division].has(AccountEntry { position, outcome: :upheld })
        and any cut in settled.final_cuts {
          cut.position == position
            and cut.basis is :ruled
            and cut.votes.has(Vote { division, position })
        }
    })
      and every entry in settled.accounts[division] {
        if entry.outcome is :overruled {
          not found.is_freed(division, entry.position, stretch) and any other in rulings {
            other != sided and found.is_freed(division, entry.position, other.stretch)
          }
        }
      }
  }

  if found.side_with(division, stretch) returns sided
      and rulings.has(sided)
      and found.settle(rulings) returns settled {
    account = settled.accounts[division]
    whole = Stretch { start: 0, end: found.length }
    prove found.is_account(account, division, settled.final_cuts, rulings)
    prove every position in sided.cuts {
      is_upheld(division, position, settled.final_cuts)
        and account.has(AccountEntry { position, outcome: :upheld })
        and any cut in settled.final_cuts {
          cut.position == position
            and cut.basis is :ruled
            and cut.votes.has(Vote { division, position })
        }
    } by {
      a_sided_cut_keeps_its_vote(found, division, sided, rulings, settled.final_cuts, position)
      prove found.is_freed(division, position, stretch)
      prove found.freed_cuts(division, whole).has(position)
      prove any entry in account { entry.position == position }
    }
  }
}

// What those rest on.

proof fn a_sided_cut_keeps_its_vote(
  found: Consensus,
  division: Int,
  sided: Ruling,
  rulings: [Ruling],
  cuts: [FinalCut],
  position: Int,
) {
  require are_valid_rulings(rulings, found.length), found.are_final_cuts(cuts, rulings)
  require 0 <= division < found.division_count, rulings.has(sided)
  require sided.cuts == found.freed_cuts(division, sided.stretch), sided.cuts.has(position)
  claim any cut in cuts {
    cut.position == position and cut.basis is :ruled and cut.votes.has(Vote { division, position })
  }

  rising_is_sorted(sided.cuts)
  pairing.equal_lists_pair_exactly(sided.cuts, found.tolerance, sided.cuts.size)
  prove found.freed_pairs(division, sided.stretch, sided.cuts)
    .has(Pair { first: position, second: position })
  prove sided.stretch.holds(position) and has_cut_at(cuts, position)
  prove every twin in rulings {
    if twin.stretch.holds(position) { twin == sided }
  }

  if cuts.first_where(cut => cut.position == position) is some(cut) {
    prove found.is_ruled(cut, sided.stretch, sided.cuts)
  }
}
