// A judge starts from the consensus, may rule in any order, and can always finish.
part of cuts

pub proof fn no_rulings_leave_the_consensus_as_it_is(found: Consensus) {
  claim if found.settle([]) returns settled {
    settled.division() == found.division()
      and settled.open_disputes.map(open => open.as_dispute()) == found.disputes()
  }

  if found.settle([]) returns settled {
    rising_lists_are_equal(settled.division().cuts, found.division().cuts)

    ours = settled.open_disputes.map(open => open.as_dispute())
    disputes_are_alike(found, found, ours, found.disputes())
  }
}

pub proof fn the_order_of_the_rulings_changes_nothing(found: Consensus, a: [Ruling], b: [Ruling]) {
  require is_permutation(a, b)
  claim if found.settle(a) returns settled { found.settle(b) == settled }

  if SortedRulings(a, found.length) returns one {
    other = SortedRulings(b, found.length)
    same_members_sorted(one.items, other.items, (x, y) => x.stretch.start < y.stretch.start)
  }
}

// The longer list is valid, so `settle` doesn't refuse it.
pub proof fn confirming_the_open_disputes_closes_them(
  found: Consensus,
  rulings: [Ruling],
  all: [Ruling],
) {
  claim if found.settle(rulings) returns settled and all == rulings + confirmations(settled) {
    are_valid_rulings(all, found.length)
      and if found.settle(all) returns confirmed {
        confirmed.open_disputes.size == 0 and confirmed.division() == settled.division()
      }
  }

  if found.settle(rulings) returns settled and all == rulings + confirmations(settled) {
    confirmations_fit(found, rulings, settled, all)
    if found.settle(all) returns confirmed {
      none_stay_open(found, all, confirmed)
      no_cut_moves(found, rulings, settled, all, confirmed)
      rising_lists_are_equal(confirmed.division().cuts, settled.division().cuts)
    }
  }
}

spec fn confirmations(settled: Settlement) -> [Ruling] {
  settled.open_disputes.map(open => Ruling { stretch: open.stretch, cuts: open.standing_cuts })
}

spec fn is_ruled_in(position: Int, rulings: [Ruling]) -> Bool {
  any ruling in rulings { ruling.cuts.has(position) }
}

spec fn is_open(position: Int, settled: Settlement) -> Bool {
  any open in settled.open_disputes { open.stretch.holds(position) }
}

spec fn Consensus.accepts(self, position: Int) -> Bool {
  any candidate in @candidates {
    candidate.position == position and candidate.votes.size >= @min_support
  }
}

proof fn cuts_are_ruled_or_voted(found: Consensus, rulings: [Ruling], cuts: [FinalCut]) {
  require found.are_final_cuts(cuts, rulings)
  claim every position: Int {
    has_cut_at(cuts, position)
      == (is_ruled_in(position, rulings)
        or (found.accepts(position) and not is_covered(position, rulings)))
  }
}

proof fn confirmations_fit(
  found: Consensus,
  rulings: [Ruling],
  settled: Settlement,
  all: [Ruling],
) {
  require are_valid_rulings(rulings, found.length), all == rulings + confirmations(settled)
  require found.are_open_disputes(settled.open_disputes, settled.final_cuts, rulings)
  claim are_valid_rulings(all, found.length)
  claim every position: Int {
    is_covered(position, all) == (is_covered(position, rulings) or is_open(position, settled))
  }

  claim every position: Int {
    is_ruled_in(position, all)
      == (is_ruled_in(position, rulings)
        or (is_open(position, settled) and has_cut_at(settled.final_cuts, position)))
  }

  claim every candidate in found.candidates {
    if found.is_contested(candidate) { is_covered(candidate.position, all) }
  }

  open_disputes_are_clear(found, settled.open_disputes, settled.final_cuts, rulings)
  prove every at, open in settled.open_disputes {
    all[rulings.size + at].stretch == open.stretch
      and all[rulings.size + at].cuts == open.standing_cuts
  }

  prove every at, open in settled.open_disputes {
    all[rulings.size + at].is_valid(found.length)
  } by {
    rising_is_sorted(open.standing_cuts)
  }
}

proof fn none_stay_open(found: Consensus, rulings: [Ruling], settled: Settlement) {
  require found.are_open_disputes(settled.open_disputes, settled.final_cuts, rulings)
  require every candidate in found.candidates {
    if found.is_contested(candidate) { is_covered(candidate.position, rulings) }
  }

  claim settled.open_disputes.size == 0

  open_disputes_are_clear(found, settled.open_disputes, settled.final_cuts, rulings)
}

proof fn no_cut_moves(
  found: Consensus,
  rulings: [Ruling],
  settled: Settlement,
  all: [Ruling],
  confirmed: Settlement,
) {
  require are_valid_rulings(rulings, found.length), all == rulings + confirmations(settled)
  require found.are_open_disputes(settled.open_disputes, settled.final_cuts, rulings)
  require found.are_final_cuts(settled.final_cuts, rulings),
    found.are_final_cuts(confirmed.final_cuts, all)
  claim every cut in settled.final_cuts { has_cut_at(confirmed.final_cuts, cut.position) }
  claim every cut in confirmed.final_cuts { has_cut_at(settled.final_cuts, cut.position) }

  confirmations_fit(found, rulings, settled, all)
  cuts_are_ruled_or_voted(found, rulings, settled.final_cuts)
}
