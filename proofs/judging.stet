// A judge starts from the consensus, may rule in any order, and can always finish.
part of cuts

pub proof fn no_rulings_leave_the_consensus_as_it_is(found: Consensus) {
  claim if found.settle([]) returns settled {
    settled.division() == found.division()
      and settled.open_disputes.map(open => open.as_dispute()) == found.disputes()
  }

  if found.settle([]) returns settled {
    prove every cut in found.division().cuts { has_cut_at(settled.final_cuts, cut) }
    prove every cut in settled.final_cuts {
      found.is_voted(cut) and found.division().cuts.has(cut.position)
    }

    rising_lists_are_equal(settled.division().cuts, found.division().cuts)

    ours = settled.open_disputes.map(open => open.as_dispute())
    disputes_are_alike(found, found, ours, found.disputes())
    prove every at, dispute in ours { dispute == found.disputes()[at] }
  }
}

pub proof fn the_order_of_the_rulings_changes_nothing(found: Consensus, a: [Ruling], b: [Ruling]) {
  require is_permutation(a, b)
  claim if found.settle(a) returns settled { found.settle(b) == settled }

  if SortedRulings(a, found.length) returns one {
    permutation_all_pairs(b, a, (x, y) => not cover_the_same_position(x.stretch, y.stretch))
    prove are_valid_rulings(b, found.length)
    other = SortedRulings(b, found.length)
    prove every ruling in one.items { other.items.has(ruling) }
    prove every ruling in other.items { one.items.has(ruling) }
    same_members_sorted(one.items, other.items, (x, y) => x.stretch.start < y.stretch.start)
    prove one == other
  }
}

// The longer list is valid, so `settle` doesn't refuse it.
pub proof fn confirming_the_open_disputes_closes_them(
  found: Consensus,
  rulings: [Ruling],
  all: [Ruling],
) {
  claim if found.settle(rulings) returns settled and all == rulings + confirmations(settled) {
    are_valid_rulings(all, found.length)
      and if found.settle(all) returns confirmed {
        confirmed.open_disputes.size == 0 and confirmed.division() == settled.division()
      }
  }

  if found.settle(rulings) returns settled and all == rulings + confirmations(settled) {
    confirmations_fit(found, rulings, settled, all)
    if found.settle(all) returns confirmed {
      none_stay_open(found, all, confirmed)
      no_cut_moves(found, rulings, settled, all, confirmed)
      rising_lists_are_equal(confirmed.division().cuts, settled.division().cuts)
    }
  }
}

spec fn confirmations(settled: Settlement) -> [Ruling] {
  settled.open_disputes.map(open => Ruling { stretch: open.stretch, cuts: open.standing_cuts })
}

spec fn is_ruled_in(position: Int, rulings: [Ruling]) -> Bool {
  any ruling in rulings { ruling.cuts.has(position) }
}

spec fn is_open(position: Int, settled: Settlement) -> Bool {
  any open in settled.open_disputes { open.stretch.holds(position) }
}

spec fn Consensus.accepts(self, position: Int) -> Bool {
  any candidate in @candidates {
    candidate.position == position and candidate.votes.size >= @min_support
  }
}

proof fn cuts_are_ruled_or_voted(found: Consensus, rulings: [Ruling], cuts: [FinalCut]) {
  require found.are_final_cuts(cuts, rulings)
  claim every position: Int {
    has_cut_at(cuts, position)
      == (is_ruled_in(position, rulings)
        or (found.accepts(position) and not is_covered(position, rulings)))
  }

  prove every cut in cuts {
    is_ruled_in(cut.position, rulings)
      or (found.accepts(cut.position) and not is_covered(cut.position, rulings))
  } by {
    prove found.is_final_cut(cut, rulings)
    prove every ruling in rulings {
      if ruling.cuts.sorted().has(cut.position) { ruling.cuts.has(cut.position) }
    }
  }
}

proof fn confirmations_fit(
  found: Consensus,
  rulings: [Ruling],
  settled: Settlement,
  all: [Ruling],
) {
  require are_valid_rulings(rulings, found.length), all == rulings + confirmations(settled)
  require found.are_open_disputes(settled.open_disputes, settled.final_cuts, rulings)
  claim are_valid_rulings(all, found.length)
  claim every position: Int {
    is_covered(position, all) == (is_covered(position, rulings) or is_open(position, settled))
  }

  claim every position: Int {
    is_ruled_in(position, all)
      == (is_ruled_in(position, rulings)
        or (is_open(position, settled) and has_cut_at(settled.final_cuts, position)))
  }

  claim every candidate in found.candidates {
    if found.is_contested(candidate) { is_covered(candidate.position, all) }
  }

  open_disputes_are_clear(found, settled.open_disputes, settled.final_cuts, rulings)
  prove every at, ruling in rulings { all[at] == ruling }
  prove every at, open in settled.open_disputes {
    all[rulings.size + at].stretch == open.stretch
      and all[rulings.size + at].cuts == open.standing_cuts
  }

  prove every at, open in settled.open_disputes {
    all[rulings.size + at].is_valid(found.length)
  } by {
    prove open.candidates.size > 0
    prove open.stretch.holds(open.candidates[0].position)
    rising_is_sorted(open.standing_cuts)
  }

  prove every open in settled.open_disputes {
    every ruling in rulings { not cover_the_same_position(ruling.stretch, open.stretch) }
  } by {
    first = max(ruling.stretch.start, open.stretch.start) + 1
    if cover_the_same_position(ruling.stretch, open.stretch) {
      prove open.stretch.holds(first) and is_covered(first, rulings)
    }
  }
}

proof fn none_stay_open(found: Consensus, rulings: [Ruling], settled: Settlement) {
  require found.are_open_disputes(settled.open_disputes, settled.final_cuts, rulings)
  require every candidate in found.candidates {
    if found.is_contested(candidate) { is_covered(candidate.position, rulings) }
  }

  claim settled.open_disputes.size == 0

  open_disputes_are_clear(found, settled.open_disputes, settled.final_cuts, rulings)
  if settled.open_disputes.first() is some(open) {
    prove open.candidates.size > 0
    prove found.candidates.has(open.candidates[0])
      and found.is_contested(open.candidates[0])
      and open.stretch.holds(open.candidates[0].position)
  }
}

proof fn no_cut_moves(
  found: Consensus,
  rulings: [Ruling],
  settled: Settlement,
  all: [Ruling],
  confirmed: Settlement,
) {
  require are_valid_rulings(rulings, found.length), all == rulings + confirmations(settled)
  require found.are_open_disputes(settled.open_disputes, settled.final_cuts, rulings)
  require found.are_final_cuts(settled.final_cuts, rulings),
    found.are_final_cuts(confirmed.final_cuts, all)
  claim every cut in settled.final_cuts { has_cut_at(confirmed.final_cuts, cut.position) }
  claim every cut in confirmed.final_cuts { has_cut_at(settled.final_cuts, cut.position) }

  confirmations_fit(found, rulings, settled, all)
  cuts_are_ruled_or_voted(found, rulings, settled.final_cuts)
  cuts_are_ruled_or_voted(found, all, confirmed.final_cuts)
  prove every cut in settled.final_cuts { has_cut_at(settled.final_cuts, cut.position) }
  prove every cut in confirmed.final_cuts { has_cut_at(confirmed.final_cuts, cut.position) }
}
