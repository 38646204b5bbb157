// Why `settle` gives what it claims, and why the laws of settling follow from that.
part of cuts

// The final cuts are the ruled and the voted ones, and what's true of the sorted rulings is true of
// those that were given.

// Whether these are the voted cuts and those of the first `count` rulings, in any order.
spec fn Consensus.are_final_so_far(
  self,
  cuts: [FinalCut],
  rulings: SortedRulings,
  count: Int,
) -> Bool {
  0 <= count <= rulings.items.size
    and (every j in 0..cuts.size {
      every i in 0..j { cuts[i].position != cuts[j].position }
    })
    and (every cut in cuts {
      0 < cut.position < @length and @is_final_cut(cut, rulings.items)
    })
    and (every cut in cuts {
      every at in count..rulings.items.size { not rulings.items[at].stretch.holds(cut.position) }
    })
    and (every at in 0..count {
      every position in rulings.items[at].cuts { has_cut_at(cuts, position) }
    })
    and every candidate in @candidates {
      if candidate.votes.size >= @min_support
          and not is_covered(candidate.position, rulings.items) {
        has_cut_at(cuts, candidate.position)
      }
    }
}

proof fn ruled_cuts_are_new(
  found: Consensus,
  cuts: [FinalCut],
  ruled: [FinalCut],
  rulings: SortedRulings,
  at: Int,
) {
  require found.are_final_so_far(cuts, rulings, at), at < rulings.items.size
  require rulings.items[at].stretch.end <= found.length, ruled.size == rulings.items[at].cuts.size
  require every k, cut in ruled {
    cut.position == rulings.items[at].cuts[k]
      and found.is_ruled(cut, rulings.items[at].stretch, rulings.items[at].cuts)
  }

  claim found.are_final_so_far(cuts + ruled, rulings, at + 1)
}

proof fn order_keeps_the_cover(sorted: SortedRulings, rulings: [Ruling]) {
  require sorted.are_made_of(rulings)
  claim every position: Int {
    is_covered(position, sorted.items) == is_covered(position, rulings)
  }

  claim every one: Int {
    every other: Int {
      is_clear_between(one, other, sorted.items) == is_clear_between(one, other, rulings)
    }
  }
}

proof fn order_keeps_the_disputes(
  found: Consensus,
  disputes: [Dispute],
  sorted: SortedRulings,
  rulings: [Ruling],
) {
  require sorted.are_made_of(rulings), found.are_disputes(disputes, sorted.items)
  claim found.are_disputes(disputes, rulings)

  order_keeps_the_cover(sorted, rulings)
}

// Each vote has one final cut, and each contested candidate one open dispute.

// A position has only one final cut that fits the definition.
proof fn final_cuts_are_known(
  found: Consensus,
  rulings: [Ruling],
  cuts: [FinalCut],
  cut: FinalCut,
) {
  require are_valid_rulings(rulings, found.length), found.are_final_cuts(cuts, rulings)
  claim cuts.has(cut) == found.is_final_cut(cut, rulings)

  if found.is_final_cut(cut, rulings) {
    prove every ruling in rulings {
      if ruling.cuts.sorted().has(cut.position) {
        ruling.cuts.has(cut.position) and ruling.stretch.holds(cut.position)
      }
    }

    prove every twin in cuts {
      if twin.position == cut.position { twin == cut }
    } by {
      if rulings.first_where(ruling => ruling.stretch.holds(cut.position)) is some(ruling) {
        ruled_votes_are_known(found, ruling.stretch, ruling.cuts.sorted(), cut, twin)
      }
    }
  }
}

proof fn freed_pairs_are_a_pairing(found: Consensus, division: Int, stretch: Stretch, cuts: [Int]) {
  claim rules.is_pairing(
    found.freed_pairs(division, stretch, cuts),
    found.freed_cuts(division, stretch),
    cuts,
    found.tolerance,
  )

  if rules.are_cuts(cuts) {
    pairing.plain_is_best(found.freed_cuts(division, stretch), cuts, found.tolerance)
  }
}

proof fn ruled_votes_are_known(
  found: Consensus,
  stretch: Stretch,
  cuts: [Int],
  one: FinalCut,
  other: FinalCut,
) {
  require found.is_ruled(one, stretch, cuts),
    found.is_ruled(other, stretch, cuts),
    one.position == other.position
  claim one == other
}

proof fn ruled_votes_were_freed(found: Consensus, stretch: Stretch, cuts: [Int], cut: FinalCut) {
  require found.is_ruled(cut, stretch, cuts)
  claim every vote in cut.votes {
    found.is_freed(vote.division, vote.position, stretch)
      and apart(vote.position, cut.position) <= found.tolerance
  }

  prove every vote in cut.votes {
    found.is_freed(vote.division, vote.position, stretch)
      and apart(vote.position, cut.position) <= found.tolerance
  } by {
    freed_pairs_are_a_pairing(found, vote.division, stretch, cuts)
  }
}

proof fn final_votes_are_sound(found: Consensus, rulings: [Ruling], cut: FinalCut) {
  require found.is_final_cut(cut, rulings)
  claim are_sound_votes(
    cut.votes, cut.position, found.length, found.division_count, found.tolerance,
  )
  claim every vote in cut.votes { is_counted(found.candidates, vote.division, vote.position) }

  if rulings.first_where(ruling => found.is_ruled(cut, ruling.stretch, ruling.cuts.sorted()))
      is some(ruling) {
    ruled_votes_were_freed(found, ruling.stretch, ruling.cuts.sorted(), cut)
  }
}

proof fn a_vote_has_one_candidate(found: Consensus, candidate: Candidate, vote: Vote) {
  require found.candidates.has(candidate), candidate.votes.has(vote)
  claim every other in found.candidates {
    if turns.has_vote(other.votes, vote.division, vote.position) { other == candidate }
  }
}

// A final cut's vote comes from the candidate that it is, or from one that its ruling covers.
proof fn a_vote_follows_its_candidate(
  found: Consensus,
  rulings: [Ruling],
  cut: FinalCut,
  candidate: Candidate,
  vote: Vote,
) {
  require are_valid_rulings(rulings, found.length),
    found.is_final_cut(cut, rulings),
    cut.votes.has(vote)
  require found.candidates.has(candidate), candidate.votes.has(vote)
  claim if is_covered(candidate.position, rulings) {
    any ruling in rulings {
      ruling.stretch.holds(candidate.position)
        and found.is_ruled(cut, ruling.stretch, ruling.cuts.sorted())
    }
  } else {
    cut.position == candidate.position and candidate.votes.size >= found.min_support
  }

  a_vote_has_one_candidate(found, candidate, vote)
  if rulings.first_where(ruling => found.is_ruled(cut, ruling.stretch, ruling.cuts.sorted()))
      is some(ruling) {
    ruled_votes_were_freed(found, ruling.stretch, ruling.cuts.sorted(), cut)
  }
}

proof fn a_vote_has_one_final_cut(
  found: Consensus,
  rulings: [Ruling],
  one: FinalCut,
  other: FinalCut,
  vote: Vote,
) {
  require are_valid_rulings(rulings, found.length), one.votes.has(vote), other.votes.has(vote)
  require found.is_final_cut(one, rulings), found.is_final_cut(other, rulings)
  claim one.position == other.position

  final_votes_are_sound(found, rulings, one)
  if found.candidates.first_where(candidate => candidate.votes.has(vote)) is some(candidate) {
    a_vote_follows_its_candidate(found, rulings, one, candidate, vote)
    a_vote_follows_its_candidate(found, rulings, other, candidate, vote)
    if rulings.first_where(ruling => ruling.stretch.holds(candidate.position)) is some(ruling) {
      prove every twin in rulings {
        if twin.stretch.holds(candidate.position) { twin == ruling }
      }

      freed_pairs_are_a_pairing(found, vote.division, ruling.stretch, ruling.cuts.sorted())
    }
  }
}

proof fn open_disputes_are_clear(
  found: Consensus,
  disputes: [OpenDispute],
  cuts: [FinalCut],
  rulings: [Ruling],
) {
  require found.are_open_disputes(disputes, cuts, rulings)
  claim every open in disputes {
    found.is_dispute(open.as_dispute(), found.candidates, rulings)
      and open.disagreements > 0
      and 0 <= open.stretch.start < open.stretch.end <= found.length
  }

  claim every open in disputes {
    every position: Int {
      if open.stretch.holds(position) { not is_covered(position, rulings) }
    }
  }

  claim every j in 0..disputes.size {
    every i in 0..j {
      are_apart(disputes[i].as_dispute(), disputes[j].as_dispute())
    }
  }

  claim every candidate in found.candidates {
    if found.is_contested(candidate) and not is_covered(candidate.position, rulings) {
      any open in disputes { open.stretch.holds(candidate.position) }
    }
  }
}

proof fn listed_once(disputes: [OpenDispute], candidate: Candidate) {
  require every j in 0..disputes.size {
    every i in 0..j {
      not (disputes[i].candidates.has(candidate) and disputes[j].candidates.has(candidate))
    }
  }

  decreases disputes.size
  claim disputes.count(open => open.candidates.has(candidate))
    == Int(disputes.any(open => open.candidates.has(candidate)))

  if disputes.size > 0 { listed_once(disputes[..disputes.size - 1], candidate) }
}

// Confirming the open disputes closes them all, and moves no cut.

spec fn is_ruled_in(position: Int, rulings: [Ruling]) -> Bool {
  any ruling in rulings { ruling.cuts.has(position) }
}

spec fn is_open(position: Int, settled: Settlement) -> Bool {
  any open in settled.open_disputes { open.stretch.holds(position) }
}

spec fn Consensus.accepts(self, position: Int) -> Bool {
  any candidate in @candidates {
    candidate.position == position and candidate.votes.size >= @min_support
  }
}

proof fn cuts_are_ruled_or_voted(found: Consensus, rulings: [Ruling], cuts: [FinalCut]) {
  require found.are_final_cuts(cuts, rulings)
  claim every position: Int {
    has_cut_at(cuts, position)
      == (is_ruled_in(position, rulings)
        or (found.accepts(position) and not is_covered(position, rulings)))
  }
}

proof fn confirmations_fit(
  found: Consensus,
  rulings: [Ruling],
  settled: Settlement,
  all: [Ruling],
) {
  require are_valid_rulings(rulings, found.length), all == rulings + confirmations(settled)
  require found.are_open_disputes(settled.open_disputes, settled.final_cuts, rulings)
  claim are_valid_rulings(all, found.length)
  claim every position: Int {
    is_covered(position, all) == (is_covered(position, rulings) or is_open(position, settled))
  }

  claim every position: Int {
    is_ruled_in(position, all)
      == (is_ruled_in(position, rulings)
        or (is_open(position, settled) and has_cut_at(settled.final_cuts, position)))
  }

  claim every candidate in found.candidates {
    if found.is_contested(candidate) { is_covered(candidate.position, all) }
  }

  open_disputes_are_clear(found, settled.open_disputes, settled.final_cuts, rulings)
  prove every at, open in settled.open_disputes {
    all[rulings.size + at].stretch == open.stretch
      and all[rulings.size + at].cuts == open.standing_cuts
  }

  prove every at, open in settled.open_disputes {
    all[rulings.size + at].is_valid(found.length)
  } by {
    rising_is_sorted(open.standing_cuts)
  }
}

proof fn none_stay_open(found: Consensus, rulings: [Ruling], settled: Settlement) {
  require found.are_open_disputes(settled.open_disputes, settled.final_cuts, rulings)
  require every candidate in found.candidates {
    if found.is_contested(candidate) { is_covered(candidate.position, rulings) }
  }

  claim settled.open_disputes.size == 0

  open_disputes_are_clear(found, settled.open_disputes, settled.final_cuts, rulings)
}

proof fn no_cut_moves(
  found: Consensus,
  rulings: [Ruling],
  settled: Settlement,
  all: [Ruling],
  confirmed: Settlement,
) {
  require are_valid_rulings(rulings, found.length), all == rulings + confirmations(settled)
  require found.are_open_disputes(settled.open_disputes, settled.final_cuts, rulings)
  require found.are_final_cuts(settled.final_cuts, rulings),
    found.are_final_cuts(confirmed.final_cuts, all)
  claim every cut in settled.final_cuts { has_cut_at(confirmed.final_cuts, cut.position) }
  claim every cut in confirmed.final_cuts { has_cut_at(settled.final_cuts, cut.position) }

  confirmations_fit(found, rulings, settled, all)
  cuts_are_ruled_or_voted(found, rulings, settled.final_cuts)
}
