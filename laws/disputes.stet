// A dispute is only where the divisions really differ. `Consensus.are_disputes` says the rest.
part of cuts

// Nobody is sent to look at a stretch where everyone made the same cuts.
pub proof fn a_dispute_has_a_cut_that_not_everyone_made(
  divisions: [Division],
  tolerance: Int,
  min_support: Int,
) {
  claim if consensus(divisions, tolerance, min_support) returns found {
    every dispute in found.disputes() { differ_inside(divisions, dispute.stretch) }
  }

  if consensus(divisions, tolerance, min_support) returns found {
    prove every dispute in found.disputes() { differ_inside(divisions, dispute.stretch) } by {
      candidate = dispute.candidates[0]
      prove found.candidates.has(candidate) and found.is_contested(candidate)
      prove rules.has_fair_votes(candidate, cuts_of(divisions), tolerance)
        and rules.is_someones_cut(candidate)
      prove is_unused(cuts_of(divisions), candidate.position)
      if divisions.all(division => division.cuts.has(candidate.position)) {
        a_cut_that_everyone_made_is_kept(divisions, tolerance, min_support, candidate.position)
      }
    }
  }
}

spec fn differ_inside(divisions: [Division], stretch: Stretch) -> Bool {
  any cut in stretch.start + 1..stretch.end {
    (any division in divisions { division.cuts.has(cut) })
      and any division in divisions { not division.cuts.has(cut) }
  }
}
