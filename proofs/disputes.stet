// Why the disputes are just where the divisions disagree.
part of cuts

// Nobody is sent to look at a stretch where everyone made the same cuts.
pub proof fn a_dispute_has_a_cut_that_not_everyone_made(
  divisions: [Division],
  tolerance: Int,
  min_support: Int,
) {
  claim if consensus(divisions, tolerance, min_support) returns found {
    every dispute in found.disputes() { differ_inside(divisions, dispute.stretch) }
  }

  if consensus(divisions, tolerance, min_support) returns found {
    prove every dispute in found.disputes() { differ_inside(divisions, dispute.stretch) } by {
      candidate = dispute.candidates[0]
      prove found.candidates.has(candidate) and found.is_contested(candidate)
      prove rules.has_fair_votes(candidate, cuts_of(divisions), tolerance)
        and rules.is_someones_cut(candidate)
      prove is_unused(cuts_of(divisions), candidate.position)
      if divisions.all(division => division.cuts.has(candidate.position)) {
        a_cut_that_everyone_made_is_kept(divisions, tolerance, min_support, candidate.position)
      }
    }
  }
}

spec fn differ_inside(divisions: [Division], stretch: Stretch) -> Bool {
  any cut in stretch.start + 1..stretch.end {
    (any division in divisions { division.cuts.has(cut) })
      and any division in divisions { not division.cuts.has(cut) }
  }
}

// What stays true while the disputes are gathered, one candidate at a time.

// Whether the candidate at this index is contested, and reaches just the positions in the stretch.
spec fn Consensus.has_reach(self, at: Int, reach: Stretch, rulings: [Ruling]) -> Bool {
  0 <= at < @candidates.size
    and @is_contested(@candidates[at])
    and reach.holds(@candidates[at].position)
    and 0 <= reach.start
    and reach.end <= @length
    and every position: Int {
      @reaches(@candidates[at], position, rulings) == reach.holds(position)
    }
}

// Whether these are the disputes of the first `count` candidates, in the order of the list.
spec fn Consensus.are_disputes_so_far(
  self,
  disputes: [Dispute],
  count: Int,
  rulings: [Ruling],
) -> Bool {
  0 <= count <= @candidates.size
    and (every j in 0..disputes.size {
      every i in 0..j { disputes[i].stretch.end <= disputes[j].stretch.start }
    })
    and (every dispute in disputes {
      0 <= dispute.stretch.start < dispute.stretch.end <= @length and dispute.disagreements > 0
    })
    and (every dispute in disputes { @is_dispute(dispute, @candidates[..count], rulings) })
    and (every at in 0..count {
      if @is_contested(@candidates[at]) and not is_covered(@candidates[at].position, rulings) {
        is_inside_one(disputes, @candidates[at].position)
      }
    })
    and every position: Int {
      if @is_in_doubt(position, @candidates[..count], rulings) {
        disputes.size > 0 and position < disputes[disputes.size - 1].stretch.end
      }
    }
}

proof fn doubt_grows(found: Consensus, at: Int, rulings: [Ruling]) {
  require 0 <= at < found.candidates.size
  claim every position: Int {
    found.is_in_doubt(position, found.candidates[..at + 1], rulings)
      == (found.is_in_doubt(position, found.candidates[..at], rulings)
        or (found.is_contested(found.candidates[at])
          and found.reaches(found.candidates[at], position, rulings)))
  }
}

proof fn dispute_is_untouched(found: Consensus, dispute: Dispute, at: Int, rulings: [Ruling]) {
  require 0 <= at < found.candidates.size,
    found.is_dispute(dispute, found.candidates[..at], rulings)
  require not found.is_contested(found.candidates[at])
    or is_covered(found.candidates[at].position, rulings)
    or (dispute.stretch.end <= found.candidates[at].position
      and not found.reaches(found.candidates[at], dispute.stretch.end, rulings))
  claim found.is_dispute(dispute, found.candidates[..at + 1], rulings)

  if dispute.stretch.holds(found.candidates[at].position) {
    prove found.is_in_doubt(found.candidates[at].position, found.candidates[..at], rulings)
  }
}

// A later candidate's reach neither starts nor ends before an earlier dispute does.
proof fn reach_moves_on(
  found: Consensus,
  dispute: Dispute,
  at: Int,
  reach: Stretch,
  rulings: [Ruling],
) {
  require found.has_reach(at, reach, rulings),
    found.is_dispute(dispute, found.candidates[..at], rulings)
  require dispute.disagreements > 0
  claim dispute.stretch.start <= reach.start and dispute.stretch.end <= reach.end

  prove not found.reaches(found.candidates[at], dispute.stretch.start, rulings)
  prove not found.reaches(found.candidates[at], reach.end, rulings)
}

proof fn far_cut_starts_another(
  found: Consensus,
  before: [Dispute],
  after: [Dispute],
  at: Int,
  reach: Stretch,
  rulings: [Ruling],
) {
  require found.are_disputes_so_far(before, at, rulings), found.has_reach(at, reach, rulings)
  require before.size == 0 or before[before.size - 1].stretch.end <= reach.start
  require after.size == before.size + 1, after[..before.size] == before
  require after[before.size].stretch == reach
  require after[before.size].candidates == [found.candidates[at]]
  require after[before.size].disagreements == found.weight(found.candidates[at])
  claim found.are_disputes_so_far(after, at + 1, rulings)

  doubt_grows(found, at, rulings)

  filter_none(
    found.candidates[..at],
    candidate => found.is_contested(candidate) and reach.holds(candidate.position),
  )
}

// If no position from `from` on is in doubt yet, the reach holds no earlier contested candidate
// there.
proof fn none_lie_past(found: Consensus, at: Int, from: Int, reach: Stretch, rulings: [Ruling]) {
  require found.has_reach(at, reach, rulings), reach.start <= from
  require every position: Int {
    if found.is_in_doubt(position, found.candidates[..at], rulings) { position < from }
  }

  claim every candidate in found.candidates[..at] {
    if found.is_contested(candidate) {
      candidate.position < from or candidate.position <= reach.start
    }
  }

  prove every candidate in found.candidates[..at] {
    if found.is_contested(candidate) and reach.start < candidate.position {
      candidate.position < from
    }
  } by {
    prove found.reaches(found.candidates[at], candidate.position, rulings)
  }
}

proof fn close_cut_joins_the_last(
  found: Consensus,
  before: [Dispute],
  after: [Dispute],
  at: Int,
  reach: Stretch,
  rulings: [Ruling],
) {
  require found.are_disputes_so_far(before, at, rulings), found.has_reach(at, reach, rulings)
  require before.size > 0, reach.start < before[before.size - 1].stretch.end
  require after.size == before.size, after[..before.size - 1] == before[..before.size - 1]
  require is_joined(found, before[before.size - 1], after[before.size - 1], at, reach)
  claim found.are_disputes_so_far(after, at + 1, rulings)

  last = before[before.size - 1]
  doubt_grows(found, at, rulings)
  reach_moves_on(found, last, at, reach, rulings)
  prove every dispute in before[..before.size - 1] {
    found.is_dispute(dispute, found.candidates[..at + 1], rulings)
  } by {
    dispute_is_untouched(found, dispute, at, rulings)
  }

  prove found.candidates[..at + 1] == found.candidates[..at] + [found.candidates[at]]

  joined = Stretch { start: last.stretch.start, end: reach.end }
  none_lie_past(found, at, last.stretch.end, reach, rulings)
  filter_same(
    found.candidates[..at],
    candidate => found.is_contested(candidate) and last.stretch.holds(candidate.position),
    candidate => found.is_contested(candidate) and joined.holds(candidate.position),
  )
  prove found.is_dispute(after[before.size - 1], found.candidates[..at + 1], rulings)
}

spec fn is_joined(
  found: Consensus,
  before: Dispute,
  after: Dispute,
  at: Int,
  reach: Stretch,
) -> Bool {
  0 <= at < found.candidates.size
    and after.stretch.start == before.stretch.start
    and after.stretch.end == reach.end
    and after.candidates == before.candidates + [found.candidates[at]]
    and after.disagreements == before.disagreements + found.weight(found.candidates[at])
}
