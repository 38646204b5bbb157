// Why the disputes are just where the divisions disagree.
part of cuts

// Nobody is sent to look at a stretch where everyone made the same cuts.
pub proof fn a_dispute_has_a_cut_that_not_everyone_made(
  divisions: [Division],
  tolerance: Int,
  min_support: Int,
) {
  claim if consensus(divisions, tolerance, min_support) returns found {
    every dispute in found.disputes() { differ_inside(divisions, dispute.stretch) }
  }

  if consensus(divisions, tolerance, min_support) returns found {
    prove every dispute in found.disputes() { differ_inside(divisions, dispute.stretch) } by {
      candidate = dispute.candidates[0]
      prove found.candidates.has(candidate) and found.is_contested(candidate)
      prove rules.has_fair_votes(candidate, cuts_of(divisions), tolerance)
        and rules.is_someones_cut(candidate)
      prove is_left(cuts_of(divisions), candidate.position)
      if divisions.all(division => division.cuts.has(candidate.position)) {
        a_cut_that_everyone_made_is_kept(divisions, tolerance, min_support, candidate.position)
      }
    }
  }
}

spec fn differ_inside(divisions: [Division], stretch: Stretch) -> Bool {
  any cut in stretch.start + 1..stretch.end {
    (any division in divisions { division.cuts.has(cut) })
      and any division in divisions { not division.cuts.has(cut) }
  }
}

// What stays true while the disputes are gathered, one candidate at a time.

spec fn Consensus.start_around(self, at: Int) -> Int {
  if 0 <= at < @candidates.size { max(@candidates[at].position - 1 - @tolerance, 0) } else { 0 }
}

spec fn Consensus.end_around(self, at: Int) -> Int {
  if 0 <= at < @candidates.size {
    min(@candidates[at].position + 1 + @tolerance, @length)
  } else {
    0
  }
}

spec fn Consensus.weight(self, candidate: Candidate) -> Int {
  candidate.votes.size * (@division_count - candidate.votes.size)
}

// Whether these are the disputes of the first `count` candidates, in the order of the list.
spec fn Consensus.are_disputes_so_far(self, disputes: [Dispute], count: Int) -> Bool {
  0 <= count <= @candidates.size
    and (every j in 0..disputes.size {
      every i in 0..j { disputes[i].stretch.end <= disputes[j].stretch.start }
    })
    and (every dispute in disputes {
      0 <= dispute.stretch.start <= @start_around(count - 1)
        and dispute.stretch.start < dispute.stretch.end <= @end_around(count - 1)
        and dispute.disagreements > 0
    })
    and (every dispute in disputes { @is_dispute(dispute, @candidates[..count]) })
    and every at in 0..count {
      if @is_contested(@candidates[at]) {
        is_inside_one(disputes, @candidates[at].position)
          and @end_around(at) <= disputes[disputes.size - 1].stretch.end
      }
    }
}

proof fn dispute_is_untouched(found: Consensus, dispute: Dispute, at: Int) {
  require 0 <= at < found.candidates.size, found.is_dispute(dispute, found.candidates[..at])
  require not found.is_contested(found.candidates[at])
    or dispute.stretch.end <= found.start_around(at)
  claim found.is_dispute(dispute, found.candidates[..at + 1])
}

proof fn far_cut_starts_another(found: Consensus, before: [Dispute], after: [Dispute], at: Int) {
  require found.are_disputes_so_far(before, at), at < found.candidates.size
  require found.is_contested(found.candidates[at])
  require before.size == 0 or before[before.size - 1].stretch.end <= found.start_around(at)
  require after.size == before.size + 1, after[..before.size] == before
  require after[before.size].stretch.start == found.start_around(at)
  require after[before.size].stretch.end == found.end_around(at)
  require after[before.size].candidates == [found.candidates[at]]
  require after[before.size].disagreements == found.weight(found.candidates[at])
  claim found.are_disputes_so_far(after, at + 1)

  prove every dispute in before { found.is_dispute(dispute, found.candidates[..at + 1]) } by {
    dispute_is_untouched(found, dispute, at)
  }

  start = found.start_around(at)
  end = found.end_around(at)
  filter_none(
    found.candidates[..at],
    candidate => found.is_contested(candidate) and start < candidate.position < end,
  )
}

proof fn close_cut_joins_the_last(found: Consensus, before: [Dispute], after: [Dispute], at: Int) {
  require found.are_disputes_so_far(before, at), at < found.candidates.size
  require found.is_contested(found.candidates[at])
  require before.size > 0, found.start_around(at) < before[before.size - 1].stretch.end
  require after.size == before.size, after[..before.size - 1] == before[..before.size - 1]
  require is_joined(found, before[before.size - 1], after[before.size - 1], at)
  claim found.are_disputes_so_far(after, at + 1)

  prove every dispute in before[..before.size - 1] {
    found.is_dispute(dispute, found.candidates[..at + 1])
  } by {
    dispute_is_untouched(found, dispute, at)
  }

  prove found.candidates[..at + 1] == found.candidates[..at] + [found.candidates[at]]

  last = before[before.size - 1]
  start = last.stretch.start
  end = found.end_around(at)
  filter_same(
    found.candidates[..at],
    candidate => found.is_contested(candidate) and start < candidate.position < last.stretch.end,
    candidate => found.is_contested(candidate) and start < candidate.position < end,
  )
  prove found.is_dispute(after[before.size - 1], found.candidates[..at + 1])
}

spec fn is_joined(found: Consensus, before: Dispute, after: Dispute, at: Int) -> Bool {
  0 <= at < found.candidates.size
    and after.stretch.start == before.stretch.start
    and after.stretch.end == found.end_around(at)
    and after.candidates == before.candidates + [found.candidates[at]]
    and after.disagreements == before.disagreements + found.weight(found.candidates[at])
}
