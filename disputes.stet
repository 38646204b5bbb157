part of cuts

// A stretch where the divisions don't agree on whether to cut.
pub data Dispute {
  stretch: Stretch,
  // The candidates in it that some divisions support and others don't, whether or not they're
  // accepted.
  candidates: List<Candidate>,
  // For each of those, the number of its supporters times the number of the others, added up. So an
  // even split weighs more than one dissenter.
  disagreements: Int,
}

// A dispute among the candidates that no ruling covers. It holds no covered position, so its
// stretch can be ruled on next.
pub data OpenDispute {
  stretch: Stretch,
  candidates: List<Candidate>,
  disagreements: Int,
  // The positions of the final cuts inside it, unanimous ones too, for a judge to confirm or edit.
  standing_cuts: List<Int>,
}

// Returns the disputed stretches, with the most disputed first, and ties in the order of the list.
// They don't overlap, and are the same for every `min_support` up to a bare majority.
pub fn Consensus.disputes(self) -> List<Dispute> {
  claim @are_disputes(result, [])

  @disputes_outside(SortedRulings { items: [] })
}

fn Consensus.open_disputes(
  self,
  rulings: SortedRulings,
  final_cuts: [FinalCut],
) -> List<OpenDispute> {
  proved require are_in_order(final_cuts)
  claim @are_open_disputes(result, final_cuts, rulings.items)

  positions = final_cuts.map(cut => cut.position)
  @disputes_outside(rulings).map(dispute => OpenDispute {
    stretch: dispute.stretch,
    candidates: dispute.candidates,
    disagreements: dispute.disagreements,
    standing_cuts: positions_inside(positions, dispute.stretch),
  })
}

fn positions_inside(cuts: [Int], stretch: Stretch) -> [Int] {
  proved require is_rising(cuts), stretch.start < stretch.end
  claim is_rising(result)
    and every cut: Int { result.has(cut) == (cuts.has(cut) and stretch.holds(cut)) }

  cuts[
    cuts.partition_point(cut => cut <= stretch.start)..cuts.partition_point(
      cut => cut < stretch.end
    )
  ]
}

// Returns the disputes among the candidates that the rulings don't cover.
fn Consensus.disputes_outside(self, rulings: SortedRulings) -> List<Dispute> {
  claim @are_disputes(result, rulings.items)

  var disputes = List<Dispute>()
  for at, candidate in @candidates {
    // Until the sort, they're in the order of the list, and only the last one can still grow.
    invariant @are_disputes_so_far(disputes, at, rulings.items)

    spec before = disputes
    disagreements = candidate.support() * (@division_count - candidate.support())
    if disagreements == 0 or rulings.cover(candidate.position) { continue }

    stretch = rulings.stop_short(@items_around(candidate.position), candidate.position)
    if edit disputes.last() is some(last) and stretch.start < last.stretch.end {
      last.stretch.end = stretch.end
      last.candidates.push(candidate)
      last.disagreements += disagreements
      proof close_cut_joins_the_last(self, before, disputes, at, stretch, rulings.items)
    } else {
      disputes.push(Dispute { stretch, candidates: [candidate], disagreements })
      proof far_cut_starts_another(self, before, disputes, at, stretch, rulings.items)
    }
  }

  disputes.sort_by(dispute => -dispute.disagreements)
  disputes
}

// Returns the items on both sides of every cut that would be within the tolerance of this one.
fn Consensus.items_around(self, cut: Int) -> Stretch {
  Stretch {
    start: cut - 1 - min(@tolerance, cut - 1),
    end: cut + 1 + min(@tolerance, @length - cut - 1),
  }
}

spec fn Consensus.is_contested(self, candidate: Candidate) -> Bool {
  0 < candidate.votes.size < @division_count
}

// Its supporters times the other divisions.
spec fn Consensus.weight(self, candidate: Candidate) -> Int {
  candidate.votes.size * (@division_count - candidate.votes.size)
}

// Whether a cut at this position would be within the tolerance of the candidate, with no covered
// position from one to the other.
spec fn Consensus.reaches(self, candidate: Candidate, position: Int, rulings: [Ruling]) -> Bool {
  0 < position < @length
    and apart(candidate.position, position) <= @tolerance
    and is_clear_between(candidate.position, position, rulings)
}

// Whether a contested one of these reaches the position.
spec fn Consensus.is_in_doubt(self, position: Int, among: [Candidate], rulings: [Ruling]) -> Bool {
  any candidate in among {
    @is_contested(candidate) and @reaches(candidate, position, rulings)
  }
}

// A dispute is a run of positions that are in doubt, and goes on for as long as they do. It has
// the contested candidates that lie in it, and counts each supporter against each of the others.
spec fn Consensus.is_dispute(
  self,
  dispute: Dispute,
  among: [Candidate],
  rulings: [Ruling],
) -> Bool {
  stretch = dispute.stretch
  (every position in stretch.start..=stretch.end {
    @is_in_doubt(position, among, rulings) == stretch.holds(position)
  })
    and dispute.candidates
      == among.filter(candidate => @is_contested(candidate) and stretch.holds(candidate.position))
    and dispute.disagreements == dispute.candidates.sum(candidate => @weight(candidate))
}

// Whether these are all the disputes that the rulings leave, in their order. None overlaps another
// or lies where everyone agrees, and each contested candidate that isn't covered is inside one.
spec fn Consensus.are_disputes(self, disputes: [Dispute], rulings: [Ruling]) -> Bool {
  (every j in 0..disputes.size {
    every i in 0..j {
      is_listed_before(disputes[i], disputes[j]) and are_apart(disputes[i], disputes[j])
    }
  })
    and (every dispute in disputes {
      0 <= dispute.stretch.start < dispute.stretch.end <= @length
        and dispute.disagreements > 0
        and @is_dispute(dispute, @candidates, rulings)
    })
    and every candidate in @candidates {
      if @is_contested(candidate) and not is_covered(candidate.position, rulings) {
        is_inside_one(disputes, candidate.position)
      }
    }
}

spec fn OpenDispute.as_dispute(self) -> Dispute {
  Dispute { stretch: @stretch, candidates: @candidates, disagreements: @disagreements }
}

spec fn OpenDispute.has_standing_cuts(self, final_cuts: [FinalCut]) -> Bool {
  is_rising(@standing_cuts) and every cut: Int {
    @standing_cuts.has(cut) == (has_cut_at(final_cuts, cut) and @stretch.holds(cut))
  }
}

spec fn Consensus.are_open_disputes(
  self,
  disputes: [OpenDispute],
  final_cuts: [FinalCut],
  rulings: [Ruling],
) -> Bool {
  @are_disputes(disputes.map(open => open.as_dispute()), rulings)
    and every open in disputes { open.has_standing_cuts(final_cuts) }
}

spec fn is_listed_before(one: Dispute, other: Dispute) -> Bool {
  one.disagreements > other.disagreements
    or (one.disagreements == other.disagreements and one.stretch.start < other.stretch.start)
}

spec fn are_apart(one: Dispute, other: Dispute) -> Bool {
  one.stretch.end <= other.stretch.start or other.stretch.end <= one.stretch.start
}

spec fn is_inside_one(disputes: [Dispute], cut: Int) -> Bool {
  any dispute in disputes { dispute.stretch.holds(cut) }
}
