part of cuts

// A stretch where the divisions don't agree on whether to cut.
pub data Dispute {
  stretch: Stretch,
  // The candidates in it that some divisions support and others don't, whether or not they're
  // accepted.
  candidates: List<Candidate>,
  // For each of those, the number of its supporters times the number of the others, added up. So an
  // even split weighs more than one dissenter.
  disagreements: Int,
}

// Returns the disputed stretches, with the most disputed first, and ties in the order of the list.
// They don't overlap, and don't depend on `min_support`.
pub fn Consensus.disputes(self) -> List<Dispute> {
  var disputes = List<Dispute>()
  for candidate in @candidates {
    disagreements = candidate.support() * (@division_count - candidate.support())
    if disagreements == 0 { continue }

    stretch = @items_around(candidate.position)
    if edit disputes.last() is some(last) and stretch.start < last.stretch.end {
      last.stretch.end = stretch.end
      last.candidates.push(candidate)
      last.disagreements += disagreements
    } else {
      disputes.push(Dispute { stretch, candidates: [candidate], disagreements })
    }
  }

  disputes.sort_by(dispute => -dispute.disagreements)
  disputes
}

// Returns the items on both sides of every cut that would be within the tolerance of this one.
fn Consensus.items_around(self, cut: Int) -> Stretch {
  Stretch {
    start: cut - 1 - min(@tolerance, cut - 1),
    end: cut + 1 + min(@tolerance, @length - cut - 1),
  }
}
