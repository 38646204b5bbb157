part of cuts

// A stretch where the divisions don't agree on whether to cut.
pub data Dispute {
  stretch: Stretch,
  // The candidates in it that some divisions support and others don't, whether or not they're
  // accepted.
  candidates: List<Candidate>,
  // For each of those, the number of its supporters times the number of the others, added up. So an
  // even split weighs more than one dissenter.
  disagreements: Int,
}

// Returns the disputed stretches, with the most disputed first, and ties in the order of the list.
// They don't overlap, and don't depend on `min_support`.
pub fn Consensus.disputes(self) -> List<Dispute> {
  claim every j in 0..result.size {
    every i in 0..j {
      result[i].disagreements >= result[j].disagreements and are_apart(result[i], result[j])
    }
  }

  claim every dispute in result { 0 <= dispute.stretch.start < dispute.stretch.end <= @length }

  // Each contested cut lies inside a dispute.
  claim every candidate in @candidates {
    if 0 < candidate.votes.size < @division_count { is_inside_one(result, candidate.position) }
  }

  var disputes = List<Dispute>()
  for at, candidate in @candidates {
    invariant every j in 0..disputes.size {
      every i in 0..j { disputes[i].stretch.end <= disputes[j].stretch.start }
    }

    invariant every dispute in disputes {
      at > 0
        and 0 <= dispute.stretch.start < @candidates[at - 1].position
        and dispute.stretch.start <= max(@candidates[at - 1].position - 1 - @tolerance, 0)
        and dispute.stretch.start
          < dispute.stretch.end
          <= min(@candidates[at - 1].position + 1 + @tolerance, @length)
    }

    disagreements = candidate.support() * (@division_count - candidate.support())
    if disagreements == 0 { continue }

    stretch = @items_around(candidate.position)
    if edit disputes.last() is some(last) and stretch.start < last.stretch.end {
      last.stretch.end = stretch.end
      last.candidates.push(candidate)
      last.disagreements += disagreements
    } else {
      disputes.push(Dispute { stretch, candidates: [candidate], disagreements })
    }
  }

  disputes.sort_by(dispute => -dispute.disagreements)
  disputes
}

// Returns the items on both sides of every cut that would be within the tolerance of this one.
fn Consensus.items_around(self, cut: Int) -> Stretch {
  Stretch {
    start: cut - 1 - min(@tolerance, cut - 1),
    end: cut + 1 + min(@tolerance, @length - cut - 1),
  }
}

spec fn are_apart(one: Dispute, other: Dispute) -> Bool {
  one.stretch.end <= other.stretch.start or other.stretch.end <= one.stretch.start
}

spec fn is_inside_one(disputes: [Dispute], cut: Int) -> Bool {
  any dispute in disputes { dispute.stretch.start < cut < dispute.stretch.end }
}
