// The disputes don't depend on the order of the divisions, nor on a `min_support` that's at most a
// bare majority.
part of cuts

pub proof fn reordering_keeps_the_disputes(
  a: [Division],
  b: [Division],
  tolerance: Int,
  min_support: Int,
) {
  require is_permutation(a, b)
  claim if consensus(a, tolerance, min_support) returns one
      and consensus(b, tolerance, min_support) returns other {
    are_same_disputes(one.disputes(), other.disputes())
  }

  if consensus(a, tolerance, min_support) returns one
      and consensus(b, tolerance, min_support) returns other {
    reordering_only_renumbers_the_votes(a, b, tolerance, min_support)
    disputes_are_alike(one, other, one.disputes(), other.disputes())
  }
}

pub proof fn support_up_to_a_bare_majority_only_decides_what_is_accepted(
  divisions: [Division],
  tolerance: Int,
  low: Int,
  high: Int,
) {
  require max(low, high) <= divisions.size / 2 + 1
  claim if consensus(divisions, tolerance, low) returns one
      and consensus(divisions, tolerance, high) returns other {
    one.candidates == other.candidates and are_same_disputes(one.disputes(), other.disputes())
  }
}

spec fn are_same_disputes(ours: [Dispute], theirs: [Dispute]) -> Bool {
  ours.size == theirs.size and every at in 0..ours.size { is_same_dispute(ours[at], theirs[at]) }
}

spec fn is_same_dispute(one: Dispute, other: Dispute) -> Bool {
  one.stretch == other.stretch
    and one.disagreements == other.disagreements
    and have_same_support(one.candidates, other.candidates)
}

spec fn has_all_of(ours: [Dispute], theirs: [Dispute]) -> Bool {
  every dispute in theirs {
    any twin in ours { is_same_dispute(dispute, twin) }
  }
}

proof fn disputes_are_alike(one: Consensus, other: Consensus, ours: [Dispute], theirs: [Dispute]) {
  require are_alike(one, other), one.are_disputes(ours, []), other.are_disputes(theirs, [])
  claim are_same_disputes(ours, theirs)

  prove every dispute in ours {
    any twin in theirs { is_same_dispute(dispute, twin) }
  } by {
    twin_is_found(one, other, dispute, theirs)
  }

  prove every dispute in theirs {
    any twin in ours { is_same_dispute(dispute, twin) }
  } by {
    twin_is_found(other, one, dispute, ours)
  }

  twins_are_listed_alike(ours, theirs)
}

// The other consensus has a dispute around this one's first candidate. Both run on as long as the
// positions are in doubt, so they have the same edges.
proof fn twin_is_found(one: Consensus, other: Consensus, dispute: Dispute, theirs: [Dispute]) {
  require are_alike(one, other), other.are_disputes(theirs, [])
  require dispute.disagreements > 0, one.is_dispute(dispute, one.candidates, [])
  claim any twin in theirs { is_same_dispute(dispute, twin) }

  prove dispute.candidates.size > 0

  cut = dispute.candidates[0].position
  prove one.candidates.has(dispute.candidates[0]) and one.is_contested(dispute.candidates[0])
  prove is_inside_one(theirs, cut)
  prove every position: Int {
    one.is_in_doubt(position, one.candidates, [])
      == other.is_in_doubt(position, other.candidates, [])
  }

  if theirs.first_where(twin => twin.stretch.holds(cut)) is some(twin) {
    prove not one.is_in_doubt(dispute.stretch.start, one.candidates, [])
      and not one.is_in_doubt(dispute.stretch.end, one.candidates, [])
    prove not other.is_in_doubt(twin.stretch.start, other.candidates, [])
      and not other.is_in_doubt(twin.stretch.end, other.candidates, [])
    prove twin.stretch == dispute.stretch
    same_are_contested(one, other, one.candidates, other.candidates, dispute.stretch)
    prove is_same_dispute(dispute, twin)
  }
}

proof fn same_are_contested(
  one: Consensus,
  other: Consensus,
  ours: [Candidate],
  theirs: [Candidate],
  stretch: Stretch,
) {
  require one.division_count == other.division_count, have_same_support(ours, theirs)
  decreases ours.size

  spec our_part =
    ours.filter(candidate => one.is_contested(candidate) and stretch.holds(candidate.position))
  spec their_part =
    theirs.filter(candidate => other.is_contested(candidate) and stretch.holds(candidate.position))

  claim have_same_support(our_part, their_part)
  claim our_part.sum(candidate => one.weight(candidate))
    == their_part.sum(candidate => other.weight(candidate))

  if ours.size > 0 {
    same_are_contested(one, other, ours[..ours.size - 1], theirs[..ours.size - 1], stretch)
  }
}

proof fn twins_are_listed_alike(ours: [Dispute], theirs: [Dispute]) {
  require has_all_of(ours, theirs), has_all_of(theirs, ours)
  require every j in 0..ours.size {
    every i in 0..j { is_listed_before(ours[i], ours[j]) }
  }

  require every j in 0..theirs.size {
    every i in 0..j { is_listed_before(theirs[i], theirs[j]) }
  }

  decreases ours.size
  claim are_same_disputes(ours, theirs)

  if ours.last() is some(one) and theirs.last() is some(other) {
    prove is_same_dispute(one, other)
    twins_are_listed_alike(ours[..ours.size - 1], theirs[..theirs.size - 1])
  }
}
