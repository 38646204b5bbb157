// Why the disputes are just where the divisions disagree, whoever gave the votes.
part of cuts

// What stays true while the disputes are gathered, one candidate at a time.

// Whether the candidate at this index is contested, and reaches just the positions in the stretch.
spec fn Consensus.has_reach(self, at: Int, reach: Stretch, rulings: [Ruling]) -> Bool {
  0 <= at < @candidates.size
    and @is_contested(@candidates[at])
    and reach.holds(@candidates[at].position)
    and 0 <= reach.start
    and reach.end <= @length
    and every position: Int {
      @reaches(@candidates[at], position, rulings) == reach.holds(position)
    }
}

// Whether these are the disputes of the first `count` candidates, in the order of the list.
spec fn Consensus.are_disputes_so_far(
  self,
  disputes: [Dispute],
  count: Int,
  rulings: [Ruling],
) -> Bool {
  0 <= count <= @candidates.size
    and (every j in 0..disputes.size {
      every i in 0..j { disputes[i].stretch.end <= disputes[j].stretch.start }
    })
    and (every dispute in disputes {
      0 <= dispute.stretch.start < dispute.stretch.end <= @length and dispute.disagreements > 0
    })
    and (every dispute in disputes { @is_dispute(dispute, @candidates[..count], rulings) })
    and (every at in 0..count {
      if @is_contested(@candidates[at]) and not is_covered(@candidates[at].position, rulings) {
        is_inside_one(disputes, @candidates[at].position)
      }
    })
    and every position: Int {
      if @is_in_doubt(position, @candidates[..count], rulings) {
        disputes.size > 0 and position < disputes[disputes.size - 1].stretch.end
      }
    }
}

proof fn doubt_grows(found: Consensus, at: Int, rulings: [Ruling]) {
  require 0 <= at < found.candidates.size
  claim every position: Int {
    found.is_in_doubt(position, found.candidates[..at + 1], rulings)
      == (found.is_in_doubt(position, found.candidates[..at], rulings)
        or (found.is_contested(found.candidates[at])
          and found.reaches(found.candidates[at], position, rulings)))
  }
}

// A later candidate's reach neither starts nor ends before an earlier dispute does.
proof fn reach_moves_on(
  found: Consensus,
  dispute: Dispute,
  at: Int,
  reach: Stretch,
  rulings: [Ruling],
) {
  require found.has_reach(at, reach, rulings),
    found.is_dispute(dispute, found.candidates[..at], rulings)
  require dispute.disagreements > 0
  claim dispute.stretch.start <= reach.start and dispute.stretch.end <= reach.end

  prove not found.reaches(found.candidates[at], dispute.stretch.start, rulings)
  prove not found.reaches(found.candidates[at], reach.end, rulings)
}

proof fn far_cut_starts_another(
  found: Consensus,
  before: [Dispute],
  after: [Dispute],
  at: Int,
  reach: Stretch,
  rulings: [Ruling],
) {
  require found.are_disputes_so_far(before, at, rulings), found.has_reach(at, reach, rulings)
  require before.size == 0 or before[before.size - 1].stretch.end <= reach.start
  require after.size == before.size + 1, after[..before.size] == before
  require after[before.size].stretch == reach
  require after[before.size].candidates == [found.candidates[at]]
  require after[before.size].disagreements == found.weight(found.candidates[at])
  claim found.are_disputes_so_far(after, at + 1, rulings)

  filter_none(
    found.candidates[..at],
    candidate => found.is_contested(candidate) and reach.holds(candidate.position),
  )
}

proof fn close_cut_joins_the_last(
  found: Consensus,
  before: [Dispute],
  after: [Dispute],
  at: Int,
  reach: Stretch,
  rulings: [Ruling],
) {
  require found.are_disputes_so_far(before, at, rulings), found.has_reach(at, reach, rulings)
  require before.size > 0, reach.start < before[before.size - 1].stretch.end
  require after.size == before.size, after[..before.size - 1] == before[..before.size - 1]
  require is_joined(found, before[before.size - 1], after[before.size - 1], at, reach)
  claim found.are_disputes_so_far(after, at + 1, rulings)

  last = before[before.size - 1]
  doubt_grows(found, at, rulings)
  reach_moves_on(found, last, at, reach, rulings)

  joined = Stretch { start: last.stretch.start, end: reach.end }
  filter_same(
    found.candidates[..at],
    candidate => found.is_contested(candidate) and last.stretch.holds(candidate.position),
    candidate => found.is_contested(candidate) and joined.holds(candidate.position),
  )
  prove found.is_dispute(after[before.size - 1], found.candidates[..at + 1], rulings)
}

spec fn is_joined(
  found: Consensus,
  before: Dispute,
  after: Dispute,
  at: Int,
  reach: Stretch,
) -> Bool {
  0 <= at < found.candidates.size
    and after.stretch.start == before.stretch.start
    and after.stretch.end == reach.end
    and after.candidates == before.candidates + [found.candidates[at]]
    and after.disagreements == before.disagreements + found.weight(found.candidates[at])
}

// Two consensuses that only differ in who gave the votes have the same disputes.

spec fn has_all_of(ours: [Dispute], theirs: [Dispute]) -> Bool {
  every dispute in theirs {
    any twin in ours { is_same_dispute(dispute, twin) }
  }
}

proof fn disputes_are_alike(one: Consensus, other: Consensus, ours: [Dispute], theirs: [Dispute]) {
  require are_alike(one, other), one.are_disputes(ours, []), other.are_disputes(theirs, [])
  claim are_same_disputes(ours, theirs)

  prove every dispute in ours {
    any twin in theirs { is_same_dispute(dispute, twin) }
  } by {
    twin_is_found(one, other, dispute, theirs)
  }

  prove every dispute in theirs {
    any twin in ours { is_same_dispute(dispute, twin) }
  } by {
    twin_is_found(other, one, dispute, ours)
  }

  twins_are_listed_alike(ours, theirs)
}

// The other consensus has a dispute around this one's first candidate. Both run on as long as the
// positions are in doubt, so they have the same edges.
proof fn twin_is_found(one: Consensus, other: Consensus, dispute: Dispute, theirs: [Dispute]) {
  require are_alike(one, other), other.are_disputes(theirs, [])
  require dispute.disagreements > 0, one.is_dispute(dispute, one.candidates, [])
  claim any twin in theirs { is_same_dispute(dispute, twin) }

  cut = dispute.candidates[0].position
  prove one.candidates.has(dispute.candidates[0]) and one.is_contested(dispute.candidates[0])
  prove every position: Int {
    one.is_in_doubt(position, one.candidates, [])
      == other.is_in_doubt(position, other.candidates, [])
  }

  if theirs.first_where(twin => twin.stretch.holds(cut)) is some(twin) {
    prove not one.is_in_doubt(dispute.stretch.start, one.candidates, [])
      and not one.is_in_doubt(dispute.stretch.end, one.candidates, [])
    prove not other.is_in_doubt(twin.stretch.start, other.candidates, [])
      and not other.is_in_doubt(twin.stretch.end, other.candidates, [])
    same_are_contested(one, other, one.candidates, other.candidates, dispute.stretch)
  }
}

proof fn same_are_contested(
  one: Consensus,
  other: Consensus,
  ours: [Candidate],
  theirs: [Candidate],
  stretch: Stretch,
) {
  require one.division_count == other.division_count, have_same_support(ours, theirs)
  decreases ours.size

  spec our_part =
    ours.filter(candidate => one.is_contested(candidate) and stretch.holds(candidate.position))
  spec their_part =
    theirs.filter(candidate => other.is_contested(candidate) and stretch.holds(candidate.position))

  claim have_same_support(our_part, their_part)
  claim our_part.sum(candidate => one.weight(candidate))
    == their_part.sum(candidate => other.weight(candidate))

  if ours.size > 0 {
    same_are_contested(one, other, ours[..ours.size - 1], theirs[..ours.size - 1], stretch)
  }
}

proof fn twins_are_listed_alike(ours: [Dispute], theirs: [Dispute]) {
  require has_all_of(ours, theirs), has_all_of(theirs, ours)
  require every j in 0..ours.size {
    every i in 0..j { is_listed_before(ours[i], ours[j]) }
  }

  require every j in 0..theirs.size {
    every i in 0..j { is_listed_before(theirs[i], theirs[j]) }
  }

  decreases ours.size
  claim are_same_disputes(ours, theirs)

  if ours.last() is some(one) and theirs.last() is some(other) {
    prove is_same_dispute(one, other)
    twins_are_listed_alike(ours[..ours.size - 1], theirs[..theirs.size - 1])
  }
}
