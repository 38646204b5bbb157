part of cuts

// Returns the ruling that one division had this stretch right. Its cuts are that division's votes
// for the candidates that the stretch covers, in order. `division` is an index, counting from 0.
//
// Near an edge, the stretch may cover a candidate but not the division's vote for it. That's
// refused, since a ruling can't have that cut, and would overrule the division without it.
pub fn Consensus.side_with(self, division: Int, stretch: Stretch) -> Ruling fails Problem {
  claim succeeds
    == (0 <= division < @division_count
      and 0 <= stretch.start
      and stretch.start + 1 < stretch.end <= @length
      and every cut in @freed_cuts(division, stretch) { stretch.holds(cut) })
  claim terminates
  claim if succeeds {
    result.stretch == stretch and result.cuts == @freed_cuts(division, stretch)
  }

  claim if succeeds { result.is_valid(@length) }

  Stretch { start, end } = stretch
  if division < 0 or division >= @division_count { fail :no_such_division(division) }
  if min(start, end) < 0 or max(start, end) > @length { fail :stretch_outside(stretch) }
  if end - start < 2 { fail :stretch_covers_nothing(stretch) }

  freed = @votes_within(stretch)
  own = cuts_from(freed, division)
  proof own_are_the_freed_cuts(self, stretch, freed, division, own)
  if own.first_where(cut => cut <= start or cut >= end) is some(cut) { fail :vote_not_covered(cut) }

  Ruling { stretch, cuts: own }
}
