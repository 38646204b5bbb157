part of cuts

// Returns the ruling that one division had this stretch right. It has a cut for each of that
// division's votes for the candidates that the stretch covers, in order. `division` is an index,
// counting from 0.
//
// Near an edge, the stretch may cover a candidate but not the division's vote for it. That cut
// moves into the stretch, since a ruling can't have it outside, and would overrule the division
// without it.
pub fn Consensus.side_with(self, division: Int, stretch: Stretch) -> Ruling fails Problem {
  claim succeeds
    == (0 <= division < @division_count
      and 0 <= stretch.start
      and stretch.start + 1 < stretch.end <= @length)
  claim terminates
  claim if succeeds {
    result.stretch == stretch
      and are_moved_inside(result.cuts, @freed_cuts(division, stretch), stretch)
  }

  claim if succeeds { is_rising(result.cuts) and result.is_valid(@length) }

  if division < 0 or division >= @division_count { fail :no_such_division(division) }
  stretch.check(@length) catch fault {
    match fault {
      :outside => fail :stretch_outside(stretch)
      :covers_nothing => fail :stretch_covers_nothing(stretch)
    }
  }

  own = @own_votes_within(division, stretch)
  proof freed_cuts_have_room(self, division, stretch)
  cuts = move_inside(own, stretch)
  Ruling { stretch, cuts }
}

// Moves each vote no farther than it must for all of them to fit in the stretch, in order.
fn move_inside(votes: [Int], stretch: Stretch) -> List<Int> {
  proved require is_rising(votes), 0 <= stretch.start, votes.size < stretch.end - stretch.start
  claim are_moved_inside(result, votes, stretch)
  claim is_rising(result) and every cut in result { stretch.holds(cut) }

  List.filled_by(votes.size, at => {
    later = votes.size - 1 - at
    votes[at].clamp(stretch.start + 1 + at, stretch.end - 1 - later)
  })
}

// Whether it's a covered position that leaves one for each earlier cut and each later one.
spec fn Stretch.leaves_room(self, position: Int, earlier: Int, later: Int) -> Bool {
  @start + earlier < position < @end - later
}

// Whether each vote gave one cut, at the nearest position that leaves room for the others.
spec fn are_moved_inside(cuts: [Int], votes: [Int], stretch: Stretch) -> Bool {
  cuts.size == votes.size and every at, cut in cuts {
    later = cuts.size - 1 - at
    stretch.leaves_room(cut, at, later) and every other: Int {
      if stretch.leaves_room(other, at, later) { apart(cut, votes[at]) <= apart(other, votes[at]) }
    }
  }
}
