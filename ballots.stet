part of cuts

// One division's cut, and the position of the candidate that it's a vote for.
data Ballot { cut: Int, candidate: Int }

// Lists each division's votes, in the order of their candidates.
fn ballots_by_division(candidates: [Candidate], division_count: Size) -> List<List<Ballot>> {
  proved require is_rising(positions_of(candidates))
  proved require every candidate in candidates {
    are_from_different_divisions(candidate.votes, division_count)
  }

  claim result.size == division_count and are_ballots(result, candidates)

  var ballots = List<List<Ballot>>.filled(division_count, [])
  for at, candidate in candidates {
    invariant ballots.size == division_count and are_ballots(ballots, candidates[..at])

    add_ballots(edit ballots, candidate)
  }

  ballots
}

fn add_ballots(edit ballots: [List<Ballot>], candidate: Candidate) {
  proved require are_from_different_divisions(candidate.votes, ballots.size)
  claim have_new_ballots(ballots, old ballots, candidate.votes, candidate.position)

  for vote in candidate.votes {
    ballots[vote.division].push(Ballot { cut: vote.position, candidate: candidate.position })
  }
}

// Returns one division's votes for the candidates inside the stretch, in order. It spends no time
// on anyone else's.
fn Consensus.own_votes_within(self, division: Int, stretch: Stretch) -> List<Int> {
  proved require 0 <= division < @division_count, stretch.start < stretch.end
  claim result == @freed_cuts(division, stretch)

  own = @ballots[division]
  start = own.partition_point(ballot => ballot.candidate <= stretch.start)
  end = own.partition_point(ballot => ballot.candidate < stretch.end)

  // The candidates' own order won't do, since votes can cross.
  var cuts = own[start..end].map(ballot => ballot.cut)
  cuts.sort()
  proof rising_lists_are_equal(cuts, @freed_cuts(division, stretch))
  cuts
}

// Whether these are just the division's votes for the candidates, in their order.
spec fn are_ballots_of(own: [Ballot], division: Int, candidates: [Candidate]) -> Bool {
  (every j in 0..own.size {
    every i in 0..j { own[i].candidate < own[j].candidate }
  })
    and (every ballot in own {
      any candidate in candidates {
        candidate.position == ballot.candidate
          and turns.has_vote(candidate.votes, division, ballot.cut)
      }
    })
    and every candidate in candidates {
      every vote in candidate.votes {
        if vote.division == division {
          own.has(Ballot { cut: vote.position, candidate: candidate.position })
        }
      }
    }
}

spec fn are_ballots(ballots: [List<Ballot>], candidates: [Candidate]) -> Bool {
  every division, own in ballots { are_ballots_of(own, division, candidates) }
}
