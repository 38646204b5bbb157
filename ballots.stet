// A consensus keeps its votes by division as well as by candidate. Whatever needs one division's
// votes reads them here, and so spends no time on anyone else's.
part of cuts

// One division's cut, and the position of the candidate that it's a vote for.
data Ballot { cut: Int, candidate: Int }

// Each division's ballots, one division after another. With a list for each, settling in a large
// crowd would spend most of its time on cache misses.
type Ballots { items: List<Ballot>, starts: List<Int> }
  claim @starts.size > 0 and every division in 0..@starts.size - 1 {
    0 <= @starts[division] <= @starts[division + 1] <= @items.size
  }

Ballots is Equal

fn Ballots.new(by_division: [List<Ballot>]) -> Ballots {
  claim result.division_count() == by_division.size
  claim every division, own in by_division { result.of(division) == own }

  var items = List<Ballot>(), starts: List<Int> = [0]
  for at, own in by_division {
    invariant are_laid_out(items, starts, by_division[..at])

    items.extend(own)
    starts.push(items.size)
  }

  Ballots { items, starts }
}

fn Ballots.of(self, division: Int) -> [Ballot] {
  proved require 0 <= division < @division_count()

  @items[@starts[division]..@starts[division + 1]]
}

// Lists each division's votes, in the order of their candidates.
fn ballots_by_division(candidates: [Candidate], division_count: Size) -> List<List<Ballot>> {
  proved require is_rising(positions_of(candidates))
  proved require every candidate in candidates {
    are_from_different_divisions(candidate.votes, division_count)
  }

  claim result.size == division_count and are_ballots(result, candidates)

  var ballots = List<List<Ballot>>.filled(division_count, [])
  for at, candidate in candidates {
    invariant ballots.size == division_count and are_ballots(ballots, candidates[..at])

    add_ballots(edit ballots, candidate)
  }

  ballots
}

fn add_ballots(edit ballots: [List<Ballot>], candidate: Candidate) {
  proved require are_from_different_divisions(candidate.votes, ballots.size)
  claim have_new_ballots(ballots, old ballots, candidate.votes, candidate.position)

  for vote in candidate.votes {
    ballots[vote.division].push(Ballot { cut: vote.position, candidate: candidate.position })
  }
}

// Returns one division's votes for the candidates inside the stretch, in order. They're the cuts
// that a ruling on it frees.
fn Consensus.own_votes_within(self, division: Int, stretch: Stretch) -> List<Int> {
  proved require 0 <= division < @division_count, stretch.start < stretch.end
  claim result == @freed_cuts(division, stretch)

  own = @ballots.of(division)
  later = own[own.partition_point(ballot => ballot.candidate <= stretch.start)..]
  count = later.find_where(ballot => ballot.candidate >= stretch.end) else later.size

  // The candidates' own order won't do, since votes can cross.
  var cuts = later[..count].map(ballot => ballot.cut)
  cuts.sort()
  proof rising_lists_are_equal(cuts, @freed_cuts(division, stretch))
  cuts
}

// All the cuts that one division made, in order.
spec fn Consensus.own_cuts(self, division: Int) -> [Int] {
  claim rules.are_cuts(result)
  claim every cut: Int { result.has(cut) == is_counted(@candidates, division, cut) }

  prove every cut: Int {
    if is_counted(@candidates, division, cut) {
      0 < cut < @length and range_list(1, @length)[cut - 1] == cut
    }
  }

  range_list(1, @length).filter(cut => is_counted(@candidates, division, cut))
}

// Whether a ruling on the stretch frees this cut, by covering the candidate that it's a vote for.
spec fn Consensus.is_freed(self, division: Int, cut: Int, stretch: Stretch) -> Bool {
  any candidate in @candidates {
    stretch.holds(candidate.position) and turns.has_vote(candidate.votes, division, cut)
  }
}

// The cuts of one division that a ruling on the stretch frees, in order.
spec fn Consensus.freed_cuts(self, division: Int, stretch: Stretch) -> [Int] {
  claim rules.are_cuts(result)
  claim every cut: Int { result.has(cut) == @is_freed(division, cut, stretch) }

  @own_cuts(division).filter(cut => @is_freed(division, cut, stretch))
}

spec fn Ballots.division_count(self) -> Int { @starts.size - 1 }

// Whether these are just the division's votes for the candidates, in their order.
spec fn are_ballots_of(own: [Ballot], division: Int, candidates: [Candidate]) -> Bool {
  (every j in 0..own.size {
    every i in 0..j { own[i].candidate < own[j].candidate }
  })
    and (every ballot in own {
      any candidate in candidates {
        candidate.position == ballot.candidate
          and turns.has_vote(candidate.votes, division, ballot.cut)
      }
    })
    and every candidate in candidates {
      every vote in candidate.votes {
        if vote.division == division {
          own.has(Ballot { cut: vote.position, candidate: candidate.position })
        }
      }
    }
}

spec fn are_ballots(ballots: [List<Ballot>], candidates: [Candidate]) -> Bool {
  every division, own in ballots { are_ballots_of(own, division, candidates) }
}
