// A plain version of settling, which goes through the list one position at a time. It's kept apart
// from the code that it checks, so that one slip can't change both.
import ./cuts {
  Candidate, Consensus, Division, FinalCut, OpenDispute, Outcome, Problem, Ruling, Stretch, Vote,
  compare,
}

pub fn is_inside(position: Int, stretch: Stretch) -> Bool { stretch.start < position < stretch.end }

fn is_ruled_on(position: Int, rulings: [Ruling]) -> Bool {
  rulings.any(one => is_inside(position, one.stretch))
}

pub fn votes_by(division: Int, candidates: [Candidate]) -> List<Int> {
  candidates
    .flat_map(candidate => candidate.votes)
    .filter(vote => vote.division == division)
    .map(vote => vote.position)
}

fn plain_ruled_votes(agreed: Consensus, judged: Ruling, cut: Int) -> List<Vote> fails Problem {
  covered = agreed.candidates.filter(candidate => is_inside(candidate.position, judged.stretch))
  var votes = List<Vote>()
  for division in 0..agreed.division_count {
    freed = Division(agreed.length, votes_by(division, covered))
    for pair in compare(freed, Division(agreed.length, judged.cuts), agreed.tolerance).pairs {
      if pair.second == cut { votes.push(Vote { division, position: pair.first }) }
    }
  }

  votes
}

pub fn plain_final_cuts(agreed: Consensus, rulings: [Ruling]) -> List<FinalCut> fails Problem {
  var cuts = List<FinalCut>()
  for position in 1..agreed.length {
    if rulings.first_where(one => is_inside(position, one.stretch)) is some(judged) {
      if not judged.cuts.has(position) { continue }
      cuts.push(FinalCut {
        position,
        basis: :ruled,
        votes: plain_ruled_votes(agreed, judged, position),
      })
    } else if agreed.accepted().first_where(one => one.position == position) is some(candidate) {
      cuts.push(FinalCut { position, basis: :voted, votes: candidate.votes })
    }
  }

  cuts
}

pub fn plain_outcome(
  agreed: Consensus,
  rulings: [Ruling],
  cuts: [FinalCut],
  vote: Vote,
) -> Outcome {
  if cuts.any(cut => cut.votes.has(vote)) { return :upheld }
  candidate = agreed.candidates.first_where(one => one.votes.has(vote)) else panic("a lost cut")
  if is_ruled_on(candidate.position, rulings) { return :overruled }
  expect candidate.support() < agreed.min_support
  :outvoted
}

pub fn plain_open_disputes(
  agreed: Consensus,
  rulings: [Ruling],
  cuts: [FinalCut],
) -> List<OpenDispute> {
  contested = agreed.candidates.filter(candidate => candidate.support() < agreed.division_count)
  var is_reached = List.filled(agreed.length + 1, false)
  for candidate in contested {
    for step in [-1, 1] {
      for distance in 0..=agreed.tolerance {
        position = candidate.position + step * distance
        if position == 0 or position == agreed.length or is_ruled_on(position, rulings) { break }
        is_reached[position] = true
      }
    }
  }

  var disputes = List<OpenDispute>(), start = 0
  for end in 1..=agreed.length {
    if is_reached[end] { continue }
    stretch = Stretch { start, end }
    start = end
    candidates = contested.filter(candidate => is_inside(candidate.position, stretch))
    if candidates.is_empty() { continue }
    disputes.push(OpenDispute {
      stretch,
      candidates,
      disagreements: candidates.sum(one => one.support() * (agreed.division_count - one.support())),
      standing_cuts: cuts.map(cut => cut.position).filter(cut => is_inside(cut, stretch)),
    })
  }

  disputes.sorted_by(open => (-open.disagreements, open.stretch.start))
}
