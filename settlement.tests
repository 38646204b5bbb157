import random
import ./samples {
  PieceSize, all_triples, consensus_of, divisions_after, divisions_of, ruling, transcript,
}
import ./summaries { finals }

test "with no rulings, the final cuts are the accepted ones" {
  settled = transcript().settle([])
  expect finals(settled) == [
    (12, :voted, [12, 12, 13]),
    (30, :voted, [30, 31, 30]),
    (45, :voted, [45, 45]),
    (60, :voted, [60, 60, 60]),
  ]
  expect settled.division() == transcript().division()
}

test "rulings replace the candidates that they cover, in either order" {
  rulings = [ruling(78, 88, [84]), ruling(43, 47)]
  settled = transcript().settle(rulings)
  expect finals(settled) == [
    (12, :voted, [12, 12, 13]),
    (30, :voted, [30, 31, 30]),
    (60, :voted, [60, 60, 60]),
    (84, :ruled, [83]),
  ]
  expect transcript().settle(rulings.reversed()) == settled
}

test "a ruling sets aside even unanimous candidates" {
  expect transcript().settle([ruling(0, 100)]).division() == Division(100, [])
}

test "a ruling doesn't cover the candidates at its edges" {
  expect transcript().settle([ruling(30, 60)]).division().cuts == [12, 30, 60]
}

test "a ruling puts back a cut that the consensus lost" {
  agreed = consensus_of(20, [[10, 11], [11, 12], [11, 12]], 1, 3)
  expect finals(agreed.settle([])) == [(11, :voted, [11, 11, 11])]
  expect finals(agreed.settle([ruling(8, 14, [12, 11])]))
    == [(11, :ruled, [10, 11, 11]), (12, :ruled, [11, 12, 12])]
}

// A plain version, which goes through the list one position at a time.

fn is_inside(position: Int, stretch: Stretch) -> Bool { stretch.start < position < stretch.end }

fn is_ruled_on(position: Int, rulings: [Ruling]) -> Bool {
  rulings.any(one => is_inside(position, one.stretch))
}

fn votes_by(division: Int, candidates: [Candidate]) -> List<Int> {
  candidates
    .flat_map(candidate => candidate.votes)
    .filter(vote => vote.division == division)
    .map(vote => vote.position)
}

fn plain_ruled_votes(agreed: Consensus, judged: Ruling, cut: Int) -> List<Vote> fails Problem {
  covered = agreed.candidates.filter(candidate => is_inside(candidate.position, judged.stretch))
  var votes = List<Vote>()
  for division in 0..agreed.division_count {
    freed = Division(agreed.length, votes_by(division, covered))
    for pair in compare(freed, Division(agreed.length, judged.cuts), agreed.tolerance).pairs {
      if pair.second == cut { votes.push(Vote { division, position: pair.first }) }
    }
  }

  votes
}

fn plain_final_cuts(agreed: Consensus, rulings: [Ruling]) -> List<FinalCut> fails Problem {
  var cuts = List<FinalCut>()
  for position in 1..agreed.length {
    if rulings.first_where(one => is_inside(position, one.stretch)) is some(judged) {
      if not judged.cuts.has(position) { continue }
      cuts.push(FinalCut {
        position,
        basis: :ruled,
        votes: plain_ruled_votes(agreed, judged, position),
      })
    } else if agreed.accepted().first_where(one => one.position == position) is some(candidate) {
      cuts.push(FinalCut { position, basis: :voted, votes: candidate.votes })
    }
  }

  cuts
}

fn plain_outcome(agreed: Consensus, rulings: [Ruling], cuts: [FinalCut], vote: Vote) -> Outcome {
  if cuts.any(cut => cut.votes.has(vote)) { return :upheld }
  candidate = agreed.candidates.first_where(one => one.votes.has(vote)) else panic("a lost cut")
  if is_ruled_on(candidate.position, rulings) { return :overruled }
  expect candidate.support() < agreed.min_support
  :outvoted
}

fn plain_open_disputes(
  agreed: Consensus,
  rulings: [Ruling],
  cuts: [FinalCut],
) -> List<OpenDispute> {
  contested = agreed.candidates.filter(candidate => candidate.support() < agreed.division_count)
  var is_reached = List.filled(agreed.length + 1, false)
  for candidate in contested {
    for step in [-1, 1] {
      for distance in 0..=agreed.tolerance {
        position = candidate.position + step * distance
        if position == 0 or position == agreed.length or is_ruled_on(position, rulings) { break }
        is_reached[position] = true
      }
    }
  }

  var disputes = List<OpenDispute>(), start = 0
  for end in 1..=agreed.length {
    if is_reached[end] { continue }
    stretch = Stretch { start, end }
    start = end
    candidates = contested.filter(candidate => is_inside(candidate.position, stretch))
    if candidates.is_empty() { continue }
    disputes.push(OpenDispute {
      stretch,
      candidates,
      disagreements: candidates.sum(one => one.support() * (agreed.division_count - one.support())),
      standing_cuts: cuts.map(cut => cut.position).filter(cut => is_inside(cut, stretch)),
    })
  }

  disputes.sorted_by(open => (-open.disagreements, open.stretch.start))
}

fn check_against_plain(divisions: [Division], agreed: Consensus, rulings: [Ruling]) {
  settled = agreed.settle(rulings)
  cuts = plain_final_cuts(agreed, rulings)
  expect settled.final_cuts == cuts
  expect settled.division() == Division(agreed.length, cuts.map(cut => cut.position))
  expect settled.open_disputes == plain_open_disputes(agreed, rulings, cuts)
  expect settled.accounts == List.filled_by(divisions.size, division => {
    divisions[division].cuts.map(position => {
      outcome = plain_outcome(agreed, rulings, cuts, Vote { division, position })
      AccountEntry { position, outcome }
    })
  })
}

// What a judge does at one position.
type Step = skip | cover | cut | start_afresh | cut_afresh

// Takes the steps at positions 1, 2 and so on, repeating them to the end of the list. Rulings and
// their cuts come out last first.
fn rulings_by(steps: [Step], length: Int) -> List<Ruling> {
  var rulings = List<Ruling>()
  if steps.is_empty() { return rulings }
  for position in 1..length {
    step = steps[(position - 1) % steps.size]
    if step is :skip { continue }
    if step is :start_afresh | :cut_afresh or rulings.first()?.stretch.end != position {
      rulings.insert(0, ruling(position - 1, position))
    }

    rulings[0].stretch.end += 1
    if step is :cut | :cut_afresh { rulings[0].cuts.insert(0, position) }
  }

  rulings
}

test "a settlement agrees with the plain version" (sizes: [List<PieceSize>; 4], steps: List<Step>) {
  divisions = divisions_after(sizes)
  agreed = consensus(divisions, each(0, 1, 3, 1000), each(2, 4))
  check_against_plain(divisions, agreed, rulings_by(steps, agreed.length))
}

test "any rulings on any three divisions of 4 items agree with the plain version" {
  rulings = rulings_by([each(:skip, :cover, :cut), each(Step.all), each(Step.all)], 4)
  for marks in all_triples(4) {
    divisions = divisions_of(4, marks)
    check_against_plain(divisions, consensus(divisions, 1, 2), rulings)
  }
}

// What has to hold, whatever the plain version says.

test "a ruling changes no final cut elsewhere, nor its votes" (
  sizes: [List<PieceSize>; 4],
  steps: List<Step>,
) {
  agreed = consensus(divisions_after(sizes), each(1, 3), 2)
  rulings = rulings_by(steps, agreed.length)
  cuts = agreed.settle(rulings).final_cuts
  for judged in rulings.first_items(5) {
    before = agreed.settle(rulings.filter(other => other != judged)).final_cuts
    expect cuts.filter(cut => not is_inside(cut.position, judged.stretch))
      == before.filter(cut => not is_inside(cut.position, judged.stretch))
    expect cuts.map(cut => cut.position).filter(cut => is_inside(cut, judged.stretch))
      == judged.cuts.sorted()
  }
}

test "a cut is a vote for one final cut within the tolerance if it's upheld, and otherwise for none" (
  sizes: [List<PieceSize>; 4],
  steps: List<Step>,
) {
  agreed = consensus(divisions_after(sizes), each(1, 3), 2)
  settled = agreed.settle(rulings_by(steps, agreed.length))
  for cut in settled.final_cuts {
    expect cut.votes.all(vote => (vote.position - cut.position).abs() <= agreed.tolerance)
  }

  votes = settled.final_cuts.flat_map(cut => cut.votes)
  for division, account in settled.accounts {
    expect votes.filter(vote => vote.division == division).map(vote => vote.position).sorted()
      == account.filter(entry => entry.outcome is :upheld).map(entry => entry.position)
  }
}

test "confirming every open dispute leaves none open, and moves no cut" (
  sizes: [List<PieceSize>; 4],
  steps: List<Step>,
) {
  agreed = consensus(divisions_after(sizes), each(0, 1, 3), 2)
  rulings = rulings_by(steps, agreed.length)
  settled = agreed.settle(rulings)
  confirmed = agreed.settle(
    rulings + settled.open_disputes.map(open => Ruling {
      stretch: open.stretch,
      cuts: open.standing_cuts,
    })
  )
  expect confirmed.open_disputes == [] and confirmed.division() == settled.division()
}

test "with no rulings, the division and the disputes are the consensus's own" (
  sizes: [List<PieceSize>; 4],
) {
  agreed = consensus(divisions_after(sizes), each(0, 1, 3), 2)
  settled = agreed.settle([])
  expect settled.division() == agreed.division()
  expect settled.open_disputes.map(open => (open.stretch, open.candidates, open.disagreements))
    == agreed.disputes().map(own => (own.stretch, own.candidates, own.disagreements))
}

test "shuffling the rulings and their cuts changes nothing" (
  sizes: [List<PieceSize>; 4],
  steps: List<Step>,
  seed: u64,
) {
  agreed = consensus(divisions_after(sizes), 1, 2)
  rulings = rulings_by(steps, agreed.length)
  var shuffled = copy rulings, rng = random.new(seed)
  rng.shuffle(edit shuffled)
  for edit judged in shuffled { rng.shuffle(edit judged.cuts) }
  expect agreed.settle(shuffled) == agreed.settle(rulings)
}

// Siding with a division, on the stretches of generated rulings.

fn covered_votes(agreed: Consensus, division: Int, stretch: Stretch) -> List<Int> {
  votes_by(division, agreed.candidates.filter(one => is_inside(one.position, stretch))).sorted()
}

// Returns none where no valid ruling has that stretch.
fn plain_siding(agreed: Consensus, division: Int, stretch: Stretch) -> Ruling? {
  _ = agreed.settle([Ruling { stretch, cuts: [] }]) catch _ { return none }
  covered = List.filled_by(agreed.length, at => at).filter(at => is_inside(at, stretch))
  votes = covered_votes(agreed, division, stretch)
  var cuts = List<Int>()
  for at, vote in votes {
    roomy = covered.filter(position => {
      covered.count(other => other < position) >= votes[..at].size
        and covered.count(other => other > position) >= votes[at + 1..].size
    })

    cuts.push(roomy.min_by(position => (position - vote).abs()) else panic("no room"))
  }

  Ruling { stretch, cuts }
}

test "siding with any of three divisions of 4 items agrees with the plain version" {
  stretch = Stretch { start: each(-1..=5), end: each(-1..=5) }
  tolerance = each(1, 2)
  for marks in all_triples(4) {
    agreed = consensus_of(4, marks, tolerance, 2)
    for division in 0..3 {
      match plain_siding(agreed, division, stretch) {
        some(wanted) => expect agreed.side_with(division, stretch) == wanted
        none => expect agreed.side_with(division, stretch) fails _
      }
    }
  }
}

test "a division is upheld wherever it's sided with, whatever the other rulings are" (
  sizes: [List<PieceSize>; 4],
  steps: List<Step>,
) {
  agreed = consensus(divisions_after(sizes), each(0, 1, 3, 1000), 2)
  rulings = rulings_by(steps, agreed.length)
  for at, replaced in rulings.first_items(5) {
    division = at % 4
    sided = agreed.side_with(division, replaced.stretch)
    expect sided == plain_siding(agreed, division, replaced.stretch)

    settled = agreed.settle(rulings.filter(other => other != replaced) + [sided])
    for index, position in covered_votes(agreed, division, replaced.stretch) {
      given = settled.final_cuts.first_where(cut => cut.votes.has(Vote { division, position }))
      expect given?.position == sided.cuts[index] and given?.basis == :ruled
      expect (sided.cuts[index] - position).abs() <= agreed.tolerance
      expect settled.accounts[division].has(AccountEntry { position, outcome: :upheld })
    }
  }
}

test "a judge can side with anyone on every dispute that's open, and that closes them all" (
  sizes: [List<PieceSize>; 4],
  steps: List<Step>,
) {
  agreed = consensus(divisions_after(sizes), each(1, 3), 2)
  rulings = rulings_by(steps.first_items(each(0, steps.size)), agreed.length)
  division = each(0..4)
  sided = agreed.settle(rulings).open_disputes.map(open => agreed.side_with(division, open.stretch))
  expect agreed.settle(rulings + sided).open_disputes == []
}
