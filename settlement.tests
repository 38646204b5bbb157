import random
import ./plain_settlement { is_inside, plain_final_cuts, plain_open_disputes, plain_outcome }
import ./samples {
  PieceSize, Step, all_triples, consensus_of, divisions_after, divisions_of, ruling, rulings_by,
  transcript,
}
import ./summaries { cuts_with, finals, still_open }

test "with no rulings, the final cuts are the accepted ones" {
  settled = transcript().settle([])
  expect finals(settled) == [
    (12, :voted, [12, 12, 13]),
    (30, :voted, [30, 31, 30]),
    (45, :voted, [45, 45]),
    (60, :voted, [60, 60, 60]),
  ]
  expect settled.division() == transcript().division()
}

test "rulings replace the candidates that they cover, in either order" {
  rulings = [ruling(78, 88, [84]), ruling(43, 47)]
  settled = transcript().settle(rulings)
  expect finals(settled) == [
    (12, :voted, [12, 12, 13]),
    (30, :voted, [30, 31, 30]),
    (60, :voted, [60, 60, 60]),
    (84, :ruled, [83]),
  ]
  expect transcript().settle(rulings.reversed()) == settled
}

test "a ruling sets aside even unanimous candidates" {
  expect transcript().settle([ruling(0, 100)]).division() == Division(100, [])
}

test "a ruling doesn't cover the candidates at its edges" {
  expect transcript().settle([ruling(30, 60)]).division().cuts == [12, 30, 60]
}

test "a ruling puts back a cut that the consensus lost" {
  agreed = consensus_of(20, [[10, 11], [11, 12], [11, 12]], 1, 3)
  expect finals(agreed.settle([])) == [(11, :voted, [11, 11, 11])]
  expect finals(agreed.settle([ruling(8, 14, [12, 11])]))
    == [(11, :ruled, [10, 11, 11]), (12, :ruled, [11, 12, 12])]
}

test "striking out a stray leaves a firm cut its votes, and its dispute open" {
  agreed = consensus_of(20, [[10], [10], [10], [11], [12]], 1, 1)
  expect agreed.division().cuts == [10, 12]

  settled = agreed.settle([ruling(11, 14)])
  expect finals(settled) == [(10, :voted, [10, 10, 10, 11])]
  expect cuts_with(:overruled, settled) == [[], [], [], [], [12]]
  expect still_open(settled) == [(8, 12, 4, [10])]
}

// Generated rulings, against the plain version in plain_settlement.tests.

fn check_against_plain(divisions: [Division], agreed: Consensus, rulings: [Ruling]) {
  settled = agreed.settle(rulings)
  cuts = plain_final_cuts(agreed, rulings)
  expect settled.final_cuts == cuts
  expect settled.division() == Division(agreed.length, cuts.map(cut => cut.position))
  expect settled.open_disputes == plain_open_disputes(agreed, rulings, cuts)
  expect settled.accounts == List.filled_by(divisions.size, division => {
    divisions[division].cuts.map(position => {
      outcome = plain_outcome(agreed, rulings, cuts, Vote { division, position })
      AccountEntry { position, outcome }
    })
  })
}

test "a settlement agrees with the plain version" (sizes: [List<PieceSize>; 4], steps: List<Step>) {
  divisions = divisions_after(sizes)
  agreed = consensus(divisions, each(0, 1, 3, 1000), each(2, 4))
  check_against_plain(divisions, agreed, rulings_by(steps, agreed.length))
}

test "any rulings on any three divisions of 4 items agree with the plain version" {
  rulings = rulings_by([each(:skip, :cover, :cut), each(Step.all), each(Step.all)], 4)
  for marks in all_triples(4) {
    divisions = divisions_of(4, marks)
    check_against_plain(divisions, consensus(divisions, 1, 2), rulings)
  }
}

// What has to hold, whatever the plain version says.

test "a ruling changes no final cut elsewhere, nor its votes" (
  sizes: [List<PieceSize>; 4],
  steps: List<Step>,
) {
  agreed = consensus(divisions_after(sizes), each(1, 3), 2)
  rulings = rulings_by(steps, agreed.length)
  cuts = agreed.settle(rulings).final_cuts
  for judged in rulings.first_items(5) {
    before = agreed.settle(rulings.filter(other => other != judged)).final_cuts
    expect cuts.filter(cut => not is_inside(cut.position, judged.stretch))
      == before.filter(cut => not is_inside(cut.position, judged.stretch))
    expect cuts.map(cut => cut.position).filter(cut => is_inside(cut, judged.stretch))
      == judged.cuts.sorted()
  }
}

test "a cut is a vote for one final cut within the tolerance if it's upheld, and otherwise for none" (
  sizes: [List<PieceSize>; 4],
  steps: List<Step>,
) {
  agreed = consensus(divisions_after(sizes), each(1, 3), 2)
  settled = agreed.settle(rulings_by(steps, agreed.length))
  for cut in settled.final_cuts {
    expect cut.votes.all(vote => (vote.position - cut.position).abs() <= agreed.tolerance)
  }

  votes = settled.final_cuts.flat_map(cut => cut.votes)
  for division, account in settled.accounts {
    expect votes.filter(vote => vote.division == division).map(vote => vote.position).sorted()
      == account.filter(entry => entry.outcome is :upheld).map(entry => entry.position)
  }
}

test "confirming every open dispute leaves none open, and moves no cut" (
  sizes: [List<PieceSize>; 4],
  steps: List<Step>,
) {
  agreed = consensus(divisions_after(sizes), each(0, 1, 3), 2)
  rulings = rulings_by(steps, agreed.length)
  settled = agreed.settle(rulings)
  confirmed = agreed.settle(
    rulings + settled.open_disputes.map(open => Ruling {
      stretch: open.stretch,
      cuts: open.standing_cuts,
    })
  )
  expect confirmed.open_disputes == [] and confirmed.division() == settled.division()
}

test "with no rulings, the division and the disputes are the consensus's own" (
  sizes: [List<PieceSize>; 4],
) {
  agreed = consensus(divisions_after(sizes), each(0, 1, 3), 2)
  settled = agreed.settle([])
  expect settled.division() == agreed.division()
  expect settled.open_disputes.map(open => (open.stretch, open.candidates, open.disagreements))
    == agreed.disputes().map(own => (own.stretch, own.candidates, own.disagreements))
}

test "shuffling the rulings and their cuts changes nothing" (
  sizes: [List<PieceSize>; 4],
  steps: List<Step>,
  seed: u64,
) {
  agreed = consensus(divisions_after(sizes), 1, 2)
  rulings = rulings_by(steps, agreed.length)
  var shuffled = copy rulings, rng = random.new(seed)
  rng.shuffle(edit shuffled)
  for edit judged in shuffled { rng.shuffle(edit judged.cuts) }
  expect agreed.settle(shuffled) == agreed.settle(rulings)
}
