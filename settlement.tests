import ./samples { consensus_of, ruling, transcript }

fn bases(settled: Settlement) -> List<(Int, Basis)> {
  settled.final_cuts.map(cut => (cut.position, cut.basis))
}

test "with no rulings, the final cuts are the accepted ones" {
  settled = transcript().settle([])
  expect bases(settled) == [(12, :voted), (30, :voted), (45, :voted), (60, :voted)]
  expect settled.division() == transcript().division()
}

test "rulings replace the candidates that they cover, in either order" {
  rulings = [ruling(78, 88, [84]), ruling(43, 47)]
  settled = transcript().settle(rulings)
  expect bases(settled) == [(12, :voted), (30, :voted), (60, :voted), (84, :ruled)]
  expect transcript().settle(rulings.reversed()) == settled
}

test "a ruling sets aside even unanimous candidates" {
  expect transcript().settle([ruling(0, 100)]).division() == Division(100, [])
}

test "a ruling doesn't cover the candidates at its edges" {
  expect transcript().settle([ruling(30, 60)]).division().cuts == [12, 30, 60]
}

test "a ruling puts back a cut that the consensus lost" {
  agreed = consensus_of(20, [[10, 11], [11, 12], [11, 12]], 1, 3)
  expect bases(agreed.settle([])) == [(11, :voted)]
  expect bases(agreed.settle([ruling(8, 14, [12, 11])])) == [(11, :ruled), (12, :ruled)]
}
