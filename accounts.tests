import ./samples { consensus_of, ruling, transcript }

fn accounts_of(agreed: Consensus, rulings: [Ruling]) -> List<List<(Int, Outcome)>> fails Problem {
  agreed.settle(rulings).accounts.map(own => own.map(entry => (entry.position, entry.outcome)))
}

test "with no rulings, a cut is upheld or outvoted" {
  expect accounts_of(transcript(), [])[1]
    == [(12, :upheld), (20, :outvoted), (31, :upheld), (60, :upheld), (83, :outvoted)]
}

test "a freed cut is upheld if it's paired, and otherwise overruled" {
  expect accounts_of(transcript(), [ruling(78, 88, [84]), ruling(43, 47)]) == [
    [(12, :upheld), (30, :upheld), (45, :overruled), (60, :upheld), (80, :overruled)],
    [(12, :upheld), (20, :outvoted), (31, :upheld), (60, :upheld), (83, :upheld)],
    [(13, :upheld), (30, :upheld), (45, :overruled), (60, :upheld), (86, :overruled)],
  ]
}

test "a cut at a ruling's edge isn't freed, even if a ruled cut is within the tolerance" {
  expect accounts_of(transcript(), [ruling(80, 84)]).map(own => own[4])
    == [(80, :outvoted), (83, :overruled), (86, :outvoted)]
  expect accounts_of(consensus_of(30, [[10], [], []], 3, 2), [ruling(10, 12, [11])])
    == [[(10, :outvoted)], [], []]
}

test "a cut's outcome goes by where its candidate is" {
  agreed = consensus_of(20, [[9], [10], [11]], 1, 3)
  expect accounts_of(agreed, [ruling(8, 10)]) == [[(9, :upheld)], [(10, :upheld)], [(11, :upheld)]]
  expect accounts_of(agreed, [ruling(9, 11)])
    == [[(9, :overruled)], [(10, :overruled)], [(11, :overruled)]]
  expect agreed.settle([ruling(9, 11)]).final_cuts == []
}

test "putting back a lost cut upholds everyone" {
  agreed = consensus_of(20, [[10, 11], [11, 12], [11, 12]], 1, 3)
  expect accounts_of(agreed, [ruling(8, 14, [12, 11])]) == [
    [(10, :upheld), (11, :upheld)],
    [(11, :upheld), (12, :upheld)],
    [(11, :upheld), (12, :upheld)],
  ]
}

test "an empty ruling on the whole list overrules every cut" {
  entries = accounts_of(transcript(), [ruling(0, 100)]).flat_map(own => own)
  expect entries.size == 15 and entries.all(entry => entry.1 == :overruled)
}

test "an account is in order, though its votes crossed" {
  expect accounts_of(consensus_of(20, [[10, 11], [11, 12]], 2, 2), [ruling(9, 11)])[1]
    == [(11, :upheld), (12, :overruled)]
}
