import ./samples { consensus_of, ruling, transcript }

// Lists each final cut's position with those of its votes.
fn tally(agreed: Consensus, rulings: [Ruling]) -> List<(Int, List<Int>)> fails Problem {
  agreed.settle(rulings).final_cuts.map(cut => (cut.position, cut.votes.map(vote => vote.position)))
}

test "a ruled cut gets the freed votes within the tolerance, and a voted one keeps its own" {
  rulings = [ruling(78, 88, [84]), ruling(43, 47)]
  expect tally(transcript(), rulings)
    == [(12, [12, 12, 13]), (30, [30, 31, 30]), (60, [60, 60, 60]), (84, [83])]
  expect transcript().settle(rulings).final_cuts[3].votes == [Vote { division: 1, position: 83 }]
}

test "freed votes are paired for the most matches, and not with the nearest cut" {
  agreed = consensus_of(20, [[10, 11], [11, 12], [11, 12]], 1, 3)
  expect tally(agreed, [ruling(8, 14, [12, 11])]) == [(11, [10, 11, 11]), (12, [11, 12, 12])]
}

test "a candidate that isn't covered keeps a vote that lies inside a ruling" {
  expect tally(consensus_of(20, [[9], [10], [11]], 1, 3), [ruling(8, 10, [9])])
    == [(9, []), (10, [9, 10, 11])]
  expect tally(consensus_of(30, [[10], [], []], 3, 2), [ruling(10, 12, [11])]) == [(11, [])]
}

test "a covered candidate frees its votes outside the stretch too, but only for its own ruling" {
  agreed = consensus_of(20, [[9], [10], [11]], 1, 3)
  expect tally(agreed, [ruling(9, 11, [10])]) == [(10, [9, 10, 11])]
  expect tally(agreed, [ruling(9, 11), ruling(10, 12, [11])]) == [(11, [])]
}

test "votes that crossed are paired in order" {
  agreed = consensus_of(20, [[10, 11], [11, 12]], 2, 2)
  expect tally(agreed, []) == [(10, [10, 12]), (11, [11, 11])]
  expect tally(agreed, [ruling(5, 15, [10, 11])]) == [(10, [10, 11]), (11, [11, 12])]
}

test "a tie leaves the later cut unpaired, as in a comparison" {
  expect tally(consensus_of(20, [[10]], 1, 1), [ruling(5, 15, [9, 11])]) == [(9, [10]), (11, [])]
  expect tally(consensus_of(20, [[9, 11]], 1, 1), [ruling(5, 15, [10])]) == [(10, [9])]
}

test "pairing the largest positions at the largest tolerance doesn't overflow" {
  top = Int.max_value()
  agreed = consensus_of(top, [[1], [top - 1]], top, 1)
  expect tally(agreed, [ruling(0, top, [top - 1])]) == [(top - 1, [1, top - 1])]
}

test "confirming the standing cuts pairs their votes afresh" {
  crossed = consensus_of(20, [[10, 11], [11, 12], []], 2, 2)
  [open] = crossed.settle([]).open_disputes else panic("not one dispute")
  expect tally(crossed, []) == [(10, [10, 12]), (11, [11, 11])]
  expect tally(crossed, [Ruling { stretch: open.stretch, cuts: open.standing_cuts }])
    == [(10, [10, 11]), (11, [11, 12])]
}
