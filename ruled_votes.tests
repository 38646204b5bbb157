import ./samples { consensus_of, ruling, transcript }
import ./summaries { finals }

test "a ruled cut gets the freed votes within the tolerance, and a voted one keeps its own" {
  rulings = [ruling(78, 88, [84]), ruling(43, 47)]
  expect finals(transcript().settle(rulings)) == [
    (12, :voted, [12, 12, 13]),
    (30, :voted, [30, 31, 30]),
    (60, :voted, [60, 60, 60]),
    (84, :ruled, [83]),
  ]
  expect transcript().settle(rulings).final_cuts[3].votes == [Vote { division: 1, position: 83 }]
}

test "freed votes are paired for the most matches, and not with the nearest cut" {
  agreed = consensus_of(20, [[10, 11], [11, 12], [11, 12]], 1, 3)
  expect finals(agreed.settle([ruling(8, 14, [12, 11])]))
    == [(11, :ruled, [10, 11, 11]), (12, :ruled, [11, 12, 12])]
}

test "a candidate that isn't covered keeps a vote that lies inside a ruling" {
  expect finals(consensus_of(20, [[9], [10], [11]], 1, 3).settle([ruling(8, 10, [9])]))
    == [(9, :ruled, []), (10, :voted, [9, 10, 11])]
  expect finals(consensus_of(30, [[10], [], []], 3, 2).settle([ruling(10, 12, [11])]))
    == [(11, :ruled, [])]
}

test "a covered candidate frees its votes outside the stretch too, but only for its own ruling" {
  agreed = consensus_of(20, [[9], [10], [11]], 1, 3)
  expect finals(agreed.settle([ruling(9, 11, [10])])) == [(10, :ruled, [9, 10, 11])]
  expect finals(agreed.settle([ruling(9, 11), ruling(10, 12, [11])])) == [(11, :ruled, [])]
}

test "votes that crossed are paired in order" {
  agreed = consensus_of(20, [[10, 11], [11, 12]], 2, 2)
  expect finals(agreed.settle([])) == [(10, :voted, [10, 12]), (11, :voted, [11, 11])]
  expect finals(agreed.settle([ruling(5, 15, [10, 11])]))
    == [(10, :ruled, [10, 11]), (11, :ruled, [11, 12])]
}

test "a tie leaves the later cut unpaired, as in a comparison" {
  expect finals(consensus_of(20, [[10]], 1, 1).settle([ruling(5, 15, [9, 11])]))
    == [(9, :ruled, [10]), (11, :ruled, [])]
  expect finals(consensus_of(20, [[9, 11]], 1, 1).settle([ruling(5, 15, [10])]))
    == [(10, :ruled, [9])]
}

test "pairing the largest positions at the largest tolerance doesn't overflow" {
  top = Int.max_value()
  agreed = consensus_of(top, [[1], [top - 1]], top, 1)
  expect finals(agreed.settle([ruling(0, top, [top - 1])])) == [(top - 1, :ruled, [1, top - 1])]
}

test "confirming the standing cuts pairs their votes afresh" {
  crossed = consensus_of(20, [[10, 11], [11, 12], []], 2, 2)
  [open] = crossed.settle([]).open_disputes else panic("not one dispute")
  expect finals(crossed.settle([])) == [(10, :voted, [10, 12]), (11, :voted, [11, 11])]
  expect finals(crossed.settle([Ruling { stretch: open.stretch, cuts: open.standing_cuts }]))
    == [(10, :ruled, [10, 11]), (11, :ruled, [11, 12])]
}
