import ./samples { PieceSize, consensus_of, divisions_after, ruling, transcript }
import ./summaries { disputed, still_open }

test "near misses aren't disputed" {
  expect disputed(consensus_of(60, [[9, 30], [10, 30], [11, 31]], 1, 1)) == []
}

test "an even split comes before one dissenter, and ties are in the order of the list" {
  expect disputed(consensus_of(60, [[10, 30, 50], [30, 50], [50], []], 1, 1))
    == [(28, 32, 4), (8, 12, 3), (48, 52, 3)]
}

test "disputes that share an item are joined" {
  expect disputed(consensus_of(60, [[40], [43], [46]], 1, 1)) == [(38, 48, 6)]
  expect disputed(consensus_of(60, [[40], [44], []], 1, 1)) == [(38, 42, 2), (42, 46, 2)]
}

test "one dissenter's run of cuts can come before an even split" {
  expect disputed(consensus_of(40, [[20], [20], [], [3, 6, 9]], 1, 1)) == [(1, 11, 9), (18, 22, 4)]
}

test "a dispute stays inside the list" {
  top = Int.max_value()
  expect disputed(consensus_of(10, [[1, 9], []], 2, 1)) == [(0, 4, 1), (6, 10, 1)]
  expect disputed(consensus_of(top, [[1, top - 1], []], top, 1)) == [(0, top, 2)]
}

fn is_supported_by(candidate: Candidate, division: Int) -> Bool {
  candidate.votes.any(vote => vote.division == division)
}

test "disputes hold every contested cut, don't overlap, and count who disagrees" (
  sizes: [List<PieceSize>; 4],
) {
  found = consensus(divisions_after(sizes), each(0, 1, 2), 3)
  disputes = found.disputes()
  expect disputes.map(dispute => -dispute.disagreements).is_sorted()

  in_order = disputes.sorted_by(dispute => dispute.stretch.start)
  expect in_order.flat_map(dispute => dispute.candidates)
    == found.candidates.filter(candidate => candidate.support() < 4)
  edges = in_order.flat_map(dispute => [dispute.stretch.start, dispute.stretch.end])
  expect ([0] + edges + [found.length]).is_sorted()

  for Dispute { stretch, candidates, disagreements } in disputes {
    var count = 0
    for candidate in candidates {
      expect candidate.votes.all(vote => stretch.start < vote.position < stretch.end)
      for one in 0..4 {
        for other in 0..one {
          if is_supported_by(candidate, one) != is_supported_by(candidate, other) { count += 1 }
        }
      }
    }

    expect disagreements == count
  }
}

test "with no rulings, every dispute is open" {
  expect still_open(transcript().settle([]))
    == [(78, 88, 6, []), (18, 22, 2, []), (43, 47, 2, [45])]
}

test "a ruling closes the dispute that it covers" {
  expect still_open(transcript().settle([ruling(78, 88, [84]), ruling(43, 47)]))
    == [(18, 22, 2, [])]

  agreed = consensus_of(20, [[10, 11], [11, 12], [11, 12]], 1, 3)
  expect still_open(agreed.settle([])) == [(8, 14, 4, [11])]
  expect still_open(agreed.settle([ruling(8, 14, [12, 11])])) == []
}

test "a ruling on part of a dispute leaves the rest open, and ranked afresh" {
  rulings = [ruling(80, 84)]
  expect still_open(transcript().settle(rulings))
    == [(18, 22, 2, []), (43, 47, 2, [45]), (78, 81, 2, []), (84, 88, 2, [])]
  expect transcript().settle(rulings).final_cuts == transcript().settle([]).final_cuts
}

test "a candidate's reach stops short of a ruling, and doesn't go on beyond it" {
  agreed = consensus_of(30, [[10], [], []], 3, 2)
  expect still_open(agreed.settle([ruling(10, 12, [11])])) == [(6, 11, 2, [])]
  expect still_open(agreed.settle([ruling(8, 10, [9])])) == [(9, 14, 2, [])]
  expect still_open(agreed.settle([ruling(8, 10), ruling(10, 12)])) == [(9, 11, 2, [])]
}

test "a ruling on one position parts the candidates on its two sides" {
  expect still_open(consensus_of(30, [[10, 12], []], 3, 1).settle([ruling(10, 12)]))
    == [(6, 11, 1, [10]), (11, 16, 1, [12])]
}

test "the standing cuts are those strictly inside, unanimous ones too" {
  expect still_open(consensus_of(30, [[8, 10, 11, 12], [8, 11, 12]], 1, 2).settle([]))
    == [(8, 12, 1, [11])]
}

test "an open dispute at the largest positions and tolerance doesn't overflow" {
  top = Int.max_value()
  expect still_open(consensus_of(top, [[1, top - 1], []], top, 1).settle([ruling(1, top - 1)]))
    == [(0, 2, 1, [1]), (top - 2, top, 1, [top - 1])]
}
