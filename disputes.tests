import ./samples { PieceSize, divisions_after }

// Lists each dispute's start, end and disagreements.
fn disputed(length: Int, marks: [List<Int>], tolerance: Int) -> List<(Int, Int, Int)>
    fails Problem {
  found = consensus(marks.map(cuts => Division(length, cuts)), tolerance, 1)
  found.disputes()
    .map(dispute => (dispute.stretch.start, dispute.stretch.end, dispute.disagreements))
}

test "near misses aren't disputed" { expect disputed(60, [[9, 30], [10, 30], [11, 31]], 1) == [] }

test "an even split comes before one dissenter, and ties are in the order of the list" {
  expect disputed(60, [[10, 30, 50], [30, 50], [50], []], 1)
    == [(28, 32, 4), (8, 12, 3), (48, 52, 3)]
}

test "disputes that share an item are joined" {
  expect disputed(60, [[40], [43], [46]], 1) == [(38, 48, 6)]
  expect disputed(60, [[40], [44], []], 1) == [(38, 42, 2), (42, 46, 2)]
}

test "one dissenter's run of cuts can come before an even split" {
  expect disputed(40, [[20], [20], [], [3, 6, 9]], 1) == [(1, 11, 9), (18, 22, 4)]
}

test "a dispute stays inside the list" {
  top = Int.max_value()
  expect disputed(10, [[1, 9], []], 2) == [(0, 4, 1), (6, 10, 1)]
  expect disputed(top, [[1, top - 1], []], top) == [(0, top, 2)]
}

fn has_vote(candidate: Candidate, division: Int) -> Bool {
  candidate.votes.any(vote => vote.division == division)
}

test "disputes hold every contested cut, don't overlap, and count who disagrees" (
  sizes: [List<PieceSize>; 4],
) {
  found = consensus(divisions_after(sizes), each(0, 1, 2), 3)
  disputes = found.disputes()
  expect disputes.map(dispute => -dispute.disagreements).is_sorted()

  in_order = disputes.sorted_by(dispute => dispute.stretch.start)
  expect in_order.flat_map(dispute => dispute.candidates)
    == found.candidates.filter(candidate => candidate.support() < 4)
  edges = in_order.flat_map(dispute => [dispute.stretch.start, dispute.stretch.end])
  expect ([0] + edges + [found.length]).is_sorted()

  for Dispute { stretch, candidates, disagreements } in disputes {
    var count = 0
    for candidate in candidates {
      expect candidate.votes.all(vote => stretch.start < vote.position < stretch.end)
      for one in 0..4 {
        for other in 0..one {
          if has_vote(candidate, one) != has_vote(candidate, other) { count += 1 }
        }
      }
    }

    expect disagreements == count
  }
}
