import ./plain_settlement { is_inside, votes_by }
import ./samples {
  PieceSize, Step, all_triples, consensus_of, divisions_after, ruling, rulings_by, span, transcript,
}
import ./summaries { cuts_with, finals, still_open }

test "siding with a division makes its rejected cut final, and overrules the others" {
  sided = transcript().side_with(1, span(78, 88))
  expect sided == ruling(78, 88, [83])

  settled = transcript().settle([sided])
  expect finals(settled) == [
    (12, :voted, [12, 12, 13]),
    (30, :voted, [30, 31, 30]),
    (45, :voted, [45, 45]),
    (60, :voted, [60, 60, 60]),
    (83, :ruled, [83]),
  ]
  expect settled.final_cuts[4].votes == [Vote { division: 1, position: 83 }]
  expect cuts_with(:overruled, settled) == [[80], [], [86]]
  expect still_open(settled) == [(18, 22, 2, []), (43, 47, 2, [45])]
}

test "siding with a division that didn't vote there strikes out an accepted cut" {
  sided = transcript().side_with(1, span(43, 47))
  expect sided == ruling(43, 47)

  settled = transcript().settle([sided])
  expect settled.division().cuts == [12, 30, 60]
  expect cuts_with(:overruled, settled) == [[45], [], [45]]
}

test "a sided cut is where the division made it, and settles along with other rulings" {
  sided = [transcript().side_with(1, span(28, 33)), transcript().side_with(0, span(18, 22))]
  expect sided == [ruling(28, 33, [31]), ruling(18, 22)]

  settled = transcript().settle([sided[0], sided[1], ruling(78, 88, [84])])
  expect settled.division().cuts == [12, 31, 45, 60, 84]
  expect finals(settled)[1] == (31, :ruled, [30, 31, 30])
  expect cuts_with(:overruled, settled)[1] == [20]
  expect still_open(settled) == [(43, 47, 2, [45])]
}

test "siding with a division on the whole list makes its cuts the final ones" {
  sided = transcript().side_with(2, span(0, 100))
  expect sided == ruling(0, 100, [13, 30, 45, 60, 86])

  settled = transcript().settle([sided])
  expect settled.division().cuts == sided.cuts and still_open(settled) == []
  expect cuts_with(:overruled, settled) == [[80], [20, 83], []]
  expect cuts_with(:upheld, settled)[2] == sided.cuts
}

test "siding with a division puts back a cut that the consensus lost" {
  agreed = consensus_of(20, [[10, 11], [11, 12], [11, 12]], 1, 3)
  sided = agreed.side_with(0, span(8, 14))
  expect sided == ruling(8, 14, [10, 11])

  settled = agreed.settle([sided])
  expect finals(settled) == [(10, :ruled, [10, 11, 11]), (11, :ruled, [11, 12, 12])]
  expect cuts_with(:upheld, settled) == [[10, 11], [11, 12], [11, 12]]
}

test "a cut inside the stretch is left out if its candidate isn't covered" {
  agreed = consensus_of(20, [[9], [10], [11, 13]], 1, 3)
  sided = agreed.side_with(2, span(10, 15))
  expect sided == ruling(10, 15, [13])
  expect finals(agreed.settle([sided])) == [(10, :voted, [9, 10, 11]), (13, :ruled, [13])]
}

test "sided cuts are in order, though their votes crossed" {
  expect consensus_of(20, [[10, 11], [11, 12]], 2, 2).side_with(1, span(5, 15)).cuts == [11, 12]
}

test "votes that crossed stay so if each is sided with alone, and are put in order if both are" {
  agreed = consensus_of(20, [[10, 11], [11, 12]], 2, 2)
  sided = [agreed.side_with(1, span(9, 11)), agreed.side_with(1, span(10, 12))]
  expect sided == [ruling(9, 11, [10]), ruling(10, 12, [11])]

  apart = agreed.settle(sided)
  expect finals(apart) == [(10, :ruled, [10, 12]), (11, :ruled, [11, 11])]
  expect cuts_with(:upheld, apart) == [[10, 11], [11, 12]]

  both = agreed.side_with(1, span(9, 12))
  expect both == ruling(9, 12, [10, 11])

  together = agreed.settle([both])
  expect finals(together) == [(10, :ruled, [10, 11]), (11, :ruled, [11, 12])]
  expect cuts_with(:upheld, together) == [[10, 11], [11, 12]]
}

test "siding with a stray overrules a firm cut" {
  agreed = consensus_of(20, [[10], [10], [10], [11], [12]], 1, 3)
  sided = agreed.side_with(4, span(8, 14))
  expect sided == ruling(8, 14, [12])

  settled = agreed.settle([sided])
  expect finals(settled) == [(12, :ruled, [11, 12])] and still_open(settled) == []
  expect cuts_with(:overruled, settled) == [[10], [10], [10], [], []]
}

test "a vote just outside a dispute gives a cut just inside it" {
  agreed = consensus_of(20, [[9], [10], [10, 11]], 1, 2)
  expect agreed.disputes().map(dispute => dispute.stretch) == [span(9, 13)]
  sided = agreed.side_with(0, span(9, 13))
  expect sided == ruling(9, 13, [10])

  settled = agreed.settle([sided])
  expect finals(settled) == [(10, :ruled, [9, 10, 10])] and still_open(settled) == []
  expect cuts_with(:upheld, settled) == [[9], [10], [10]]
  expect cuts_with(:overruled, settled) == [[], [], [11]]
}

test "a judge can side with one division on two disputes that touch" {
  agreed = consensus_of(20, [[7, 9], [11, 13]], 2, 2)
  sided = agreed.disputes().map(dispute => agreed.side_with(1, dispute.stretch))
  expect sided == [ruling(4, 10, [9]), ruling(10, 16, [13])]

  settled = agreed.settle(sided)
  expect finals(settled) == [(9, :ruled, [9, 11]), (13, :ruled, [13])]
  expect cuts_with(:upheld, settled) == [[9], [11, 13]]
  expect cuts_with(:overruled, settled) == [[7], []]
}

test "a cut that moves into the stretch pushes its neighbor along, from either edge" {
  (first, tolerance, start, end) = each((9, 2, 9, 13), (12, 3, 8, 12))
  agreed = consensus_of(20, [[first, first + 1], [10, 11], [10, 11]], tolerance, 2)
  sided = agreed.side_with(0, span(start, end))
  expect sided == ruling(start, end, [10, 11])
  expect cuts_with(:upheld, agreed.settle([sided])) == [[first, first + 1], [10, 11], [10, 11]]
}

test "a vote gives its cut in the stretch that covers its candidate, and not where it lies" {
  agreed = consensus_of(20, [[8], [10], [10]], 2, 2)
  sided = [agreed.side_with(0, span(0, 10)), agreed.side_with(0, span(9, 20))]
  expect sided == [ruling(0, 10), ruling(9, 20, [10])]

  settled = agreed.settle(sided)
  expect settled.division().cuts == [10] and cuts_with(:upheld, settled)[0] == [8]
}

test "siding at the largest positions and tolerance doesn't overflow" {
  top = Int.max_value()
  agreed = consensus_of(top, [[1], [top - 1]], top, 1)
  expect agreed.side_with(1, span(0, top)) == ruling(0, top, [top - 1])
  expect agreed.side_with(1, span(0, 2)) == ruling(0, 2, [1])

  late = consensus_of(top, [[1, 2], [top - 2, top - 1], [top - 2, top - 1]], top, 2)
  expect late.side_with(0, span(top - 3, top)) == ruling(top - 3, top, [top - 2, top - 1])
}

test "the division has to exist, which is checked first" {
  index = each(3, -1, Int.min_value(), Int.max_value())
  stretch = each(span(78, 88), span(90, 101), span(5, 6))
  expect transcript().side_with(index, stretch) fails :no_such_division(index)
}

test "the stretch to side on has to be inside the list" {
  (bottom, top) = (Int.min_value(), Int.max_value())
  stretch = each(span(90, 101), span(-1, 5), span(bottom, top), span(top, bottom))
  expect transcript().side_with(0, stretch) fails :stretch_outside(stretch)
}

test "the stretch to side on has to cover a position" {
  stretch = each(span(5, 6), span(9, 4), span(5, 5))
  expect transcript().side_with(0, stretch) fails :stretch_covers_nothing(stretch)
  expect transcript().side_with(0, span(11, 13)) == ruling(11, 13, [12])
}

test "a list of one item has no candidate, empty accounts and nothing to side on" {
  agreed = consensus_of(1, [[], []], 0, 2)
  expect agreed.candidates == [] and agreed.settle([]).accounts == [[], []]
  expect agreed.side_with(0, span(0, 1)) fails :stretch_covers_nothing(span(0, 1))
}

test "a stretch that covers one position gets every vote for its candidate there" {
  agreed = consensus_of(20, [[9], [10], [11]], 1, 3)
  expect agreed.side_with(each(0..3), span(9, 11)) == ruling(9, 11, [10])
}

test "a cut isn't pushed if there's room, and doesn't move if the stretch covers its vote" {
  agreed = consensus_of(20, [[9, 12], [10, 12], [10, 12]], 1, 2)
  expect agreed.side_with(0, span(9, 15)) == ruling(9, 15, [10, 12])
  expect agreed.side_with(0, span(8, 15)) == ruling(8, 15, [9, 12])
}

test "a refusal to side says why" {
  expect "{Problem.no_such_division(3)}" == "there's no division at index 3"
  expect "{Problem.stretch_outside(span(90, 101))}" == "the stretch 90..101 goes outside the list"
  expect "{Problem.stretch_covers_nothing(span(5, 6))}" == "the stretch 5..6 covers no position"
}

// A plain version of siding, and the stretches of generated rulings.

fn covered_votes(agreed: Consensus, division: Int, stretch: Stretch) -> List<Int> {
  votes_by(division, agreed.candidates.filter(one => is_inside(one.position, stretch))).sorted()
}

// Returns none where no valid ruling has that stretch.
fn plain_siding(agreed: Consensus, division: Int, stretch: Stretch) -> Ruling? {
  _ = agreed.settle([Ruling { stretch, cuts: [] }]) catch _ { return none }
  covered = List.filled_by(agreed.length, at => at).filter(at => is_inside(at, stretch))
  votes = covered_votes(agreed, division, stretch)
  var cuts = List<Int>()
  for at, vote in votes {
    roomy = covered.filter(position => {
      covered.count(other => other < position) >= votes[..at].size
        and covered.count(other => other > position) >= votes[at + 1..].size
    })

    cuts.push(roomy.min_by(position => (position - vote).abs()) else panic("no room"))
  }

  Ruling { stretch, cuts }
}

test "siding with any of three divisions of 4 items agrees with the plain version" {
  stretch = Stretch { start: each(-1..=5), end: each(-1..=5) }
  tolerance = each(1, 2)
  for marks in all_triples(4) {
    agreed = consensus_of(4, marks, tolerance, 2)
    for division in 0..3 {
      match plain_siding(agreed, division, stretch) {
        some(wanted) => expect agreed.side_with(division, stretch) == wanted
        none => expect agreed.side_with(division, stretch) fails _
      }
    }
  }
}

test "a division is upheld wherever it's sided with, whatever the other rulings are" (
  sizes: [List<PieceSize>; 4],
  steps: List<Step>,
) {
  agreed = consensus(divisions_after(sizes), each(0, 1, 3, 1000), 2)
  rulings = rulings_by(steps, agreed.length)
  for at, replaced in rulings.first_items(5) {
    division = at % 4
    sided = agreed.side_with(division, replaced.stretch)
    expect sided == plain_siding(agreed, division, replaced.stretch)

    settled = agreed.settle(rulings.filter(other => other != replaced) + [sided])
    for index, position in covered_votes(agreed, division, replaced.stretch) {
      given = settled.final_cuts.first_where(cut => cut.votes.has(Vote { division, position }))
      expect given?.position == sided.cuts[index] and given?.basis == :ruled
      expect (sided.cuts[index] - position).abs() <= agreed.tolerance
      expect settled.accounts[division].has(AccountEntry { position, outcome: :upheld })
    }
  }
}

test "a judge can side with anyone on every dispute that's open, and that closes them all" (
  sizes: [List<PieceSize>; 4],
  steps: List<Step>,
) {
  agreed = consensus(divisions_after(sizes), each(1, 3), 2)
  rulings = rulings_by(steps.first_items(each(0, steps.size)), agreed.length)
  division = each(0..4)
  sided = agreed.settle(rulings).open_disputes.map(open => agreed.side_with(division, open.stretch))
  expect agreed.settle(rulings + sided).open_disputes == []
}
