import random
import ./samples { PieceSize, all_triples, consensus_of, divisions_after, divisions_of }
import ./summaries { disputed, groups }

fn three_readers() -> List<Division> fails Problem {
  [Division(60, [10, 20, 40]), Division(60, [11, 30, 40]), Division(60, [12, 21, 40, 50])]
}

test "a cut is accepted if enough divisions support it" {
  expect consensus(three_readers(), 1, 3).division() == Division(60, [11, 40])
  expect consensus(three_readers(), 1, 2).division() == Division(60, [11, 20, 40])
  expect consensus(three_readers(), 1, 1).division() == Division(60, [11, 20, 30, 40, 50])
  expect consensus(three_readers(), 0, 2).division() == Division(60, [40])
}

test "an accepted cut says who supports it" {
  expect consensus(three_readers(), 1, 2).accepted()[1].votes
    == [Vote { division: 0, position: 20 }, Vote { division: 2, position: 21 }]
}

test "the strongest candidate is taken first, even if two weaker ones would have been accepted" {
  expect consensus([Division(5, [1, 2]), Division(5, [2, 3])], 1, 2).division().cuts == [2]
}

test "two strays don't move a cut that a majority made, and the farther one is disputed" {
  found = consensus_of(20, [[10], [10], [10], [11], [12]], 1, 3)
  expect found.division().cuts == [10]
  expect groups(found.candidates) == [(10, [10, 10, 10, 11]), (12, [12])]
  expect disputed(found) == [(8, 14, 8)]
}

test "two strays don't move a cut that 98 others made" {
  found = consensus_of(20, List<List<Int>>.filled(98, [10]) + [[11], [12]], 1, 51)
  expect found.division().cuts == [10]
  expect disputed(found) == [(8, 14, 198)]
}

test "a majority with less than the support asked for isn't firm" {
  found = consensus_of(20, [[10], [10], [10], [11], [12]], 1, 4)
  expect found.division().cuts == [11]
  expect groups(found.candidates) == [(11, [10, 10, 10, 11, 12])] and disputed(found) == []
}

test "a position is firm at a support above a bare majority, if that many made it" {
  marks = List<List<Int>>.filled(5, [10]) + [[11], [12]]
  firm = consensus_of(20, marks, 1, 5)
  expect firm.division().cuts == [10] and disputed(firm) == [(8, 14, 12)]

  moved = consensus_of(20, marks, 1, 6)
  expect moved.division().cuts == [11] and disputed(moved) == []
}

test "half of the divisions aren't enough to be firm" {
  expect consensus_of(20, [[10], [10], [11], [12]], 1, 2).division().cuts == [11]
}

test "a firm position can lose a vote to another, and then isn't firm" {
  found = consensus_of(20, [[10], [10, 11], [11]], 1, 2)
  expect found.division().cuts == [10]
  expect groups(found.candidates) == [(10, [10, 10, 11]), (11, [11])]
}

test "a well-supported cut can lose a vote to a stronger one, twice the tolerance away" {
  divisions = [10, 10, 11, 12, 12, 12, 13, 13, 13].map(cut => Division(20, [cut]))
  expect consensus(divisions, 1, 3).division().cuts == [12]
}

test "the two ends of a short piece can become one cut, though everyone marked both" {
  shifted = [Division(20, [10, 11]), Division(20, [11, 12]), Division(20, [11, 12])]
  expect compare(shifted[0], shifted[1], 1).agreement() == Fraction(1, 1)
  expect consensus(shifted, 1, 3).division().cuts == [11]
  expect consensus(shifted, 1, 3).disputes().size == 1

  // The 10 is as near to 11 as the 12 is. It's earlier, so it votes there, and 9 goes without it.
  tied = [Division(20, [10, 12]), Division(20, [9, 11]), Division(20, [8, 11])]
  expect consensus(tied, 1, 3).division().cuts == [11]
}

test "a division's votes needn't be in the order of the candidates" {
  found = consensus([Division(20, [10, 11]), Division(20, [11, 12])], 2, 2)
  expect found.candidates.map(candidate => candidate.votes[1].position) == [12, 11]
}

test "one division is its own consensus, however close its cuts are" {
  found = consensus_of(10, [[3, 4]], 5, 1)
  expect found.division().cuts == [3, 4] and disputed(found) == []
}

expect consensus([], 1, 1) fails :no_divisions
expect consensus(three_readers(), -1, 2) fails :negative_tolerance(-1)
expect consensus(three_readers(), 1, 0) fails :support_out_of_range(0)
expect consensus(three_readers(), 1, 4) fails :support_out_of_range(4)
expect consensus(three_readers() + [Division(61, [])], 1, 2) fails :different_lengths(60, 61)

test "of several faults, having no divisions is reported, then the tolerance, support and lengths" {
  uneven = [Division(5, []), Division(6, []), Division(7, [])]
  expect consensus([], -1, 0) fails :no_divisions
  expect consensus(uneven, -1, 4) fails :negative_tolerance(-1)
  expect consensus(uneven, 1, 4) fails :support_out_of_range(4)
  expect consensus(uneven, 1, 2) fails :different_lengths(5, 6)
}

test "the largest positions and tolerance don't overflow" {
  top = Int.max_value()
  divisions = [1, 1, top - 1, top - 1, top - 1].map(cut => Division(top, [cut]))
  expect consensus(divisions, top, 5).division().cuts == [top - 1]
}

test "copies of one division agree on it" (sizes: List<PieceSize>, tolerance: u8) {
  copies = divisions_after([sizes, sizes, sizes])
  expect consensus(copies, tolerance, 3).division() == copies[0]
}

test "every cut is one vote, for a candidate within the tolerance" (sizes: [List<PieceSize>; 4]) {
  divisions = divisions_after(sizes)
  found = consensus(divisions, each(0, 1, 3), 2)
  votes = found.candidates.flat_map(candidate => candidate.votes)
  for index, division in divisions {
    own = votes.filter(vote => vote.division == index).map(vote => vote.position)
    expect own.sorted() == division.cuts
  }

  for candidate in found.candidates {
    expect Set.of(candidate.votes.map(vote => vote.division)).size == candidate.support()
    expect candidate.votes.all(
      vote => (vote.position - candidate.position).abs() <= found.tolerance
    )
  }
}

test "a cut that everyone makes is accepted, and no rejected one could be" (
  sizes: [List<PieceSize>; 4],
) {
  divisions = divisions_after(sizes)
  found = consensus(divisions, each(0, 1, 3), each(2, 3, 4))
  agreed = found.division().cuts
  for cut in divisions[0].cuts {
    if divisions.all(division => division.cuts.has(cut)) { expect agreed.has(cut) }
  }

  rejected = found.candidates.filter(candidate => not agreed.has(candidate.position))
  unused = rejected.flat_map(candidate => candidate.votes)
  for vote in unused {
    close = unused.filter(other => (other.position - vote.position).abs() <= found.tolerance)
    expect Set.of(close.map(other => other.division)).size < found.min_support
  }
}

// Drawn divisions seldom agree exactly, so the first is repeated.
test "a cut that a majority made is accepted, or another such cut within the tolerance is" (
  sizes: [List<PieceSize>; 4],
) {
  divisions = divisions_after(List.filled(each(1, 2, 4), sizes[0]) + sizes[..])
  min_support = each(1, 3, 4, 5)
  found = consensus(divisions, each(1, 3), min_support)
  majority_cuts = Set.of(divisions.flat_map(division => division.cuts)).filter(cut => {
    makers = divisions.count(division => division.cuts.has(cut))
    2 * makers > divisions.size and makers >= min_support
  })

  kept = found.division().cuts.filter(cut => majority_cuts.has(cut))
  for cut in majority_cuts {
    expect kept.any(accepted => (accepted - cut).abs() <= found.tolerance)
  }
}

test "every support up to a bare majority gives the same candidates and disputes" (
  sizes: [List<PieceSize>; 4],
) {
  divisions = divisions_after(List.filled(each(0, 1, 2), sizes[0]) + sizes[..])
  lowest = consensus(divisions, each(1, 3), 1)
  for min_support in 2..=divisions.size / 2 + 1 {
    found = consensus(divisions, lowest.tolerance, min_support)
    expect found.candidates == lowest.candidates and found.disputes() == lowest.disputes()
  }
}

// Numbers the votes as they were before the divisions were put in this order.
fn renumbered(candidates: [Candidate], order: [Int]) -> List<Candidate> {
  candidates.map(candidate => {
    votes = candidate.votes.map(vote => Vote { ..vote, division: order[vote.division] })
    Candidate { ..candidate, votes: votes.sorted_by(vote => vote.division) }
  })
}

fn check_reordering(divisions: [Division], order: [Int], tolerance: Int, min_support: Int) {
  found = consensus(divisions, tolerance, min_support)
  reordered = consensus(order.map(index => divisions[index]), tolerance, min_support)
  expect renumbered(reordered.candidates, order) == found.candidates
  expect reordered.division() == found.division()
  expect reordered.disputes()
      .map(dispute => Dispute { ..dispute, candidates: renumbered(dispute.candidates, order) })
    == found.disputes()
}

test "the order of the divisions doesn't matter" (sizes: [List<PieceSize>; 4]) {
  check_reordering(divisions_after(sizes), each([1, 0, 2, 3], [1, 2, 3, 0]), each(1, 3), 2)
}

test "shuffling up to nine divisions only renumbers their votes" (
  sizes: List<List<PieceSize>>,
  seed: u64,
) {
  divisions = divisions_after(sizes.first_items(8) + [[]])
  var order = List.filled_by(divisions.size, index => index), rng = random.new(seed)
  rng.shuffle(edit order)
  check_reordering(divisions, order, each(0, 1, 3), 1 + rng.below(divisions.size))
}

// These two orders, made again and again, lead to all six.
test "any three divisions of 5 items have the same consensus in every order" {
  order = each([1, 0, 2], [1, 2, 0])
  tolerance = each(1, 2)
  for marks in all_triples(5) {
    check_reordering(divisions_of(5, marks), order, tolerance, 2)
  }
}

test "a refusal says what was wrong" {
  expect "{Problem.no_divisions}" == "a consensus needs at least one division"
  expect "{Problem.negative_tolerance(-1)}" == "the tolerance can't be negative, but it's -1"
  expect "{Problem.different_lengths(5, 6)}" == "one division is of 5 items, and another of 6"
  expect "{Problem.support_out_of_range(4)}"
    == "min_support is 4, but has to be from 1 to the number of divisions"
}

// Asking every division about every cut would take more steps than a test is allowed.
test "20,000 divisions whose cuts are far apart don't take long" {
  divisions = List.filled_by(20_000, index => Division(1_000_000, [10 * index + 1]))
  expect consensus(divisions, 1, 1).division().cuts.size == 20_000
}
