import ./samples { PieceSize, all_triples, cuts_after }
import ./summaries { groups }

test "the position with the most support wins" {
  expect groups(candidates([[9], [10], [11]], 1, quorum: 2)) == [(10, [9, 10, 11])]
}

test "cuts that are too far apart don't meet in the middle" {
  expect groups(candidates([[9], [11]], 1, quorum: 2)) == [(9, [9]), (11, [11])]
}

test "a tie goes to the least distance, and then to the earlier position" {
  expect groups(candidates([[9], [10], [10]], 1, quorum: 2)) == [(10, [9, 10, 10])]
  expect groups(candidates([[10], [9]], 1, quorum: 2)) == [(9, [10, 9])]
}

test "a firm position goes before one with more support, but among firm ones the support decides" {
  expect groups(candidates([[10], [10], [10], [11], [12]], 1, quorum: 3))
    == [(10, [10, 10, 10, 11]), (12, [12])]
  expect groups(candidates([[10, 11], [10, 11], [10, 11], [12], [12]], 1, quorum: 3))
    == [(10, [10, 10, 10]), (11, [11, 11, 11, 12, 12])]
}

test "a division votes once for a candidate, and its cut is counted once" {
  expect groups(candidates([[9, 11], [10], [10]], 1, quorum: 2)) == [(10, [9, 10, 10]), (11, [11])]
}

// Works out every position's support again for each candidate that it takes.
fn plain_candidates(divisions: [List<Int>], tolerance: Int, quorum: Int) -> List<Candidate> {
  var unused = copy divisions, chosen = List<Candidate>()
  loop {
    options =
      unused.flat_map(cuts => cuts).map(position => plain_votes(unused, position, tolerance))
    firm = options.filter(option => unused.count(cuts => cuts.has(option.position)) >= quorum)
    best = (if firm.is_empty() { options } else { firm }).min_by(option => {
      distance = option.votes.sum(vote => (vote.position - option.position).abs())
      (-option.votes.size, distance, option.position)
    }) else return chosen.sorted_by(candidate => candidate.position)

    for vote in best.votes { unused[vote.division].retain(cut => cut != vote.position) }
    chosen.push(best)
  }
}

fn plain_votes(unused: [List<Int>], position: Int, tolerance: Int) -> Candidate {
  var votes = List<Vote>()
  for division, cuts in unused {
    close = cuts.filter(cut => (cut - position).abs() <= tolerance)
    if close.min_by(cut => ((cut - position).abs(), cut)) is some(cut) {
      votes.push(Vote { division, position: cut })
    }
  }

  Candidate { position, votes }
}

test "any three divisions of 5 items agree with the plain version" {
  tolerance = each(0, 1, 2, 4)
  quorum = each(2, 3)
  for divisions in all_triples(5) {
    expect candidates(divisions, tolerance, quorum)
      == plain_candidates(divisions, tolerance, quorum)
  }
}

test "more and longer divisions agree with the plain version" (sizes: [List<PieceSize>; 5]) {
  divisions = sizes.map(own => cuts_after(own))
  tolerance = each(1, 3, 1000)
  quorum = each(3, 5)
  expect candidates(divisions, tolerance, quorum) == plain_candidates(divisions, tolerance, quorum)
}

test "many divisions with few cuts agree with the plain version" (cuts: List<(u8, u8)>) {
  var divisions = List<List<Int>>.filled(12, [])
  for (division, position) in cuts { divisions[division % 12].push_unique(Int(position % 40) + 1) }
  tolerance = each(0, 1, 3)
  quorum = each(2, 7)
  expect candidates(divisions, tolerance, quorum) == plain_candidates(divisions, tolerance, quorum)
}
