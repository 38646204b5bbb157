import ./samples { PieceSize, divisions_after, span }

test "unpaired cuts make splits, merges and recuts" {
  found = compare(Division(90, [20, 30, 40, 60, 70]), Division(90, [5, 9, 21, 40, 60, 80]), 1)
  differences = found.differences()
  expect differences.map(difference => difference.kind()) == [:split, :merge, :recut]
  expect differences == [
    Difference { first: span(0, 20), second: span(0, 21), missed: [], extra: [5, 9] },
    Difference { first: span(20, 40), second: span(21, 40), missed: [30], extra: [] },
    Difference { first: span(60, 90), second: span(60, 90), missed: [70], extra: [80] },
  ]

  expect found.counts()
    == Counts { exact: 2, near: 1, missed: 2, extra: 3, splits: 1, merges: 1, recuts: 1 }
}

test "near misses alone make no difference" {
  expect compare(Division(9, [3, 6]), Division(9, [4, 5]), 1).differences().is_empty()
}

fn cuts_inside(division: Division, within: Stretch) -> List<Int> {
  division.cuts.filter(cut => within.start < cut < within.end)
}

test "differences have every unpaired cut, and lie between neighboring pairs" (
  first: List<PieceSize>,
  second: List<PieceSize>,
) {
  both = divisions_after([first, second])
  found = compare(both[0], both[1], each(0, 1, 3))
  differences = found.differences()
  expect differences.flat_map(difference => difference.missed) == found.missed
  expect differences.flat_map(difference => difference.extra) == found.extra

  for Difference { first: ours, second: theirs, missed, extra } in differences {
    expect missed.size + extra.size > 0
    expect cuts_inside(both[0], ours) == missed and cuts_inside(both[1], theirs) == extra
    for edge in [
      Pair { first: ours.start, second: theirs.start },
      Pair { first: ours.end, second: theirs.end },
    ] {
      expect found.pairs.has(edge) or (edge.distance() == 0 and [0, found.length].has(edge.first))
    }
  }
}

test "a swap exchanges missed with extra and splits with merges, and keeps the other counts" (
  first: List<PieceSize>,
  second: List<PieceSize>,
) {
  both = divisions_after([first, second])
  tolerance = each(0, 1, 3)
  counts = compare(both[0], both[1], tolerance).counts()
  expect compare(both[1], both[0], tolerance).counts() == Counts {
    ..counts,
    missed: counts.extra,
    extra: counts.missed,
    splits: counts.merges,
    merges: counts.splits,
  }
}
