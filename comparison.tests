import ./samples { PieceSize, divisions_after }

test "every cut is exact, near, missed or extra" {
  found = compare(Division(60, [10, 20, 30, 40]), Division(60, [10, 21, 38, 50]), 2)
  expect found.exact() == [10]
  expect found.near_misses() == [Pair { first: 20, second: 21 }, Pair { first: 40, second: 38 }]
  expect found.missed == [30] and found.extra == [50]
  expect found.total_distance() == 3
}

test "an empty list can be compared" {
  found = compare(Division(0, []), Division(0, []), 0)
  expect found.pairs.is_empty() and found.missed.is_empty() and found.extra.is_empty()
}

expect compare(Division(5, []), Division(6, []), 1) fails :different_lengths(5, 6)
expect compare(Division(5, []), Division(5, []), -1) fails :negative_tolerance(-1)

test "a negative tolerance is reported before different lengths" {
  expect compare(Division(5, []), Division(6, []), -1) fails :negative_tolerance(-1)
}

test "the largest positions and tolerance don't overflow" {
  top = Int.max_value()
  found = compare(Division(top, [1, 2, 3]), Division(top, [top - 3, top - 2, top - 1]), top)
  expect found.pairs.size == 3
  expect found.total_distance() == 3 * (i128(top) - 4)
}

test "no cut is lost or reported twice, and a swap only exchanges the two sides" (
  first: List<PieceSize>,
  second: List<PieceSize>,
  tolerance: u8,
) {
  both = divisions_after([first, second])
  found = compare(both[0], both[1], tolerance)
  near = found.near_misses()
  expect (found.exact() + near.map(pair => pair.first) + found.missed).sorted() == both[0].cuts
  expect (found.exact() + near.map(pair => pair.second) + found.extra).sorted() == both[1].cuts

  swapped = compare(both[1], both[0], tolerance)
  expect swapped.missed == found.extra and swapped.extra == found.missed
  expect swapped.exact() == found.exact() and swapped.total_distance() == found.total_distance()
}
