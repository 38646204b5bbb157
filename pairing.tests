import ./samples { PieceSize, cuts_after, cuts_of_bits }

fn paired(a: [Int], b: [Int], tolerance: Int) -> List<(Int, Int)> {
  best_pairs(a, b, tolerance).map(pair => (pair.first, pair.second))
}

expect paired([], [], 1) == []
expect paired([3], [], 1) == []

test "the tolerance is inclusive" {
  expect paired([10], [12], 2) == [(10, 12)]
  expect paired([10], [13], 2) == []
  expect paired([10, 20], [10, 21], 0) == [(10, 10)]
}

test "two near misses beat one exact match" { expect paired([1, 2], [2, 3], 1) == [(1, 2), (2, 3)] }

test "the closer of two partners wins" { expect paired([10], [8, 11], 2) == [(10, 11)] }

test "a tie goes to exact matches, and then to the earlier cut" {
  expect paired([1, 2, 5], [2, 3], 2) == [(2, 2), (5, 3)]
  expect paired([5], [4, 6], 1) == [(5, 4)]
  expect paired([4, 6], [5], 1) == [(4, 5)]
}

// Larger is better: matches, then less distance, then exact matches.
type Quality = (Int, Int, Int)

fn with_pair(quality: Quality, x: Int, y: Int) -> Quality {
  (quality.0 + 1, quality.1 - (x - y).abs(), quality.2 + if x == y { 1 } else { 0 })
}

// Tries every way of pairing the cuts in order.
fn best_by_search(a: [Int], b: [Int], tolerance: Int) -> Quality {
  x = a.first() else return (0, 0, 0)
  var best = best_by_search(a[1..], b, tolerance)
  for j, y in b {
    if (x - y).abs() > tolerance { continue }
    quality = with_pair(best_by_search(a[1..], b[j + 1..], tolerance), x, y)
    if quality > best { best = quality }
  }

  best
}

// The textbook method, which has an entry for every two prefixes.
fn best_by_full_table(a: [Int], b: [Int], tolerance: Int) -> Quality {
  var row = List<Quality>.filled(b.size + 1, (0, 0, 0))
  for x in a {
    var next: List<Quality> = [(0, 0, 0)]
    for j, y in b {
      var best = if row[j + 1] > next[j] { row[j + 1] } else { next[j] }
      if (x - y).abs() <= tolerance and with_pair(row[j], x, y) > best {
        best = with_pair(row[j], x, y)
      }

      next.push(best)
    }

    row = next
  }

  row[b.size]
}

fn check_pairing(a: [Int], b: [Int], tolerance: Int, best: Quality) {
  pairs = paired(a, b, tolerance)
  var quality: Quality = (0, 0, 0)
  for at, (x, y) in pairs {
    expect (x - y).abs() <= tolerance
    expect at == 0 or (pairs[at - 1].0 < x and pairs[at - 1].1 < y)
    quality = with_pair(quality, x, y)
  }

  expect quality == best
  expect paired(b, a, tolerance) == pairs.map(((x, y)) => (y, x))
}

test "any two divisions of 8 items get the best pairing that a search finds" {
  tolerance = each(0, 1, 2, 3, 7)
  all = List.filled_by(128, bits => cuts_of_bits(bits))
  for a in all {
    for b in all {
      check_pairing(a, b, tolerance, best_by_search(a, b, tolerance))
    }
  }
}

test "longer divisions agree with a full table" (
  first: List<PieceSize>,
  second: List<PieceSize>,
  tolerance: u8,
) {
  a = cuts_after(first)
  b = cuts_after(second)
  check_pairing(a, b, tolerance, best_by_full_table(a, b, tolerance))
}

// Returns the most matches and the least distance (negated), even if pairs may cross.
fn best_in_any_order(a: [Int], b: [Int], tolerance: Int) -> (Int, Int) {
  x = a.first() else return (0, 0)
  var best = best_in_any_order(a[1..], b, tolerance)
  for y in b {
    if (x - y).abs() > tolerance { continue }
    rest = best_in_any_order(a[1..], b.filter(other => other != y), tolerance)
    with_y = (rest.0 + 1, rest.1 - (x - y).abs())
    if with_y > best { best = with_y }
  }

  best
}

test "pairing out of order would do no better" {
  tolerance = each(1, 2, 3, 6)
  all = List.filled_by(64, bits => cuts_of_bits(bits))
  for a in all {
    for b in all {
      pairs = best_pairs(a, b, tolerance)
      expect (pairs.size, -pairs.sum(pair => pair.distance())) == best_in_any_order(a, b, tolerance)
    }
  }
}

test "leaving out the cuts with no partner changes no pairing of 7 items, even in a tie" {
  tolerance = each(0, 1, 2)
  for bits in 0..1 << 12 {
    (a, b) = (cuts_of_bits(bits & 63), cuts_of_bits(bits >> 6))
    expect best_pairs_for_few(a, b, tolerance) == best_pairs(a, b, tolerance)
  }
}
