// Pairs two rising lists of cuts, with the most matches and then the least total distance.
//
// The usual method fills a table with the best pairing of every two prefixes. This one only keeps
// the entries at gaps, which are the places where both prefixes end before any later cut. That's
// enough, because a best pairing never reaches over an unpaired cut, which would have been a closer
// partner. So it consists of unpaired cuts and of runs of consecutive pairs, and each run goes from
// one gap to another. Memory is linear, and a run is only as long as the cuts are crowded.
//
// Nothing here favors one of the two lists, which is why they can be swapped.

// The positions of two cuts that mean the same thing, one from each division.
pub data Pair { first: Int, second: Int }

pub fn Pair.distance(self) -> Int { (@first - @second).abs() }

// What a pairing is judged by. A sum of distances may not fit in an Int.
data Merit { matches: Int = 0, distance: i128 = 0, exact: Int = 0 }

// The best pairing of the cuts before a gap. It ends with a run of `run_size` pairs, or with an
// unpaired cut if that's 0.
data Best { merit: Merit = Merit {}, run_size: Int = 0 }

pub fn best_pairs(a: [Int], b: [Int], tolerance: Int) -> List<Pair> {
  table = fill_table(a, b, tolerance)

  var pairs = List<Pair>(), i = a.size, j = b.size
  while i > 0 and j > 0 {
    run_size = table[i + j].run_size
    for k in 1..run_size + 1 { pairs.push(Pair { first: a[i - k], second: b[j - k] }) }

    if run_size > 0 {
      i -= run_size
      j -= run_size
    } else if a[i - 1] > b[j - 1] {
      i -= 1
    } else {
      j -= 1
    }
  }

  pairs.reverse()
  pairs
}

// The entry for the gap after a[..i] and b[..j] is at i + j, which no other gap shares.
fn fill_table(a: [Int], b: [Int], tolerance: Int) -> List<Best> {
  var table = List.filled(a.size + b.size + 1, Best {}), i = 0, j = 0
  while i < a.size or j < b.size {
    unpaired = Best { merit: table[i + j].merit }

    // Cuts at the same position are passed together.
    is_a_next = j == b.size or (i < a.size and a[i] <= b[j])
    is_b_next = i == a.size or (j < b.size and b[j] <= a[i])
    if is_a_next { i += 1 }
    if is_b_next { j += 1 }

    table[i + j] = match ending_with_run(a, b, tolerance, table, i, j) {
      some(paired) if paired.merit.beats(unpaired.merit) => paired
      else => unpaired
    }
  }

  table
}

// Pairs cuts backward from the gap at (i, j) until it comes to another gap, and adds what's best
// there. Returns none if one of those cuts has no partner within the tolerance.
fn ending_with_run(a: [Int], b: [Int], tolerance: Int, table: [Best], i: Int, j: Int) -> Best? {
  var run = Merit {}
  for size in 1..min(i, j) + 1 {
    distance = (a[i - size] - b[j - size]).abs()
    if distance > tolerance { return none }
    run = run.plus(Merit { matches: 1, distance, exact: if distance == 0 { 1 } else { 0 } })
    if is_gap(a, b, i - size, j - size) {
      return Best { merit: table[i + j - 2 * size].merit.plus(run), run_size: size }
    }
  }

  none
}

// Whether every cut in a[..i] and b[..j] comes before all the others.
fn is_gap(a: [Int], b: [Int], i: Int, j: Int) -> Bool {
  (i == 0 or j == b.size or a[i - 1] < b[j]) and (j == 0 or i == a.size or b[j - 1] < a[i])
}

fn Merit.plus(self, other: Merit) -> Merit {
  Merit {
    matches: @matches + other.matches,
    distance: @distance + other.distance,
    exact: @exact + other.exact,
  }
}

fn Merit.beats(self, other: Merit) -> Bool {
  (@matches, -@distance, @exact) > (other.matches, -other.distance, other.exact)
}
