// Pairs two rising lists of cuts, with the most matches and then the least total distance.
//
// The usual method fills a table with the best pairing of every two prefixes. This one only keeps
// the entries at gaps, which are the places where both prefixes end before any later cut. That's
// enough, because a best pairing never reaches over an unpaired cut, which would have been a closer
// partner. So it consists of unpaired cuts and of runs of consecutive pairs, and each run goes from
// one gap to another. Memory is linear, and a run is only as long as the cuts are crowded.
//
// Nothing here favors one of the two lists, which is why they can be swapped.

part proofs/pairing

import ./rules {
  Worth, apart, are_close, are_cuts, is_best_pairing, is_better, is_mirror, is_pairing, is_rising,
  worth,
}

// The positions of two cuts that mean the same thing, one from each division.
pub data Pair { first: Int, second: Int }

pub fn Pair.distance(self) -> Int {
  claim result == apart(@first, @second)

  (@first - @second).abs()
}

// What a pairing is judged by. A sum of distances may not fit in an Int.
data Merit { matches: Int = 0, distance: i128 = 0, exact: Int = 0 }

// The best pairing of the cuts before a gap. It ends with a run of `run_size` pairs, or with an
// unpaired cut if that's 0.
data Best { merit: Merit = Merit {}, run_size: Int = 0 }

pub fn best_pairs(a: [Int], b: [Int], tolerance: Int) -> List<Pair> {
  proved require can_pair(a, b, tolerance)
  claim result == plain_pairs(a, b, tolerance, a.size, b.size)
  claim is_best_pairing(result, a, b, tolerance) by { plain_is_best(a, b, tolerance) }

  table = fill_table(a, b, tolerance)

  var pairs = List<Pair>(), i = a.size, j = b.size
  while i > 0 and j > 0 {
    invariant at_gap(a, b, i, j)

    prove is_entry(table[i + j], a, b, tolerance, i, j)
    run_size = table[i + j].run_size
    for k in 0..run_size {
      invariant plain_pairs(a, b, tolerance, i - k, j - k) + pairs.reversed()
        == plain_pairs(a, b, tolerance, a.size, b.size)

      proof run_has(a, b, tolerance, i, j, run_size, k)
      pairs.push(Pair { first: a[i - k - 1], second: b[j - k - 1] })
    }

    if run_size > 0 {
      i -= run_size
      j -= run_size
    } else if a[i - 1] > b[j - 1] {
      i -= 1
    } else {
      j -= 1
    }
  }

  pairs.reverse()
  pairs
}

// Gives the same pairs as `best_pairs`, but spends no time on the cuts of `many` that have no
// partner within the tolerance.
pub fn best_pairs_for_few(few: [Int], many: [Int], tolerance: Int) -> List<Pair> {
  proved require can_pair(few, many, tolerance)
  claim result == plain_pairs(few, many, tolerance, few.size, many.size)
  claim is_best_pairing(result, few, many, tolerance) by { plain_is_best(few, many, tolerance) }

  near = within_reach(few, many, tolerance)
  proof far_cuts_change_nothing(few, many, near, tolerance, few.size, many.size, near.size)
  best_pairs(few, near, tolerance)
}

// Returns the cuts of `b` that are within the tolerance of one of `a`.
fn within_reach(a: [Int], b: [Int], tolerance: Int) -> List<Int> {
  proved require can_pair(a, b, tolerance)
  claim has_all_partners(result, a, b, tolerance)

  var near = List<Int>(), done = 0
  for at, cut in a {
    // It has the partners of the cuts so far, which all lie in b[..done].
    invariant 0 <= done <= b.size and has_all_partners(near, a[..at], b, tolerance)
    invariant every k in 0..b.size { (k < done) == (at > 0 and b[k] <= a[at - 1] + tolerance) }
    invariant every other in near { at > 0 and other <= a[at - 1] + tolerance }

    start = b.partition_point(other => cut - other > tolerance)
    end = b.partition_point(other => other - cut <= tolerance)
    near.extend(b[max(start, done)..end])
    done = end
  }

  near
}

// The entry for the gap after a[..i] and b[..j] is at i + j, which no other gap shares.
fn fill_table(a: [Int], b: [Int], tolerance: Int) -> List<Best> {
  proved require can_pair(a, b, tolerance)
  claim is_filled(result, a, b, tolerance, a.size, b.size, a.size + b.size + 1)

  var table = List.filled(a.size + b.size + 1, Best {}), i = 0, j = 0
  while i < a.size or j < b.size {
    invariant at_gap(a, b, i, j)
    invariant is_filled(table, a, b, tolerance, i, j, i + j + 1)

    unpaired = Best { merit: table[i + j].merit }

    // Cuts at the same position are passed together.
    is_a_next = j == b.size or (i < a.size and a[i] <= b[j])
    is_b_next = i == a.size or (j < b.size and b[j] <= a[i])
    if is_a_next { i += 1 }
    if is_b_next { j += 1 }

    table[i + j] = match ending_with_run(a, b, tolerance, table, i, j) {
      some(paired) if paired.merit.beats(unpaired.merit) => paired
      else => unpaired
    }
  }

  table
}

// Pairs cuts backward from the gap at (i, j) until it comes to another gap, and adds what's best
// there. Returns none if one of those cuts has no partner within the tolerance.
fn ending_with_run(a: [Int], b: [Int], tolerance: Int, table: [Best], i: Int, j: Int) -> Best? {
  proved require can_pair(a, b, tolerance), at_gap(a, b, i, j)
  proved require is_filled(table, a, b, tolerance, i, j, i + j)
  spec best = plain_worth(a, b, tolerance, i, j)

  claim if result is some(entry) { not is_better(entry.merit.as_worth(), best) }
  claim if pairs_last(a, b, tolerance, i, j) {
    result is some(entry) and is_entry(entry, a, b, tolerance, i, j)
  }

  var run = Merit {}
  for size in 1..min(i, j) + 1 {
    invariant not is_better(
      added(run, plain_worth(a, b, tolerance, i - size + 1, j - size + 1)),
      best,
    )
    invariant if pairs_last(a, b, tolerance, i, j) {
      is_run(a, b, tolerance, i, j, size)
        and added(run, plain_worth(a, b, tolerance, i - size + 1, j - size + 1)) == best
    }

    // This is why it's enough to look up the table at gaps.
    proof run_goes_on(a, b, tolerance, i - size + 1, j - size + 1)

    distance = (a[i - size] - b[j - size]).abs()
    if distance > tolerance { return none }
    run = run.plus(Merit { matches: 1, distance, exact: if distance == 0 { 1 } else { 0 } })
    if is_gap(a, b, i - size, j - size) {
      prove is_entry(table[i + j - 2 * size], a, b, tolerance, i - size, j - size)
      return Best { merit: table[i + j - 2 * size].merit.plus(run), run_size: size }
    }
  }

  none
}

// Whether every cut in a[..i] and b[..j] comes before all the others.
fn is_gap(a: [Int], b: [Int], i: Int, j: Int) -> Bool {
  (i == 0 or j == b.size or a[i - 1] < b[j]) and (j == 0 or i == a.size or b[j - 1] < a[i])
}

fn Merit.plus(self, other: Merit) -> Merit {
  Merit {
    matches: @matches + other.matches,
    distance: @distance + other.distance,
    exact: @exact + other.exact,
  }
}

fn Merit.beats(self, other: Merit) -> Bool {
  (@matches, -@distance, @exact) > (other.matches, -other.distance, other.exact)
}
