// Runs large inputs whose answers are known. A table of every two cuts wouldn't fit in memory.
import cuts { Counts, Division, Fraction }
import ./answers { check }

// Repeats the same cuts in each block of 100 items.
fn repeating(offsets: [Int], blocks: Size) -> Division fails cuts.Problem {
  var positions = List<Int>()
  for block in 0..blocks {
    for offset in offsets { positions.push(100 * block + offset) }
  }

  Division(100 * blocks, positions)
}

fn main() {
  n = 200_000
  ann = repeating([10, 30, 40, 50, 70], n)
  ben = repeating([10, 20, 31, 50, 80], n)
  found = cuts.compare(ann, ben, 1)
  expected = Counts {
    exact: 2 * n,
    near: n,
    missed: 2 * n,
    extra: 2 * n,
    splits: n,
    merges: n,
    recuts: n,
  }

  check(found.counts() == expected and found.agreement() == Fraction(3, 5), "a million cuts each")

  agreed = cuts.consensus([ann, ben, repeating([11, 30, 90], n)], 1, 2)
  check(agreed.division() == repeating([10, 30, 50], n), "their consensus")
  check(agreed.disputes().size == 6 * n, "their disputes")

  // The slowest shape, where one division's cuts all come first and any two could be paired.
  early = Division(20_001, List.filled_by(10_000, i => i + 1))
  late = Division(20_001, List.filled_by(10_000, i => i + 10_001))
  check(cuts.compare(early, late, 20_001).total_distance() == 10_000 * 10_000, "crowded cuts")
}
