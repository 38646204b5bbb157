# cuts
Compares two divisions of the same list into consecutive pieces, and builds a consensus from several. Use it when people or programs mark the scenes of a transcript, say, and a cut that's off by a line should still count.

Add it to your project with `stet add PATH/TO/THIS/FOLDER local/cuts`.

```stet
import local/cuts { Division }

fn main() {
  // A cut's position is the number of items before it. This list has 100.
  ann = Division(100, [12, 30, 45, 60, 80])
  ben = Division(100, [12, 20, 31, 60, 83])
  cara = Division(100, [13, 30, 45, 60, 86])

  found = cuts.compare(ann, ben, tolerance: 1)
  Console.print("{found.exact()} {found.missed} {found.extra}")  // [12, 60] [45, 80] [20, 83]
  Console.print("{found.agreement()}")  // 3/5, since 30 and 31 are paired too

  agreed = cuts.consensus([ann, ben, cara], tolerance: 1, min_support: 2)
  Console.print("{agreed.division().cuts}")  // [12, 30, 45, 60]
  for dispute in agreed.disputes().first_items(1) {
    Console.print("{dispute.stretch.start}..{dispute.stretch.end}")  // 78..88
  }
}
```
demo/main.stet is a longer version, which prints a report.

`Division(length, cuts)` takes its cuts in any order, and `pieces()` lists its pieces. A `Stretch` counts items from 0, and leaves out its `end`. A call fails with a `Problem` for a negative length or tolerance, a cut that's repeated or isn't between two items, divisions of different lengths, or a `min_support` that isn't from 1 to the number of divisions.

## Comparing two
`compare(first, second, tolerance)` pairs the cuts in order, with the most matches and then the least total distance. Partners may be up to and including `tolerance` items apart.

| A `Comparison` has | Which is |
|-|-|
| `pairs`, `total_distance()` | All the matches, and the sum of their distances |
| `exact()`, `near_misses()` | The matches that are at the same position, and the others |
| `missed`, `extra` | The unpaired cuts of the first division, and of the second |
| `differences()` | The stretches between neighboring pairs that have unpaired cuts. One's `kind()` is `:split` if they're all extra, `:merge` if they're all missed, and otherwise `:recut` |
| `counts()` | How many there are of each of those |
| `agreement()`, `exact_agreement()` | The share of all cuts that are paired (F1), or paired exactly. It's 1/1 if nobody cut |
| `recall()`, `precision()` | The share of the first's cuts, or of the second's, that are paired. It's none if that division has no cuts |

A score is a `Fraction` in lowest terms, with `==`, `is_less_than` and `to_float`.

## A consensus of several
`consensus(divisions, tolerance, min_support)` groups all the cuts into `candidates`. It repeatedly takes the position, among those where someone cut, at which the most divisions have an unused cut within the tolerance. Each of them votes with its nearest one, which is then used up. So the strongest candidate wins, even where two weaker ones could have shared its votes, and two divisions may have fewer consensus cuts than `compare` has pairs.

| A `Consensus` has | Which is |
|-|-|
| `candidates` | Each group's `position`, `votes` and `support()` |
| `accepted()`, `division()` | The candidates that have `min_support`, and the `Division` that they make |
| `disputes()` | The stretches around the candidates that not everyone supports. The one with the most `disagreements` comes first, where each candidate adds its supporters times the other divisions |

## Speed
With a small tolerance, comparing two divisions of a million cuts took 0.2 s, and a consensus of ten with 100,000 each took 3 s. A consensus takes time for every division at every position where someone cut. Memory is linear, but time also grows with the number of cuts within one tolerance of each other, and is quadratic at worst: two clumps of 50,000 cuts, all within the tolerance, took 6 s to compare, and 21 s in a consensus.

## What's proved
- A division is made exactly when its input is valid, and `compare` and `consensus` refuse only the inputs above.
- Cuts are paired in order, at most once, and never beyond the tolerance.
- No other such pairing has more matches, or as many with less total distance, or ties on both and has more exact matches.
- Every other cut is reported once, as missed or extra, and is in exactly one difference. The counts of splits, merges and recuts are as defined above.
- Swapping the inputs gives the same pairs, exchanges missed with extra cuts and the count of splits with that of merges, and keeps the other counts and the total distance.
- Each score is exactly its ratio, and `agreement()` is perfect only if nothing is missed or extra.
- In a consensus, every cut is a vote for exactly one candidate, within the tolerance, and no division votes twice for one. Someone cut at each candidate's position. `division()` has exactly the candidates with at least `min_support` votes.
- Disputes are sorted by their `disagreements`, stay inside the list and don't overlap. Each candidate that not everyone supports lies inside one.

The proofs are about calls that return. Some indexes and sums are checked at run time, as are the arguments of `Fraction(numerator, denominator)`, which panics if the first is negative or the second isn't positive.

## What's only tested
- The consensus finishes, takes the strongest candidate first, keeps any cut that everyone made, and doesn't depend on the order of the divisions. It's compared with a plain version.
- Where a dispute or a difference starts and ends, and a dispute's candidates and count of disagreements.
- Pairing out of order would give no more matches and no less distance.
- `exact()` and `near_misses()` list the right pairs, fractions are in lowest terms and compare exactly, and `pieces()` covers the list.
