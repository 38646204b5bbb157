# cuts
Compares two divisions of the same list into consecutive pieces, builds a consensus from several, and settles its disputes by a judge's rulings. Use it when people or programs mark the scenes of a transcript, say, and a cut that's off by a line should still count.

Add it to your project with `stet add PATH/TO/THIS/FOLDER local/cuts`.

```stet
import local/cuts { Division, Ruling, Stretch }

fn main() {
  // A cut's position is the number of items before it. This list has 100.
  ann = Division(100, [12, 30, 45, 60, 80])
  ben = Division(100, [12, 20, 31, 60, 83])
  cara = Division(100, [13, 30, 45, 60, 86])

  found = cuts.compare(ann, ben, tolerance: 1)
  Console.print("{found.exact()} {found.missed} {found.extra}")  // [12, 60] [45, 80] [20, 83]
  Console.print("{found.agreement()}")  // 3/5, since 30 and 31 are paired too

  agreed = cuts.consensus([ann, ben, cara], tolerance: 1, min_support: 2)
  Console.print("{agreed.division().cuts}")  // [12, 30, 45, 60]
  for dispute in agreed.disputes().first_items(1) {
    Console.print("{dispute.stretch.start}..{dispute.stretch.end}")  // 78..88
  }
}
```
demo/main.stet is a longer version, which prints a report.

`Division(length, cuts)` takes its cuts in any order, and `pieces()` lists its pieces. A `Stretch` counts items from 0, and leaves out its `end`. A call fails with a `Problem` for a negative length or tolerance, a cut that's repeated or isn't between two items, divisions of different lengths, or a `min_support` that isn't from 1 to the number of divisions.

## Comparing two
`compare(first, second, tolerance)` pairs the cuts in order, with the most matches and then the least total distance. Partners may be up to and including `tolerance` items apart.

| A `Comparison` has | Which is |
|-|-|
| `pairs`, `total_distance()` | All the matches, and the sum of their distances |
| `exact()`, `near_misses()` | The matches that are at the same position, and the others |
| `missed`, `extra` | The unpaired cuts of the first division, and of the second |
| `differences()` | The stretches between neighboring pairs that have unpaired cuts. One's `kind()` is `:split` if they're all extra, `:merge` if they're all missed, and otherwise `:recut` |
| `counts()` | How many there are of each of those |
| `agreement()`, `exact_agreement()` | The share of all cuts that are paired (F1), or paired exactly. It's 1/1 if nobody cut |
| `recall()`, `precision()` | The share of the first's cuts, or of the second's, that are paired. It's none if that division has no cuts |

A score is a `Fraction` in lowest terms, with `==`, `is_less_than` and `to_float`.

## A consensus of several
`consensus(divisions, tolerance, min_support)` groups all the cuts into `candidates`. It repeatedly takes the position, among those where someone cut, at which the most divisions have an unused cut within the tolerance. Each of them votes with its nearest one, which is then used up. So the strongest candidate wins, even where two weaker ones could have shared its votes, and two divisions may have fewer consensus cuts than `compare` has pairs.

Firm positions are taken before all others, so that a few strays can't move a cut that most people made. A position is firm while more than half of the divisions, and at least `min_support`, have an unused cut at exactly that position. With a tolerance of 1 and a support of 3, the consensus of [10], [10], [10], [11] and [12] is [10], and the 12 is disputed. **Where no position is firm, a cut can still land where few made it.** With a support of 4, those five give [11], which has all their votes, and so no dispute. So a `min_support` above a bare majority can change the candidates and the disputes, while all those up to it give the same ones.

The order matters where a piece is only a few tolerances long, since its two ends can become one cut. With a tolerance of 1, the unanimous consensus of [10, 11], [11, 12] and [11, 12] is just [11]. The leftover cuts show up in `disputes()`, and a ruling can put the lost one back.

| A `Consensus` has | Which is |
|-|-|
| `candidates` | Each group's `position`, `votes` and `support()` |
| `accepted()`, `division()` | The candidates that have `min_support`, and the `Division` that they make |
| `disputes()` | The stretches around the candidates that not everyone supports. The one with the most `disagreements` comes first, where each candidate adds its supporters times the other divisions |

## Settling the disputes
A judge reads a disputed stretch, and gives a `Ruling`: the stretch, and the cuts that belong in it, in any order and perhaps none. `settle(rulings)` applies all the rulings so far, and says what's still open. This goes on from the example above:

```stet
// The judge puts one cut in 78..88, at 84, and sides with Ben, who has none in 43..47.
var rulings: List<Ruling> = [
  Ruling { stretch: Stretch { start: 78, end: 88 }, cuts: [84] },
  agreed.side_with(1, Stretch { start: 43, end: 47 }),
]

// Only 18..22 is still open. The judge confirms the cuts that stand there, which are none.
for open in agreed.settle(rulings).open_disputes {
  rulings.push(Ruling { stretch: open.stretch, cuts: open.standing_cuts })
}

settled = agreed.settle(rulings)
Console.print("{settled.open_disputes.size} {settled.division().cuts}")  // 0 [12, 30, 60, 84]

overruled = settled.accounts[0].filter(entry => entry.outcome is :overruled)
Console.print("{overruled.map(entry => entry.position)}")  // Ann's [45, 80]
```

A ruling's stretch may be a dispute's, part of one, or any other. It covers the positions strictly between its start and end, and sets aside the candidates there, even unanimous ones. All their votes are freed for that ruling, even those outside the stretch, and each division's are paired with the ruling's cuts as `compare` would pair them. A ruled cut stands however few votes it gets. A candidate that isn't covered keeps all its votes, even those inside a ruling.

| A `Settlement` has | Which is |
|-|-|
| `final_cuts`, `division()` | The rulings' cuts and the accepted candidates that no ruling covers, in order, and the `Division` that they make. Each has a `position`, its `votes`, and a `basis` of `:ruled` or `:voted` |
| `accounts` | For each division, all its cuts in order, each with a `position` and an `outcome`. That's `:upheld` if it's a vote for a final cut, `:overruled` if it was freed and not paired, and otherwise `:outvoted` |
| `open_disputes` | The disputes among the candidates that no ruling covers, made and ranked as above, except that a candidate's reach stops short of the first covered position on each side. Each also has `standing_cuts`, the positions of the final cuts inside it |

`settle` fails with a `Problem` if a stretch goes outside the list or covers no position, if a ruling repeats a cut or has one that it doesn't cover, or if two rulings cover the same position, even where they agree. The `Problem` gives the index of the ruling at fault, or of both. So to change a decision, replace its ruling.

### Siding with one division
`side_with(division, stretch)` gives the ruling that one division had a stretch right, where `division` is its index, counting from 0. The ruling has a cut for each of that division's votes for the candidates that the stretch covers, in order. If the stretch covers all those votes, each cut is where the division made it. So `agreed.side_with(1, Stretch { start: 28, end: 33 })` has Ben's 31, though the candidate is at 30. A cut inside the stretch is left out if its candidate isn't covered. It's an ordinary `Ruling`, which you can read, edit and settle with any others.

Near an edge, the stretch may cover a candidate but not the division's vote for it. That cut moves just inside, and pushes its neighbors along only as far as it must: each is at the covered position nearest to its vote that leaves a covered position for every cut before it and after it. With a tolerance of 1, [9], [10] and [10, 11] dispute 9..13, and siding with the first there gives [10]. Once that's settled, the 9 is upheld, as a vote for 10.

`side_with` only fails with a `Problem` if there's no such division, or if the stretch goes outside the list or covers no position.

## Speed
With a small tolerance, comparing two divisions of a million cuts took 0.2 s. A consensus of a million cuts took 1 to 3 s, whether they came from ten divisions or a thousand. Settling such a consensus took 0.1 to 0.3 s, with no rulings, one for each dispute or one for the whole list. Siding only looks at that division's own cuts, so siding with each of 1,000 people in turn, on a stretch of 900,000 cuts, took under 0.01 s in all.

Memory is linear, but time also grows with the number of cuts within one tolerance of each other, and can be quadratic. Two clumps of 50,000 cuts, all within the tolerance, took 7 s to compare, and a consensus of three clumps of 8,000 took 18 s. So a crowd is slow with a wide tolerance: 1,000 people who each marked 1,000 scenes, up to a tolerance of 500 off, took over two minutes.

## What's proved
Divisions and comparisons:
- A division is made exactly when its input is valid, and its pieces cover the list and meet at its cuts. `compare` and `consensus` refuse only the inputs above, and never loop forever.
- Cuts are paired in order, at most once, and never beyond the tolerance.
- Of all such pairings, the one given has the most matches, then the least total distance, and then the most exact matches.
- Every cut is reported exactly once: in `exact()`, in `near_misses()`, or as missed or extra.
- Each missed or extra cut is in exactly one difference, which runs between neighboring pairs or to an end of the list. The counts of splits, merges and recuts are as defined above.
- Each score is exactly its ratio. `agreement()` is perfect just when nothing is missed or extra, and `exact_agreement()` just when every cut is exact.
- Every `Fraction` is in lowest terms, and `==` and `is_less_than` compare values exactly.
- Swapping the inputs pairs the same cuts. It exchanges missed with extra cuts, the count of splits with that of merges, and `precision()` with `recall()`. It keeps the other counts, the total distance and both agreements.

A consensus:
- Every cut is a vote for exactly one candidate, within the tolerance, and no division votes twice for one. Someone cut at each candidate's position. `accepted()` and `division()` have exactly the candidates with at least `min_support` votes.
- The strongest firm position is always taken first, or the strongest of all if none is firm. It gets each division's nearest unused cut within the tolerance. turns.stet states this in full, with the ties.
- If more than half of the divisions, and at least `min_support`, cut at exactly one position, a cut is accepted there, or at another such position within the tolerance.
- If everyone cut at exactly the same position, it's accepted there, with all their votes.
- If `min_support` divisions have a cut within the tolerance of someone's cut, then there's an accepted cut at most twice the tolerance from it. Two such cuts may end up as one accepted cut.
- The rejected candidates' votes couldn't be regrouped to give another candidate `min_support`.
- Listing the divisions in another order only renumbers the votes, and otherwise gives the same candidates and disputes.
- Up to a bare majority, `min_support` only decides which candidates are accepted. It changes neither the candidates nor the disputes' stretches, disagreements and order.

Disputes:
- Every contested candidate, which is one that not everyone supports, lies inside a dispute. A dispute lists just the contested candidates inside it, and its `disagreements` is counted as above.
- A position is inside a dispute just when it's within the tolerance of a contested candidate, and neighboring such positions are in the same dispute. Disputes don't overlap, and they stay inside the list.
- Every dispute has a cut that one division made and another didn't.
- The most disputed comes first, and ties are in the order of the list.

A settlement:
- `settle` refuses just the rulings above, and never loops forever.
- The final cuts are exactly the rulings' cuts and the accepted candidates that no ruling covers, in order. A voted cut has its candidate's votes, and a ruled one has just the freed votes that `compare` would pair with it.
- A ruling has the last word on the positions that it covers. Adding one changes no final cut elsewhere, nor its votes.
- Each division's account lists each of its cuts once, in order, with the outcome defined above. A cut is outvoted just when its candidate is neither covered nor accepted. No cut is a vote for two final cuts, or for one beyond the tolerance.
- Every contested candidate is either covered or in exactly one open dispute. The open disputes and their standing cuts are as the table above says, and hold no covered position.
- Confirming every open dispute, by a ruling with its standing cuts, is never refused, leaves none open and moves no cut. It does pair the votes afresh, so a cut that was upheld can become overruled.
- With no rulings, the division and the disputes are the consensus's own. The order of the rulings changes nothing.

Siding with a division:
- `side_with` refuses just the calls above, and never loops forever. It never refuses to side with a division on a dispute, open ones included.
- Its ruling is for the given stretch, and `settle` only refuses it if it overlaps another. One on an open dispute overlaps none of the rulings that left it open.
- The ruling has one cut for each vote that the division gave to a covered candidate, and no other. They're in order, and each is placed as above, within the tolerance of its vote. If all those votes are covered, none moves.
- Once it's settled, along with any others, each of its cuts is final and ruled. The vote that gave a cut is counted for it, and is upheld in the division's account. Only another ruling can overrule that division.

### Where the proofs stop
The proofs don't rule out a panic, since some indexes and sums are only checked at run time, and they don't limit time or memory. They take Stet's own collections and sorts as given. `Fraction(numerator, denominator)` panics if the first is negative or the second isn't positive.

## What's only tested
- Nothing overflows at the largest positions and tolerance, and a million cuts a side get the right answer.
- Sharing the same cuts among thousands of divisions doesn't make a consensus much slower.
- Settling takes seconds at most for 100,000 rulings, or for one ruling of 100,000 cuts over as many divisions.
- Siding with a division on each of 100,000 disputes, and settling them all, takes seconds at most.
- So does siding with each of up to 100,000 divisions in turn on the whole list, whether or not they mark the same scenes.
- The order of the cuts within a ruling changes nothing.
- Pairing out of order would give no more matches and no less distance.
- Supporters times the other divisions is the number of pairs of divisions that disagree.
- Which `Problem` a refusal gives and which ruling it names, the text of a `Problem` or a `Fraction`, and `to_float`.
