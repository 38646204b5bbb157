# cuts
This Stet package is for when several people, or programs, have cut the same list into consecutive pieces. They might have marked the scenes of a transcript, where they often differ by a line. It compares two of their divisions, builds a consensus from several, and lets a judge settle what they still dispute.

## The words that it uses
- A cut's **position** is the number of items before it. A **division** is the list's length and one person's cuts.
- The **tolerance** is how many items apart two cuts may be and still mean the same thing.
- A **candidate** is a position where someone cut, which the consensus considers.
- Every cut is a **vote** for one candidate within the tolerance. A division has at most one vote for each candidate.
- A candidate's **support** is its number of votes. The consensus accepts those with at least the `min_support` that you ask for.
- A **stretch** is a run of items. They count from 0, so 78..88 has item 78 but not item 88.
- A **dispute** is a stretch around candidates that not everyone voted for. A judge's **ruling** says which cuts belong in a stretch.

## Compare, build a consensus, and settle
Make a project, and add this package to it:

```sh
stet new scenes tool empty
cd scenes
stet add PATH/TO/THIS/FOLDER local/cuts
```

Put this program in src/main.stet, and start it with `stet run`:

```stet
import local/cuts { Division, Ruling, Stretch }

fn main() {
  // Three people mark the scenes of a transcript of 100 lines.
  ann = Division(100, [12, 30, 45, 60, 80])
  ben = Division(100, [12, 20, 31, 60, 83])
  cara = Division(100, [13, 30, 45, 60, 86])

  // Compare two of them. Ann's 30 and Ben's 31 are close enough to be paired.
  found = cuts.compare(ann, ben, tolerance: 1)
  Console.print("Both cut at {found.exact()}, and their agreement is {found.agreement()}")
  Console.print("Only Ann cut at {found.missed}, and only Ben at {found.extra}")

  // Build a consensus of the cuts that at least two of them support.
  agreed = cuts.consensus([ann, ben, cara], tolerance: 1, min_support: 2)
  Console.print("The consensus is {agreed.division().cuts}")
  for dispute in agreed.disputes() {
    Console.print("{dispute.stretch.start}..{dispute.stretch.end} is disputed")
  }

  // Settle it. The judge puts one cut in 78..88, and sides with Ben, at index 1, on 43..47.
  var rulings: List<Ruling> = [
    Ruling { stretch: Stretch { start: 78, end: 88 }, cuts: [84] },
    agreed.side_with(1, Stretch { start: 43, end: 47 }),
  ]

  // Wherever a dispute is still open, the judge confirms the cuts that stand there.
  for open in agreed.settle(rulings).open_disputes {
    rulings.push(Ruling { stretch: open.stretch, cuts: open.standing_cuts })
  }

  settled = agreed.settle(rulings)
  overruled = settled.accounts[0].filter(entry => entry.outcome is :overruled)
  Console.print("The final cuts are {settled.division().cuts}")
  Console.print("Ann is overruled at {overruled.map(entry => entry.position)}")
}
```

It prints this:

```text
Both cut at [12, 60], and their agreement is 3/5
Only Ann cut at [45, 80], and only Ben at [20, 83]
The consensus is [12, 30, 45, 60]
78..88 is disputed
18..22 is disputed
43..47 is disputed
The final cuts are [12, 30, 60, 84]
Ann is overruled at [45, 80]
```

For a longer report, run `stet run demo/main.stet` in this folder.

## The finer rules
Ties, and which fault is reported if a call has several, are in NOTES.md.

### Divisions and comparisons
`Division(length, cuts)` takes its cuts in any order, and `pieces()` lists its pieces. `compare(first, second, tolerance)` pairs the cuts in order, with the most matches, then the least total distance, and then the most exact matches. Partners may be up to and including `tolerance` items apart.

| A `Comparison` has | Which is |
|-|-|
| `pairs`, `total_distance()` | All the matches, and the sum of their distances |
| `exact()`, `near_misses()` | The matches at the same position, and the others |
| `missed`, `extra` | The unpaired cuts of the first division, and of the second |
| `differences()` | The stretches with unpaired cuts, between neighboring pairs or the list's ends. One's `kind()` is `:split` if they're all extra, `:merge` if they're all missed, and otherwise `:recut` |
| `counts()` | How many there are of each of those |
| `agreement()`, `exact_agreement()` | The share of all cuts that are paired (F1), or paired exactly. It's 1/1 if nobody cut |
| `recall()`, `precision()` | The share of the first's cuts, or of the second's, that are paired. It's none if that division has no cuts |

A score is a `Fraction` in lowest terms, with `==`, `is_less_than` and `to_float`.

### A consensus
`consensus(divisions, tolerance, min_support)` takes one or more divisions, and chooses its candidates in turn. Each turn goes to the position of an unused cut at which the most divisions have an unused cut within the tolerance. Each of them votes with its nearest one, which is then used up.

Firm positions go before all others, so that a few strays can't move a cut that most people made. A position is **firm** while more than half of the divisions, and at least `min_support`, have an unused cut exactly there.

| A `Consensus` has | Which is |
|-|-|
| `candidates` | Each one's `position`, `votes` and `support()` |
| `accepted()`, `division()` | The candidates that have `min_support`, and the `Division` that they make |
| `disputes()` | The stretches around the **contested** candidates, which not everyone supports. One reaches the tolerance plus one item beyond its candidates, within the list, and those that share an item are joined. The one with the most `disagreements` comes first, where each candidate adds its supporters times the other divisions. Ties are in the order of the list |

This way of choosing has two limits:
- **Where no position is firm, a cut can land where few made it.** With a tolerance of 1 and a support of 3, the consensus of [10], [10], [10], [11] and [12] is [10], and the 12 is disputed. With a support of 4 it's [11], with no dispute. So a `min_support` above a bare majority can change the candidates and the disputes.
- **The two ends of a short piece can become one cut,** since the strongest candidate wins even where two weaker ones could have shared its votes. With a tolerance of 1, the unanimous consensus of [10, 11], [11, 12] and [11, 12] is just [11]. The leftover cuts are disputed, and a ruling can put the lost one back. So two divisions may have fewer consensus cuts than `compare` has pairs.

### A settlement
`settle(rulings)` applies all the rulings so far, so to change a decision, replace its ruling. A `Ruling` has any stretch, and its cuts in any order, or none.

A ruling **covers** the positions strictly inside its stretch, and replaces the candidates there, even unanimous ones. That **frees** all their votes, even those outside the stretch, and each division's are paired with that ruling's cuts as `compare` would pair them. A ruled cut stands however few votes it gets. A candidate that isn't covered keeps all its votes.

| A `Settlement` has | Which is |
|-|-|
| `final_cuts`, `division()` | The rulings' cuts and the accepted candidates that no ruling covers, in order, and the `Division` that they make. Each has a `position`, its `votes`, and a `basis` of `:ruled` or `:voted` |
| `accounts` | For each division, all its cuts in order, each with a `position` and an `outcome`. That's `:upheld` if it's a vote for a final cut, `:overruled` if it was freed and not paired, and otherwise `:outvoted` |
| `open_disputes` | The disputes among the candidates that no ruling covers. They're made as above, but a candidate's reach stops short of the first covered position on each side. Each also has `standing_cuts`, the positions of the final cuts inside it |

Confirming a standing cut makes it a ruled one, and pairs its votes afresh. So a cut that was upheld can become overruled, though no final cut moves.

### Siding with a division
`side_with(division, stretch)` gives an ordinary `Ruling`, that the division at that index had the stretch right. It has a cut for each of that division's votes for the covered candidates, in order. So a cut inside the stretch is left out if its candidate isn't covered.

If the stretch covers all those votes, each cut is where the division made it. Otherwise each is at the covered position nearest to its vote that leaves a covered position for every cut before and after it. With a tolerance of 1, [9], [10] and [10, 11] dispute 9..13, and siding with the first there gives [10].

### What's refused
| This call | Fails with a `Problem` for |
|-|-|
| `Division` | A negative length, or a cut that's repeated or isn't between two items |
| `compare` | A negative tolerance, or divisions of different lengths |
| `consensus` | The same, no divisions, or a `min_support` that isn't from 1 to their number |
| `settle` | A stretch that goes outside the list or covers no position, a cut that its ruling repeats or doesn't cover, or two rulings that cover the same position, even where they agree. It gives the index of the ruling at fault, or of both |
| `side_with` | An index with no division, or a stretch that goes outside the list or covers no position |

`Fraction(numerator, denominator)` panics if the first is negative or the second isn't positive.

## Speed
With a small tolerance, comparing two divisions of a million cuts took 0.2 s. A consensus of a million cuts took 1 to 3 s, from ten divisions or a thousand, and settling it took 0.1 to 0.3 s. Siding with each of 1,000 people in turn, on a stretch of 900,000 cuts, took under 0.01 s in all.

Memory is linear, but time can be quadratic in the number of cuts within one tolerance of each other. Two clumps of 50,000 cuts, all within the tolerance, took 7 s to compare, and a consensus of three clumps of 8,000 took 18 s. A consensus of 1,000 people who each marked 1,000 scenes, up to a tolerance of 500 off, took over two minutes.

## What's proved
These hold for every input. The claims are in the code and the laws in laws/, in the files named here. The lemmas behind them are in proofs/.

Each call refuses just the inputs in the table above, and `compare`, `consensus`, `settle` and `side_with` never loop forever. Those claims are on the functions themselves.

Divisions and comparisons:
- A division's pieces cover the list and meet at its cuts (division.stet).
- Cuts are paired in order, at most once, and never beyond the tolerance. No other such pairing is better by the rule above (comparison.stet).
- Every cut is reported exactly once: as exact, as a near miss, or as missed or extra (laws/comparison.stet).
- Each missed or extra cut is in exactly one difference, and the differences and counts are as defined above (differences.stet).
- Each score is exactly its ratio. `agreement()` is perfect just when nothing is missed or extra, and `exact_agreement()` just when every cut is exact (scores.stet).
- Fractions are in lowest terms, and are compared exactly (scores.stet, laws/scores.stet).
- Swapping the inputs pairs the same cuts. It exchanges missed with extra, the count of splits with that of merges, and precision with recall. It keeps the other counts, the distance and both agreements (laws/comparison.stet).

A consensus:
- Every cut is a vote for exactly one candidate. The candidates are chosen, given their votes and accepted as above, ties included (consensus.stet, in the terms of turns.stet).
- A cut that everyone made exactly is accepted there, with all their votes. One that's firm at the start is accepted there, or at another such position within the tolerance (laws/consensus.stet).
- If `min_support` divisions have a cut within the tolerance of someone's cut, a cut is accepted at most twice the tolerance from it, though two such cuts may become one. The rejected candidates' votes couldn't be regrouped to give another candidate enough support (laws/consensus.stet).
- Reordering the divisions only renumbers the votes. Up to a bare majority, `min_support` changes neither the candidates nor the disputes (laws/consensus.stet).
- The disputes have the stretches, disagreements and order given above. They don't overlap, and each lists just the contested candidates inside it, with none left out (disputes.stet).
- Every dispute has a cut that one division made and another didn't (laws/disputes.stet).

A settlement (the first in settlement.stet, and the rest in laws/settlement.stet):
- The final cuts and their votes, the accounts and the open disputes are as defined above. An open dispute holds no covered position.
- A ruling has the last word on the positions that it covers. Adding one changes no final cut elsewhere, nor its votes.
- Each account lists each of its division's cuts once. A cut is outvoted just when its candidate is neither covered nor accepted. No cut is a vote for two final cuts, or for one beyond the tolerance.
- Every contested candidate is either covered or in exactly one open dispute.
- With no rulings, the division and the disputes are the consensus's own. The order of the rulings changes nothing.
- Confirming every open dispute is never refused, leaves none open and moves no cut.

Siding with a division (the first in siding.stet, and the rest in laws/siding.stet):
- The ruling is for the given stretch, and has just the cuts given above. `settle` only refuses it if it overlaps another.
- Siding on a dispute, open or not, is never refused. A ruling on an open one overlaps none of the rulings that left it open.
- Each cut is within the tolerance of its vote, and none moves if all the votes are covered.
- Once the ruling is settled, each of its cuts is final and ruled, and the vote that gave it is upheld for it. Only another ruling can overrule that division.

The proofs don't rule out a panic, since some indexes and sums are only checked at run time, and they don't limit time or memory. They take Stet's own collections and sorts as given.

## What's only tested
- Nothing overflows at the largest positions and tolerance, and a million cuts a side get the right answer.
- Sharing the same cuts among thousands of divisions doesn't make a consensus much slower.
- Settling takes seconds at most for 100,000 rulings, or for one ruling of 100,000 cuts over as many divisions. So does siding with a division on each of 100,000 disputes, or with each of 100,000 divisions on the whole list.
- The order of the cuts within a ruling changes nothing.
- Pairing out of order would give no more matches and no less distance.
- Supporters times the other divisions is the number of pairs of divisions that disagree.
- Each refusal gives the right `Problem`, and names the right ruling.
- The text of a `Problem` or a `Fraction` is right, and so is `to_float`.
- The program above prints what's shown.
