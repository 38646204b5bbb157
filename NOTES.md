# Notes

## Open questions about the spec
None.

## Rules that must always hold
1. No cut is paired twice, out of order, or with one that's beyond the tolerance.
2. No other pairing has more matches, or as many with less total distance.
3. Every cut is reported exactly once: as exact, as a near miss, or as missed or extra.
4. It doesn't matter who goes first. Swapping the inputs exchanges missed and extra cuts, and keeps the other counts.
5. A score is the exact ratio of the counts, and is never rounded.
6. A consensus cut really has the support that was asked for, and nobody's cut is counted for two of them.
7. The order in which divisions are listed doesn't change their consensus, except to renumber the votes.
8. If enough divisions cut within the tolerance of someone's cut, a cut is accepted at most twice the tolerance away. One that everyone made is accepted where it is.
9. If more than half of the divisions, and at least the support asked for, cut at exactly one position, a cut is accepted there, or at another such position within the tolerance.
10. Every contested cut is in a dispute, and there's no dispute where everyone made the same cuts.
11. A ruling has the last word on the positions that it covers, and changes no final cut elsewhere, nor its votes.
12. A settlement accounts for every cut that anyone made exactly once. Each is a vote for at most one final cut, within the tolerance.
13. Every contested candidate is either covered by a ruling or in exactly one open dispute.
14. A ruling that sides with a division never overrules that division.
15. Such a ruling has one cut for each vote that the division gave to a covered candidate, within the tolerance of that vote, and no other.
16. Siding with any division on any of the package's disputes, open ones included, is never refused.

## Other rules
### Comparisons
- Swapping the inputs exchanges splits with merges, since a split is made of extra cuts and a merge of missed ones.
- Among pairings with the most matches and the least distance, the one with the most exact matches wins, and after that the one that leaves the later cut unpaired. Neither rule asks which input came first.
- A position where both divisions cut isn't always an exact match, since the most matches come first. With a tolerance of 1, [1, 2] and [2, 3] make two near misses.

### Consensuses
- A division supports a cut if it has one within the tolerance that isn't counted for another cut.
- Among the firm positions, and then among the rest, the strongest candidate goes first, even where that loses a cut that everyone marked.
- Among equally firm candidates with equal support, the one whose votes are the least total distance away is taken first, and then the earlier one.
- If two of a division's cuts are equally near a candidate, the earlier one votes for it.
- Two votes for one candidate may be up to twice the tolerance apart, since each is measured from the candidate.
- Unlike pairs, votes can cross: a division's later cut may vote for an earlier candidate.
- A consensus can be of one or two divisions as well.
- A dispute covers the tolerance plus one item on each side of its candidates. Disputes that share an item are joined, and those with equal disagreements are in the order of the list.
- A dispute weighs all its candidates together, so one person's run of stray cuts can outrank an even split over one cut.

### Settlements
- If several rulings are at fault, the `Problem` names the first in the given list that has a fault of its own, counting from 0. An overlap is only reported when there's no such fault.
- Two rulings' stretches may share one item, as 10..20 and 19..30 do, since they cover no position in common.
- Confirming a standing cut makes it a ruled one, and pairs its votes afresh. So its votes, and the accounts, may change though no cut moves.

### Siding with a division
- If a call has both a bad index and a bad stretch, the index is reported.
