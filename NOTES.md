# Notes

## Rules that must always hold
1. No cut is paired twice, out of order, or with one that's beyond the tolerance. No other such pairing has more matches, or as many with less total distance.
2. Every cut is reported exactly once: as exact, as a near miss, or as missed or extra.
3. It doesn't matter who goes first. Swapping the inputs exchanges missed with extra cuts and splits with merges, and keeps the other counts.
4. A score is the exact ratio of the counts, and is never rounded.
5. A consensus cut really has the support that was asked for, and nobody's cut is counted for two of them.
6. The order in which divisions are listed doesn't change their consensus, except to renumber the votes.
7. A consensus doesn't overlook a cut that enough people made, and the more of them agree, the less it can move.
   - If enough divisions cut within the tolerance of someone's cut, a cut is accepted at most twice the tolerance away.
   - If more than half of them, and at least the support asked for, cut at exactly one position, a cut is accepted there, or at another such position within the tolerance.
   - If all of them did, it's accepted there.
8. Every contested candidate is either covered by a ruling or in exactly one dispute that's still open. There's no dispute where everyone made the same cuts.
9. A ruling has the last word on the positions that it covers, and changes no final cut elsewhere, nor its votes.
10. A settlement accounts for every cut that anyone made exactly once. Each is a vote for at most one final cut, within the tolerance.
11. A judge can side with any division on any dispute, open ones included. A ruling that sides with a division never overrules it: it has one cut for each vote that the division gave to a covered candidate, within the tolerance of that vote, and no other.

## Other rules
### Comparisons
- Among pairings that tie on matches, distance and exact matches, the one that leaves the later cut unpaired wins, whichever input came first.
- A position where both divisions cut isn't always an exact match, since the most matches come first. With a tolerance of 1, [1, 2] and [2, 3] make two near misses.

### Consensuses
- Among equally firm positions with equal support, the one whose votes are the least total distance away is taken first, and then the earlier one.
- If two of a division's cuts are equally near a candidate, the earlier one votes for it.
- Two votes for one candidate may be up to twice the tolerance apart, since each is measured from the candidate.
- Unlike pairs, votes can cross: a division's later cut may vote for an earlier candidate.
- A dispute weighs all its candidates together, so one person's run of stray cuts can outrank an even split over one cut.

### Settlements
- Two rulings' stretches may share one item, as 10..20 and 19..30 do, since they cover no position in common.

### A call with several faults
The `Problem` is for the first fault in these lists. Indexes count from 0.
- `Division`: a negative length, the first cut given that's outside, and the lowest cut that's repeated.
- `compare`: a negative tolerance, and different lengths.
- `consensus`: no divisions, a negative tolerance, a support that's out of range, and the first length that differs from the first division's.
- `settle`: the first ruling given that has a fault of its own, and then the overlap of the rulings that start earliest. A ruling's own faults are a stretch that goes outside the list, one that covers no position, the first cut given that it doesn't cover, and the lowest cut that's repeated.
- `side_with`: a bad index, a stretch that goes outside the list, and one that covers no position.
