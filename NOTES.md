# Notes

## Open questions about the spec
- **May a consensus lose a cut that everyone marked, within the tolerance?** Today it can, beside a short piece, because the strongest candidate takes its votes first. With a tolerance of 1, any two of [10, 11], [11, 12] and [11, 12] agree fully, but their unanimous consensus is just [11], with a dispute around it. The alternative is to look for the most accepted cuts, as `compare` looks for the most matches. That needs a search, and a cut that everyone made could no longer be promised all their votes.
- **Do splits and merges change places when the inputs are swapped?** The spec says that a swap exchanges missed and extra cuts, and keeps the other counts. But a split is made of extra cuts and a merge of missed ones, so here they change places too, as do precision and recall.
- **Which pairing wins when several have the most matches and the least distance?** The spec doesn't say. Here it's the one with the most exact matches, and after that the one that leaves the later cut unpaired. Neither rule asks which input came first.
- **What are "support" and "most disputed"?** The spec doesn't define them. Here a division supports a cut if it has one within the tolerance that isn't counted for another cut. Each cut in a stretch adds the pairs of divisions that disagree about it, so one person's run of stray cuts can outrank an even split over one cut. The alternative is to rank a stretch by its worst cut.

## Rules that must always hold
1. No cut is paired twice, out of order, or with one that's beyond the tolerance.
2. No other pairing has more matches, or as many with less total distance.
3. Every cut is reported exactly once: as exact, as a near miss, or as missed or extra.
4. It doesn't matter who goes first. Swapping the inputs exchanges missed and extra cuts, and keeps the other counts.
5. A score is the exact ratio of the counts, and is never rounded.
6. A consensus cut really has the support that was asked for, and nobody's cut is counted for two of them.
7. The order in which divisions are listed doesn't change their consensus, except to renumber the votes.
8. If enough divisions cut within the tolerance of someone's cut, a cut is accepted at most twice the tolerance away. One that everyone made is accepted where it is.
9. Every contested cut is in a dispute, and there's no dispute where everyone made the same cuts.

## Other rules
- A position where both divisions cut isn't always an exact match, since the most matches come first. With a tolerance of 1, [1, 2] and [2, 3] make two near misses.
- Among consensus candidates with equal support, the one whose votes are the least total distance away is taken first, and then the earlier one.
- If two of a division's cuts are equally near a candidate, the earlier one votes for it.
- Two votes for one candidate may be up to twice the tolerance apart, since each is measured from the candidate.
- Unlike pairs, votes can cross: a division's later cut may vote for an earlier candidate.
- A consensus can be of one or two divisions as well. `min_support` only decides which candidates are accepted, and changes neither them nor the disputes.
- A dispute covers the tolerance plus one item on each side of its candidates. Disputes that share an item are joined, and those with equal disagreements are in the order of the list.
