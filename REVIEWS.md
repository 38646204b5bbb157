# Reviews

## 2027-01-09, of 9c4969f
**No bug found.**

### What was tried
All of it ran in a separate project that added the package with `stet add`.
- README.md's two examples print what they say, and a program that uses the package can be released.
- 100,000 random cases agreed with a separate model in Python, on comparisons, scores, candidates, disputes, siding, settlements and the text of refused rulings and sidings. They had 1 to 9 divisions, empty lists, many ties, unsorted cuts, and rulings that touch, overlap or aren't valid. A fifth had lengths and positions near the largest `Int`, and many had such tolerances. None panicked.
- Crowds were built from known scenes, from 3 people with a million scenes to 100,000 people with ten, with scenes from 3 to 2^40 items apart. With a tolerance of up to 100, no consensus took over 4 s, nor did three settlements together. Siding with one person on the whole list always gave back that person's division.

### For the owner to decide
README.md or NOTES.md names the first two, so they aren't counted as bugs.

1. **A judge can't always side with a marker on a dispute, and widening the stretch doesn't always help.** This is NOTES.md's open question. Take a list of 20, tolerance 2, support 2, and the divisions [7, 9] and [11, 13]. The disputes are 4..10 and 10..16.
   - Siding with the second on 4..10 is refused, with `:vote_not_covered(11)`. The ticket doesn't list that refusal.
   - Widening to 4..12, as README.md advises, gives [11]. But `settle` refuses that along with a ruling on 10..16, since they overlap. The judge has to change the other ruling, side on 4..16 at once, or rule by hand.
   - It happens where scenes are short. With three people up to 2 off, a tolerance of 2 and scenes of 6 items, 1,689 of 93,999 calls on a dispute's own stretch were refused. With scenes of 8 items, none was. So a caller's loop over the disputes can work for a long time, and then fail.
2. **Confirming the standing cuts can overrule a cut that was upheld.** Take a list of 20, tolerance 2, support 2, and the divisions [], [6, 9, 12] and [8, 10, 15]. The final cuts are 8 and 10, and the second division has 6 outvoted, and 9 and 12 upheld. After the judge confirms 3..18 with [8, 10], it has 6 and 9 upheld, and 12 overruled. That follows the rules of settling, but matters if markers are judged by their accounts.
3. **Siding with every marker in turn is slow on a very large dispute.** With 1,000 people and one dispute of 900,000 cuts, all 1,000 calls took 23 s. With the same cuts in 1,000 disputes, all million calls took 0.6 s.

Two other gaps that README.md names were seen too, and the owner accepted both in the ticket on settling. The two ends of a short piece can become one cut, and crowded cuts are slow (25 s for 1,000 people, 1,000 scenes and a tolerance of 500).

## 2027-01-09, a second review, of 93b2d1d
**No bug found.** The code is the same as in the review above, so this one looked elsewhere.

### What was tried
All of it ran in a separate project that added the package with `stet add`.
- Every two divisions of a list of 9, at tolerances 0 to 3, against a search of all matchings, even those that cross. All 262,144 had the most matches and the least distance.
- Lopsided and dense input, of up to 1.5 million cuts: someone who cuts at every item among sparse markers, people who cut at different rates or take turns, 100,000 people with no cuts, and 500,000 people on one scene. At tolerances from 1 to 10, and up to 50 or 1,000 for three people, no consensus took over 1.5 s, and no run took over 310 MB. Swapping, siding on the whole list and confirming all gave what they should.
- Five shuffled divisions of some 21,000 cuts each, with 15,000 shuffled rulings, and with all positions and the tolerance multiplied by 2^16, by 2^32 and up to the largest `Int`. The counts, votes, final cuts and accounts didn't change, and up to 93,000 disputes kept their ties in order.
- A judge who works in rounds, and each time sides with someone on all or part of an open dispute, or confirms it if that's refused. In 200,000 such sessions, with 733,451 rulings, `settle` refused nothing, each sided cut stayed upheld, and each session ended with nothing open.
- Misuse by a caller. Forging or editing a `Division`, editing a `Consensus` or a `Fraction`, and ordering scores with `<` don't compile. Rulings can be saved as JSON and read back. The least and largest `Int` as a length, cut, tolerance, support, index or edge caused no panic. The only panic came from `distance()` on a `Pair` built by hand, of the largest `Int` and -1, which no division can give.

### For the owner to decide
The first two follow README.md's rules, so they aren't counted as bugs. The three points above still stand.

1. **Two stray markers can move a cut that everyone else made exactly, and no dispute shows it.** Take a list of 20, tolerance 1, support 3, and the divisions [10], [10], [10], [11] and [12]. The consensus is [11], which only one person chose, since it reaches five votes and 10 reaches four. There's no dispute, so a judge never sees it, and the three who agreed each get an `exact_agreement()` of 0/1 with the consensus. With 98 people at 10, one at 11, one at 12 and a support of 51, it's still [11]. A cut moves by at most the tolerance in this way, but that matters if the consensus is used as the exact answer.
2. **Siding with a marker can silently drop that marker's cut inside the stretch.** Take a list of 20, tolerance 2, support 2, and the divisions [8], [10] and [10]. Siding with the first on 0..10 gives a ruling with no cuts, because its 8 is a vote for 10, which isn't covered. Settled along with a ruling of 9..20 with no cuts, there's no final cut, and the 8 is overruled, in the very stretch that the judge said the first had right. The ticket asks for this. But the opposite case, a covered candidate whose vote is outside, is refused with a `Problem`, while this one gives no sign. It could catch a judge who works through the list a page at a time.
3. **Only Stet programs can call the package.** It has no `export fn`, so `stet build cuts.stet --lib python` fails. SPEC.md doesn't say which languages the "other programs" are in.
