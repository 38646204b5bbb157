# Reviews

## 2027-01-09, of 9c4969f
**No bug found.**

### What was tried
All of it ran in a separate project that added the package with `stet add`.
- README.md's two examples print what they say, and a program that uses the package can be released.
- 100,000 random cases agreed with a separate model in Python, on comparisons, scores, candidates, disputes, siding, settlements and the text of refused rulings and sidings. They had 1 to 9 divisions, empty lists, many ties, unsorted cuts, and rulings that touch, overlap or aren't valid. A fifth had lengths and positions near the largest `Int`, and many had such tolerances. None panicked.
- Crowds were built from known scenes, from 3 people with a million scenes to 100,000 people with ten, with scenes from 3 to 2^40 items apart. With a tolerance of up to 100, no consensus took over 4 s, nor did three settlements together. Siding with one person on the whole list always gave back that person's division.

### For the owner to decide
README.md or NOTES.md names the first two, so they aren't counted as bugs.

1. **A judge can't always side with a marker on a dispute, and widening the stretch doesn't always help.** This is NOTES.md's open question. Take a list of 20, tolerance 2, support 2, and the divisions [7, 9] and [11, 13]. The disputes are 4..10 and 10..16.
   - Siding with the second on 4..10 is refused, with `:vote_not_covered(11)`. The ticket doesn't list that refusal.
   - Widening to 4..12, as README.md advises, gives [11]. But `settle` refuses that along with a ruling on 10..16, since they overlap. The judge has to change the other ruling, side on 4..16 at once, or rule by hand.
   - It happens where scenes are short. With three people up to 2 off, a tolerance of 2 and scenes of 6 items, 1,689 of 93,999 calls on a dispute's own stretch were refused. With scenes of 8 items, none was. So a caller's loop over the disputes can work for a long time, and then fail.
2. **Confirming the standing cuts can overrule a cut that was upheld.** Take a list of 20, tolerance 2, support 2, and the divisions [], [6, 9, 12] and [8, 10, 15]. The final cuts are 8 and 10, and the second division has 6 outvoted, and 9 and 12 upheld. After the judge confirms 3..18 with [8, 10], it has 6 and 9 upheld, and 12 overruled. That follows the rules of settling, but matters if markers are judged by their accounts.
3. **Siding with every marker in turn is slow on a very large dispute.** With 1,000 people and one dispute of 900,000 cuts, all 1,000 calls took 23 s. With the same cuts in 1,000 disputes, all million calls took 0.6 s.

Two other gaps that README.md names were seen too, and the owner accepted both in the ticket on settling. The two ends of a short piece can become one cut, and crowded cuts are slow (25 s for 1,000 people, 1,000 scenes and a tolerance of 500).
