part of cuts

// What a settlement made of one division's cut.
pub type Outcome =
  | upheld     // It's a vote for a final cut.
  | overruled  // A ruling freed it, and it wasn't paired.
  | outvoted   // It's a vote for a candidate that's neither covered nor accepted.

pub data AccountEntry { position: Int, outcome: Outcome }

// Lists each division's cuts in order, with what became of them.
fn Consensus.accounts(
  self,
  rulings: SortedRulings,
  final_cuts: [FinalCut],
) -> List<List<AccountEntry>> {
  upheld = Set.of(final_cuts.flat_map(cut => cut.votes))

  var accounts = List<List<AccountEntry>>.filled(@division_count, [])
  for candidate in @candidates {
    if_lost: Outcome = if rulings.cover(candidate.position) { :overruled } else { :outvoted }
    for vote in candidate.votes {
      outcome: Outcome = if upheld.has(vote) { :upheld } else { if_lost }
      accounts[vote.division].push(AccountEntry { position: vote.position, outcome })
    }
  }

  // Votes can cross, so they aren't in order yet.
  for edit account in accounts { account.sort_by_int(entry => entry.position) }
  accounts
}
