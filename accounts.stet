part of cuts

// What a settlement made of one division's cut.
pub type Outcome =
  | upheld     // It's a vote for a final cut.
  | overruled  // A ruling freed it, and it wasn't paired.
  | outvoted   // It's a vote for a candidate that's neither covered nor accepted.

pub data AccountEntry { position: Int, outcome: Outcome }

// Lists each division's cuts in order, with what became of them.
fn Consensus.accounts(
  self,
  rulings: SortedRulings,
  final_cuts: [FinalCut],
) -> List<List<AccountEntry>> {
  claim @are_accounts(result, final_cuts, rulings.items)

  upheld = Set.of(final_cuts.flat_map(cut => cut.votes))
  prove every vote: Vote {
    upheld.has(vote) == is_upheld(vote.division, vote.position, final_cuts)
  }

  // Asking the rulings about each ballot would be slower, since ballots come a division at a time.
  covered = Set.of(rulings.covered_positions(@candidates))
  prove every candidate in @candidates {
    covered.has(candidate.position) == is_covered(candidate.position, rulings.items)
  }

  List.filled_by(@division_count, division => {
    var account = @ballots.of(division).map(ballot => {
      AccountEntry { position: ballot.cut, outcome: ballot.outcome(division, upheld, covered) }
    })

    spec unsorted = account
    account.sort_by(entry => entry.position)
    proof sorted_entries_are_the_cuts(self, division, unsorted, account)
    proof freed_ballots_are_covered(self, division, rulings.items)
    prove @is_account(account, division, final_cuts, rulings.items)
    account
  })
}

fn Ballot.outcome(self, division: Int, upheld: Set<Vote>, covered: Set<Int>) -> Outcome {
  if upheld.has(Vote { division, position: @cut }) { return :upheld }
  if covered.has(@candidate) { :overruled } else { :outvoted }
}

spec fn is_upheld(division: Int, position: Int, final_cuts: [FinalCut]) -> Bool {
  any cut in final_cuts { turns.has_vote(cut.votes, division, position) }
}

spec fn Consensus.is_freed_by_any(self, division: Int, cut: Int, rulings: [Ruling]) -> Bool {
  any ruling in rulings { @is_freed(division, cut, ruling.stretch) }
}

// It lists all the division's cuts in order, each with its outcome.
spec fn Consensus.is_account(
  self,
  account: [AccountEntry],
  division: Int,
  final_cuts: [FinalCut],
  rulings: [Ruling],
) -> Bool {
  account.map(entry => entry.position) == @own_cuts(division) and every entry in account {
    if is_upheld(division, entry.position, final_cuts) {
      entry.outcome is :upheld
    } else if @is_freed_by_any(division, entry.position, rulings) {
      entry.outcome is :overruled
    } else {
      entry.outcome is :outvoted
    }
  }
}

spec fn Consensus.are_accounts(
  self,
  accounts: [List<AccountEntry>],
  final_cuts: [FinalCut],
  rulings: [Ruling],
) -> Bool {
  accounts.size == @division_count
    and every division, account in accounts { @is_account(account, division, final_cuts, rulings) }
}
