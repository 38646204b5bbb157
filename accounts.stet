part of cuts

// What a settlement made of one division's cut.
pub type Outcome =
  | upheld     // It's a vote for a final cut.
  | overruled  // A ruling freed it, and it wasn't paired.
  | outvoted   // It's a vote for a candidate that's neither covered nor accepted.

pub data AccountEntry { position: Int, outcome: Outcome }

// Lists each division's cuts in order, with what became of them.
fn Consensus.accounts(
  self,
  rulings: SortedRulings,
  final_cuts: [FinalCut],
) -> List<List<AccountEntry>> {
  claim @are_accounts(result, final_cuts, rulings.items)

  all = @votes_within(Stretch { start: 0, end: @length })
  upheld = Set.of(final_cuts.flat_map(cut => cut.votes))
  covered = @candidates.filter(candidate => rulings.cover(candidate.position))
  freed = Set.of(covered.flat_map(candidate => candidate.votes))
  prove every vote: Vote {
    upheld.has(vote) == is_upheld(vote.division, vote.position, final_cuts)
  }

  prove every vote: Vote {
    freed.has(vote) == @is_set_aside(vote.division, vote.position, rulings.items)
  }

  List.filled_by(@division_count, division => {
    own = cuts_from(all, division)
    proof own_are_the_freed_cuts(self, Stretch { start: 0, end: @length }, all, division, own)
    account = own.map(position => {
      AccountEntry { position, outcome: outcome_of(Vote { division, position }, upheld, freed) }
    })

    prove @is_account(account, division, final_cuts, rulings.items)
    account
  })
}

fn outcome_of(vote: Vote, upheld: Set<Vote>, freed: Set<Vote>) -> Outcome {
  if upheld.has(vote) { :upheld } else if freed.has(vote) { :overruled } else { :outvoted }
}

spec fn is_upheld(division: Int, position: Int, final_cuts: [FinalCut]) -> Bool {
  any cut in final_cuts { turns.has_vote(cut.votes, division, position) }
}

// Whether it's a vote for a covered candidate.
spec fn Consensus.is_set_aside(self, division: Int, position: Int, rulings: [Ruling]) -> Bool {
  any candidate in @candidates {
    is_covered(candidate.position, rulings) and turns.has_vote(candidate.votes, division, position)
  }
}

// It lists the division's votes for all the candidates in order, each with its outcome.
spec fn Consensus.is_account(
  self,
  account: [AccountEntry],
  division: Int,
  final_cuts: [FinalCut],
  rulings: [Ruling],
) -> Bool {
  account.map(entry => entry.position) == @freed_cuts(division, Stretch { start: 0, end: @length })
    and every entry in account {
      if is_upheld(division, entry.position, final_cuts) {
        entry.outcome is :upheld
      } else if @is_set_aside(division, entry.position, rulings) {
        entry.outcome is :overruled
      } else {
        entry.outcome is :outvoted
      }
    }
}

spec fn Consensus.are_accounts(
  self,
  accounts: [List<AccountEntry>],
  final_cuts: [FinalCut],
  rulings: [Ruling],
) -> Bool {
  accounts.size == @division_count
    and every division, account in accounts { @is_account(account, division, final_cuts, rulings) }
}
