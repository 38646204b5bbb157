part of cuts

// Why a cut is in the final division.
pub type Basis =
  | ruled  // A ruling has it.
  | voted  // It's an accepted candidate that no ruling covers.

// Its votes are in the order of their divisions. A ruled cut may have none.
pub data FinalCut { position: Int, basis: Basis, votes: List<Vote> }

// What a consensus comes to, given a judge's rulings.
pub type Settlement {
  pub readonly length: Int,
  // In order of position.
  pub readonly final_cuts: List<FinalCut>,
  // One for each division, in the order that they were given. It has all of that one's cuts, in
  // order.
  pub readonly accounts: List<List<AccountEntry>>,
  // The most disputed comes first, and ties are in the order of the list.
  pub readonly open_disputes: List<OpenDispute>,
}

pub Settlement is Equal

// Gives each ruling the last word on the positions that it covers, and keeps the accepted
// candidates everywhere else. The rulings can come in any order.
pub fn Consensus.settle(self, rulings: [Ruling]) -> Settlement fails Problem {
  sorted = SortedRulings(rulings, @length)
  final_cuts = @final_cuts(sorted)
  accounts = @accounts(sorted, final_cuts)
  open_disputes = @open_disputes(sorted, final_cuts)
  Settlement { length: @length, final_cuts, accounts, open_disputes }
}

// Returns the final cuts as a division, which can be compared with any other.
pub fn Settlement.division(self) -> Division {
  Division { length: @length, cuts: @final_cuts.map(cut => cut.position) }
}

fn Consensus.final_cuts(self, rulings: SortedRulings) -> List<FinalCut> {
  var cuts = @accepted()
    .filter(candidate => not rulings.cover(candidate.position))
    .map(candidate => FinalCut {
      position: candidate.position,
      basis: :voted,
      votes: candidate.votes,
    })

  for ruling in rulings.items { cuts.append(@ruled_cuts(ruling)) }
  cuts.sort_by_int(cut => cut.position)
  cuts
}
