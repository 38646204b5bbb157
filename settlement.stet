part of cuts

// Why a cut is in the final division.
pub type Basis =
  | ruled  // A ruling has it.
  | voted  // It's an accepted candidate that no ruling covers.

// Its votes are in the order of their divisions. A ruled cut may have none.
pub data FinalCut { position: Int, basis: Basis, votes: List<Vote> }

// What a consensus comes to, given a judge's rulings.
pub type Settlement {
  pub readonly length: Int,
  // In order of position.
  pub readonly final_cuts: List<FinalCut>,
  // One for each division, in the order that they were given. It has all of that one's cuts, in
  // order.
  pub readonly accounts: List<List<AccountEntry>>,
  // The most disputed comes first, and ties are in the order of the list.
  pub readonly open_disputes: List<OpenDispute>,
}
  claim @length >= 0 and every cut in @final_cuts { 0 < cut.position < @length }
  claim are_in_order(@final_cuts)

pub Settlement is Equal

// Gives each ruling the last word on the positions that it covers, and keeps the accepted
// candidates everywhere else. The rulings can come in any order.
pub fn Consensus.settle(self, rulings: [Ruling]) -> Settlement fails Problem {
  claim succeeds == are_valid_rulings(rulings, @length)
  claim terminates
  claim if succeeds {
    result.length == @length and @are_final_cuts(result.final_cuts, rulings)
  }

  claim if succeeds { @are_accounts(result.accounts, result.final_cuts, rulings) }
  claim if succeeds {
    @are_open_disputes(result.open_disputes, result.final_cuts, rulings)
  }

  sorted = SortedRulings(rulings, @length)
  final_cuts = @final_cuts(sorted)
  accounts = @accounts(sorted, final_cuts)
  open_disputes = @open_disputes(sorted, final_cuts)
  proof order_keeps_the_disputes(
    self,
    open_disputes.map(open => open.as_dispute()),
    sorted,
    rulings,
  )
  Settlement { length: @length, final_cuts, accounts, open_disputes }
}

// Returns the final cuts as a division, which can be compared with any other.
pub fn Settlement.division(self) -> Division {
  claim result.length == @length and result.cuts == @final_cuts.map(cut => cut.position)

  Division { length: @length, cuts: @final_cuts.map(cut => cut.position) }
}

fn Consensus.final_cuts(self, rulings: SortedRulings) -> List<FinalCut> {
  proved require every ruling in rulings.items { ruling.stretch.end <= @length }
  claim are_in_order(result) and every cut in result { 0 < cut.position < @length }
  claim @are_final_cuts(result, rulings.items)

  // Starting from `accepted()` would copy the votes of the covered candidates too.
  var cuts = @candidates
    .filter(
      candidate => candidate.support() >= @min_support and not rulings.cover(candidate.position)
    )
    .map(candidate => FinalCut {
      position: candidate.position,
      basis: :voted,
      votes: candidate.votes,
    })

  prove @are_final_so_far(cuts, rulings, 0)
  for at, ruling in rulings.items {
    // It has the voted cuts and those of the earlier rulings, in no order yet.
    invariant @are_final_so_far(cuts, rulings, at)

    ruled = @ruled_cuts(ruling)
    proof ruled_cuts_are_new(self, cuts, ruled, rulings, at)
    cuts.append(ruled)
  }

  cuts.sort_by_int(cut => cut.position)
  cuts
}

spec fn are_in_order(cuts: [FinalCut]) -> Bool {
  every j in 0..cuts.size {
    every i in 0..j { cuts[i].position < cuts[j].position }
  }
}

spec fn has_cut_at(cuts: [FinalCut], position: Int) -> Bool {
  any cut in cuts { cut.position == position }
}

spec fn Consensus.is_voted(self, cut: FinalCut) -> Bool {
  cut.basis is :voted and cut.votes.size >= @min_support and any candidate in @candidates {
    candidate.position == cut.position and candidate.votes == cut.votes
  }
}

spec fn Consensus.is_final_cut(self, cut: FinalCut, rulings: [Ruling]) -> Bool {
  (@is_voted(cut) and not is_covered(cut.position, rulings))
    or any ruling in rulings { @is_ruled(cut, ruling.stretch, ruling.cuts.sorted()) }
}

// They're the rulings' cuts and the accepted candidates that aren't covered, with none left out.
spec fn Consensus.are_final_cuts(self, cuts: [FinalCut], rulings: [Ruling]) -> Bool {
  (every cut in cuts { @is_final_cut(cut, rulings) })
    and (every ruling in rulings {
      every position in ruling.cuts { has_cut_at(cuts, position) }
    })
    and every candidate in @candidates {
      if candidate.votes.size >= @min_support and not is_covered(candidate.position, rulings) {
        has_cut_at(cuts, candidate.position)
      }
    }
}
