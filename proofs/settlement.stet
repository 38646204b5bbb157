// Why the final cuts are the ruled and the voted ones, and why what's true of the sorted rulings is
// true of those that were given.
part of cuts

// Whether these are the voted cuts and those of the first `count` rulings, in any order.
spec fn Consensus.are_final_so_far(
  self,
  cuts: [FinalCut],
  rulings: SortedRulings,
  count: Int,
) -> Bool {
  0 <= count <= rulings.items.size
    and (every j in 0..cuts.size {
      every i in 0..j { cuts[i].position != cuts[j].position }
    })
    and (every cut in cuts {
      0 < cut.position < @length and @is_final_cut(cut, rulings.items)
    })
    and (every cut in cuts {
      every at in count..rulings.items.size { not rulings.items[at].stretch.holds(cut.position) }
    })
    and (every at in 0..count {
      every position in rulings.items[at].cuts { has_cut_at(cuts, position) }
    })
    and every candidate in @candidates {
      if candidate.votes.size >= @min_support
          and not is_covered(candidate.position, rulings.items) {
        has_cut_at(cuts, candidate.position)
      }
    }
}

proof fn rising_is_sorted(cuts: [Int]) {
  require is_rising(cuts)
  claim cuts.sorted() == cuts
}

proof fn ruled_cuts_are_new(
  found: Consensus,
  cuts: [FinalCut],
  ruled: [FinalCut],
  rulings: SortedRulings,
  at: Int,
) {
  require found.are_final_so_far(cuts, rulings, at), at < rulings.items.size
  require rulings.items[at].stretch.end <= found.length, ruled.size == rulings.items[at].cuts.size
  require every k, cut in ruled {
    cut.position == rulings.items[at].cuts[k]
      and found.is_ruled(cut, rulings.items[at].stretch, rulings.items[at].cuts)
  }

  claim found.are_final_so_far(cuts + ruled, rulings, at + 1)

  ruling = rulings.items[at]
  rising_is_sorted(ruling.cuts)
  prove every cut in ruled {
    ruling.stretch.holds(cut.position) and found.is_final_cut(cut, rulings.items)
  }

  prove every k, position in ruling.cuts { has_cut_at(cuts + ruled, position) } by {
    prove (cuts + ruled)[cuts.size + k].position == position
  }

  prove every position: Int {
    if has_cut_at(cuts, position) { has_cut_at(cuts + ruled, position) }
  }
}

proof fn sorted_cuts_are_final(
  found: Consensus,
  unsorted: [FinalCut],
  cuts: [FinalCut],
  rulings: SortedRulings,
) {
  require found.are_final_so_far(unsorted, rulings, rulings.items.size),
    is_permutation(cuts, unsorted)
  require every j in 0..cuts.size {
    every i in 0..j { cuts[i].position <= cuts[j].position }
  }

  claim are_in_order(cuts) and every cut in cuts { 0 < cut.position < found.length }
  claim found.are_final_cuts(cuts, rulings.items)

  prove every position: Int {
    if has_cut_at(unsorted, position) { has_cut_at(cuts, position) }
  }

  prove every cut in cuts { unsorted.has(cut) }
}

proof fn order_keeps_the_cover(sorted: SortedRulings, rulings: [Ruling]) {
  require sorted.are_made_of(rulings)
  claim every position: Int {
    is_covered(position, sorted.items) == is_covered(position, rulings)
  }

  claim every one: Int {
    every other: Int {
      is_clear_between(one, other, sorted.items) == is_clear_between(one, other, rulings)
    }
  }
}

proof fn order_keeps_the_final_cuts(
  found: Consensus,
  cuts: [FinalCut],
  sorted: SortedRulings,
  rulings: [Ruling],
) {
  require sorted.are_made_of(rulings), found.are_final_cuts(cuts, sorted.items)
  claim found.are_final_cuts(cuts, rulings)

  order_keeps_the_cover(sorted, rulings)
  prove every ruling in sorted.items { ruling.cuts.sorted() == ruling.cuts } by {
    rising_is_sorted(ruling.cuts)
  }

  prove every cut in cuts { found.is_final_cut(cut, rulings) }
  prove every ruling in rulings {
    every position in ruling.cuts { has_cut_at(cuts, position) }
  } by {
    prove ruling.cuts.sorted().has(position)
  }
}

proof fn order_keeps_the_accounts(
  found: Consensus,
  accounts: [List<AccountEntry>],
  cuts: [FinalCut],
  sorted: SortedRulings,
  rulings: [Ruling],
) {
  require sorted.are_made_of(rulings), found.are_accounts(accounts, cuts, sorted.items)
  claim found.are_accounts(accounts, cuts, rulings)

  order_keeps_the_cover(sorted, rulings)
  prove every division: Int {
    every position: Int {
      found.is_set_aside(division, position, sorted.items)
        == found.is_set_aside(division, position, rulings)
    }
  }
}

proof fn order_keeps_the_disputes(
  found: Consensus,
  disputes: [Dispute],
  sorted: SortedRulings,
  rulings: [Ruling],
) {
  require sorted.are_made_of(rulings), found.are_disputes(disputes, sorted.items)
  claim found.are_disputes(disputes, rulings)

  order_keeps_the_cover(sorted, rulings)
  prove every position: Int {
    found.is_in_doubt(position, found.candidates, sorted.items)
      == found.is_in_doubt(position, found.candidates, rulings)
  }
}
