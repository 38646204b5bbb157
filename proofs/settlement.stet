// Why the final cuts are the ruled and the voted ones, and why what's true of the sorted rulings is
// true of those that were given.
part of cuts

// Whether these are the voted cuts and those of the first `count` rulings, in any order.
spec fn Consensus.are_final_so_far(
  self,
  cuts: [FinalCut],
  rulings: SortedRulings,
  count: Int,
) -> Bool {
  0 <= count <= rulings.items.size
    and (every j in 0..cuts.size {
      every i in 0..j { cuts[i].position != cuts[j].position }
    })
    and (every cut in cuts {
      0 < cut.position < @length and @is_final_cut(cut, rulings.items)
    })
    and (every cut in cuts {
      every at in count..rulings.items.size { not rulings.items[at].stretch.holds(cut.position) }
    })
    and (every at in 0..count {
      every position in rulings.items[at].cuts { has_cut_at(cuts, position) }
    })
    and every candidate in @candidates {
      if candidate.votes.size >= @min_support
          and not is_covered(candidate.position, rulings.items) {
        has_cut_at(cuts, candidate.position)
      }
    }
}

proof fn ruled_cuts_are_new(
  found: Consensus,
  cuts: [FinalCut],
  ruled: [FinalCut],
  rulings: SortedRulings,
  at: Int,
) {
  require found.are_final_so_far(cuts, rulings, at), at < rulings.items.size
  require rulings.items[at].stretch.end <= found.length, ruled.size == rulings.items[at].cuts.size
  require every k, cut in ruled {
    cut.position == rulings.items[at].cuts[k]
      and found.is_ruled(cut, rulings.items[at].stretch, rulings.items[at].cuts)
  }

  claim found.are_final_so_far(cuts + ruled, rulings, at + 1)
}

proof fn sorted_cuts_are_final(
  found: Consensus,
  unsorted: [FinalCut],
  cuts: [FinalCut],
  rulings: SortedRulings,
) {
  require found.are_final_so_far(unsorted, rulings, rulings.items.size),
    is_permutation(cuts, unsorted)
  require every j in 0..cuts.size {
    every i in 0..j { cuts[i].position <= cuts[j].position }
  }

  claim are_in_order(cuts) and every cut in cuts { 0 < cut.position < found.length }
  claim found.are_final_cuts(cuts, rulings.items)
}

proof fn order_keeps_the_cover(sorted: SortedRulings, rulings: [Ruling]) {
  require sorted.are_made_of(rulings)
  claim every position: Int {
    is_covered(position, sorted.items) == is_covered(position, rulings)
  }

  claim every one: Int {
    every other: Int {
      is_clear_between(one, other, sorted.items) == is_clear_between(one, other, rulings)
    }
  }
}

proof fn order_keeps_the_disputes(
  found: Consensus,
  disputes: [Dispute],
  sorted: SortedRulings,
  rulings: [Ruling],
) {
  require sorted.are_made_of(rulings), found.are_disputes(disputes, sorted.items)
  claim found.are_disputes(disputes, rulings)

  order_keeps_the_cover(sorted, rulings)
}
