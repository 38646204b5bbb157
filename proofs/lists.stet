// Facts about any rising list, which the other proofs share.
part of cuts

proof fn rising_lists_are_equal(one: [Int], other: [Int]) {
  require is_rising(one), is_rising(other)
  require every cut in one { other.has(cut) }, every cut in other { one.has(cut) }
  claim one == other
}

proof fn rising_is_sorted(cuts: [Int]) {
  require is_rising(cuts)
  claim cuts.sorted() == cuts
}

proof fn rising_cuts_spread(cuts: [Int]) {
  require is_rising(cuts)
  decreases cuts.size
  claim every j in 0..cuts.size {
    every i in 0..j { cuts[j] - cuts[i] >= j - i }
  }

  if cuts.size > 0 { rising_cuts_spread(cuts[..cuts.size - 1]) }
}
