// Every cut is reported exactly once, in the lists that a caller reads.
part of cuts

// A cut is in one of the three lists, and any other position is in none. Those lists all rise, so
// none of them has it twice.
pub proof fn each_cut_is_reported_once(a: Division, b: Division, tolerance: Int, cut: Int) {
  claim if compare(a, b, tolerance) returns found {
    Int(found.exact().has(cut))
        + Int(found.near_misses().any(pair => pair.first == cut))
        + Int(found.missed.has(cut))
      == Int(a.cuts.has(cut))
  }

  claim if compare(a, b, tolerance) returns found {
    Int(found.exact().has(cut))
        + Int(found.near_misses().any(pair => pair.second == cut))
        + Int(found.extra.has(cut))
      == Int(b.cuts.has(cut))
  }
}

pub proof fn near_misses_are_near(a: Division, b: Division, tolerance: Int) {
  claim if compare(a, b, tolerance) returns found {
    every pair in found.near_misses() { 0 < apart(pair.first, pair.second) <= tolerance }
  }
}
