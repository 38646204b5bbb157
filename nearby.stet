// Finds the divisions that have a cut near a position, without asking each of them.
import ./rules { apart, is_rising }
import ./turns { has_vote }
import ./voting { Vote }

// The cuts of all the divisions, in order of position.
pub type CutIndex { division_count: Size, cuts: List<Vote> }
  claim every cut in @cuts { 0 <= cut.division < @division_count }
  claim every j in 0..@cuts.size {
    every i in 0..j { @cuts[i].position <= @cuts[j].position }
  }

pub fn CutIndex.new(divisions: [List<Int>]) -> CutIndex {
  claim result.has_cuts_of(divisions)

  var cuts = List<Vote>()
  for division, own in divisions {
    for position in own { cuts.push(Vote { division, position }) }
  }

  cuts.sort_by_int(cut => cut.position)
  CutIndex { division_count: divisions.size, cuts }
}

// Returns each position where someone cut.
pub fn CutIndex.positions(self) -> List<Int> {
  claim every position: Int { result.has(position) == @has_position(position) }

  var positions = @cuts.map(cut => cut.position)
  positions.dedup()
  positions
}

// Returns, in order, divisions that include all those with a cut within the tolerance.
pub fn CutIndex.divisions_near(self, position: Int, tolerance: Int) -> List<Int> {
  proved require tolerance >= 0
  claim @are_all_near(result, position, tolerance)

  start = @cuts.partition_point(cut => cut.position < i128(position) - tolerance)
  end = @cuts.partition_point(cut => cut.position <= i128(position) + tolerance)

  // Where the cuts are crowded, it's quicker to ask everyone than to go through them.
  if end - start >= @division_count {
    everyone = List.filled_by(@division_count, division => division)
    prove every cut in @cuts { everyone[cut.division] == cut.division }
    return everyone
  }

  var near = @cuts[start..end].map(cut => cut.division)
  near.sort()
  near.dedup()
  near
}

pub spec fn CutIndex.has_position(self, position: Int) -> Bool {
  any cut in @cuts { cut.position == position }
}

pub spec fn CutIndex.are_all_near(self, near: [Int], position: Int, tolerance: Int) -> Bool {
  is_rising(near)
    and (every division in near { 0 <= division < @division_count })
    and every cut in @cuts {
      if apart(cut.position, position) <= tolerance { near.has(cut.division) }
    }
}

pub spec fn CutIndex.has_cuts_of(self, divisions: [List<Int>]) -> Bool {
  @division_count == divisions.size and every division, own in divisions {
    every cut in own { has_vote(@cuts, division, cut) }
  }
}
