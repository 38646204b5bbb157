part of cuts

// A list of `length` items, cut into consecutive pieces. No piece is empty.
pub type Division { pub readonly length: Int, pub readonly cuts: List<Int> }
  claim @length >= 0
  claim every cut in @cuts { 0 < cut < @length }
  claim is_rising(@cuts)

pub Division is Equal

// Makes a division from cuts in any order.
//
// A cut at either end of the list is refused. Everyone would agree on it, which would inflate the
// scores, and it often means that the caller's positions are off by one.
pub fn Division.new(length: Int, cuts: [Int]) -> Division fails Problem {
  claim succeeds == (length >= 0 and cuts.all(cut => 0 < cut < length) and is_rising(cuts.sorted()))
  claim if succeeds { result.length == length and result.cuts == cuts.sorted() }

  if length < 0 { fail :negative_length(length) }
  in_order = Stretch { start: 0, end: length }.checked_cuts(cuts) catch fault {
    match fault {
      :outside(cut) => fail :cut_outside(cut)
      :repeated(cut) => fail :repeated_cut(cut)
    }
  }

  Division { length, cuts: in_order }
}

// Returns the pieces in order. An empty list has none.
pub fn Division.pieces(self) -> List<Stretch> {
  // The pieces meet at the cuts, and cover the list.
  claim if @length == 0 {
    result.is_empty()
  } else {
    result.map(piece => piece.start) == [0] + @cuts
      and result.map(piece => piece.end) == @cuts + [@length]
  }

  claim every piece in result { piece.start < piece.end }

  var pieces = List<Stretch>(), start = 0
  for cut in @cuts {
    pieces.push(Stretch { start, end: cut })
    start = cut
  }

  if @length > 0 { pieces.push(Stretch { start, end: @length }) }
  pieces
}
