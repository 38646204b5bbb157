// Makes lists of cuts for the tests.

// Has a cut at p if bit p - 1 is set, so counting up tries every division of a short list.
pub fn cuts_of_bits(bits: Int) -> List<Int> {
  var cuts = List<Int>()
  for bit in 0..62 {
    if (bits >> bit) & 1 == 1 { cuts.push(bit + 1) }
  }

  cuts
}

// Small pieces make cuts that crowd each other and often tie.
pub type PieceSize = Int where 1 <= it <= 6

pub fn cuts_after(sizes: [PieceSize]) -> List<Int> {
  var cuts = List<Int>(), position = 0
  for size in sizes {
    position += size
    cuts.push(position)
  }

  cuts
}
