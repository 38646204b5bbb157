// Makes cuts and divisions for the tests.
import ./cuts { Division }

// Has a cut at p if bit p - 1 is set, so counting up tries every division of a short list.
pub fn cuts_of_bits(bits: Int) -> List<Int> {
  var positions = List<Int>()
  for bit in 0..62 {
    if (bits >> bit) & 1 == 1 { positions.push(bit + 1) }
  }

  positions
}

// Small pieces make cuts that crowd each other and often tie.
pub type PieceSize = Int where 1 <= it <= 6

pub fn cuts_after(sizes: [PieceSize]) -> List<Int> {
  var positions = List<Int>(), position = 0
  for size in sizes {
    position += size
    positions.push(position)
  }

  positions
}

// Makes divisions of one list, which is just long enough for all of their cuts.
pub fn divisions_after(sizes: [List<PieceSize>]) -> List<Division> fails cuts.Problem {
  all = sizes.map(own => cuts_after(own))
  length = (all.filter_map(own => own.last()).max() else 0) + 1
  all.map(own => Division(length, own))
}
