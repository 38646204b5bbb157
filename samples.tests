// Makes cuts, divisions and rulings for the tests.
import ./cuts { Consensus, Division, Ruling, Stretch }

// Has a cut at p if bit p - 1 is set, so counting up tries every division of a short list.
pub fn cuts_of_bits(bits: Int) -> List<Int> {
  var positions = List<Int>()
  for bit in 0..62 {
    if (bits >> bit) & 1 == 1 { positions.push(bit + 1) }
  }

  positions
}

// Lists every way in which three people can cut a list of this length.
pub fn all_triples(length: Int) -> List<List<List<Int>>> {
  ways = List.filled_by(1 << (length - 1), bits => cuts_of_bits(bits))
  ways.flat_map(first => ways.flat_map(second => ways.map(third => [first, second, third])))
}

pub fn divisions_of(length: Int, marks: [List<Int>]) -> List<Division> fails cuts.Problem {
  marks.map(own => Division(length, own))
}

// Small pieces make cuts that crowd each other and often tie.
pub type PieceSize = Int where 1 <= it <= 6

pub fn cuts_after(sizes: [PieceSize]) -> List<Int> {
  var positions = List<Int>(), position = 0
  for size in sizes {
    position += size
    positions.push(position)
  }

  positions
}

// Makes divisions of one list, which is just long enough for all of their cuts.
pub fn divisions_after(sizes: [List<PieceSize>]) -> List<Division> fails cuts.Problem {
  all = sizes.map(own => cuts_after(own))
  length = (all.filter_map(own => own.last()).max() else 0) + 1
  divisions_of(length, all)
}

pub fn span(start: Int, end: Int) -> Stretch { Stretch { start, end } }

pub fn ruling(start: Int, end: Int, positions: [Int] = []) -> Ruling {
  Ruling { stretch: span(start, end), cuts: positions }
}

pub fn consensus_of(length: Int, marks: [List<Int>], tolerance: Int, min_support: Int) -> Consensus
    fails cuts.Problem {
  cuts.consensus(divisions_of(length, marks), tolerance, min_support)
}

// Accepts 12, 30, 45 and 60, and disputes 78..88, 18..22 and 43..47.
pub fn transcript() -> Consensus fails cuts.Problem {
  consensus_of(100, [[12, 30, 45, 60, 80], [12, 20, 31, 60, 83], [13, 30, 45, 60, 86]], 1, 2)
}

// What a judge does at one position.
pub type Step = skip | cover | cut | start_afresh | cut_afresh

// Takes the steps at positions 1, 2 and so on, repeating them to the end of the list. Rulings and
// their cuts come out last first.
pub fn rulings_by(steps: [Step], length: Int) -> List<Ruling> {
  var rulings = List<Ruling>()
  if steps.is_empty() { return rulings }
  for position in 1..length {
    step = steps[(position - 1) % steps.size]
    if step is :skip { continue }
    if step is :start_afresh | :cut_afresh or rulings.first()?.stretch.end != position {
      rulings.insert(0, ruling(position - 1, position))
    }

    rulings[0].stretch.end += 1
    if step is :cut | :cut_afresh { rulings[0].cuts.insert(0, position) }
  }

  rulings
}
