// Three people mark the scene changes in a transcript of 100 lines, and a judge settles
// their disputes.
import cuts { Consensus, Division, Ruling, Stretch }

const line_count = 100
const tolerance = 1

fn print_comparison(ann: Division, ben: Division) {
  found = cuts.compare(ann, ben, tolerance)
  Console.print(
    "Ann and Ben agree on {found.agreement()} of their cuts, and exactly on {found.exact_agreement()}"
  )
  for cut in found.exact() { Console.print("  both cut at {cut}") }
  for pair in found.near_misses() { Console.print("  Ann's {pair.first} is Ben's {pair.second}") }

  for difference in found.differences() {
    what = match difference.kind() {
      :split => "splits it at {difference.extra}"
      :merge => "merges across {difference.missed}"
      :recut => "cuts at {difference.extra} in place of {difference.missed}"
    }

    Console.print("  in {difference.first.start}..{difference.first.end}, Ben {what}")
  }
}

fn print_consensus(agreed: Consensus) {
  Console.print("At least two people cut at {agreed.division().cuts}")
  for dispute in agreed.disputes().first_items(2) {
    positions = dispute.candidates.map(candidate => candidate.position)
    Console.print("  look again at {dispute.stretch.start}..{dispute.stretch.end}, for {positions}")
  }
}

// The judge moves one cut, sides with Ben against another, and confirms whatever is still open.
fn print_settlement(agreed: Consensus, names: [Str]) {
  var rulings: List<Ruling> = [
    Ruling { stretch: Stretch { start: 78, end: 88 }, cuts: [84] },
    agreed.side_with(1, Stretch { start: 43, end: 47 }),
  ]
  for open in agreed.settle(rulings).open_disputes {
    rulings.push(Ruling { stretch: open.stretch, cuts: open.standing_cuts })
  }

  settled = agreed.settle(rulings)
  Console.print("After {rulings.size} rulings, the cuts are {settled.division().cuts}")
  for index, account in settled.accounts {
    overruled = account.filter(entry => entry.outcome is :overruled).map(entry => entry.position)
    Console.print("  {names[index]} is overruled at {overruled}")
  }
}

fn main() {
  ann = Division(line_count, [12, 30, 45, 60, 80])
  ben = Division(line_count, [12, 20, 31, 60, 83])
  cara = Division(line_count, [13, 30, 45, 60, 86])
  print_comparison(ann, ben)

  agreed = cuts.consensus([ann, ben, cara], tolerance, min_support: 2)
  print_consensus(agreed)
  print_settlement(agreed, ["Ann", "Ben", "Cara"])
}
