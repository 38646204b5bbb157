// Settles large consensuses whose answers are known, and logs how long each took.
import cuts { Consensus, Division, Ruling, Settlement, Stretch }
import ./answers { check }

// Each of these takes well under a second, unless some step has become quadratic.
fn settle_in_time(agreed: Consensus, rulings: [Ruling], what: Str) -> Settlement
    fails cuts.Problem {
  start = Clock.monotonic()
  settled = agreed.settle(rulings)
  time = Clock.monotonic() - start
  Log.line("{what}: {time}")
  if time > 5s { panic("{what} took too long") }
  settled
}

fn check_all_ruled(settled: Settlement, positions: [Int], votes_each: Int, what: Str) {
  check(settled.division().cuts == positions, what)
  check(settled.final_cuts.all(cut => cut.basis is :ruled and cut.votes.size == votes_each), what)
  check(settled.accounts.sum(own => own.size) == votes_each * positions.size, what)
  check(settled.accounts.all(own => own.all(entry => entry.outcome is :upheld)), what)
  check(settled.open_disputes.is_empty(), what)
}

fn a_ruling_for_each_dispute() {
  marked = Division(2_000_000, List.filled_by(100_000, index => 20 * index + 10))
  agreed = cuts.consensus([marked, marked, Division(2_000_000, [])], 1, 2)
  rulings = settle_in_time(agreed, [], "no rulings").open_disputes
    .map(open => Ruling { stretch: open.stretch, cuts: [open.candidates[0].position + 1] })

  settled = settle_in_time(agreed, rulings.reversed(), "100,000 rulings")
  check_all_ruled(settled, marked.cuts.map(cut => cut + 1), 2, "100,000 rulings")

  half = settle_in_time(agreed, rulings[..50_000], "50,000 rulings")
  check(half.open_disputes.flat_map(open => open.standing_cuts) == marked.cuts[50_000..], "half")
}

// Neither a ruling nor a ruled cut should cost anything for the divisions with no vote near it.
fn a_division_for_each_cut() {
  count = 100_000
  length = 20 * count
  agreed = cuts.consensus(List.filled_by(count, index => Division(length, [20 * index + 10])), 1, 1)
  moved = List.filled_by(count, index => 20 * index + 11)

  small =
    moved.map(cut => Ruling { stretch: Stretch { start: cut - 2, end: cut + 1 }, cuts: [cut] })
  check_all_ruled(settle_in_time(agreed, small, "small rulings"), moved, 1, "small rulings")

  whole = Ruling { stretch: Stretch { start: 0, end: length }, cuts: moved }
  check_all_ruled(settle_in_time(agreed, [whole], "one ruling"), moved, 1, "one ruling")
}

// Siding on one dispute shouldn't cost anything for the cuts elsewhere.
fn siding_on_each_dispute() {
  marked = Division(2_000_000, List.filled_by(100_000, index => 20 * index + 10))
  unmarked = Division(2_000_000, [])

  start = Clock.monotonic()
  agreed = cuts.consensus([marked, unmarked, unmarked], 1, 2)
  rulings = agreed.disputes().map(dispute => agreed.side_with(0, dispute.stretch))
  settled = agreed.settle(rulings)
  time = Clock.monotonic() - start
  Log.line("siding 100,000 times: {time}")
  if time > 5s { panic("siding took too long") }

  check(rulings.size == 100_000, "siding")
  check_all_ruled(settled, marked.cuts, 1, "siding")
}

fn main() {
  a_ruling_for_each_dispute()
  a_division_for_each_cut()
  siding_on_each_dispute()
}
