// What stays true while the ballots are listed, one candidate at a time.
part of cuts

spec fn are_from_different_divisions(votes: [Vote], division_count: Int) -> Bool {
  (every vote in votes { 0 <= vote.division < division_count }) and are_in_division_order(votes)
}

spec fn have_new_ballots(
  ballots: [List<Ballot>],
  before: [List<Ballot>],
  votes: [Vote],
  candidate: Int,
) -> Bool {
  ballots.size == before.size and every division, own in ballots {
    (own == before[division] or any vote in votes { vote.division == division })
      and every vote in votes {
        if vote.division == division {
          own == before[division] + [Ballot { cut: vote.position, candidate }]
        }
      }
  }
}

spec fn are_laid_out(items: [Ballot], starts: [Int], by_division: [List<Ballot>]) -> Bool {
  starts.size == by_division.size + 1
    and starts[by_division.size] == items.size
    and every division, own in by_division {
      0 <= starts[division] <= starts[division + 1] <= items.size
        and items[starts[division]..starts[division + 1]] == own
    }
}
