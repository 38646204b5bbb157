// Why a division's ballots make its account.
part of cuts

proof fn sorted_entries_are_the_cuts(
  found: Consensus,
  division: Int,
  unsorted: [AccountEntry],
  account: [AccountEntry],
) {
  require 0 <= division < found.division_count, is_permutation(account, unsorted)
  require unsorted.size == found.ballots.of(division).size,
    every at, ballot in found.ballots.of(division) { unsorted[at].position == ballot.cut }
  require every j in 0..account.size {
    every i in 0..j { account[i].position <= account[j].position }
  }

  claim account.map(entry => entry.position) == found.own_cuts(division)

  prove are_ballots_of(found.ballots.of(division), division, found.candidates)
  prove every j in 0..unsorted.size {
    every i in 0..j { unsorted[i].position != unsorted[j].position }
  }

  prove every cut in found.own_cuts(division) {
    any entry in unsorted { entry.position == cut }
  }

  rising_lists_are_equal(account.map(entry => entry.position), found.own_cuts(division))
}

proof fn freed_ballots_are_covered(found: Consensus, division: Int, rulings: [Ruling]) {
  require 0 <= division < found.division_count
  claim every ballot in found.ballots.of(division) {
    found.is_freed_by_any(division, ballot.cut, rulings) == is_covered(ballot.candidate, rulings)
  }
}
