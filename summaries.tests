// Sums up the package's answers as tuples, which keeps the tests' expectations short.
import ./cuts { Basis, Candidate, Consensus, Outcome, Settlement }

// Lists each candidate's position with those of its votes.
pub fn groups(candidates: [Candidate]) -> List<(Int, List<Int>)> {
  candidates.map(one => (one.position, one.votes.map(vote => vote.position)))
}

// Lists each dispute's start, end and disagreements.
pub fn disputed(agreed: Consensus) -> List<(Int, Int, Int)> {
  agreed.disputes().map(one => (one.stretch.start, one.stretch.end, one.disagreements))
}

// Lists each final cut's position and basis, with the positions of its votes.
pub fn finals(settled: Settlement) -> List<(Int, Basis, List<Int>)> {
  settled.final_cuts.map(cut => (cut.position, cut.basis, cut.votes.map(vote => vote.position)))
}

// Lists each open dispute's start, end, disagreements and standing cuts.
pub fn still_open(settled: Settlement) -> List<(Int, Int, Int, List<Int>)> {
  settled.open_disputes.map(
    open => (open.stretch.start, open.stretch.end, open.disagreements, open.standing_cuts)
  )
}

// Lists each division's cuts that had this outcome.
pub fn cuts_with(outcome: Outcome, settled: Settlement) -> List<List<Int>> {
  settled.accounts.map(
    own => own.filter(entry => entry.outcome == outcome).map(entry => entry.position)
  )
}
