// Compares two divisions of the same list into consecutive pieces, builds a consensus from
// several, and settles its disputes by a judge's rulings.
//
// A cut's position is the number of items before it. So with items counted from 0, a cut at 3
// starts a new piece with item 3.

pub module

part stretch, division, comparison, differences, scores, consensus, disputes
part rulings, settlement, ruled_votes, accounts, siding, ballots

// A promise about one call is a claim on that function. A promise about several calls, or about
// what follows from those claims, is a law. Each law's `require` and `claim` lines are the promise,
// and the lines after them are only steps for the prover.
part laws/comparison
part laws/consensus
part laws/disputes
part laws/scores
part laws/settlement
part laws/siding

// Lemmas, which promise a caller nothing. Each file serves the code and the laws of the same name.
part proofs/accounts
part proofs/ballots
part proofs/comparison
part proofs/consensus
part proofs/disputes
part proofs/lists
part proofs/ruled_votes
part proofs/scores
part proofs/settlement
part proofs/siding

import ./pairing
import ./rules {
  apart, are_close, are_in_division_order, is_best_pairing, is_counted, is_fair_count, is_in_order,
  is_mirror, is_rising, positions_of, share_no_vote,
}
import ./turns {
  after_turn, distance_to, is_ahead, is_firm, is_strongest_first, is_unused, is_whole_count, makers,
  quorum_of, standing, support_for, took_turns, unused_after, vote_from,
}
import ./voting

// Why an input was refused.
pub type Problem =
  | negative_length(Int)
  | cut_outside(Int)
  | repeated_cut(Int)
  | negative_tolerance(Int)
  | different_lengths(Int, Int)
  | no_divisions
  | support_out_of_range(Int)
  // These start with the index of the ruling at fault, in the list that was given.
  | ruling_outside(Int)
  | ruling_covers_nothing(Int)
  | ruled_cut_not_covered(Int, Int)
  | ruled_cut_repeated(Int, Int)
  | overlapping_rulings(Int, Int)
  // These come from siding with a division.
  | no_such_division(Int)
  | stretch_outside(Stretch)
  | stretch_covers_nothing(Stretch)

pub Problem is Shown {
  fn text(self) -> Text {
    match self {
      :negative_length(length) => "a list can't have {length} items"
      :cut_outside(cut) => "the cut at {cut} isn't between two items of the list"
      :repeated_cut(cut) => "the cut at {cut} is given more than once"
      :negative_tolerance(tolerance) => "the tolerance can't be negative, but it's {tolerance}"
      :different_lengths(one, other) => "one division is of {one} items, and another of {other}"
      :no_divisions => "a consensus needs at least one division"
      :support_out_of_range(support) =>
        "min_support is {support}, but has to be from 1 to the number of divisions"
      :ruling_outside(index) => "the ruling at index {index} goes outside the list"
      :ruling_covers_nothing(index) => "the ruling at index {index} covers no position"
      :ruled_cut_not_covered(index, cut) =>
        "the ruling at index {index} has a cut at {cut}, which it doesn't cover"
      :ruled_cut_repeated(index, cut) =>
        "the ruling at index {index} has the cut at {cut} more than once"
      :overlapping_rulings(one, other) =>
        "the rulings at indexes {one} and {other} cover the same position"
      :no_such_division(index) => "there's no division at index {index}"
      :stretch_outside(stretch) =>
        "the stretch {stretch.start}..{stretch.end} goes outside the list"
      :stretch_covers_nothing(stretch) =>
        "the stretch {stretch.start}..{stretch.end} covers no position"
    }
  }
}
