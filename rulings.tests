import ./samples { consensus_of, ruling, transcript }

test "a ruling's stretch has to be inside the list" {
  top = Int.max_value()
  (start, end) = each((90, 101), (-1, 5), (0, top), (Int.min_value(), top), (top, Int.min_value()))
  expect transcript().settle([ruling(40, 50), ruling(start, end)]) fails :ruling_outside(1)
}

test "a ruling has to cover a position" {
  (start, end) = each((5, 6), (9, 4), (5, 5), (100, 0))
  expect transcript().settle([ruling(40, 50), ruling(start, end)]) fails :ruling_covers_nothing(1)
  expect transcript().settle([ruling(5, 7, [6])]).division().cuts == [6, 12, 30, 45, 60]
  expect consensus_of(0, [[]], 0, 1).settle([ruling(0, 0)]) fails :ruling_covers_nothing(0)
}

test "a ruling has to cover its cuts" {
  cut = each(10, 20, 50, Int.min_value(), Int.max_value())
  expect transcript().settle([ruling(10, 20, [15, cut])]) fails :ruled_cut_not_covered(0, cut)
  expect transcript().settle([ruling(10, 20, [19, 11])]).division().cuts == [11, 19, 30, 45, 60]
}

test "a ruling can't repeat a cut" {
  expect transcript().settle([ruling(10, 20, [15, 15])]) fails :ruled_cut_repeated(0, 15)
  expect transcript()
    .settle([ruling(0, 5), ruling(10, 20, [15, 11, 15])]) fails :ruled_cut_repeated(1, 15)
}

test "two rulings can't cover the same position, even where they agree" {
  other = each(ruling(18, 30), ruling(10, 20), ruling(14, 16), ruling(0, 12), ruling(0, 40))
  expect transcript().settle([ruling(10, 20), other]) fails :overlapping_rulings(0, 1)
  expect transcript()
    .settle([ruling(50, 60), other, ruling(70, 80), ruling(10, 20)]) fails :overlapping_rulings(
      1,
      3,
    )
}

test "two rulings can share an item" {
  expect transcript().settle([ruling(10, 20), ruling(19, 30)]).division().cuts == [30, 45, 60]
}

test "the first ruling with a fault of its own is named, before any overlap" {
  expect transcript().settle([
    ruling(10, 20),
    ruling(10, 20),
    ruling(50, 51),
    ruling(-1, 5),
  ]) fails :ruling_covers_nothing(2)
}

test "of a ruling's faults, the stretch is reported, then a cut that's outside, then a repeated one" {
  agreed = transcript()
  expect agreed.settle([ruling(10, 11, [50])]) fails :ruling_covers_nothing(0)
  expect agreed.settle([ruling(10, 20, [15, 15, 25, 5])]) fails :ruled_cut_not_covered(0, 25)
  expect agreed.settle([ruling(10, 20, [17, 17, 12, 12])]) fails :ruled_cut_repeated(0, 12)
}

test "of several overlaps, the earliest in the list of items is reported" {
  rulings = [ruling(50, 60), ruling(55, 65), ruling(15, 25), ruling(10, 20)]
  expect transcript().settle(rulings) fails :overlapping_rulings(2, 3)
}

test "a refusal says which ruling is at fault, and why" {
  expect "{Problem.ruling_outside(2)}" == "the ruling at index 2 goes outside the list"
  expect "{Problem.ruling_covers_nothing(0)}" == "the ruling at index 0 covers no position"
  expect "{Problem.ruled_cut_not_covered(1, 20)}"
    == "the ruling at index 1 has a cut at 20, which it doesn't cover"
  expect "{Problem.ruled_cut_repeated(1, 15)}"
    == "the ruling at index 1 has the cut at 15 more than once"
  expect "{Problem.overlapping_rulings(0, 3)}"
    == "the rulings at indexes 0 and 3 cover the same position"
}
