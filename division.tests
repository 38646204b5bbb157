test "cuts can come in any order" {
  expect Division(10, [7, 2, 5]).cuts == [2, 5, 7]
  expect Division(10, [7, 2]) == Division(10, [2, 7])
}

test "a cut has to lie between two items" {
  cut = each(Int.min_value(), -1, 0, 10, 11, Int.max_value())
  expect Division(10, [4, cut]) fails :cut_outside(cut)
  expect Division(10, [1, 9]).cuts == [1, 9]
}

expect Division(10, [4, 7, 4]) fails :repeated_cut(4)
expect Division(-1, []) fails :negative_length(-1)

test "of several faults, the length is reported, then a cut that's outside, and then a repeated one" {
  expect Division(-1, [3]) fails :negative_length(-1)
  expect Division(10, [7, 7, 12, 0]) fails :cut_outside(12)
  expect Division(10, [7, 7, 4, 4]) fails :repeated_cut(4)
}

test "the pieces cover the list" {
  expect Division(10, [3]).pieces() == [Stretch { start: 0, end: 3 }, Stretch { start: 3, end: 10 }]
  expect Division(1, []).pieces() == [Stretch { start: 0, end: 1 }]
  expect Division(0, []).pieces().is_empty()
}

test "a refusal names the number at fault" {
  expect "{Problem.negative_length(-1)}" == "a list can't have -1 items"
  expect "{Problem.cut_outside(0)}" == "the cut at 0 isn't between two items of the list"
  expect "{Problem.repeated_cut(4)}" == "the cut at 4 is given more than once"
}
