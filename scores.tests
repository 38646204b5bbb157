import ./samples { PieceSize, divisions_after }

test "a fraction is in lowest terms" {
  expect Fraction(4, 6) == Fraction(2, 3)
  expect "{Fraction(4, 6)} {Fraction(0, 7)} {Fraction(7, 7)}" == "2/3 0/1 1/1"
  expect Fraction(3, 4).to_float() == 0.75
}

test "fractions are compared exactly, even where floats would tie" {
  top = Int.max_value()
  lower = Fraction(top - 2, top - 1)
  higher = Fraction(top - 1, top)
  expect lower.is_less_than(higher)
  expect not higher.is_less_than(lower) and not lower.is_less_than(lower)
}

test "scores are shares of the cuts" {
  found = compare(Division(60, [10, 20, 30]), Division(60, [10, 21, 40, 45, 50]), 1)
  expect found.precision() == Fraction(2, 5) and found.recall() == Fraction(2, 3)
  expect found.agreement() == Fraction(1, 2) and found.exact_agreement() == Fraction(1, 4)
}

test "two divisions with no cuts agree fully" {
  found = compare(Division(9, []), Division(9, []), 1)
  expect found.precision() is none and found.recall() is none
  expect found.agreement() == Fraction(1, 1) and found.exact_agreement() == Fraction(1, 1)
}

test "making no cuts earns nothing against someone who made some" {
  found = compare(Division(9, [4]), Division(9, []), 9)
  expect found.precision() is none and found.recall() == Fraction(0, 1)
  expect found.agreement() == Fraction(0, 1) and found.exact_agreement() == Fraction(0, 1)
}

test "any two small fractions compare as their values do" {
  for a in 0..13 {
    for b in 1..13 {
      for x in 0..13 {
        for y in 1..13 {
          expect (Fraction(a, b) == Fraction(x, y)) == (a * y == x * b)
          expect Fraction(a, b).is_less_than(Fraction(x, y)) == (a * y < x * b)
        }
      }
    }
  }
}

test "a large common factor is taken out" (numerator: u16, denominator: u16, factor: u32) {
  scale = Int(factor) + 1
  expect Fraction(numerator * scale, (Int(denominator) + 1) * scale)
    == Fraction(numerator, Int(denominator) + 1)
}

test "a swap keeps the agreement, and exchanges precision with recall" (
  first: List<PieceSize>,
  second: List<PieceSize>,
) {
  both = divisions_after([first, second])
  tolerance = each(0, 1, 3)
  found = compare(both[0], both[1], tolerance)
  swapped = compare(both[1], both[0], tolerance)
  expect swapped.agreement() == found.agreement()
  expect swapped.exact_agreement() == found.exact_agreement()
  expect swapped.precision() == found.recall() and swapped.recall() == found.precision()
}
