// `==` on fractions compares their values.
part of cuts

pub proof fn equal_values_are_equal_fractions(a: Fraction, b: Fraction) {
  claim (a == b) == (a.numerator * b.denominator == b.numerator * a.denominator)

  if a.numerator * b.denominator == b.numerator * a.denominator {
    lowest_terms_are_least(a.numerator, a.denominator, b.numerator, b.denominator)
    lowest_terms_are_least(b.numerator, b.denominator, a.numerator, a.denominator)
  }
}
