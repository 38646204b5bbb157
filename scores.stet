part of cuts

// An exact score. It's kept in lowest terms, so `==` compares values.
pub type Fraction { pub readonly numerator: Int, pub readonly denominator: Int }
  where numerator >= 0 and denominator > 0
  claim share_no_factor(@numerator, @denominator)

pub Fraction is Equal

pub Fraction is Shown {
  fn text(self) -> Text { "{@numerator}/{@denominator}" }
}

pub fn Fraction.new(numerator: Int, denominator: Int) -> Fraction {
  require numerator >= 0, denominator > 0
  claim result.is_ratio(numerator, denominator)

  divisor = numerator.gcd(denominator)
  proof dividing_leaves_no_factor(numerator, denominator, divisor)
  Fraction { numerator: numerator / divisor, denominator: denominator / divisor }
}

pub fn Fraction.is_less_than(self, other: Fraction) -> Bool {
  claim result == (@numerator * other.denominator < other.numerator * @denominator)

  i128(@numerator) * other.denominator < i128(other.numerator) * @denominator
}

// Rounds the score, for display.
pub fn Fraction.to_float(self) -> F64 { F64(@numerator) / F64(@denominator) }

// Returns the share of the second division's cuts that have a partner, or none if it has no cuts.
pub fn Comparison.precision(self) -> Fraction? {
  claim is_share(result, @pairs.size, @pairs.size + @extra.size)

  share(@pairs.size, @pairs.size + @extra.size)
}

// Returns the share of the first division's cuts that have a partner, or none if it has no cuts.
pub fn Comparison.recall(self) -> Fraction? {
  claim is_share(result, @pairs.size, @pairs.size + @missed.size)

  share(@pairs.size, @pairs.size + @missed.size)
}

// Returns the share of both divisions' cuts that have a partner, which is also called the F1 score.
pub fn Comparison.agreement(self) -> Fraction {
  claim result.is_ratio(2 * @pairs.size, 2 * @pairs.size + @missed.size + @extra.size)
  claim result.numerator <= result.denominator

  // It's only perfect if nothing is missed or extra.
  claim (result.numerator == result.denominator) == (@missed.is_empty() and @extra.is_empty())

  @share_of_all_cuts(2 * @pairs.size)
}

// The same as `agreement`, but a near miss earns nothing.
pub fn Comparison.exact_agreement(self) -> Fraction {
  spec exact = @pairs.count(pair => pair.first == pair.second)

  claim result.is_ratio(2 * exact, 2 * @pairs.size + @missed.size + @extra.size)
  claim result.numerator <= result.denominator

  // It's only perfect if every cut is exact. This also settles the score where nobody cut.
  claim (result.numerator == result.denominator)
    == (exact == @pairs.size and @missed.is_empty() and @extra.is_empty())

  @share_of_all_cuts(2 * @exact().size)
}

// Two divisions that both leave the list whole agree fully.
fn Comparison.share_of_all_cuts(self, count: Int) -> Fraction {
  share(count, 2 * @pairs.size + @missed.size + @extra.size) else Fraction(1, 1)
}

fn share(count: Int, total: Int) -> Fraction? {
  if total == 0 { none } else { Fraction(count, total) }
}

spec fn share_no_factor(a: Int, b: Int) -> Bool {
  every factor: Int {
    if factor > 1 { a % factor != 0 or b % factor != 0 }
  }
}

spec fn Fraction.is_ratio(self, count: Int, total: Int) -> Bool {
  @numerator * total == count * @denominator
}

spec fn is_share(score: Fraction?, count: Int, total: Int) -> Bool {
  if score is some(fraction) { total > 0 and fraction.is_ratio(count, total) } else { total == 0 }
}
