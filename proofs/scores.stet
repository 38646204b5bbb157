// Why a fraction is in lowest terms, and why each value has only one.
part of cuts

proof fn dividing_leaves_no_factor(a: Int, b: Int, divisor: Int) {
  require a >= 0, 0 < b <= Int.max_value(), divisor > 0, a % divisor == 0, b % divisor == 0
  require every d: Int {
    if d > 0 and a % d == 0 and b % d == 0 { divisor % d == 0 }
  }

  claim share_no_factor(a / divisor, b / divisor)

  prove every factor: Int {
    if factor > 1 { (a / divisor) % factor != 0 or (b / divisor) % factor != 0 }
  } by {
    if (a / divisor) % factor == 0 and (b / divisor) % factor == 0 {
      // Then `divisor * factor` would be a greater common divisor.
      divides_product(a, divisor, factor)
      divides_product(b, divisor, factor)
    }
  }
}

proof fn divides_product(n: Int, divisor: Int, factor: Int) {
  require n >= 0, divisor > 0, factor > 0, n % divisor == 0, (n / divisor) % factor == 0
  claim n % (divisor * factor) == 0
}

// No fraction x/y that's equal to a/b has a smaller denominator. If one did, Euclid's algorithm
// would make smaller ones from it, until one showed a factor that a and b share.
proof fn lowest_terms_are_least(a: Int, b: Int, x: Int, y: Int) {
  require a >= 0, 0 < b <= Int.max_value(), x >= 0, y > 0, share_no_factor(a, b), a * y == x * b
  decreases y
  claim b <= y

  if y < b {
    times = b / y
    if b % y == 0 {
      prove b == times * y
      prove times > 1 and a % times == 0 and b % times == 0
    } else {
      lowest_terms_are_least(a, b, a - times * x, b % y)
    }
  }
}
