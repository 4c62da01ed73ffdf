// The arithmetic behind the claims about `Hatch.new`.
part of hatch

proof fn dividing_gives_lowest_terms(a: Component, b: Component, divisor: Int, p: Int, q: Int) {
  require a != 0 or b != 0, divisor.abs() == a.gcd(b), a == p * divisor, b == q * divisor
  require -max_component <= p <= max_component, -max_component <= q <= max_component
  claim p.gcd(q) == 1

  common = p.gcd(q)
  greatest = a.gcd(b)
  multiple_divides(a, divisor.sign() * (p / common), common * greatest)
  multiple_divides(b, divisor.sign() * (q / common), common * greatest)
}

proof fn multiple_divides(number: Int, factor: Int, divisor: Int) {
  require divisor > 0, number == factor * divisor
  claim number % divisor == 0
}

proof fn lowest_terms_are_unique(a: Hatch, b: Hatch) {
  require a.across.gcd(a.up) == 1, b.across.gcd(b.up) == 1, a.across * b.up == a.up * b.across
  claim a.across == b.across and a.up == b.up

  if a.across > 0 and b.across > 0 {
    lowest_terms_divide(a.across, a.up, b.across, b.up)
    lowest_terms_divide(b.across, b.up, a.across, a.up)
  }
}

// Euclid's lemma: if q / p is in lowest terms and equals s / r, then p divides r.
proof fn lowest_terms_divide(p: Component, q: Component, r: Component, s: Component) {
  require p > 0, r > 0, p.gcd(q) == 1, p * s == q * r
  claim r % p == 0

  // The greatest common divisor of p * r and q * r is r, and p divides both.
  prove 1 <= p * r <= 1_000_000 and -1_000_000 <= q * r <= 1_000_000

  common = (p * r).gcd(q * r)
  multiple_divides(q * r, q, r)
  extra = common / r
  prove p == p * r / common * extra
  multiple_divides(q, q * r / common, extra)
  prove common == r  // `extra` divides both p and q, so it's 1.
  multiple_divides(p * r, r, p)
}

proof fn nearest_root_is_unique(number: Int, a: Int, b: Int) {
  require a >= 1, square(2 * a - 1) <= number < square(2 * a + 1)
  require b >= 1, square(2 * b - 1) <= number < square(2 * b + 1)
  claim a == b
}

proof fn squares_keep_order(a: Int, b: Int) {
  require a >= 0, b >= 0
  claim (a <= b) == (square(a) <= square(b))
}

proof fn rounding_keeps_spacing(spacing: Int, length_squared: Int, pitch: Int) {
  require spacing >= 1, length_squared >= 1, pitch >= 1
  require square(2 * pitch - 1) <= square(2 * spacing) * length_squared < square(2 * pitch + 1)
  claim square(2 * spacing - 1) * length_squared
    <= square(2 * pitch)
    <= square(2 * spacing + 1) * length_squared

  // Half a level is no larger a part of the pitch than half a micrometer is of the spacing.
  squares_keep_order((2 * spacing - 1) * (2 * pitch + 1), 4 * spacing * pitch)
  mul_monotonic(
    square(2 * spacing) * length_squared,
    square(2 * pitch + 1),
    square(2 * spacing - 1),
  )
  prove square(2 * pitch) * square(2 * spacing)
    <= square(2 * spacing + 1) * length_squared * square(2 * spacing)
}
