// The arithmetic behind the claims about `Hatch.new`.
part of hatch

proof fn dividing_gives_lowest_terms(a: Component, b: Component, divisor: Int, p: Int, q: Int) {
  require a != 0 or b != 0, divisor.abs() == a.gcd(b), a == p * divisor, b == q * divisor
  require -max_component <= p <= max_component, -max_component <= q <= max_component
  claim p.gcd(q) == 1

  common = p.gcd(q)
  greatest = a.gcd(b)
  prove p == p / common * common and q == q / common * common
  prove a == divisor.sign() * (p / common) * (common * greatest)
  prove b == divisor.sign() * (q / common) * (common * greatest)
  multiple_divides(a, divisor.sign() * (p / common), common * greatest)
  multiple_divides(b, divisor.sign() * (q / common), common * greatest)
  prove 1 <= common * greatest <= max_component * max_component
  prove greatest % (common * greatest) == 0
}

proof fn multiple_divides(number: Int, factor: Int, divisor: Int) {
  require divisor > 0, number == factor * divisor
  claim number % divisor == 0
}

proof fn parallel_is_transitive(ax: Int, ay: Int, bx: Int, by: Int, cx: Int, cy: Int) {
  require bx != 0 or by != 0, ax * by == ay * bx, bx * cy == by * cx
  claim ax * cy == ay * cx

  prove (ax * cy - ay * cx) * bx == 0
  prove (ax * cy - ay * cx) * by == 0
}

proof fn lowest_terms_are_unique(a: Hatch, b: Hatch) {
  require a.across.gcd(a.up) == 1, b.across.gcd(b.up) == 1, a.across * b.up == a.up * b.across
  claim a.across == b.across and a.up == b.up

  if a.across > 0 and b.across > 0 {
    lowest_terms_divide(a.across, a.up, b.across, b.up)
    lowest_terms_divide(b.across, b.up, a.across, a.up)
    prove a.across == b.across
  } else {
    prove a.across == 0 and b.across == 0
    multiple_divides(a.up, 1, a.up)
    multiple_divides(b.up, 1, b.up)
    prove 1 % a.up == 0 and 1 % b.up == 0
  }
}

// Euclid's lemma: if q / p is in lowest terms and equals s / r, then p divides r.
proof fn lowest_terms_divide(p: Component, q: Component, r: Component, s: Component) {
  require p > 0, r > 0, p.gcd(q) == 1, p * s == q * r
  claim r % p == 0

  // The greatest common divisor of p * r and q * r is r, and p divides both.
  prove 1 <= p * r <= 1_000_000 and -1_000_000 <= q * r <= 1_000_000

  common = (p * r).gcd(q * r)
  multiple_divides(p * r, p, r)
  multiple_divides(q * r, q, r)
  prove common % r == 0
  extra = common / r
  prove common == extra * r and 1 <= extra <= common
  prove p * r == p * r / common * common and q * r == q * r / common * common
  prove p == p * r / common * extra
  prove q == q * r / common * extra
  multiple_divides(p, p * r / common, extra)
  multiple_divides(q, q * r / common, extra)
  prove 1 % extra == 0
  prove common == r
  multiple_divides(p * r, r, p)
  multiple_divides(q * r, s, p)
}

proof fn nearest_root_is_unique(number: Int, a: Int, b: Int) {
  require a >= 1, square(2 * a - 1) <= number < square(2 * a + 1)
  require b >= 1, square(2 * b - 1) <= number < square(2 * b + 1)
  claim a == b

  squares_keep_order(2 * a + 1, 2 * b - 1)
  squares_keep_order(2 * b + 1, 2 * a - 1)
}

proof fn squares_keep_order(a: Int, b: Int) {
  require a >= 0, b >= 0
  claim (a <= b) == (square(a) <= square(b))
}

proof fn rounding_keeps_spacing(spacing: Int, length_squared: Int, pitch: Int) {
  require spacing >= 1, length_squared >= 1, pitch >= 1
  require square(2 * pitch - 1) <= square(2 * spacing) * length_squared < square(2 * pitch + 1)
  claim square(2 * spacing - 1) * length_squared
    <= square(2 * pitch)
    <= square(2 * spacing + 1) * length_squared

  mul_monotonic(1, length_squared, square(2 * spacing))
  squares_keep_order(2 * pitch + 1, 2 * spacing)
  prove spacing <= pitch

  // Half a level is no larger a part of the pitch than half a micrometer is of the spacing.
  squares_keep_order((2 * spacing - 1) * (2 * pitch + 1), 4 * spacing * pitch)
  mul_monotonic(
    square(2 * spacing) * length_squared,
    square(2 * pitch + 1),
    square(2 * spacing - 1),
  )
  prove square(2 * spacing - 1) * length_squared * square(2 * spacing)
    <= square(2 * pitch) * square(2 * spacing)
  squares_keep_order(4 * spacing * pitch, (2 * spacing + 1) * (2 * pitch - 1))
  mul_monotonic(
    square(2 * pitch - 1),
    square(2 * spacing) * length_squared,
    square(2 * spacing + 1),
  )
  prove square(2 * pitch) * square(2 * spacing)
    <= square(2 * spacing + 1) * length_squared * square(2 * spacing)
}
