// Polynomials of degree two or less in x and y, with integer coefficients of any size. Nothing here
// rounds or overflows.

part proofs/kinds, proofs/scaling

import big { Integer }

// a x² + b xy + c y² + d x + e y + f
pub data Quadratic { a: Integer, b: Integer, c: Integer, d: Integer, e: Integer, f: Integer }

// What the solutions of an equation look like, with an example of each.
pub type Kind =
  | ellipse                   // x² + 2y² = 1. A circle is one too.
  | parabola                  // x² = y
  | hyperbola                 // xy = 1
  | point                     // x² + y² = 0
  | crossing_lines            // xy = 0
  | parallel_lines            // x² = 1
  | double_line               // x² = 0
  | line                      // x = 0
  | imaginary_ellipse         // x² + y² = -1
  | imaginary_parallel_lines  // x² = -1
  | contradiction             // 1 = 0
  | plane                     // 0 = 0

pub fn Quadratic.new(a: Int, b: Int, c: Int, d: Int, e: Int, f: Int) -> Quadratic {
  claim result.terms() == Terms { a, b, c, d, e, f }

  Quadratic {
    a: Integer.from_int(a),
    b: Integer.from_int(b),
    c: Integer.from_int(c),
    d: Integer.from_int(d),
    e: Integer.from_int(e),
    f: Integer.from_int(f),
  }
}

pub fn Quadratic.times(self, factor: Integer) -> Quadratic {
  claim result.terms() == @terms().times(factor.value())

  Quadratic {
    a: @a.mul(factor),
    b: @b.mul(factor),
    c: @c.mul(factor),
    d: @d.mul(factor),
    e: @e.mul(factor),
    f: @f.mul(factor),
  }
}

// Divides out the common factor, and makes the first nonzero coefficient positive. All the nonzero
// multiples of a polynomial have the same lowest terms.
pub fn Quadratic.in_lowest_terms(self) -> Quadratic {
  claim @terms().reduces_to(result.terms()) by { content_divides(@terms()) }

  content = gcd(gcd(gcd(gcd(gcd(@f, @e), @d), @c), @b), @a)
  if content.is_zero() { return self }
  Quadratic {
    a: quotient(@a, content),
    b: quotient(@b, content),
    c: quotient(@c, content),
    d: quotient(@d, content),
    e: quotient(@e, content),
    f: quotient(@f, content),
  }
}

// The result has the sign of `second`, or of `first` if `second` is zero. The library's gcd has no
// claims for a proof to use.
fn gcd(first: Integer, second: Integer) -> Integer {
  claim result.value() == euclid(first.value(), second.value())

  var dividend = first, divisor = second
  while dividend.div_rem_floor(divisor) is some(division) {
    invariant euclid(dividend.value(), divisor.value()) == euclid(first.value(), second.value())

    dividend = divisor
    divisor = division.remainder
  }

  dividend
}

fn quotient(dividend: Integer, divisor: Integer) -> Integer {
  require not divisor.is_zero()

  claim if divides(divisor.value(), dividend.value()) {
    result.value() * divisor.value() == dividend.value()
  }

  division = dividend.div_rem_floor(divisor) else panic("the divisor isn't zero")
  division.quotient
}

// The kind of the set of points where the polynomial is zero.
pub fn Quadratic.kind(self) -> Kind {
  claim result == @terms().kind() by { the_shortcuts_agree(@terms()) }

  if @a.is_zero() and @b.is_zero() and @c.is_zero() {
    if not @d.is_zero() or not @e.is_zero() { return :line }
    return if @f.is_zero() { :plane } else { :contradiction }
  }

  determinant = @determinant().sign()
  spread = discriminant(@a, @b, @c).sign()
  if spread > 0 {
    return if determinant == 0 { :crossing_lines } else { :hyperbola }
  }

  if spread < 0 {
    if determinant == 0 { return :point }
    return if determinant == @a.sign() { :imaginary_ellipse } else { :ellipse }
  }

  if determinant != 0 { return :parabola }

  // Only parallel lines are left, and they're counted where they cross one of the axes.
  gap = if @a.is_zero() { discriminant(@c, @e, @f) } else { discriminant(@a, @d, @f) }
  if gap.is_zero() { return :double_line }
  if gap.negative { :imaginary_parallel_lines } else { :parallel_lines }
}

// Half the determinant of the matrix with rows (2a, b, d), (b, 2c, e) and (d, e, 2f).
pub fn Quadratic.determinant(self) -> Integer {
  claim 2 * result.value() == @terms().determinant()

  mixed = @b.mul(@d).mul(@e).sub(@a.mul(@e).mul(@e)).sub(@c.mul(@d).mul(@d))
  mixed.sub(@f.mul(discriminant(@a, @b, @c)))
}

// The discriminant of a t² + b t + c.
pub fn discriminant(a: Integer, b: Integer, c: Integer) -> Integer {
  claim result.value() == b.value() * b.value() - 4 * a.value() * c.value()

  b.mul(b).sub(a.mul(c).mul_int(4))
}

// The claims are written in terms of these definitions, whose numbers have no bounds.

pub spec data Terms { a: Int, b: Int, c: Int, d: Int, e: Int, f: Int }

pub spec fn Quadratic.terms(self) -> Terms {
  Terms { a: @a.value(), b: @b.value(), c: @c.value(), d: @d.value(), e: @e.value(), f: @f.value() }
}

pub spec fn Terms.times(self, k: Int) -> Terms {
  Terms { a: @a * k, b: @b * k, c: @c * k, d: @d * k, e: @e * k, f: @f * k }
}

pub spec fn Terms.reduces_to(self, lowest: Terms) -> Bool {
  if @content() == 0 { lowest == self } else { lowest.times(@content()) == self }
}

spec fn Terms.content(self) -> Int {
  euclid(euclid(euclid(euclid(euclid(@f, @e), @d), @c), @b), @a)
}

spec fn euclid(x: Int, y: Int) -> Int {
  decreases max(y, -y)

  if y == 0 { x } else { euclid(y, x.floor_mod(y)) }
}

// The value at the point (x / w, y / w), times w².
pub spec fn Terms.at(self, x: Int, y: Int, w: Int) -> Int {
  @a * x * x + @b * x * y + @c * y * y + @d * x * w + @e * y * w + @f * w * w
}

pub spec fn Terms.determinant(self) -> Int {
  2 * @a * (4 * @c * @f - @e * @e) - @b * (2 * @b * @f - @e * @d) + @d * (@b * @e - 2 * @c * @d)
}

pub spec fn Terms.leading_minor(self) -> Int { 4 * @a * @c - @b * @b }

pub spec fn Terms.other_minors(self) -> Int { (4 * @a * @f - @d * @d) + (4 * @c * @f - @e * @e) }

// The textbook's classification, by the invariants of the conic's matrix.
pub spec fn Terms.kind(self) -> Kind {
  if @a == 0 and @b == 0 and @c == 0 {
    if @d != 0 or @e != 0 { return :line }
    return if @f != 0 { :contradiction } else { :plane }
  }

  if @determinant() != 0 {
    if @leading_minor() < 0 { return :hyperbola }
    if @leading_minor() == 0 { return :parabola }
    return if (@a + @c > 0) != (@determinant() > 0) { :ellipse } else { :imaginary_ellipse }
  }

  if @leading_minor() < 0 { return :crossing_lines }
  if @leading_minor() > 0 { return :point }
  if @other_minors() < 0 { return :parallel_lines }
  if @other_minors() > 0 { :imaginary_parallel_lines } else { :double_line }
}
