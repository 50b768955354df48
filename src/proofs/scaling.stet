// Why multiplying a polynomial through keeps its kind, its solutions and its lowest terms.

part of quadratic

pub proof fn multiples_reduce_alike(
  p: Terms,
  q: Terms,
  m: Int,
  n: Int,
  one: Quadratic,
  other: Quadratic,
) {
  require m != 0, n != 0, p.times(m) == q.times(n)
  require p.reduces_to(one.terms()), q.reduces_to(other.terms())

  claim one == other

  // The shared multiple's content is both p's times m, and q's times n.
  content_scales(p, m)
  content_scales(q, n)
  product(p.content(), m)
  product(q.content(), n)
  if p.content() == 0 {
    content_divides(p)
    content_divides(q)
  } else {
    prove other.terms().times(q.content() * n) == q.times(n)
    cancel(one.terms(), other.terms(), p.content() * m)
  }

  equal_terms_are_equal(one, other)
}

proof fn equal_terms_are_equal(one: Quadratic, other: Quadratic) {
  require one.terms() == other.terms()

  claim one == other

  one.a.equals_by_value(other.a)
  one.b.equals_by_value(other.b)
  one.c.equals_by_value(other.c)
  one.d.equals_by_value(other.d)
  one.e.equals_by_value(other.e)
  one.f.equals_by_value(other.f)
}

pub proof fn reducing_keeps_the_kind(q: Terms, lowest: Terms) {
  require q.reduces_to(lowest)

  claim lowest.kind() == q.kind()

  if q.content() != 0 { scaling_keeps_the_kind(lowest, q.content()) }
}

pub proof fn reducing_keeps_the_solutions(q: Terms, lowest: Terms, x: Int, y: Int, w: Int) {
  require q.reduces_to(lowest)

  claim (lowest.at(x, y, w) == 0) == (q.at(x, y, w) == 0)

  if q.content() != 0 {
    prove lowest.times(q.content()).at(x, y, w) == lowest.at(x, y, w) * q.content()
  }
}

proof fn scaling_keeps_the_kind(q: Terms, k: Int) {
  require k != 0

  claim q.times(k).kind() == q.kind()

  spec scaled = q.times(k)
  square(k)
  prove scaled.leading_minor() == q.leading_minor() * (k * k)
  product(q.leading_minor(), k * k)
  prove scaled.other_minors() == q.other_minors() * (k * k)
  product(q.other_minors(), k * k)
  prove scaled.determinant() == (q.determinant() * k) * (k * k)
  product(q.determinant(), k)
  product(q.determinant() * k, k * k)
  product(q.a + q.c, k)
}

proof fn cancel(p: Terms, q: Terms, k: Int) {
  require k != 0, p.times(k) == q.times(k)

  claim p == q
}

proof fn content_scales(q: Terms, k: Int) {
  require k != 0

  claim q.times(k).content() == q.content() * k

  spec of_two = euclid(q.f, q.e)
  spec of_three = euclid(of_two, q.d)
  spec of_four = euclid(of_three, q.c)
  euclid_scales(q.f, q.e, k)
  euclid_scales(of_two, q.d, k)
  euclid_scales(of_three, q.c, k)
  euclid_scales(of_four, q.b, k)
  euclid_scales(euclid(of_four, q.b), q.a, k)
}

proof fn euclid_scales(x: Int, y: Int, k: Int) {
  require k != 0
  decreases max(y, -y)

  claim euclid(x * k, y * k) == euclid(x, y) * k

  if y != 0 {
    spec remainder = x.floor_mod(y)
    euclid_scales(y, remainder, k)
  }
}

spec fn divides(divisor: Int, x: Int) -> Bool {
  if divisor == 0 { x == 0 } else { x.floor_mod(divisor) == 0 }
}

proof fn content_divides(q: Terms) {
  spec content = q.content()

  claim divides(content, q.a) and divides(content, q.b) and divides(content, q.c)
  claim divides(content, q.d) and divides(content, q.e) and divides(content, q.f)

  spec of_two = euclid(q.f, q.e)
  spec of_three = euclid(of_two, q.d)
  spec of_four = euclid(of_three, q.c)

  // Each step peels one coefficient off the chain of gcds.
  divides_both(content, euclid(of_four, q.b), q.a)
  divides_both(content, of_four, q.b)
  divides_both(content, of_three, q.c)  // That leaves the gcd of d, e and f.
  divides_both(content, of_two, q.d)    // That leaves the gcd of e and f.
  divides_both(content, q.f, q.e)       // The chain begins with these two.
}

proof fn divides_both(divisor: Int, x: Int, y: Int) {
  require divides(divisor, euclid(x, y))
  decreases max(y, -y)

  claim divides(divisor, x) and divides(divisor, y)

  if y != 0 {
    spec remainder = x.floor_mod(y)
    divides_both(divisor, y, remainder)
  }
}
