// Why `kind` agrees with the textbook, and what some of the kinds mean.

part of quadratic

proof fn the_shortcuts_agree(q: Terms) {
  claim if q.leading_minor() > 0 { (q.a > 0 and q.c > 0) or (q.a < 0 and q.c < 0) }
  claim if q.leading_minor() == 0 and q.a == 0 { q.b == 0 }
  claim if q.leading_minor() == 0 and q.determinant() == 0 {
    if q.a != 0 {
      have_one_sign(q.other_minors(), 4 * q.a * q.f - q.d * q.d)
    } else {
      q.c == 0 or q.d == 0
    }
  }

  if q.leading_minor() == 0 and q.determinant() == 0 and q.a != 0 { parallel_lines(q) }
}

spec fn have_one_sign(x: Int, y: Int) -> Bool { (x > 0) == (y > 0) and (x < 0) == (y < 0) }

proof fn parallel_lines(q: Terms) {
  require q.leading_minor() == 0, q.determinant() == 0, q.a != 0

  claim 2 * q.a * q.e == q.b * q.d
  claim have_one_sign(q.other_minors(), 4 * q.a * q.f - q.d * q.d)

  spec minor = 4 * q.a * q.f - q.d * q.d
  spec skew = 2 * q.a * q.e - q.b * q.d
  prove skew * skew == q.leading_minor() * minor - 2 * q.a * q.determinant()
  prove (4 * q.a * q.a) * q.other_minors()
    == (4 * q.a * q.a + q.b * q.b) * minor
      + 4 * q.a * q.f * q.leading_minor()
      - skew * (2 * q.a * q.e + q.b * q.d)
}

// The next two don't rely on the textbook's table having been copied correctly. They cover every
// point (x / w, y / w), and so every point that floats can hold.
pub proof fn an_empty_kind_has_no_solution(q: Terms, x: Int, y: Int, w: Int) {
  require w != 0
  require q.kind() is :imaginary_ellipse | :imaginary_parallel_lines | :contradiction

  claim q.at(x, y, w) != 0

  if q.kind() is :imaginary_ellipse {
    complete_the_squares(q, x, y, w)
  } else if q.kind() is :imaginary_parallel_lines {
    // One of a and c isn't zero, and swapping x with y exchanges them.
    spec swapped = Terms { ..q, a: q.c, c: q.a, d: q.e, e: q.d }
    if q.a != 0 { imaginary_lines(q, x, y, w) } else { imaginary_lines(swapped, y, x, w) }
  }
}

pub proof fn a_point_has_no_solution_but_its_center(q: Terms, x: Int, y: Int, w: Int) {
  require q.kind() is :point, q.at(x, y, w) == 0

  claim x * q.leading_minor() == (q.b * q.e - 2 * q.c * q.d) * w
  claim y * q.leading_minor() == (q.b * q.d - 2 * q.a * q.e) * w

  spec swapped = Terms { ..q, a: q.c, c: q.a, d: q.e, e: q.d }
  complete_the_squares(q, x, y, w)
  complete_the_squares(swapped, y, x, w)
}

proof fn complete_the_squares(q: Terms, x: Int, y: Int, w: Int) {
  require q.leading_minor() > 0

  spec minor = q.leading_minor()
  spec u = 2 * q.a * x + q.b * y + q.d * w
  spec v = minor * y + (2 * q.a * q.e - q.b * q.d) * w
  spec squares = 4 * q.a * minor * q.at(x, y, w) - 2 * q.a * q.determinant() * (w * w)

  claim squares >= 0
  claim if squares == 0 { v == 0 }

  prove squares == minor * (u * u) + v * v
  square(u)
  square(v)
}

proof fn imaginary_lines(q: Terms, x: Int, y: Int, w: Int) {
  require q.leading_minor() == 0, q.determinant() == 0, q.other_minors() > 0, q.a != 0, w != 0

  claim q.at(x, y, w) != 0

  parallel_lines(q)
  spec minor = 4 * q.a * q.f - q.d * q.d
  spec u = 2 * q.a * x + q.b * y + q.d * w
  prove 4 * q.a * q.at(x, y, w) == u * u + minor * (w * w) + 2 * y * w * (2 * q.a * q.e - q.b * q.d)
  square(u)
  square(w)
  product(minor, w * w)
}

proof fn square(x: Int) { claim x * x >= 0 and (x * x == 0) == (x == 0) }

proof fn product(x: Int, y: Int) {
  claim (x * y > 0) == ((x > 0 and y > 0) or (x < 0 and y < 0))
  claim (x * y == 0) == (x == 0 or y == 0)
}
