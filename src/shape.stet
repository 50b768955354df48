// Works out the shape that an equation describes.
//
// Everything is done in integers until the last division, so a nearly degenerate conic, or one
// that's far from the origin, loses no digits.

import big { Integer }
import ./ellipse { Ellipse }
import ./exact { Vector }
import ./plane { Line, Point, Problem }
import ./quadratic { Kind, Quadratic, discriminant }

// There's a case for each Kind, with the same name.
pub type Shape =
  | ellipse(Ellipse)
  | parabola(Parabola)
  | hyperbola(Hyperbola)
  | point(Point)
  | crossing_lines(Line, Line)  // Each line's `point` is where they cross.
  | parallel_lines(Line, Line)  // Here and below, a line's `point` is its nearest to the origin.
  | double_line(Line)
  | line(Line)
  | imaginary_ellipse
  | imaginary_parallel_lines
  | contradiction
  | plane

pub fn Shape.kind(self) -> Kind {
  match self {
    :ellipse(_) => :ellipse
    :parabola(_) => :parabola
    :hyperbola(_) => :hyperbola
    :point(_) => :point
    :crossing_lines(_, _) => :crossing_lines
    :parallel_lines(_, _) => :parallel_lines
    :double_line(_) => :double_line
    :line(_) => :line
    :imaginary_ellipse => :imaginary_ellipse
    :imaginary_parallel_lines => :imaginary_parallel_lines
    :contradiction => :contradiction
    :plane => :plane
  }
}

// `axis` is the direction that it opens in, and `focal_length` is from the vertex to the focus.
pub type Parabola {
  pub readonly vertex: Point,
  pub readonly axis: Point,
  pub readonly focal_length: F64,
}

pub fn Parabola.focus(self) -> Point { @vertex + @axis * @focal_length }

pub fn Parabola.directrix(self) -> Line {
  plane.line_along(@vertex - @axis * @focal_length, @axis.perpendicular())
}

// With x measured from the center along `axis`, and y across it, this is the curve
// (x / transverse_radius)² - (y / conjugate_radius)² = 1.
pub type Hyperbola {
  pub readonly center: Point,
  pub readonly axis: Point,
  pub readonly transverse_radius: F64,
  pub readonly conjugate_radius: F64,
}

pub fn Hyperbola.foci(self) -> (Point, Point) {
  offset = @axis * @transverse_radius.hypot(@conjugate_radius)
  (@center - offset, @center + offset)
}

pub fn Hyperbola.asymptotes(self) -> (Line, Line) {
  (along, across) = (@axis * @transverse_radius, @axis.perpendicular() * @conjugate_radius)
  (plane.line_along(@center, along - across), plane.line_along(@center, along + across))
}

pub fn shape_of(given: Quadratic) -> Shape fails Problem {
  claim if succeeds { result.kind() == given.terms().kind() }

  // The factor of 2^64 gives each integer square root below at least 64 bits, and its sign leaves
  // a + c at least 0, which the formulas assume.
  sign = if given.a.add(given.c).negative { -1 } else { 1 }
  conic = given.times(Integer.from_int(sign).shl(64))
  match given.kind() {
    :ellipse => :ellipse(ellipse_of(conic))
    :parabola => :parabola(parabola_of(trough_of(conic)))
    :hyperbola => :hyperbola(hyperbola_of(conic))
    :point => :point(center_of(conic))
    :crossing_lines => {
      (first, second) = crossing_lines_of(conic)
      :crossing_lines(first, second)
    }
    :parallel_lines => {
      (first, second) = parallel_lines_of(trough_of(conic))
      :parallel_lines(first, second)
    }
    :double_line => {
      trough = trough_of(conic)
      :double_line(trough.line_at(trough.linear.neg(), trough.square.mul_int(2)))
    }
    :line => :line(line_of(Vector { x: conic.d, y: conic.e }, conic.f.neg()))
    :imaginary_ellipse => :imaginary_ellipse
    :imaginary_parallel_lines => :imaginary_parallel_lines
    :contradiction => :contradiction
    :plane => :plane
  }
}

fn ellipse_of(conic: Quadratic) -> Ellipse fails Problem {
  (steep, shallow) = axes_of(conic)
  Ellipse(center_of(conic), shallow.radius(), steep.radius(), shallow.angle)
}

fn hyperbola_of(conic: Quadratic) -> Hyperbola fails Problem {
  (steep, shallow) = axes_of(conic)
  (transverse, conjugate) = if steep.radius_squared > 0.0 {
    (steep, shallow)
  } else {
    (shallow, steep)
  }

  Hyperbola {
    center: center_of(conic),
    axis: plane.direction_at(transverse.angle),
    transverse_radius: transverse.radius(),
    conjugate_radius: conjugate.radius(),
  }
}

// Their directions are the solutions of a x² + b xy + c y² = 0.
fn crossing_lines_of(conic: Quadratic) -> (Line, Line) fails Problem {
  center = center_of(conic)
  root = far_root(conic.a, conic.b, conic.c)
  first = Vector { x: root, y: conic.a.mul_int(2) }
  second = Vector { x: conic.c.mul_int(2), y: root }
  (plane.line_along(center, first.direction()), plane.line_along(center, second.direction()))
}

fn center_of(conic: Quadratic) -> Point fails Problem {
  Quadratic { a, b, c, d, e, .. } = conic
  scaled = Vector { x: c.mul(d).mul_int(2).sub(b.mul(e)), y: a.mul(e).mul_int(2).sub(b.mul(d)) }
  scaled.over(discriminant(a, b, c))
}

// An axis of symmetry. `radius_squared` is negative if the curve doesn't cross it.
data Axis { angle: F64, radius_squared: F64 }

fn Axis.radius(self) -> F64 fails Problem { length_from_square(@radius_squared.abs()) }

// The eigenvectors of the terms of degree two, with that of the larger eigenvalue first. The
// smaller eigenvalue is found from their product, since subtracting would cancel.
fn axes_of(conic: Quadratic) -> (Axis, Axis) fails Problem {
  Quadratic { a, b, c, .. } = conic
  tilt = Vector { x: a.sub(c), y: b }
  twice_larger = a.add(c).add(square_root(tilt.dot(tilt)))
  (spread, determinant) = (discriminant(a, b, c), conic.determinant().mul_int(2))
  steep = Axis {
    angle: plane.angle_of(tilt.direction()) / 2.0,
    radius_squared: exact.ratio(determinant, spread.mul(twice_larger)),
  }

  shallow = Axis {
    angle: plane.angle_of(Vector { x: c.sub(a), y: b.neg() }.direction()) / 2.0,
    radius_squared: -exact.ratio(determinant.mul(twice_larger), spread.mul(spread)),
  }

  (steep, shallow)
}

// A conic whose terms of degree two are a perfect square. Let u and v be a point's dot products
// with `across` and with its perpendicular. Then the conic is square u² + linear u + slope v +
// constant.
data Trough { across: Vector, square: Integer, linear: Integer, slope: Integer, constant: Integer }

fn trough_of(conic: Quadratic) -> Trough {
  Quadratic { a, b, c, d, e, f } = conic
  across = if a.is_zero() {
    Vector { x: b, y: c.mul_int(2) }
  } else {
    Vector { x: a.mul_int(2), y: b }
  }

  gradient = Vector { x: d, y: e }
  Trough {
    square: a.add(c),
    linear: gradient.dot(across),
    slope: gradient.dot(across.perpendicular()),
    constant: f.mul(across.dot(across)),
    across,
  }
}

fn parabola_of(trough: Trough) -> Parabola fails Problem {
  Trough { across, square, linear, slope, constant } = trough
  (along, scale) = (across.perpendicular(), across.dot(across))

  // These are the vertex's u and v, times 4 square slope.
  (u, v) = (linear.mul(slope).mul_int(-2), discriminant(square, linear, constant))
  vertex = across.times(u).plus(along.times(v)).over(square.mul(slope).mul(scale).mul_int(4))
  axis = plane.unit(along.times(slope.neg()).direction()) else panic("a parabola has a slope")
  focal_squared = exact.ratio(slope.mul(slope), square.mul(square).mul(scale).mul_int(16))
  Parabola { vertex, axis, focal_length: length_from_square(focal_squared) }
}

fn parallel_lines_of(trough: Trough) -> (Line, Line) fails Problem {
  root = far_root(trough.square, trough.linear, trough.constant)
  (trough.line_at(root, trough.square.mul_int(2)), trough.line_at(trough.constant.mul_int(2), root))
}

// The line on which u is the given fraction. All such lines point the same way.
fn Trough.line_at(self, numerator: Integer, denominator: Integer) -> Line fails Problem {
  line_of(@across.times(denominator.abs()), numerator.mul_int(denominator.sign()))
}

// The points whose dot product with `normal` is `offset`.
fn line_of(normal: Vector, offset: Integer) -> Line fails Problem {
  plane.line_along(
    normal.times(offset).over(normal.dot(normal)),
    normal.perpendicular().direction(),
  )
}

// Returns r such that the roots of a t² + b t + c are r / 2a and 2c / r. Its two terms have the
// same sign, so they don't cancel.
fn far_root(a: Integer, b: Integer, c: Integer) -> Integer {
  root = square_root(discriminant(a, b, c))
  if b.negative { root.sub(b) } else { root.add(b).neg() }
}

fn square_root(number: Integer) -> Integer {
  require not number.negative

  number.magnitude.sqrt().to_integer()
}

fn length_from_square(square: F64) -> F64 fails Problem {
  length = square.sqrt()
  if not plane.min_radius <= length <= plane.max_coordinate { fail :out_of_range }
  length
}
