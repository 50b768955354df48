import conics { Ellipse, Equation, Line, Point, Shape, point }
import math { pi }
import random
import ./samples { is_at }

expect Equation(4, 0, 9, -8, 36, 4).shape() == :ellipse(Ellipse(point(1, -2), 3, 2))
expect Equation(9, 0, 4, 0, 0, -36).shape() == :ellipse(Ellipse(point(0, 0), 3, 2, pi / 2))
expect Equation(5, -6, 5, 0, 0, -8).shape() == :ellipse(Ellipse(point(0, 0), 2, 1, pi / 4))
expect Equation(1, 0, 1, -2, -4, 5).shape() == :point(point(1, 2))
expect Equation(0, 0, 0, 2, 0, -3).shape() == :line(Line(point(1.5, 0), point(0, 1)))
expect Equation(1, 0, 0, -4, 0, 4).shape() == :double_line(Line(point(2, 0), point(0, 1)))

test "a parabola has a vertex, a focus and a directrix" {
  // (y - 1)² = -8 (x - 3)
  :parabola(parabola) = Equation(0, 0, 1, 8, -2, -23).shape() else panic("wrong kind")
  expect parabola.vertex == point(3, 1) and parabola.focus() == point(1, 1)
  expect parabola.directrix() == Line(point(5, 1), point(0, -1))
}

test "a hyperbola has foci and asymptotes" {
  // y² / 9 - x² / 16 = 1
  :hyperbola(hyperbola) = Equation(-9, 0, 16, 0, 0, -144).shape() else panic("wrong kind")
  expect hyperbola.foci() == (point(0, -5), point(0, 5))
  (first, second) = hyperbola.asymptotes()
  expect is_at(first.direction, 0.8, 0.6) and is_at(second.direction, -0.8, 0.6)
}

test "a small circle far from the origin loses nothing" {
  far = 3_000_000_001
  circle = Ellipse.circle(point(F64(far), 0), 1)
  expect Equation(1, 0, 1, -2 * far, 0, far * far - 1).shape() == :ellipse(circle)
}

test "an ellipse that's nearly a pair of lines has the right area" {
  // (x + n y)² + y² = 1 is a sheared circle, so its radii multiply to 1.
  n = 3_000_000_000
  :ellipse(ellipse) = Equation(1, 2 * n, n * n + 1, 0, 0, -1).shape() else panic("wrong kind")
  expect ellipse.radius_x.is_near(3e9, 1e-6)
  expect (ellipse.radius_x * ellipse.radius_y).is_near(1, 1e-15)
}

test "a shape that's out of range fails, though its kind is known" {
  (a, f) = each((5e-324, -1e308), (1e308, -5e-324), (1.0, -1e302))
  equation = Equation.from_floats(a, 0, a, 0, 0, f)
  expect equation.kind() == :ellipse
  expect equation.shape() fails :out_of_range
}

type Small = Int where -9 <= it <= 9

fn is_line(line: Line, a: Int, b: Int, c: Int) -> Bool {
  along(line).all(sample => (F64(a) * sample.x + F64(b) * sample.y + F64(c)).abs() <= 1e-12)
}

test "a product of two lines splits into those two" (factors: [Small; 6], is_parallel: Bool) {
  [p, q, r, any_s, any_t, u] = factors
  (s, t) = if is_parallel { (Int(p), Int(q)) } else { (Int(any_s), Int(any_t)) }
  if (p == 0 and q == 0) or (s == 0 and t == 0) { return }
  shape = Equation(p * s, p * t + q * s, q * t, p * u + r * s, q * u + r * t, r * u).shape()
  (first, second) = match shape {
    :crossing_lines(one, other) | :parallel_lines(one, other) => (one, other)
    :double_line(line) => (line, line)
    else => panic("it's {shape.kind()}")
  }

  expect (is_line(first, p, q, r) and is_line(second, s, t, u))
    or (is_line(second, p, q, r) and is_line(first, s, t, u))
}

const steps: List<F64> = [-2.0, -0.7, 0.0, 0.4, 1.0, 2.5]

fn along(line: Line) -> List<Point> { steps.map(t => line.point + line.direction * t) }

fn samples_on(shape: Shape) -> List<Point> {
  match shape {
    :ellipse(ellipse) => steps.map(t => ellipse.point_at(t))
    :parabola(curve) =>
      steps.map(t => curve.vertex + point(t * t, 2.0 * t).rotate(curve.axis) * curve.focal_length)
    :hyperbola(curve) => steps.map(t => {
      local = point(curve.transverse_radius * t.cosh(), curve.conjugate_radius * t.sinh())
      curve.center + local.rotate(curve.axis)
    })
    :point(only) => [only]
    :crossing_lines(first, second) | :parallel_lines(first, second) => along(first) + along(second)
    :double_line(line) | :line(line) => along(line)
    :imaginary_ellipse | :imaginary_parallel_lines | :contradiction | :plane => []
  }
}

test "the points of a shape solve its equation" (seed: u64) {
  var rng = random.new(seed)
  for _ in 0..40 {
    [a, b, c, d, e, f] = List.filled_by(6, _ => rng.below(5) - 2) else panic("there are six")
    for sample in samples_on(Equation(a, b, c, d, e, f).shape()) {
      (x, y) = (sample.x, sample.y)
      value = F64(a) * x * x + F64(b) * x * y + F64(c) * y * y + F64(d) * x + F64(e) * y + F64(f)
      expect value.abs() <= 1e-13 * (1.0 + x * x + y * y)
    }
  }
}
