import conics { Ellipse, Equation, point }
import random
import ./samples { any_ellipse, any_sized_ellipse, is_on, outline }

expect Equation.from_ellipse(Ellipse(point(1, -2), 3, 2)) == Equation(4, 0, 9, -8, 36, 4)
expect Equation.from_ellipse(Ellipse(point(0.5, 0), 1, 1, 0.7)) == Equation(4, 0, 4, -4, 0, -3)

test "an ellipse comes back from its equation" (seed: u64) {
  var rng = random.new(seed)
  ellipse = any_ellipse(edit rng)
  :ellipse(back) = Equation.from_ellipse(ellipse).shape() else panic("wrong kind")
  expect back.center == ellipse.center
  expect back.radius_x == ellipse.major_radius() and back.radius_y == ellipse.minor_radius()
  expect outline(back).all(sample => is_on(ellipse, sample))
}

test "the thinnest ellipse comes back from its equation" {
  ellipse = Ellipse(point(1e149, 5e-324), 1e149, 1e-150, 1)
  :ellipse(back) = Equation.from_ellipse(ellipse).shape() else panic("wrong kind")
  expect back.center == ellipse.center and back.radius_x == 1e149 and back.radius_y == 1e-150
  expect back.rotation.is_near(1, 1e-15)
}

test "five points give whichever conic they're on" {
  on_parabola = [point(0, 0), point(1, 1), point(-1, 1), point(0.5, 0.25), point(3, 9)]
  expect Equation.through(on_parabola) == :unique(Equation(1, 0, 0, 0, -1, 0))
  on_axes = [point(1, 0), point(2, 0), point(3, 0), point(0, 1), point(0, 2)]
  expect Equation.through(on_axes) == :unique(Equation(0, 1, 0, 0, 0, 0))
}

test "five points may be beyond an ellipse's range" {
  on_axes = [point(1e200, 0), point(2e200, 0), point(3e200, 0), point(0, 1), point(0, 2)]
  expect Equation.through(on_axes) == :unique(Equation(0, 1, 0, 0, 0, 0))
}

test "the shape through five rounded points of a parabola misses them, as README.md warns" {
  points = [
    point(-0.4, 0.16),
    point(-0.2, 0.04),
    point(-0.1, 0.01),
    point(0.3, 0.09),
    point(0.6, 0.36),
  ]
  :unique(equation) = Equation.through(points) else panic("not unique")
  :ellipse(long) = equation.shape() else panic("wrong kind")
  expect points.all(given => long.distance_to(given).is_near(3.7e16, 5e14))
}

test "five points that don't settle a conic say why" {
  (p, q, r, s) = (point(0, 0), point(1, 1), point(2, 2), point(0, 1))
  expect Equation.through([p, q, r, s, point(7, 7)]) == :four_in_line
  expect Equation.through([p, q, r, s, s]) == :repeated_point
  expect Equation.through([p, q, r, s, point(F64.nan(), 0)]) fails :not_finite
}

test "an ellipse comes back from five of its points" (seed: u64) {
  var rng = random.new(seed)
  ellipse = any_ellipse(edit rng)
  points = [0.0, 1.0, 2.5, 4.0, 5.0].map(angle => ellipse.point_at(angle))
  :unique(equation) = Equation.through(points) else panic("not unique")
  :ellipse(back) = equation.shape() else panic("wrong kind")
  expect outline(back).all(sample => is_on(ellipse, sample))
}

type Cell = Int where 0 <= it <= 3

test "points on a grid settle a conic unless two coincide or four are in line" (
  cells: [(Cell, Cell); 5],
) {
  points = cells.map(((x, y)) => point(F64(x), F64(y)))
  fit = Equation.through(points)
  if Set.of(cells).size < 5 {
    expect fit == :repeated_point
    return
  }

  is_in_line =
    points.any(p => points.any(q => p != q and points.count(r => (q - p).cross(r - p) == 0.0) >= 4))
  expect if is_in_line { fit == :four_in_line } else { fit is :unique(_) }
  expect Equation.through([points[4], points[0], points[1], points[2], points[3]]) == fit
}

test "five points are read exactly, whatever their sizes" (seed: u64) {
  var rng = random.new(seed)

  // These have 26 bits, so their squares are exact, and fill a float.
  xs = List.filled_by(
    5,
    i => F64((1 << 25) + rng.below(1 << 25)).ldexp(80 * (i - 3) + rng.below(70)),
  )
  expect Equation.through(xs.map(x => point(x, -x * x))) == :unique(Equation(1, 0, 0, 0, 1, 0))
}

test "an ellipse is the same after a trip through its equation, at any size" (seed: u64) {
  var rng = random.new(seed)
  ellipse = any_sized_ellipse(edit rng)
  :ellipse(back) = Equation.from_ellipse(ellipse).shape() else panic("wrong kind")
  expect back.center == ellipse.center and ellipse.intersect(back) == :same
}
