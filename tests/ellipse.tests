import conics { Arc, Bounds, Ellipse, Line, point }
import math { pi }
import random
import ./model
import ./samples {
  any_angle, any_ellipse, any_point_around, any_sized_ellipse, distance, height_over, is_on,
  outline,
}

test "an ellipse that's turned a quarter stays exactly upright" {
  ellipse = Ellipse(point(1, 2), 5, 3, pi / 2)
  expect ellipse.point_at(0) == point(1, 7) and ellipse.point_at(pi / 2) == point(-2, 2)
  expect ellipse.tangent_at(0) == Line(point(1, 7), point(-1, 0))
  expect ellipse.bounds() == Bounds { min: point(-2, -3), max: point(4, 7) }
  expect ellipse.foci() == (point(1, -2), point(1, 6))
}

test "numbers that make no ellipse or line are refused" {
  origin = point(0, 0)
  expect Ellipse(origin, each(0.0, -1.0), 1) fails :radius_not_positive
  expect Ellipse(origin, 1, each(1e-151, 1e151)) fails :out_of_range
  expect Ellipse.circle(point(1e150, 0), 1e150) fails :out_of_range
  expect Ellipse(origin, 1, 1, F64.infinity()) fails :not_finite
  expect Ellipse.circle(point(0, F64.nan()), 1) fails :not_finite
  expect Line(origin, origin) fails :no_direction
  expect Line(origin, point(F64.nan(), 1)) fails :not_finite
}

test "a line's direction may have any length" {
  size = each(5e-324, 1.0, 1.7e308)
  expect Line(point(0, 0), point(size, size)).direction.x.is_near(0.5.sqrt(), 1e-15)
}

test "a point's distances to the foci add up to the long axis" (seed: u64) {
  var rng = random.new(seed)
  ellipse = any_ellipse(edit rng)
  (first, second) = ellipse.foci()
  found = ellipse.point_at(any_angle(edit rng))
  expect is_on(ellipse, found)
  expect (distance(found, first) + distance(found, second)).is_near(
    2.0 * ellipse.major_radius(),
    1e-12,
  )
}

test "bounds hold the outline, which reaches each side" (seed: u64) {
  var rng = random.new(seed)
  ellipse = any_ellipse(edit rng)
  expect samples.is_tight(ellipse.bounds(), outline(ellipse))
}

test "the whole ellipse is to the left of a tangent" (seed: u64) {
  var rng = random.new(seed)
  ellipse = any_ellipse(edit rng)
  tangent = ellipse.tangent_at(any_angle(edit rng))
  expect is_on(ellipse, tangent.point) and tangent.direction.length().is_near(1, 1e-15)
  expect outline(ellipse).all(sample => tangent.direction.cross(sample - tangent.point) >= -1e-12)
}

test "a tangent passes through its point and doesn't cut the ellipse, at any size" (seed: u64) {
  var rng = random.new(seed)
  whole = Arc(any_sized_ellipse(edit rng), -pi, 2.0 * pi)
  (viewer, slack) = (any_point_around(edit rng, whole), 8.0 * model.rounding(whole.ellipse))
  (tangents, miss): (List<Line>, F64) = match whole.ellipse.tangents_from(viewer) {
    :inside => {
      expect height_over(whole.ellipse, viewer) < 0.0
      return
    }
    :on_outline(only) => ([only], model.tolerance(whole.ellipse))
    :outside(first, second) => ([first, second], 8.0 * F64.epsilon() * viewer.length())
  }

  for tangent in tangents {
    expect tangent.direction.cross(viewer - tangent.point).abs() <= miss + slack
    expect model.least(whole, sample => tangent.direction.cross(sample - tangent.point)).abs()
      <= slack
  }
}
