import conics { Arc, Bounds, Ellipse, EndpointArc, Line, point }
import math { pi, tau }
import random
import ../src/arc { as_arc }
import ./model
import ./samples { any_arc, any_sized_arc, distance, is_tight, path }

fn small_oval() -> Ellipse { Ellipse(point(0, 0), 2, 1) }

test "an arc with a negative sweep runs backward" {
  arc = Arc(small_oval(), 0, -pi)
  expect arc.start == point(2, 0) and arc.point_at(0.5) == point(0, -1) and arc.end == point(-2, 0)
  expect arc.tangent_at(0.5) == Line(point(0, -1), point(-1, 0))
  expect arc.bounds() == Bounds { min: point(-2, -1), max: point(2, 0) }
}

test "an arc may be a whole turn, or a single point" {
  whole = Arc(small_oval(), each(1.0, 1e300), each(tau, -tau))
  expect whole.start == whole.end and whole.bounds() == small_oval().bounds()
  empty = Arc(small_oval(), 1, 0)
  expect empty.bounds() == Bounds { min: empty.start, max: empty.start }
}

expect Arc(small_oval(), 1.5 * pi, 1).start_angle == -0.5 * pi
expect Arc(small_oval(), 0, each(6.3, -6.3)) fails :sweep_too_large
expect Arc(small_oval(), 0, F64.nan()) fails :not_finite

test "bounds hold the arc, which reaches each side" (seed: u64) {
  var rng = random.new(seed)
  arc = any_arc(edit rng)
  expect is_tight(arc.bounds(), path(arc))
  expect arc.bounds().contains(arc.start) and arc.bounds().contains(arc.end)
}

test "a tangent points the way that the arc is moving" (seed: u64) {
  var rng = random.new(seed)
  arc = any_arc(edit rng)
  step = arc.point_at(0.4) - arc.point_at(0.2)
  expect arc.tangent_at(0.3).direction.dot(step).is_near(step.length(), 1e-12)
}

test "an arc's points and bounds are right to a few roundings, at any size" (seed: u64) {
  var rng = random.new(seed)
  arc = any_sized_arc(edit rng)
  (bounds, slack) = (arc.bounds(), 8.0 * model.rounding(arc.ellipse))
  for fraction in [0.0, rng.float(), 1.0] {
    expect distance(arc.point_at(fraction), model.place(arc, fraction)) <= slack
  }

  expect bounds.min.x.is_near(model.least(arc, sample => sample.x), slack)
  expect bounds.min.y.is_near(model.least(arc, sample => sample.y), slack)
  expect bounds.max.x.is_near(-model.least(arc, sample => -sample.x), slack)
  expect bounds.max.y.is_near(-model.least(arc, sample => -sample.y), slack)
  expect bounds.contains(arc.start) and bounds.contains(arc.end)
}

test "the bounds of a short arc of a large circle hold its slight bulge" {
  (radius, end) = (each(1e3, 1e5, 1e7), each(point(1, 0), point(0, 1), point(-1, 0), point(0, -1)))
  form = EndpointArc { start: -end, end, radius_x: radius, radius_y: radius }
  arc = as_arc(form)
  bulge = -end.perpendicular() / (radius + (radius * radius - 1.0).sqrt())
  slack = 2.0 * model.rounding(arc.ellipse)
  expect distance(arc.bounds().min, bulge.min(-end.abs())) <= slack
  expect distance(arc.bounds().max, bulge.max(end.abs())) <= slack
}

test "the fractions 0 and 1 give the arc's own ends, to the last bit" {
  form = EndpointArc { start: point(0.1, 0.2), end: point(0.7, 0.3), radius_x: 900, radius_y: 700 }
  :fits(arc) = form.fit() else panic("no fit")
  expect arc.point_at(0) == form.start and arc.tangent_at(0).point == form.start
  expect arc.point_at(1) == form.end and arc.tangent_at(1).point == form.end
}

expect not small_oval()
  .bounds()
  .contains(each(point(2.1, 0), point(-2.1, 0), point(0, 1.1), point(0, -1.1)))
