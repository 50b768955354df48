import conics { Arc, Ellipse, EndpointArc, Nearest, Point, point }
import math { pi, tau }
import random
import ../src/arc { as_arc }
import ./figures { oval }
import ./model
import ./samples {
  any_angle, any_arc, any_ellipse, any_point, any_point_around, any_sized_arc, between, distance,
  is_at, is_on, outline, path,
}

expect oval().nearest(point(9, 0)) == :single(point(5, 0))
expect oval().nearest(point(-4, 0)) == :single(point(-5, 0))
expect oval().nearest(point(0, -1)) == :single(point(0, -3))
expect oval().nearest(point(0, 1e100)) == :single(point(0, 3))
expect oval().nearest(point(0, 0)) == :tied([point(0, -3), point(0, 3)])
expect oval().distance_to(point(0, 1)) == 2.0
expect oval().nearest(point(F64.nan(), 0)) fails :not_finite

test "a point on the major axis, near enough to the center, has two nearest points" {
  :tied(points) = oval().nearest(point(1.92, 0)) else panic("no tie")
  expect points.size == 2 and is_at(points[0], 3, -2.4) and is_at(points[1], 3, 2.4)
}

test "all of a circle is nearest to its center" {
  circle = Ellipse.circle(point(1, 2), 3)
  expect circle.nearest(point(1, 2)) == :everywhere
  expect Arc(circle, 1, 2).nearest(point(1, 2)) == :everywhere
  expect Arc(circle, 0, 0).nearest(point(1, 2)) == :single(point(4, 2))
}

test "an arc's nearest point may be an end, both ends, or the ellipse's second best" {
  expect Arc(oval(), 0, pi).nearest(point(1, -9)) == :single(point(5, 0))
  expect Arc(oval(), 0, pi).nearest(point(0, -9)) == :tied([point(5, 0), point(-5, 0)])
  expect Arc(oval(), 0, pi).nearest(point(0, -1)) == :single(point(0, 3))
  expect Arc(oval(), 0, tau).nearest(point(9, 0)) == :single(point(5, 0))
}

test "an end just beside the nearest point doesn't tie with it" {
  expect Arc(oval(), -1e-9, 1).nearest(point(9, 0)) == :single(point(5, 0))
}

fn points_of(nearest: Nearest) -> List<Point> {
  match nearest {
    :single(only) => [only]
    :tied(points) => points
    :everywhere => []
  }
}

test "no point of an ellipse is nearer than its nearest" (seed: u64) {
  var rng = random.new(seed)
  (ellipse, target) = (any_ellipse(edit rng), any_point(edit rng))
  gap = ellipse.distance_to(target)
  expect outline(ellipse).all(sample => distance(sample, target) >= gap - 1e-12)
  for found in points_of(ellipse.nearest(target)) {
    expect is_on(ellipse, found) and distance(found, target).is_near(gap, 1e-12)
  }
}

test "no point of an arc is nearer than its nearest" (seed: u64) {
  var rng = random.new(seed)
  (arc, target) = (any_arc(edit rng), any_point(edit rng))
  (gap, along) = (arc.distance_to(target), path(arc))
  expect along.all(sample => distance(sample, target) >= gap - 1e-12)
  for found in points_of(arc.nearest(target)) {
    expect is_on(arc.ellipse, found) and distance(found, target).is_near(gap, 1e-12)
    expect along.any(sample => distance(sample, found) <= 0.03)
  }
}

test "a point that's moved out along a normal finds its way back, at any size" (seed: u64) {
  var rng = random.new(seed)
  for _ in 0..20 {
    size = 10.0.pow(between(edit rng, -120, 140))
    thinness = 10.0.pow(between(edit rng, -20, 0))
    ellipse = Ellipse(any_point(edit rng) * size, size * thinness, size, any_angle(edit rng))
    tangent = ellipse.tangent_at(any_angle(edit rng))
    gap = size * 10.0.pow(between(edit rng, -18, 0))
    target = tangent.point - tangent.direction.perpendicular() * gap
    expect ellipse.distance_to(target).is_near(gap, ellipse.tolerance() / 10.0)
    expect distance(ellipse.point_at(ellipse.angle_of(target)), tangent.point)
      <= ellipse.tolerance()
  }
}

test "an arc's nearest point is on it, and none is nearer, at any size" (seed: u64) {
  var rng = random.new(seed)
  arc = any_sized_arc(edit rng)
  target = any_point_around(edit rng, arc)
  gap = model.gap(arc, target)
  slack = 8.0 * (model.rounding(arc.ellipse) + F64.epsilon() * gap)
  expect arc.distance_to(target).is_near(gap, slack)

  // Points whose distances differ by less than the tolerance count as equally near.
  tie = model.tolerance(arc.ellipse) + slack
  nearest = arc.nearest(target)
  if nearest is :everywhere {
    // The radii may differ by a tolerance, and the target may be one off the center either way.
    expect path(arc).all(sample => distance(sample, target) <= gap + 3.0 * tie)
  }

  // An opening that's shorter than the tolerance counts as part of the arc.
  is_closed = (tau - arc.sweep.abs()) * arc.ellipse.major_radius() <= model.tolerance(arc.ellipse)
  curve = if is_closed { Arc(arc.ellipse, -pi, tau) } else { arc }
  for found in points_of(nearest) {
    expect model.gap(curve, found) <= 8.0 * model.rounding(arc.ellipse)
    expect distance(found, target) <= gap + tie
  }
}

test "a short arc of a large circle has its nearest point inside it, or at the nearer end" {
  radius = each(1e3, 1e6, 1e9)
  form = EndpointArc { start: point(-1, 0), end: point(1, 0), radius_x: radius, radius_y: radius }
  arc = as_arc(form)
  expect arc.nearest(point(-3, 1)) == :single(form.start)
  expect arc.nearest(point(1.5, -1)) == :single(form.end)
  (target, center) = (point(0.25, -1), point(0, (radius * radius - 1.0).sqrt()))
  expected = center.mix(target, radius / distance(center, target))
  :single(found) = arc.nearest(target) else panic("not just one")
  expect distance(found, expected) <= 4.0 * model.rounding(arc.ellipse)
}

test "an arc's tied points are in order along it" {
  turn = each(1.0, -1.0)
  expect Arc(oval(), -2.0 * turn, 4.0 * turn).nearest(point(0, 0))
    == :tied([point(0, -3.0 * turn), point(0, 3.0 * turn)])
}

test "the two sides of a needle are one nearest point" {
  y = each(1.0, -1.0)
  :single(found) = Ellipse(point(0, 0), 1, 1e-20).nearest(point(0.5, y)) else panic("not just one")
  expect is_at(found, 0.5, 0)
}

test "tied points are separate places, at any size" (seed: u64) {
  var rng = random.new(seed)
  for _ in 0..20 {
    arc = any_sized_arc(edit rng)
    target = any_point_around(edit rng, arc)
    for points in [points_of(arc.nearest(target)), points_of(arc.ellipse.nearest(target))] {
      for index, one in points {
        expect points[..index].all(other => distance(one, other) > model.tolerance(arc.ellipse))
      }
    }
  }
}
