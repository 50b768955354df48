// Points at distances along an arc, and distances to its points.

import conics { Arc, Ellipse, Point, point }
import math { pi, tau }
import random
import ./figures { arch, dome, needle }
import ./model
import ./samples { any_arc, any_point_around, any_sign, any_used_arc, distance, power_of_ten }

test "the arch has a point and a heading at a distance" {
  tangent = arch().tangent_at_distance(100)
  expect distance(tangent.point, point(113.978367, 41.085986)) <= 7e-7
  expect distance(tangent.direction, point(-0.985300, 0.170835)) <= 7e-7
  expect arch().point_at_distance(100) == tangent.point
}

expect distance(needle().point_at_distance(1), point(0.4596977, 1)) <= 5e-8
expect arch().point_at_distance(-1e-12) == arch().start
expect arch().point_at_distance(each(-0.001, 429.0, 1e308)) fails :past_an_end
expect arch().tangent_at_distance(each(-0.001, 429.0)) fails :past_an_end
expect arch().point_at_distance(each(F64.nan(), F64.infinity())) fails :not_finite
expect arch().tangent_at_distance(each(F64.nan(), -F64.infinity())) fails :not_finite

test "a distance may be larger than any coordinate" {
  arc = Arc(Ellipse.circle(point(0, 0), 1e150), 0, 6)
  expect distance(arc.point_at_distance(3e150), model.place(arc, 0.5)) <= 1e136
}

test "a distance that's past an end by up to the tolerance is exactly that end" (seed: u64) {
  var rng = random.new(seed)
  arc = any_used_arc(edit rng)
  (length, tolerance) = (arc.length(), model.own_tolerance(arc))
  for excess in [0.0, 0.9 * tolerance] {
    expect arc.point_at_distance(-excess) == arc.start
    expect arc.point_at_distance(length + excess) == arc.end
    expect arc.tangent_at_distance(-excess) == arc.tangent_at(0)
    expect arc.tangent_at_distance(length + excess) == arc.tangent_at(1)
  }

  expect arc.point_at_distance(-1.1 * tolerance) fails :past_an_end
  expect arc.point_at_distance(length + 1.1 * tolerance) fails :past_an_end
}

test "the point at a distance is right to the tolerance, at any size" (seed: u64) {
  var rng = random.new(seed)
  for _ in 0..5 {
    (arc, little) = (any_used_arc(edit rng), power_of_ten(edit rng, -16, 0))
    for fraction in [little, rng.float(), 0.5, 1.0 - little] {
      found = arc.point_at_distance(model.length(arc, fraction))
      expect distance(found, model.place(arc, fraction)) <= model.own_tolerance(arc) / 2.0
    }
  }
}

test "the tangent at a distance is the one where the model has come that far" (seed: u64) {
  var rng = random.new(seed)
  (arc, fraction) = (any_arc(edit rng), rng.float())
  found = arc.tangent_at_distance(model.length(arc, fraction))
  expect distance(found.direction, arc.tangent_at(fraction).direction) <= 1e-9
}

expect arch().distance_along(point(120, 40)).is_near(93.881176, 5e-7)
expect arch().distance_along(point(0, 80)).is_near(214.460544, 5e-7)
expect arch().distance_along(point(-300, -10)) == arch().length()
expect arch().distance_along(point(0, -1000)) == 0.0
expect dome().distance_along(point(0, 0)) == 0.0
expect needle().distance_along(point(0.8, each(0.0, 1.0, 2.0))).is_near(0.2596977, 5e-8)

test "of two places that tie, the first one counts, whichever way the arc runs" {
  arc = Arc(arch().ellipse, each(0.0, pi), each(6.0, -6.0, tau, -tau))
  expect arc.distance_along(point(0, 0)).is_near(214.460544, 5e-7)
}

test "two sides are one place only if they're within the tolerance" {
  (width, expected) = each((0.9e-13, 1.0), (1.1e-13, 3.0))
  arc = Arc(Ellipse(point(0, 0), 1, width / 2.0), 0, 6)
  expect arc.distance_along(point(0, -width / 2.0)).is_near(expected, 1e-13)
}

test "the end of a closed arc is at no distance along it" (seed: u64) {
  var rng = random.new(seed)
  open = any_used_arc(edit rng)
  arc = Arc(open.ellipse, open.start_angle, (tau - [0.0, 1e-14][rng.below(2)]) * any_sign(edit rng))
  expect arc.distance_along(arc.end) == 0.0
}

fn expect_to_lead_within(arc: Arc, target: Point, limit: F64) {
  along = arc.distance_along(target)
  expect 0.0 <= along <= arc.length()
  if arc.nearest(target) is :everywhere {
    expect along == 0.0
  } else {
    expect distance(arc.point_at_distance(along), target) <= limit
  }
}

test "the distance along leads to a nearest point, at any size" (seed: u64) {
  var rng = random.new(seed)
  for _ in 0..20 {
    arc = any_used_arc(edit rng)
    target = any_point_around(edit rng, arc)
    gap = arc.distance_to(target)

    // A tied place may be a tolerance farther, and the first pass a tolerance from that place.
    slack = 2.0 * model.own_tolerance(arc) + 4.0 * F64.epsilon() * gap
    expect_to_lead_within(arc, target, gap + slack)
  }
}

test "an arc's own point is found where it is, or on an earlier pass" (seed: u64) {
  var rng = random.new(seed)
  for _ in 0..5 {
    (arc, little) = (any_used_arc(edit rng), power_of_ten(edit rng, -16, 0))
    for fraction in [0.0, little, rng.float(), 1.0 - little, 1.0] {
      (place, slack) = (arc.point_at(fraction), 2.0 * model.own_tolerance(arc))
      expect arc.distance_along(place) <= model.length(arc, fraction) + slack
      expect_to_lead_within(arc, place, slack)
    }
  }
}
