// Points at distances along an arc.

import conics { Arc, Ellipse, point }
import random
import ./figures { arch, needle }
import ./model
import ./samples { any_arc, any_used_arc, distance, power_of_ten }

test "the arch has a point and a heading at a distance" {
  tangent = arch().tangent_at_distance(100)
  expect distance(tangent.point, point(113.978367, 41.085986)) <= 7e-7
  expect distance(tangent.direction, point(-0.985300, 0.170835)) <= 7e-7
  expect arch().point_at_distance(100) == tangent.point
}

expect distance(needle().point_at_distance(1), point(0.4596977, 1)) <= 5e-8
expect arch().point_at_distance(-1e-12) == arch().start
expect arch().point_at_distance(each(-0.001, 429.0, 1e308)) fails :past_an_end
expect arch().tangent_at_distance(each(-0.001, 429.0)) fails :past_an_end
expect arch().point_at_distance(each(F64.nan(), F64.infinity())) fails :not_finite
expect arch().tangent_at_distance(each(F64.nan(), -F64.infinity())) fails :not_finite

test "a distance may be larger than any coordinate" {
  arc = Arc(Ellipse.circle(point(0, 0), 1e150), 0, 6)
  expect distance(arc.point_at_distance(3e150), model.place(arc, 0.5)) <= 1e136
}

test "a distance that's past an end by up to the tolerance is exactly that end" (seed: u64) {
  var rng = random.new(seed)
  arc = any_used_arc(edit rng)
  (length, tolerance) = (arc.length(), model.own_tolerance(arc))
  for excess in [0.0, 0.9 * tolerance] {
    expect arc.point_at_distance(-excess) == arc.start
    expect arc.point_at_distance(length + excess) == arc.end
    expect arc.tangent_at_distance(-excess) == arc.tangent_at(0)
    expect arc.tangent_at_distance(length + excess) == arc.tangent_at(1)
  }

  expect arc.point_at_distance(-1.1 * tolerance) fails :past_an_end
  expect arc.point_at_distance(length + 1.1 * tolerance) fails :past_an_end
}

test "the point at a distance is right to the tolerance, at any size" (seed: u64) {
  var rng = random.new(seed)
  for _ in 0..5 {
    (arc, little) = (any_used_arc(edit rng), power_of_ten(edit rng, -16, 0))
    for fraction in [little, rng.float(), 0.5, 1.0 - little] {
      found = arc.point_at_distance(model.length(arc, fraction))
      expect distance(found, model.place(arc, fraction)) <= model.own_tolerance(arc) / 2.0
    }
  }
}

test "the tangent at a distance is the one where the model has come that far" (seed: u64) {
  var rng = random.new(seed)
  (arc, fraction) = (any_arc(edit rng), rng.float())
  found = arc.tangent_at_distance(model.length(arc, fraction))
  expect distance(found.direction, arc.tangent_at(fraction).direction) <= 1e-9
}
