// The endpoint form of an arc that's seen edge on.

import conics { Arc, Ellipse, Point, Transform, point }
import math { tau }
import random { Rng }
import ./figures { needle, upright_needle }
import ./model
import ./outcomes { arc_image }
import ./samples {
  any_arc_meeting, any_sized_arc, between, distance, distance_to_path, out_and_back, power_of_ten,
}
import ./trip { after_trip }

fn coin() -> Arc {
  edge_on = Transform.stretch(6.123233995736766e-17, 1).then(Transform.translate(100, 100))
  arc_image(Arc(Ellipse.circle(point(0, 0), 50), 0, tau), edge_on)
}

fn tilted(radius_y: F64) -> Arc { Arc(Ellipse(point(100, 100), 50, radius_y, 0.5), 0.5, 1) }

fn is_flat_through(arc: Arc, expected: [Point], slack: F64) -> Bool {
  :flat(points) = arc.to_endpoints() else return false
  if points.size != expected.size { return false }
  for index, found in points {
    if not (distance(found, expected[index]) <= slack) { return false }
  }

  true
}

test "a coin that's seen edge on keeps its height" {
  middle = point(100, 100)
  expect is_flat_through(coin(), [middle, point(100, 150), point(100, 50), middle], 0)
}

test "an arc round a needle's tip keeps its tip" {
  points = [point(0.5403023, 1), point(1, 1), point(0.0707372, 1)]
  expect is_flat_through(Arc(needle().ellipse, -1, 2.5), points, 5e-8)
  expect is_flat_through(Arc(needle().ellipse, 1.5, -2.5), points.reversed(), 5e-8)
}

expect Arc(needle().ellipse, 0, tau).to_endpoints()
  == :flat([point(1, 1), point(-1, 1), point(1, 1)])

expect Arc(needle().ellipse, 0, 0).to_endpoints() == :point(point(1, 1))

test "a whole turn of an upright needle keeps both tips" {
  expect Arc(upright_needle(), 0, tau).to_endpoints()
    == :flat([point(1, 0), point(1, 1), point(1, -1), point(1, 0)])
}

test "an arc of a tilted needle grows no spike" {
  ends = [point(138.50756, 121.03677), point(103.10389, 101.69566)]
  expect is_flat_through(tilted(each(1e-20, 1.4e-11)), ends, 7e-6)
}

expect tilted(1.6e-11).to_endpoints() is :single(_)

test "rounding from far away makes an arc flat" {
  near = each(
    Arc(Ellipse(point(0, 0), 1, 1e-10), 1, 1),
    Arc(Ellipse(point(0, 0), 1, 1e-12, 0.5), 0.5, 1),
  )
  arc = out_and_back(near, 1e9)
  expect near.to_endpoints() is :single(_)
  expect arc.to_endpoints() == :flat([arc.start, arc.end])
}

test "an arc of a tilted needle that was moved in from far away grows no spike" {
  arc = out_and_back(Arc(Ellipse(point(0, 0), 1, 1e-12, 0.5), 0.5, 1), 1e9)
  expect is_flat_through(arc, [point(0.770151, 0.420735), point(0.062078, 0.033913)], 7e-7)
}

test "a moved arc is flat up to 1,000 tolerances, or the root of its tolerance times its length" {
  (far, share) = (each(1e6, 1e9, 1e12, 1e14), each(0.99, 1.01))
  tolerance = model.own_tolerance(out_and_back(Arc(Ellipse(point(0, 0), 3, 1e-10), 1, 1), far))
  limit = if far < 1e10 { 1000.0 * tolerance } else { (3.0 * tolerance).sqrt() }
  arc = out_and_back(Arc(Ellipse(point(0, 0), 3, share * limit), 1, 1), far)
  expect (arc.to_endpoints() is :flat(_)) == (share < 1.0)
}

test "a tip is only left out if it's within the ellipse's tolerance of an end" {
  arc = out_and_back(Arc(Ellipse(point(0, 0), 0.3, 1e-10), -1e-4, 1), 1e9)
  expect distance(arc.start, point(0.3, 0)) < model.own_tolerance(arc)
  expect arc.to_endpoints() == :flat([arc.start, point(0.3, 0), arc.end])
}

test "an arc doesn't pass the tip that it starts on, even if rounding has parted them" {
  arc = out_and_back(Arc(Ellipse(point(0.1, 0), 0.2, 1e-20), 0, 0), 1e9)
  expect distance(arc.start, model.place(arc, 0)) > model.tolerance(arc.ellipse)
  expect arc.to_endpoints() == :point(arc.start)
}

// It's no wider than its tolerance, and often nearly that wide. It may be hardly any longer.
fn any_needle_arc(edit rng: Rng) -> Arc {
  wide = any_sized_arc(edit rng)
  Ellipse { center, rotation, .. } = wide.ellipse
  speck = model.tolerance(wide.ellipse) * between(edit rng, 0.3, 3)
  length = if rng.below(4) == 0 { speck } else { wide.ellipse.major_radius() }
  share = [1.0, between(edit rng, 0.5, 1), power_of_ten(edit rng, -20, 0)][rng.below(3)]
  width = min(length, model.tolerance(Ellipse.circle(center, length)) * share)
  (radius_x, radius_y) = if rng.below(2) == 0 { (length, width) } else { (width, length) }
  Arc(Ellipse(center, radius_x, radius_y, rotation), wide.start_angle, wide.sweep)
}

fn expect_drawn_within(arc: Arc, limit: F64) {
  path = after_trip(arc).flat_map(stroke => stroke.corners())
  expect path.first() == arc.start and path.last() == arc.end
  for target in List.filled_by(33, step => model.place(arc, F64(step) / 32.0)) + model.tips(arc) {
    expect distance_to_path(path, target) <= limit
  }

  for index in 1..path.size {
    for step in 0..=4 {
      expect model.gap(arc, path[index - 1].mix(path[index], F64(step) / 4.0)) <= limit
    }
  }
}

test "a needle's arc and what's drawn for it are within twice the tolerance" (seed: u64) {
  var rng = random.new(seed)
  for _ in 0..3 {
    arc = any_needle_arc(edit rng)
    expect_drawn_within(arc, 2.0 * model.tolerance(arc.ellipse))
  }
}

test "a needle's arc that was moved in from far away is drawn within twice its own tolerance" (
  seed: u64,
) {
  var rng = random.new(seed)
  for _ in 0..3 {
    near = any_needle_arc(edit rng)
    arc = out_and_back(near, near.ellipse.major_radius() * power_of_ten(edit rng, 0, 17))

    // The move can shrink the tolerance until it's no longer a needle.
    if arc.ellipse.minor_radius() > model.tolerance(arc.ellipse) { continue }
    expect_drawn_within(arc, 2.0 * model.own_tolerance(arc))
  }
}

test "an arc that's thinner than its rounding is drawn within twice its own tolerance" (seed: u64) {
  var rng = random.new(seed)
  for _ in 0..3 {
    near = any_sized_arc(edit rng)
    arc = out_and_back(near, near.ellipse.minor_radius() * power_of_ten(edit rng, 15, 18))
    if arc.ellipse.minor_radius() > 0.99 * model.own_tolerance(arc) { continue }
    expect_drawn_within(arc, 2.0 * model.own_tolerance(arc))
  }
}

test "a needle's pieces and its reverse are drawn within twice their own tolerance" (seed: u64) {
  var rng = random.new(seed)
  arc = any_needle_arc(edit rng)
  for part in arc.cut_by_arc(any_arc_meeting(edit rng, arc)) + [arc.reversed()] {
    expect_drawn_within(part, 2.0 * model.own_tolerance(part))
  }
}

fn distance_to_ends(arc: Arc, tip: Point) -> F64 {
  min(distance(tip, arc.start), distance(tip, arc.end))
}

test "a flat path has the tips that its arc passes, in order" (seed: u64) {
  var rng = random.new(seed)
  for _ in 0..20 {
    arc = any_needle_arc(edit rng)
    (tolerance, slack) = (model.tolerance(arc.ellipse), 8.0 * model.rounding(arc.ellipse))
    passed = model.tips(arc)

    // The model's tips are rounded differently, so it can't judge one that's right on the limit.
    if passed.any(tip => distance_to_ends(arc, tip).is_near(tolerance, slack)) { continue }
    tips = passed.filter(tip => distance_to_ends(arc, tip) > tolerance)
    if tips.is_empty() and arc.start == arc.end {
      expect arc.to_endpoints() == :point(arc.start)
    } else {
      expect is_flat_through(arc, [arc.start] + tips + [arc.end], slack)
    }
  }
}
