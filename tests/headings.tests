// Which way an arc's tangents point, above all on a needle, whose two sides are in one place.

import conics { Arc, Ellipse, Line, Point, Transform, point }
import math { pi, tau }
import random { Rng }
import ./figures { upright_needle }
import ./model
import ./outcomes { arc_image }
import ./samples { any_angle, any_point, any_sign, between, distance, is_at, power_of_ten }

// It starts at the left tip, and runs right along its lower side.
fn from_tip(sweep: F64, width: F64) -> Arc { Arc(Ellipse(point(0, 1), 1, width), pi, sweep) }

fn is_level_at(tangent: Line, x: F64, way: F64) -> Bool {
  is_at(tangent.point, x, 1) and is_at(tangent.direction, way, 0)
}

test "one side of a needle has one tangent from a point, which heads the way that it runs" {
  side = from_tip(pi, each(1e-20, 1e-14))
  (arc, way) = each((side, 1.0), (side.reversed(), -1.0))
  (from, touch) = each((0.0, 0.0), (2.0, 0.5))
  [only] = arc.tangents_from(point(from, 1)) else panic("not just one")
  expect is_level_at(only, touch, way)
}

test "one side of an upright needle has one tangent from beyond its tip" {
  side = Arc(upright_needle(), -pi / 2.0, pi)
  expect side.length().is_near(2, 2e-15)
  (arc, way) = each((side, 1.0), (side.reversed(), -1.0))
  [only] = arc.tangents_from(point(1, 2)) else panic("not just one")
  expect is_at(only.point, 1, 0.5) and is_at(only.direction, 0, way)
}

test "a whole needle has a tangent each way" {
  whole = from_tip(tau, each(1e-20, 1e-14))
  [upper, lower] = whole.tangents_from(point(2, 1)) else panic("not two")
  expect is_level_at(upper, 0.5, -1) and is_level_at(lower, 0.5, 1)
}

test "a reverse that ends at a tip doesn't point back" {
  arc = from_tip(F64(each(1..=62)) / 10.0, each(1e-20, 1e-14)).reversed()
  for tangent in [arc.tangent_at(1), arc.tangent_at_distance(arc.length())] {
    expect tangent.direction.x <= 0.0 and tangent.direction.y >= 0.0
  }
}

// An ellipse, the angle of one of its tips, and the direction from its center to that tip.
fn any_thin_ellipse(edit rng: Rng, widest: F64) -> (Ellipse, F64, Point) {
  length = [1.0, power_of_ten(edit rng, -100, 100)][rng.below(2)]
  width = length * widest * power_of_ten(edit rng, -9, 0)
  center = any_point(edit rng) * length * power_of_ten(edit rng, -1, 3)
  quarters = rng.below(4) - 1
  (radius_x, radius_y) = if quarters % 2 == 0 { (length, width) } else { (width, length) }
  (ellipse, tip) =
    (Ellipse(center, radius_x, radius_y, any_angle(edit rng)), F64(quarters) * pi / 2.0)
  (ellipse, tip, point(tip.cos(), tip.sin()).rotate(ellipse.axis))
}

// How far round a tip an end's tangent may have turned. A tolerance from the tip, the arc hasn't
// quite turned to run along its side. And unless it's a needle, an end's rounded angle counts too.
fn turn_at_tip(ellipse: Ellipse) -> F64 {
  (length, width) = (ellipse.major_radius(), ellipse.minor_radius())
  rounded = if width <= model.tolerance(ellipse) { 0.0 } else { 2e-15 * length / width }
  width / (2.0 * length * model.tolerance(ellipse)).sqrt() + rounded
}

test "an arc on one side of a thin ellipse only has tangents that head its way" (seed: u64) {
  var rng = random.new(seed)
  for _ in 0..20 {
    (ellipse, tip, outward) = any_thin_ellipse(edit rng, [1e-13, 1e-5][rng.below(2)])
    from = [0.0, between(edit rng, 0, 1.5)][rng.below(2)]
    to = [pi, between(edit rng, 1.6, pi)][rng.below(2)]
    turn = any_sign(edit rng)
    side = Arc(ellipse, tip + from * turn, (to - from) * turn)
    (arc, way) = if rng.below(2) == 0 { (side, -outward) } else { (side.reversed(), outward) }

    slack = turn_at_tip(ellipse) + 1e-9
    own = arc.tangent_at([0.0, rng.float(), 1.0][rng.below(3)])
    away = ellipse.major_radius() * between(edit rng, 2.1, 9) * any_sign(edit rng)
    on_own: List<Point> = [own.point, own.point + own.direction * away]
    for viewer in on_own
        + [ellipse.center + outward * away, own.point + any_point(edit rng) * away] {
      found = arc.tangents_from(viewer)
      expect found.all(line => line.direction.dot(way) >= -slack)
      expect not found.is_empty() or not on_own.has(viewer)
    }
  }
}

test "a needle that doubles back has each side's tangent only where it runs along that side" (
  seed: u64,
) {
  var rng = random.new(seed)
  for _ in 0..20 {
    (ellipse, tip, outward) = any_thin_ellipse(edit rng, 1e-14)
    (back, turn) = (between(edit rng, 0.1, 1), any_sign(edit rng))
    arc = Arc(ellipse, tip - 2.0 * turn, (2.0 + back) * turn)
    along = ellipse.major_radius() * between(edit rng, back + 0.01, 1.5).cos()
    place = ellipse.center + outward * along
    for viewer in [place, ellipse.center + outward * (ellipse.major_radius().powi(2) / along)] {
      there = arc.tangents_from(viewer).filter(line => distance(line.point, place) < 1e-4 * along)
      expect there.all(line => line.direction.dot(outward) > 0.99)
      expect there.size == 1 or viewer != place
    }
  }
}

test "an end at a needle's tip never points back, however the arc came to end there" (seed: u64) {
  var rng = random.new(seed)
  for _ in 0..10 {
    (ellipse, tip, outward) = any_thin_ellipse(edit rng, 1e-14)
    (size, turn) = (between(edit rng, 0.1, 3), any_sign(edit rng))
    longer = Arc(ellipse, tip - size * turn, (size + 1.0) * turn)
    for arc in [
      Arc(ellipse, tip - size * turn, size * turn),
      Arc(ellipse, tip, -2.0 * size * turn).reversed(),
      Arc(ellipse, tip, -power_of_ten(edit rng, -17, 0) * turn).reversed(),
      longer.cut_at([model.length(longer, size / (size + 1.0))])[0],
      longer.cut_by_line(ellipse.tangent_at(tip))[0],
    ] {
      change = Transform.rotate(any_angle(edit rng))
      turned = arc_image(arc, change)
      expect turned.tangent_at(1).direction.dot(change.apply(outward)) >= -1e-14
      for heading in [arc.tangent_at(1).direction, -arc.reversed().tangent_at(0).direction] {
        expect heading.dot(outward) >= -1e-14 and outward.cross(heading) * turn >= -1e-14
      }
    }
  }
}
