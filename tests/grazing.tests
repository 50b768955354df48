// Curves that are built to pass through one point, at any slant and however near their ends.

import conics { Arc, Ellipse, Line, Meeting, Point, point }
import math { pi, tau }
import random { Rng }
import ./model
import ./outcomes { meetings_of }
import ./samples { any_angle, any_point, any_radius, any_sign, between, distance, power_of_ten }

// Many are about as wide as the tolerance, where their two sides are hardest to tell apart.
fn any_width(edit rng: Rng) -> Ellipse {
  (low, high) =
    [(-1.0, 0.0), (-1.0, 0.0), (-9.0, -1.0), (-14.0, -12.0), (-20.0, -9.0)][rng.below(5)]
  length = any_radius(edit rng)
  Ellipse(
    any_point(edit rng),
    length,
    length * power_of_ten(edit rng, low, high),
    any_angle(edit rng),
  )
}

// Near 1e-6, two crossings are just about to merge into a touch.
fn any_grazing_slant(edit rng: Rng) -> F64 {
  (low, high) = [(-9.0, 0.5), (-7.0, -5.5)][rng.below(2)]
  power_of_ten(edit rng, low, high) * any_sign(edit rng) + pi * F64(rng.below(2))
}

fn any_arc_through(edit rng: Rng, ellipse: Ellipse, angle: F64) -> Arc {
  (before, after) = (power_of_ten(edit rng, -9, 0.4), power_of_ten(edit rng, -9, 0.4))
  turn = any_sign(edit rng)
  Arc(ellipse, angle - before * turn, (before + after) * turn)
}

// Another ellipse, which is turned and moved to pass along `line` at its own `angle`.
fn laid_along(ellipse: Ellipse, angle: F64, line: Line) -> Ellipse {
  Ellipse { radius_x, radius_y, .. } = ellipse
  heading = Ellipse(point(0, 0), radius_x, radius_y).tangent_at(angle).direction
  rotation = heading.cross(line.direction).atan2(heading.dot(line.direction))
  center = line.point - Ellipse(point(0, 0), radius_x, radius_y, rotation).point_at(angle)
  Ellipse(center, radius_x, radius_y, rotation)
}

fn any_line_across(edit rng: Rng, ellipse: Ellipse, angle: F64) -> Line {
  (tangent, slant) = (ellipse.tangent_at(angle), any_grazing_slant(edit rng))
  Line(tangent.point, tangent.direction.rotate(point(slant.cos(), slant.sin())))
}

test "a line through a point of an arc meets it, and only where both are" (seed: u64) {
  var rng = random.new(seed)
  for _ in 0..50 {
    (ellipse, angle) = (any_width(edit rng), any_angle(edit rng))
    (arc, line) =
      (any_arc_through(edit rng, ellipse, angle), any_line_across(edit rng, ellipse, angle))
    (meetings, tolerance) = (arc.intersect_line(line), model.tolerance(ellipse))
    expect not meetings.is_empty()
    expect line.direction.dot(meetings[meetings.size - 1].point() - meetings[0].point())
      >= -tolerance
    for found in meetings.map(Meeting.point) {
      expect arc.distance_to(found) <= 2.0 * tolerance
      expect line.direction.cross(found - line.point).abs() <= 2.0 * tolerance
    }
  }
}

test "arcs that pass through one point meet, and only where both are" (seed: u64) {
  var rng = random.new(seed)
  for _ in 0..50 {
    (ellipse, angle, other_angle) = (any_width(edit rng), any_angle(edit rng), any_angle(edit rng))
    other = laid_along(any_width(edit rng), other_angle, any_line_across(edit rng, ellipse, angle))
    first = any_arc_through(edit rng, ellipse, angle)
    second = any_arc_through(edit rng, other, other_angle)
    common: List<Point> = match first.intersect(second) {
      :apart => panic("they have a point in common")
      :meets(meetings) => meetings.map(Meeting.point)
      :overlaps(pieces, lone) => lone + pieces.map(piece => piece.point_at(0.5))
    }

    tolerance = max(model.tolerance(ellipse), model.tolerance(other))
    for found in common {
      expect max(first.distance_to(found), second.distance_to(found)) <= 2.0 * tolerance
    }
  }
}

// Both cutters pass squarely through the ellipse at `angle` and at minus that, and nowhere else.
test "an arc crosses as often as it passes through, at any width" (seed: u64) {
  var rng = random.new(seed)
  for _ in 0..50 {
    (ellipse, angle) = (any_width(edit rng), between(edit rng, 0.3, pi - 0.3))
    (upper, lower) = (ellipse.point_at(angle), ellipse.point_at(-angle))
    center = (upper + lower) / 2.0 + ellipse.axis * (3.0 * ellipse.radius_x)
    round = Arc(Ellipse.circle(center, distance(center, upper)), ellipse.rotation, tau)
    line = Line(upper, ellipse.axis.perpendicular())

    // It starts or ends at one of those places half the time.
    ends = [0, 1].map(_ => [angle, -angle, any_angle(edit rng), any_angle(edit rng)][rng.below(4)])
    if ends[0] == ends[1] { continue }
    turn = any_sign(edit rng)
    swept = [angle, -angle, ends[1]].map(to => ((to - ends[0]) * turn).floor_mod(tau))
    arc = Arc(ellipse, ends[0], swept[2] * turn)
    passes = swept[..2].count(needed => needed <= swept[2])
    for meetings in [arc.intersect_line(line), meetings_of(arc, round), meetings_of(round, arc)] {
      expect meetings.size == passes and meetings.all(meeting => meeting is :crossing(_))
    }
  }
}

test "ellipses that come within half the tolerance of each other meet, even at a tip" (seed: u64) {
  var rng = random.new(seed)
  for _ in 0..50 {
    angles =
      [0, 1].map(_ => any_angle(edit rng) + power_of_ten(edit rng, -9, -3) * any_sign(edit rng))
    first = any_width(edit rng)
    line = any_line_across(edit rng, first, angles[0])
    step = any_point(edit rng) * (0.1 * model.tolerance(first))
    second = laid_along(any_width(edit rng), angles[1], Line(line.point + step, line.direction))
    outcome = first.intersect(second)
    expect outcome is :meets(_) | :same
    :meets(meetings) = outcome else continue
    tolerance = max(model.tolerance(first), model.tolerance(second))
    for found in meetings.map(Meeting.point) {
      expect max(first.distance_to(found), second.distance_to(found)) <= 2.0 * tolerance
    }
  }
}
