// Where the tips of the ellipse (radii.x cos t, radii.y sin t) are. A tip is an end of the major
// axis, and a flank is an end of the minor one. Every answer is in radians.

import math { pi }
import ./plane { Point, point }
import ./wide { pi_remainder }

// The tip on the positive side of the major axis comes first. A circle's tips are on its x axis.
pub fn angles(radii: Point) -> [F64; 2] {
  if radii.x >= radii.y { [0.0, pi] } else { [pi / 2.0, -pi / 2.0] }
}

// Each is a quarter turn on from a tip.
pub fn flank_angles(radii: Point) -> [F64; 2] {
  [first, second] = angles(radii)
  [first + pi / 2.0, second + pi / 2.0]
}

// The angle of a tip that's within a quarter turn of this one, so it may be beyond -pi or pi.
pub fn nearest(radii: Point, angle: F64) -> F64 { nearest_in_half_turns(radii, angle) * pi }

// How far an angle is past the nearest tip, or minus how far it's short of it. This measures from
// the true tip, which a multiple of the float `pi` just misses.
pub fn past_nearest(radii: Point, angle: F64) -> F64 {
  half_turns = nearest_in_half_turns(radii, angle)
  angle - half_turns * pi - half_turns * pi_remainder
}

fn nearest_in_half_turns(radii: Point, angle: F64) -> F64 {
  first = angles(radii)[0] / pi
  (angle / pi - first).round() + first
}

test "every answer agrees about where the tips are" {
  radii = each(point(2, 1), point(1, 2))
  (tip, flank) = (each(angles(radii)), each(flank_angles(radii)))
  expect plane.norm(plane.direction_at(tip) * radii) == 2.0
  expect plane.norm(plane.direction_at(flank) * radii) == 1.0

  offset = each(-1.5, 0.0, 1.5)
  expect nearest(radii, tip + offset) == tip
  expect past_nearest(radii, tip + offset).is_near(offset, 1e-15)
}

expect angles(point(1, 1)) == [0.0, pi]
expect past_nearest(point(2, 1), pi) == -pi_remainder
