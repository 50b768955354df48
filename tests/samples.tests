// Random shapes, and plain ways to judge an answer that don't call the code under test.

import conics { Arc, Bounds, Ellipse, Line, Point, Transform, point }
import math { pi, tau }
import random { Rng }
import ./outcomes { arc_image }

pub fn between(edit rng: Rng, low: F64, high: F64) -> F64 { low + (high - low) * rng.float() }

pub fn power_of_ten(edit rng: Rng, low: F64, high: F64) -> F64 {
  10.0.pow(between(edit rng, low, high))
}

pub fn any_sign(edit rng: Rng) -> F64 {
  if rng.below(2) == 0 { 1.0 } else { -1.0 }
}

// Half of what these draw is round, since that's where ties, tangents and shared axes are.
pub fn any_point(edit rng: Rng) -> Point {
  drawn = point(between(edit rng, -3.0, 3.0), between(edit rng, -3.0, 3.0))
  if rng.below(2) == 0 { drawn.map(F64.round) } else { drawn }
}

pub fn any_angle(edit rng: Rng) -> F64 {
  if rng.below(2) == 0 { F64(rng.below(9) - 4) * pi / 2.0 } else { between(edit rng, -tau, tau) }
}

pub fn any_radius(edit rng: Rng) -> F64 {
  if rng.below(2) == 0 { F64(1 + rng.below(4)) } else { between(edit rng, -4.0, 3.0).exp2() }
}

pub fn any_ellipse(edit rng: Rng) -> Ellipse {
  Ellipse(any_point(edit rng), any_radius(edit rng), any_radius(edit rng), any_angle(edit rng))
}

pub fn any_arc(edit rng: Rng) -> Arc {
  Arc(any_ellipse(edit rng), any_angle(edit rng), any_angle(edit rng))
}

// It may be of any size, as thin as a needle, or a speck that's far from the origin.
pub fn any_sized_ellipse(edit rng: Rng) -> Ellipse {
  size = if rng.below(2) == 0 { any_radius(edit rng) } else { power_of_ten(edit rng, -100, 100) }
  width = size * power_of_ten(edit rng, [0.0, -1.0, -6.0, -20.0][rng.below(4)], 0)
  far = size * [0.0, 1.0, power_of_ten(edit rng, 0, 15)][rng.below(3)]
  (radius_x, radius_y) = if rng.below(2) == 0 { (size, width) } else { (width, size) }
  Ellipse(any_point(edit rng) * far, radius_x, radius_y, any_angle(edit rng))
}

// It may be very short, or just off half a turn or a whole one, and start just beside a vertex.
pub fn any_sized_arc(edit rng: Rng) -> Arc {
  ellipse = any_sized_ellipse(edit rng)
  little = power_of_ten(edit rng, -16, 0)
  sizes = [
    any_angle(edit rng),
    between(edit rng, 0, tau),
    little,
    pi - little,
    pi + little,
    tau - little,
  ]
  start_angle = any_angle(edit rng) + little * between(edit rng, -1, 1)
  Arc(ellipse, start_angle, sizes[rng.below(sizes.size)] * any_sign(edit rng))
}

// It's at any distance from a point of the arc, from the rest of its ellipse or from the center.
pub fn any_point_around(edit rng: Rng, arc: Arc) -> Point {
  anchors = [
    arc.point_at(rng.float()),
    arc.ellipse.point_at(any_angle(edit rng)),
    arc.ellipse.center,
  ]
  step = any_point(edit rng) * arc.ellipse.major_radius() * power_of_ten(edit rng, -12, 3)
  anchors[rng.below(anchors.size)] + step
}

// It passes through a point of the arc, which may be an end. It may be square to it, or a tangent.
pub fn any_line_through(edit rng: Rng, arc: Arc) -> Line {
  (tangent, slant) = (arc.tangent_at(any_share(edit rng)), any_slant(edit rng))
  Line(tangent.point, tangent.direction.rotate(point(slant.cos(), slant.sin())))
}

// It has a point in common with the arc, which may be an end of either. It may be on the same
// ellipse, or be a copy that's turned about that point, perhaps only slightly.
pub fn any_arc_meeting(edit rng: Rng, arc: Arc) -> Arc {
  if rng.below(4) == 0 {
    return Arc(arc.ellipse, arc.start_angle + any_share(edit rng) * arc.sweep, any_angle(edit rng))
  }

  (here, there) = (any_share(edit rng), any_share(edit rng))
  (source, fraction) = if rng.below(3) == 0 {
    (arc, here)
  } else {
    (any_sized_arc(edit rng), there)
  }

  (from, to) = (source.point_at(fraction), arc.point_at(here))
  scale = any_radius(edit rng) * arc.ellipse.major_radius() / source.ellipse.major_radius()
  turn = any_slant(edit rng)
  Ellipse { center, radius_x, radius_y, rotation, .. } = source.ellipse
  moved = to + (center - from).rotate(point(turn.cos(), turn.sin())) * scale
  Arc(
    Ellipse(moved, radius_x * scale, radius_y * scale, rotation + turn),
    source.start_angle,
    source.sweep,
  )
}

fn any_share(edit rng: Rng) -> F64 { [0.0, 1.0, 0.5, rng.float(), rng.float()][rng.below(5)] }

fn any_slant(edit rng: Rng) -> F64 {
  any_angle(edit rng) * [1.0, power_of_ten(edit rng, -9, 0)][rng.below(2)]
}

// Some have been moved in from far away, so their own tolerance is larger than their ellipse's.
pub fn any_used_arc(edit rng: Rng) -> Arc {
  arc = if rng.below(4) == 0 { any_arc(edit rng) } else { any_sized_arc(edit rng) }
  far = arc.ellipse.major_radius() * power_of_ten(edit rng, 0, 12)
  if rng.below(4) == 0 { out_and_back(arc, far) } else { arc }
}

// The same arc, with the rounding errors that it would get `far` from the origin.
pub fn out_and_back(arc: Arc, far: F64) -> Arc {
  arc_image(arc_image(arc, Transform.translate(far, 0)), Transform.translate(-far, 0))
}

pub fn distance(from: Point, to: Point) -> F64 { (to.x - from.x).hypot(to.y - from.y) }

pub fn is_at(found: Point, x: F64, y: F64) -> Bool { distance(found, point(x, y)) <= 1e-12 }

// This is negative inside the ellipse, zero on it and positive outside.
pub fn height_over(ellipse: Ellipse, position: Point) -> F64 {
  (dx, dy) = (position.x - ellipse.center.x, position.y - ellipse.center.y)
  (cos, sin) = (ellipse.rotation.cos(), ellipse.rotation.sin())
  ((dx * cos + dy * sin) / ellipse.radius_x).hypot((dy * cos - dx * sin) / ellipse.radius_y) - 1.0
}

pub fn is_on(ellipse: Ellipse, position: Point) -> Bool {
  height_over(ellipse, position).abs() <= 1e-10
}

// The first point is repeated at the end.
pub fn outline(ellipse: Ellipse) -> List<Point> {
  List.filled_by(1001, step => ellipse.point_at(tau * F64(step) / 1000.0))
}

pub fn path(arc: Arc) -> List<Point> {
  List.filled_by(1001, step => arc.point_at(F64(step) / 1000.0))
}

// Whether the samples are inside each side, and come as near to it as their spacing allows.
pub fn is_tight(bounds: Bounds, samples: [Point]) -> Bool {
  var low = samples[0], high = samples[0]
  for sample in samples { (low, high) = (low.min(sample), high.max(sample)) }
  (below, above) = (low - bounds.min, bounds.max - high)
  [below.x, below.y, above.x, above.y].all(margin => -1e-12 <= margin <= 1e-4)
}

// The distance to a path of straight lines.
pub fn distance_to_path(corners: [Point], target: Point) -> F64 {
  var least = distance(corners[0], target)
  for index in 1..corners.size {
    (from, to) = (corners[index - 1], corners[index])
    if from == to { continue }
    direction = (to - from) / distance(from, to)
    along = direction.dot(target - from).clamp(0, distance(from, to))
    least = min(least, distance(direction * along, target - from))
  }

  least
}
