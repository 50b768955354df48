// The normals from a point to the ellipse (radii.x cos t, radii.y sin t). A normal's foot is an
// angle at which the distance to the point stops falling or rising.
//
// By symmetry, the point is moved to the first quadrant, with the major axis along x. Each foot
// then has a known range to itself, so no quartic has to be solved.

import math { pi }
import ./plane { Point, point }
import ./roots { Sample, rising_root }

pub fn nearest_foot(radii: Point, from: Point) -> F64 {
  folded = fold(radii, from)
  folded.unfold(folded.minimum(0, pi / 2.0))
}

// All the feet, in order round the ellipse one way or the other, from the farthest to the nearest.
pub fn feet(radii: Point, from: Point) -> List<F64> {
  claim 2 <= result.size <= 4

  folded = fold(radii, from)
  var angles: List<F64> = [folded.maximum(-pi, -pi / 2.0)]

  // There are two more if the point is inside the evolute, which is an astroid.
  cube_roots = folded.pull.map(F64.cbrt)
  if cube_roots.length() < folded.stretch.cbrt() {
    divide = -plane.angle_of(cube_roots)
    angles.push(folded.minimum(-pi / 2.0, divide))
    angles.push(folded.maximum(divide, 0))
  }

  angles.push(folded.minimum(0, pi / 2.0))
  angles.map(angle => folded.unfold(angle))
}

// The squared distance changes at the rate pull.x sin t - pull.y cos t - stretch sin t cos t, times
// twice the major radius. Leaving that factor out keeps the terms from overflowing.
data Folded { pull: Point, stretch: F64, is_swapped: Bool, is_left: Bool, is_below: Bool }

fn fold(radii: Point, from: Point) -> Folded {
  is_swapped = radii.x < radii.y
  (major, minor) = (max(radii.x, radii.y), min(radii.x, radii.y))
  (along, across) = if is_swapped { (from.y, from.x) } else { (from.x, from.y) }
  Folded {
    pull: point(along.abs(), across.abs() * (minor / major)),
    stretch: (major - minor) * (1.0 + minor / major),
    is_swapped,
    is_left: from.x < 0.0,
    is_below: from.y < 0.0,
  }
}

fn Folded.unfold(self, angle: F64) -> F64 {
  unswapped = if @is_swapped { pi / 2.0 - angle } else { angle }
  mirrored = if @is_left { pi - unswapped } else { unswapped }
  if @is_below { -mirrored } else { mirrored }
}

fn Folded.minimum(self, low: F64, high: F64) -> F64 {
  rising_root(low, high, angle => @rate(angle))
}

fn Folded.maximum(self, low: F64, high: F64) -> F64 {
  rising_root(low, high, angle => -@rate(angle))
}

fn Folded.rate(self, angle: F64) -> Sample {
  Point { x: cos, y: sin } = plane.direction_at(angle)
  Sample {
    value: @pull.x * sin - @pull.y * cos - @stretch * sin * cos,
    slope: @pull.x * cos + @pull.y * sin - @stretch * (cos * cos - sin * sin),
  }
}
