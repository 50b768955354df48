// Compares arcs by their convex hulls, that is, by how far they reach in each direction.
//
// Two hulls are never farther apart than their curves. And arcs that turn the same way between
// nearly the same ends are about as far apart as their hulls, which take no search to measure.

import math { pi }
import ./arc { Arc }
import ./plane { Point, direction_at, point }

// The hull of center + middle cos t + ahead sin t, for t within `half_sweep` of zero.
pub data Hull { center: Point, middle: Point, ahead: Point, half_sweep: F64 }

pub fn Hull.of_arc(source: Arc) -> Hull {
  (radii, axis) = (source.ellipse.radii(), source.ellipse.axis)
  on_circle = direction_at(source.start_angle + source.sweep / 2.0)
  Hull {
    center: source.ellipse.center,
    middle: (on_circle * radii).rotate(axis),
    ahead: (on_circle.perpendicular() * radii).rotate(axis),
    half_sweep: source.sweep.abs() / 2.0,
  }
}

pub fn Hull.of_segment(from: Point, to: Point) -> Hull {
  half = (to - from) / 2.0
  Hull { center: from + half, middle: point(0, 0), ahead: half, half_sweep: pi / 2.0 }
}

// The most that the parts together reach past the whole, or fall short of it. It's measured square
// to each curve at nine places, and in eight directions from `axis`, since a thin curve does nearly
// all of its turning at its tips.
pub fn Hull.gap_to(self, parts: [Hull], axis: Point) -> F64 {
  var directions = List.filled_by(8, index => direction_at(F64(index) * pi / 4.0).rotate(axis))
  directions += @normals() + parts.flat_map(part => part.normals())

  var farthest = List.filled(directions.size, -F64.infinity()), gap = 0.0
  for part in parts {
    for index, reach in part.reaches(directions) { farthest[index] = max(farthest[index], reach) }
  }

  for index, reach in @reaches(directions) { gap = max(gap, (farthest[index] - reach).abs()) }
  gap
}

fn Hull.normals(self) -> List<Point> {
  [-1.0, -0.75, -0.5, -0.25, 0.0, 0.25, 0.5, 0.75, 1.0].filter_map(share => {
    angle = share * @half_sweep
    plane.unit(@outward(@ahead * angle.cos() - @middle * angle.sin()))
  })
}

fn Hull.outward(self, heading: Point) -> Point {
  if @middle.cross(@ahead) > 0.0 { -heading.perpendicular() } else { heading.perpendicular() }
}

fn Hull.reaches(self, directions: [Point]) -> List<F64> {
  end = point(@half_sweep.cos(), @half_sweep.sin())
  directions.map(direction => {
    // The whole ellipse reaches farthest at this angle, or at minus that.
    peak = point(direction.dot(@middle), direction.dot(@ahead).abs())
    direction.dot(@center) + (if peak.cross(end) > 0.0 { peak.length() } else { peak.dot(end) })
  })
}
