// An ellipse as a center and two axes.
//
// Every ellipse is a stretched circle. An angle "on" an ellipse is the angle on that circle, before
// it was stretched, so the point at angle t is (radius_x cos t, radius_y sin t) in its own axes.

part ellipse/cutting, ellipse/image, ellipse/intersection, ellipse/lines, ellipse/nearest

import math { pi, tau }
import ./arc { Arc }
import ./normals
import ./plane { Bounds, Line, Point, Problem, direction_at, point }
import ./roots { Sample, rising_root }
import ./ruler { Ruler }
import ./tips
import ./transform { PrincipalAxes, Transform }

// `rotation` is the angle from the plane's x axis to the ellipse's own, and `axis` is that
// direction.
pub type Ellipse {
  pub readonly center: Point,
  pub readonly radius_x: F64,
  pub readonly radius_y: F64,
  pub readonly rotation: F64,
  pub readonly axis: Point,
}
  // However it was made, its numbers are in the range that README.md gives.
  claim is_in_range(@center, @radius_x, @radius_y, @rotation)

spec fn is_in_range(center: Point, radius_x: F64, radius_y: F64, rotation: F64) -> Bool {
  1e-150 <= radius_x <= 1e150
    and 1e-150 <= radius_y <= 1e150
    and center.x.abs() <= 1e150
    and center.y.abs() <= 1e150
    and max(center.x.abs(), center.y.abs()) + max(radius_x, radius_y) <= 1e150
    and rotation.is_finite()
}

pub fn Ellipse.new(center: Point, radius_x: F64, radius_y: F64, rotation: F64 = 0.0) -> Ellipse
    fails Problem {
  claim succeeds == is_in_range(center, radius_x, radius_y, rotation)
  claim if succeeds { result.radius_x == radius_x and result.radius_y == radius_y }
  claim if succeeds { result.center == center and result.rotation == rotation }

  plane.check_point(center)
  plane.check_radius(radius_x)
  plane.check_radius(radius_y)
  plane.check_finite(rotation)
  plane.check_coordinate(reach(center, max(radius_x, radius_y)))
  Ellipse { center, radius_x, radius_y, rotation, axis: direction_at(rotation) }
}

pub fn Ellipse.circle(center: Point, radius: F64) -> Ellipse fails Problem {
  Ellipse(center, radius, radius)
}

pub fn Ellipse.major_radius(self) -> F64 { max(@radius_x, @radius_y) }
pub fn Ellipse.minor_radius(self) -> F64 { min(@radius_x, @radius_y) }

pub fn Ellipse.foci(self) -> (Point, Point) {
  (major, minor) = (@major_radius(), @minor_radius())
  major_axis = if @radius_x >= @radius_y { @axis } else { @axis.perpendicular() }
  offset = major_axis * ((major - minor) * (major + minor)).sqrt()
  (@center - offset, @center + offset)
}

// It's right to 1e-13 of itself.
pub fn Ellipse.perimeter(self) -> F64 { Ruler(@radii(), 0, 1).perimeter() }

pub fn Ellipse.point_at(self, angle: F64) -> Point {
  require angle.is_finite()

  @center + @stretch(direction_at(angle))
}

// The tangent at `point_at(angle)`, pointing the way that the angle grows.
pub fn Ellipse.tangent_at(self, angle: F64) -> Line {
  require angle.is_finite()

  @tangent_toward(direction_at(angle))
}

fn Ellipse.tangent_toward(self, on_circle: Point) -> Line {
  plane.line_along(@center + @stretch(on_circle), @stretch(on_circle.perpendicular()))
}

// The smallest upright rectangle that holds the ellipse.
pub fn Ellipse.bounds(self) -> Bounds {
  (first, second) = @half_axes()
  half = point(first.x.hypot(second.x), first.y.hypot(second.y))
  Bounds { min: @center - half, max: @center + half }
}

// The steps from the center to the points at the angles 0 and pi / 2.
pub fn Ellipse.half_axes(self) -> (Point, Point) {
  (@axis * @radius_x, @axis.perpendicular() * @radius_y)
}

// How near a point has to be to the outline to count as on it.
pub fn Ellipse.tolerance(self) -> F64 { reach(@center, @major_radius()) * plane.relative_tolerance }

internal fn Ellipse.is_needle(self) -> Bool { @minor_radius() <= @tolerance() }

// No coordinate of the outline is larger than this.
fn reach(center: Point, major_radius: F64) -> F64 { center.max_abs_component() + major_radius }

// Takes a step on the unit circle to the matching step on the ellipse.
fn Ellipse.stretch(self, step: Point) -> Point {
  point(step.x * @radius_x, step.y * @radius_y).rotate(@axis)
}

// Undoes `stretch`.
fn Ellipse.shrink(self, step: Point) -> Point { plane.resolve(step, @axis) / @radii() }

// A position in the ellipse's own axes.
fn Ellipse.local(self, position: Point) -> Point { plane.resolve(position - @center, @axis) }

internal fn Ellipse.radii(self) -> Point { point(@radius_x, @radius_y) }
