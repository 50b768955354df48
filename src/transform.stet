// Affine transforms, and what they do to a circle.

import ./plane { Point, Problem, point }

// Takes (x, y) to x_axis * x + y_axis * y + offset. The six numbers are in the order of SVG's
// matrix(a b c d e f).
pub data Transform {
  x_axis: Point = Point { x: 1, y: 0 },
  y_axis: Point = Point { x: 0, y: 1 },
  offset: Point = Point { x: 0, y: 0 },
}

pub fn Transform.translate(x: F64, y: F64) -> Transform { Transform { offset: point(x, y) } }

pub fn Transform.stretch(x: F64, y: F64) -> Transform {
  Transform { x_axis: point(x, 0), y_axis: point(0, y) }
}

// Takes (x, y) to (x + x_per_y * y, y + y_per_x * x).
pub fn Transform.shear(x_per_y: F64, y_per_x: F64) -> Transform {
  Transform { x_axis: point(1, y_per_x), y_axis: point(x_per_y, 1) }
}

pub fn Transform.rotate(angle: F64) -> Transform {
  x_axis = plane.direction_at(angle)
  Transform { x_axis, y_axis: x_axis.perpendicular() }
}

// This transform followed by `next`.
pub fn Transform.then(self, next: Transform) -> Transform {
  Transform {
    x_axis: next.apply_to_step(@x_axis),
    y_axis: next.apply_to_step(@y_axis),
    offset: next.apply(@offset),
  }
}

pub fn Transform.apply(self, position: Point) -> Point { @apply_to_step(position) + @offset }

pub fn Transform.apply_to_step(self, step: Point) -> Point { @x_axis * step.x + @y_axis * step.y }

// Whether it squashes the plane onto a line or a point, as far as rounding lets anyone tell.
pub fn Transform.is_flat(self) -> Bool {
  first = plane.unit(@x_axis) else return true
  second = plane.unit(@y_axis) else return true
  first.cross(second).abs() <= 8.0 * F64.epsilon() * (first.x * second.y).abs()
}

pub fn check_transform(change: Transform) fails Problem {
  plane.check_point(change.x_axis)
  plane.check_point(change.y_axis)
  plane.check_point(change.offset)
}

// The curve (major cos (t - phase), minor sin (t - phase)), turned so that its x axis is
// `direction`. `minor` is negative if the curve runs backward.
pub data PrincipalAxes { direction: Point, major: F64, minor: F64, phase: F64 }

// Finds the true axes of the curve first cos t + second sin t, or none if both steps are zero.
pub fn principal_axes(first: Point, second: Point) -> PrincipalAxes? {
  scale = max(first.max_abs_component(), second.max_abs_component())
  if scale == 0.0 { return none }
  (u, v) = (first / scale, second / scale)
  tilt = point(u.dot(u) - v.dot(v), 2.0 * u.dot(v))
  phase = plane.angle_of(tilt) / 2.0
  turn = plane.direction_at(phase)
  longest = first * turn.x + second * turn.y
  major = plane.norm(longest)
  direction = longest / major
  minor = direction.cross(second * turn.x - first * turn.y)

  // Rounding mustn't make a circle's radii differ, or put two radii in the wrong order.
  is_circle = tilt == point(0, 0) or minor.abs() > major
  PrincipalAxes {
    direction,
    major,
    minor: if is_circle { major.copysign(minor) } else { minor },
    phase,
  }
}
