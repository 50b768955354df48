// What all the curves share: points, lines, angles and the range of numbers that they may have.

import math { pi }
import vectors

// A position, or a step from one position to another.
pub type Point = vectors.Vec2<F64>

// These keep the square of any length, and the ratio of any two, within an F64's range.
pub const max_coordinate = 1e150
pub const min_radius = 1e-150

// Two places count as one if they're nearer than this fraction of the largest coordinate involved.
// It's some hundreds of roundings, so that it covers a chain of conversions and transforms.
pub const relative_tolerance = 1e-13

// Why a number was refused, or why an answer can't be given.
pub type Problem =
  | not_finite
  | out_of_range
  | radius_not_positive
  | no_direction
  | sweep_too_large
  | past_an_end
  | decimals_out_of_range

pub Problem is Shown {
  fn text(self) -> Text {
    match self {
      :not_finite => "a number is infinite or NaN"
      :out_of_range => "a coordinate is beyond {max_coordinate}, or a radius is below {min_radius}"
      :radius_not_positive => "a radius is zero or negative"
      :no_direction => "a line's direction is zero"
      :sweep_too_large => "an arc sweeps more than one turn"
      :past_an_end => "a distance is past an end of its arc"
      :decimals_out_of_range => "the count of decimals isn't from 0 to 12"
    }
  }
}

pub fn point(x: F64, y: F64) -> Point { vectors.vec2(x, y) }

pub fn check_finite(number: F64) fails Problem {
  if not number.is_finite() { fail :not_finite }
}

pub fn check_coordinate(coordinate: F64) fails Problem {
  check_finite(coordinate)
  if coordinate.abs() > max_coordinate { fail :out_of_range }
}

pub fn check_point(position: Point) fails Problem {
  check_coordinate(position.x)
  check_coordinate(position.y)
}

pub fn check_radius(radius: F64) fails Problem {
  check_coordinate(radius)
  if radius <= 0.0 { fail :radius_not_positive }
  if radius < min_radius { fail :out_of_range }
}

// Unlike Vec2's `length`, this doesn't overflow or underflow on the way.
pub fn norm(step: Point) -> F64 { step.x.hypot(step.y) }

// The direction of a step, with a length of 1, or none if the step is zero.
pub fn unit(step: Point) -> Point? {
  largest = step.max_abs_component()
  if largest == 0.0 { return none }
  scaled = step / largest
  scaled / scaled.length()
}

pub fn angle_of(step: Point) -> F64 { step.y.atan2(step.x) }

// The cosine and sine of an angle. Up to two turns, each quarter is exact, so that upright shapes
// stay upright.
pub fn direction_at(angle: F64) -> Point {
  if (angle * (2.0 / pi)).round().to_int(-8, 8) is some(count)
      and F64(count) * (pi / 2.0) == angle {
    return [point(1, 0), point(0, 1), point(-1, 0), point(0, -1)][count.floor_mod(4)]
  }

  point(angle.cos_full_range(), angle.sin_full_range())
}

// The same direction, as an angle from -pi to pi.
pub fn principal_angle(angle: F64) -> F64 {
  if angle.abs() <= pi { angle } else { angle_of(direction_at(angle)) }
}

// The coordinates of a step along a unit axis, and to the left of it.
pub fn resolve(step: Point, axis: Point) -> Point { point(axis.dot(step), axis.cross(step)) }

// An endless line through `point`. Its direction has a length of 1.
pub type Line { pub readonly point: Point, pub readonly direction: Point }

pub fn Line.new(through: Point, direction: Point) -> Line fails Problem {
  check_point(through)
  if not direction.is_finite() { fail :not_finite }
  Line { point: through, direction: unit(direction) else fail :no_direction }
}

internal fn Line.tolerance(self) -> F64 { @point.max_abs_component() * relative_tolerance }

// For a line that the package has worked out from values that it has already checked.
pub fn line_along(through: Point, direction: Point) -> Line {
  Line { point: through, direction: unit(direction) else panic("the direction isn't zero") }
}

// An upright rectangle.
pub data Bounds { min: Point, max: Point }

pub fn Bounds.contains(self, position: Point) -> Bool {
  @min.x <= position.x <= @max.x and @min.y <= position.y <= @max.y
}
