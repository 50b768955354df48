// What a transform makes of an ellipse.

part of ellipse

// An ellipse here has its major radius as `radius_x`.
pub type EllipseImage = ellipse(Ellipse) | segment(Point, Point) | point(Point)

// The curve center + first cos t + second sin t. The two steps needn't be at right angles.
pub fn Ellipse.from_axes(center: Point, first: Point, second: Point) -> EllipseImage fails Problem {
  Ellipse.circle(point(0, 0), 1)
    .transformed(Transform { x_axis: first, y_axis: second, offset: center })
}

pub fn Ellipse.transformed(self, change: Transform) -> EllipseImage fails Problem {
  claim if succeeds { (result is :ellipse(_)) == not change.is_flat() }

  transform.check_transform(change)
  center = change.apply(@center)
  plane.check_point(center)
  axes = @axes_after(change) else {
    if not change.is_flat() { fail :out_of_range }
    return :point(center)
  }

  if change.is_flat() {
    (start, end) = (center - axes.direction * axes.major, center + axes.direction * axes.major)
    plane.check_point(start)
    plane.check_point(end)
    return :segment(start, end)
  }

  if axes.minor == 0.0 { fail :out_of_range }
  :ellipse(Ellipse(center, axes.major, axes.minor.abs(), plane.angle_of(axes.direction)))
}

// Below this fraction of the major radius, a minor radius may have lost four digits or more.
const thin_ratio = 1e-4

internal fn Ellipse.axes_after(self, change: Transform) -> PrincipalAxes? {
  (first, second) = @half_axes()
  axes = try transform.principal_axes(change.apply_to_step(first), change.apply_to_step(second))
  if axes.minor.abs() >= thin_ratio * axes.major { return axes }

  // Rounding can swamp the width of a thin, tilted image, and even make it zero. Its area gives the
  // width to a few roundings. If the two agree that well, the first is kept, since it may be exact.
  minor = @width_after(change, axes.major)
  is_swamped = not axes.minor.is_near(minor, 8.0 * F64.epsilon() * minor.abs())
  if is_swamped and minor.abs() < axes.major { PrincipalAxes { ..axes, minor } } else { axes }
}

// The determinant times both radii, over the image's major radius, grouped to stay in range.
fn Ellipse.width_after(self, change: Transform, major: F64) -> F64 {
  x_heading = plane.unit(change.x_axis) else return 0.0
  y_heading = plane.unit(change.y_axis) else return 0.0
  (x_length, y_length) = (plane.norm(change.x_axis), plane.norm(change.y_axis))
  share = max(x_length, y_length) * @minor_radius() / major
  share * (min(x_length, y_length) * @major_radius() * x_heading.cross(y_heading))
}
