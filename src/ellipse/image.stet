// What a transform makes of an ellipse.

part of ellipse

// An ellipse here has its major radius as `radius_x`.
pub type EllipseImage = ellipse(Ellipse) | segment(Point, Point) | point(Point)

// The curve center + first cos t + second sin t. The two steps needn't be at right angles.
pub fn Ellipse.from_axes(center: Point, first: Point, second: Point) -> EllipseImage fails Problem {
  Ellipse.circle(point(0, 0), 1)
    .transformed(Transform { x_axis: first, y_axis: second, offset: center })
}

pub fn Ellipse.transformed(self, change: Transform) -> EllipseImage fails Problem {
  transform.check_transform(change)
  center = change.apply(@center)
  plane.check_point(center)
  axes = @axes_after(change) else {
    if not change.is_flat() { fail :out_of_range }
    return :point(center)
  }

  if change.is_flat() {
    (start, end) = (center - axes.direction * axes.major, center + axes.direction * axes.major)
    plane.check_point(start)
    plane.check_point(end)
    return :segment(start, end)
  }

  if axes.minor == 0.0 { fail :out_of_range }
  :ellipse(Ellipse(center, axes.major, axes.minor.abs(), plane.angle_of(axes.direction)))
}

internal fn Ellipse.axes_after(self, change: Transform) -> PrincipalAxes? {
  (first, second) = @half_axes()
  transform.principal_axes(change.apply_to_step(first), change.apply_to_step(second))
}
