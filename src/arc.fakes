// Lets a test take any arc to its ends and back, however short or thin it is. What comes back has
// the same ends on a slightly different ellipse, which is a hard case for the other calls.

pub fn as_single(whole: Arc) -> EndpointArc {
  whole.between(whole.start, whole.end, whole.sweep.abs() > pi)
}

// The ends have to differ, and the radii have to be positive.
pub fn as_arc(form: EndpointArc) -> Arc {
  if form.fit() is :fits(fitted) | :enlarged(fitted, _) { return fitted }
  (radii, axis) = (point(form.radius_x, form.radius_y), plane.direction_at(form.rotation))
  form.arc_over(form.chord_on_circle(radii, axis), radii, axis)
}

// The form that a path tries first, which is only `flat` up to the arc's tolerance.
pub fn path_form(whole: Arc) -> EndpointForm { whole.endpoint_form(whole.tolerance()) }
