// The way that an arc runs, and its tangents from a point. A needle's two sides are in one place,
// so these go by angles.

part of arc

fn Arc.heading_at(self, angle: F64) -> Point {
  @ellipse.tangent_at(@overshot_tip(angle) else angle).direction * @turn()
}

// Rounding can take an end just round a needle's tip, where it would head backward. This gives the
// tip's angle for any angle in that sliver.
fn Arc.overshot_tip(self, angle: F64) -> F64? {
  if not @ellipse.is_needle() { return none }
  tip = tips.nearest(@ellipse.radii(), angle)
  (low, high) = (min(@start_angle, @angle_at(1)), max(@start_angle, @angle_at(1)))
  overshoot = if angle < tip { tip - low } else { high - tip }
  if low <= tip <= high and overshoot <= @sliver() { tip } else { none }
}

// The sweep from a tip that stays within half the tolerance of it, but no more than a thousandth of
// the arc's own. The last term is a few roundings of an angle.
fn Arc.sliver(self) -> F64 {
  min((@ellipse.tolerance() / @ellipse.major_radius()).sqrt(), @sweep.abs() / 1000.0) + 4e-15
}

// The tangents that pass through a point. Each line's `point` is where it touches, and its
// direction is the way that the arc runs.
pub fn Arc.tangents_from(self, viewer: Point) -> List<Line> fails Problem {
  tolerance = @tolerance()
  match @ellipse.touches_from(viewer, tolerance) {
    :inside => []
    :on_outline(only) => [only].filter_map(touch => @tangent_from_outline(touch, tolerance))
    :outside(first, second) =>
      [first, second].filter_map(touch => @tangent_from_outside(viewer, touch, tolerance))
  }
}

// A viewer on the outline may count as on the arc though the arc runs along the other side. It
// then sees that side's tangent.
fn Arc.tangent_from_outline(self, touch: Touch, tolerance: F64) -> Line? {
  tangent = @oriented(touch.tangent)
  if @keeps_tangent(tangent, touch.angle, tolerance) { return tangent }

  if @gap_to(tangent.point) > tolerance { return none }
  swept = @sweep_to(@nearest_angle(tangent.point))
  @tangent_at(if swept < @sweep.abs() { swept / @sweep.abs() } else { 1.0 })
}

// Where the curve is flat, rounding can slide a tangent from outside well past an end. The end's
// own stands in for it, if that passes through the viewer on the same side of where it touches.
fn Arc.tangent_from_outside(self, viewer: Point, touch: Touch, tolerance: F64) -> Line? {
  tangent = @oriented(touch.tangent)
  if @keeps_tangent(tangent, touch.angle, tolerance) { return tangent }

  margin = max(tolerance, viewer.max_abs_component() * plane.relative_tolerance) / 2.0
  way = tangent.direction.dot(viewer - tangent.point).sign()
  [@tangent_at(0), @tangent_at(1)].first_where(end => {
    seen = plane.resolve(viewer - end.point, end.direction)
    seen.x * way > 0.0 and seen.y.abs() <= margin
  })
}

// Points one of the ellipse's tangents the way that the arc turns.
fn Arc.oriented(self, tangent: Line) -> Line {
  plane.line_along(tangent.point, tangent.direction * @turn())
}

// Whether a tangent of the ellipse is the arc's. That goes by its angle, except just past an end,
// and on either side of a needle's end. There it goes by the way that it heads.
fn Arc.keeps_tangent(self, tangent: Line, angle: F64, tolerance: F64) -> Bool {
  sliver = @sliver()
  if @covers_with_margin(angle, sliver) { return true }

  ends = @ends_near(tangent.point, sliver, tolerance)
  is_at_needle_end = not ends.is_empty() and @ellipse.is_needle()
  if @covers_angle(angle) and not is_at_needle_end { return true }
  ends.any(end => @heads_along(tangent, end.inner_angle))
}

// An end of an arc, and an angle that's far enough in from it to be out of any tip's sliver.
data End { point: Point, inner_angle: F64 }

fn Arc.ends_near(self, place: Point, sliver: F64, tolerance: F64) -> List<End> {
  inward = min(2.0 * sliver, @sweep.abs() / 2.0) * @turn()
  first = End { point: @start, inner_angle: @start_angle + inward }
  last = End { point: @end, inner_angle: @angle_at(1) - inward }
  [first, last].filter(end => plane.norm(end.point - place) <= tolerance)
}

// A tip's tangent is square to the arc beside it, and rounding can lean it back by this much.
const most_backward_lean = 1e-9

fn Arc.heads_along(self, tangent: Line, angle: F64) -> Bool {
  tangent.direction.dot(@heading_at(angle)) >= -most_backward_lean
}
