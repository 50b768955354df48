// The way that an arc runs, and its tangents from a point. A needle's two sides are in one place,
// so these go by angles.

part of arc

fn Arc.heading_at(self, angle: F64) -> Point {
  @ellipse.tangent_at(@overshot_tip(angle) else angle).direction * @turn()
}

// Rounding can take an end just round a needle's tip, where it would head backward. This gives the
// tip's angle for any angle in that sliver.
fn Arc.overshot_tip(self, angle: F64) -> F64? {
  if not @ellipse.is_needle() { return none }
  tip = tips.nearest(@ellipse.radii(), angle)
  (low, high) = (min(@start_angle, @angle_at(1)), max(@start_angle, @angle_at(1)))
  overshoot = if angle < tip { tip - low } else { high - tip }
  if low <= tip <= high and overshoot <= @sliver() { tip } else { none }
}

// The sweep from a tip that stays within half the tolerance of it, but no more than a thousandth of
// the arc's own. The last term is a few roundings of an angle.
fn Arc.sliver(self) -> F64 {
  min((@ellipse.tolerance() / @ellipse.major_radius()).sqrt(), @sweep.abs() / 1000.0) + 4e-15
}

// The tangents that pass through a point. Each line's `point` is where it touches, and its
// direction is the way that the arc runs.
pub fn Arc.tangents_from(self, viewer: Point) -> List<Line> fails Problem {
  tolerance = @tolerance()
  touches = @ellipse.touches_from(viewer, tolerance)
  touches.filter_map(touch => {
    tangent = plane.line_along(touch.tangent.point, touch.tangent.direction * @turn())
    if @has_tangent(tangent, touch.angle, tolerance) { return some(tangent) }
    if touches.size == 1 {
      @tangent_beside(tangent.point, tolerance)
    } else {
      @end_tangent_for(tangent, viewer, tolerance)
    }
  })
}

// Whether a tangent of the ellipse is the arc's. One at an end also mustn't head against the arc
// beside that end. A tip's is square to that, but for rounding.
fn Arc.has_tangent(self, tangent: Line, angle: F64, tolerance: F64) -> Bool {
  (size, sliver) = (@sweep.abs(), @sliver())
  if sliver < @sweep_to(angle) < size - sliver { return true }

  inward = min(2.0 * sliver, size / 2.0) * @turn()
  ends = [(@start, @start_angle + inward), (@end, @angle_at(1) - inward)].filter(
    ((end, _)) => plane.norm(end - tangent.point) <= tolerance
  )
  if @covers_angle(angle) and (ends.is_empty() or not @ellipse.is_needle()) { return true }
  ends.any(((_, beside)) => tangent.direction.dot(@heading_at(beside)) >= -1e-9)
}

// A point of the ellipse may count as on the arc though the arc runs along the other side.
fn Arc.tangent_beside(self, place: Point, tolerance: F64) -> Line? {
  if @gap_to(place) > tolerance { return none }
  swept = @sweep_to(@nearest_angle(place))
  @tangent_at(if swept < @sweep.abs() { swept / @sweep.abs() } else { 1.0 })
}

// Where the curve is flat, rounding can slide a tangent well past an end. The end's own tangent
// stands in for it, if that passes through the viewer on the same side of where it touches.
fn Arc.end_tangent_for(self, tangent: Line, viewer: Point, tolerance: F64) -> Line? {
  margin = max(tolerance, viewer.max_abs_component() * plane.relative_tolerance) / 2.0
  way = tangent.direction.dot(viewer - tangent.point).sign()
  [@tangent_at(0), @tangent_at(1)].first_where(end => {
    seen = plane.resolve(viewer - end.point, end.direction)
    seen.x * way > 0.0 and seen.y.abs() <= margin
  })
}
