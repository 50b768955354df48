// Part of an ellipse, traced in one direction.

part arc/cutting, arc/distances, arc/endpoints
part arc/image, arc/intersection, arc/meetings, arc/nearest, arc/ring, arc/tangents

import math { pi, tau }
import ./ellipse { Candidate, Contact, Ellipse, EllipseCut, Meeting, Nearest, Touch }
import ./plane { Bounds, Line, Point, Problem, point }
import ./roots { Sample, rising_root }
import ./ruler { Ruler }
import ./tips
import ./transform { PrincipalAxes, Transform }

// `sweep` is how far the angle changes, and is negative if it falls. The two ends are stored, and
// not worked out from the angles, so that arcs which were joined stay joined to the last bit.
pub type Arc {
  pub readonly ellipse: Ellipse,
  pub readonly start_angle: F64,
  pub readonly sweep: F64,
  pub readonly start: Point,
  pub readonly end: Point,
}

// The sweep is at most one turn either way. The start angle is brought to between -pi and pi.
pub fn Arc.new(ellipse: Ellipse, start_angle: F64, sweep: F64) -> Arc fails Problem {
  claim succeeds == (start_angle.is_finite() and -tau <= sweep <= tau)
  claim if succeeds { identical(result.ellipse, ellipse) and result.sweep == sweep }

  plane.check_finite(start_angle)
  plane.check_finite(sweep)
  if sweep.abs() > tau { fail :sweep_too_large }
  angle = plane.principal_angle(start_angle)
  start = ellipse.point_at(angle)
  end = if sweep.abs() == tau { start } else { ellipse.point_at(angle + sweep) }
  Arc { ellipse, start_angle: angle, sweep, start, end }
}

// `fraction` is a part of the sweep, and not of the length.
pub fn Arc.point_at(self, fraction: F64) -> Point {
  require 0.0 <= fraction <= 1.0

  if fraction == 0.0 { return @start }
  if fraction == 1.0 { return @end }
  @ellipse.point_at(@angle_at(fraction))
}

// The tangent at `point_at(fraction)`, pointing the way that the arc runs.
pub fn Arc.tangent_at(self, fraction: F64) -> Line {
  require 0.0 <= fraction <= 1.0

  plane.line_along(@point_at(fraction), @heading_at(@angle_at(fraction)))
}

// The same curve, run the other way.
pub fn Arc.reversed(self) -> Arc {
  claim identical((result.start, result.end), (@end, @start))
  claim identical((result.ellipse, result.sweep), (@ellipse, -@sweep))

  start_angle = if @sweep.abs() == tau { @start_angle } else { plane.principal_angle(@angle_at(1)) }
  Arc { ..self, start_angle, sweep: -@sweep, start: @end, end: @start }
}

// The smallest upright rectangle that holds the arc.
pub fn Arc.bounds(self) -> Bounds {
  whole = @ellipse.bounds()
  (first, second) = @ellipse.half_axes()
  rightmost = plane.angle_of(point(first.x, second.x))
  topmost = plane.angle_of(point(first.y, second.y))
  var bounds = Bounds { min: @start.min(@end), max: @start.max(@end) }
  if @covers_angle(rightmost) { bounds.max.x = max(bounds.max.x, whole.max.x) }
  if @covers_angle(rightmost + pi) { bounds.min.x = min(bounds.min.x, whole.min.x) }
  if @covers_angle(topmost) { bounds.max.y = max(bounds.max.y, whole.max.y) }
  if @covers_angle(topmost + pi) { bounds.min.y = min(bounds.min.y, whole.min.y) }
  bounds
}

// An arc that was moved in from far away keeps the rounding errors that it had there, so its ends
// can be farther from its ellipse than that would allow.
internal fn Arc.tolerance(self) -> F64 {
  start_error = plane.norm(@ellipse.point_at(@start_angle) - @start)
  end_error = plane.norm(@ellipse.point_at(@angle_at(1)) - @end)
  max(@ellipse.tolerance(), 4.0 * max(start_error, end_error))
}

fn Arc.angle_at(self, fraction: F64) -> F64 { @start_angle + @sweep * fraction }

fn Arc.turn(self) -> F64 {
  if @sweep < 0.0 { -1.0 } else { 1.0 }
}

// How far the arc would have to sweep to reach an angle, from 0 up to one turn.
fn Arc.sweep_to(self, angle: F64) -> F64 { ((angle - @start_angle) * @turn()).floor_mod(tau) }

// This allows for no rounding, and tells a needle's two sides apart.
fn Arc.covers_angle(self, angle: F64) -> Bool { @sweep_to(angle) <= @sweep.abs() }

// Whether the arc sweeps more than `margin` both before an angle and after it.
fn Arc.covers_with_margin(self, angle: F64, margin: F64) -> Bool {
  margin < @sweep_to(angle) < @sweep.abs() - margin
}
