// An arc given by its two ends, as in an SVG path.

part of arc

// Up to four arcs with these radii join the two ends. `is_large` picks one of more than half a
// turn, and `is_positive` one whose angle grows. They're SVG's large-arc and sweep flags.
pub data EndpointArc {
  start: Point,
  end: Point,
  radius_x: F64,
  radius_y: F64,
  rotation: F64 = 0.0,
  is_large: Bool = false,
  is_positive: Bool = true,
}

pub type ArcFit =
  | fits(Arc)
  | enlarged(Arc, F64)  // Both radii had to be multiplied by this factor. The arc is half a turn.
  // The arc would sweep less than 5e-7 radians. After its ends comes the distance from the chord's
  // middle to the arc's, and no point of the arc is farther than that from the chord.
  | straightened(Point, Point, F64)
  | segment(Point, Point)  // A radius is zero.
  | point(Point)           // The two ends are the same.

// Finds the arc's center and angles. As in SVG, the sign of a radius is ignored.
pub fn EndpointArc.fit(self) -> ArcFit fails Problem {
  claim if succeeds {
    match result {
      :fits(arc) => @has_ends_of(arc)
        and arc.ellipse.radius_x == @radius_x.abs()
        and arc.ellipse.radius_y == @radius_y.abs()
      :enlarged(arc, factor) => @has_ends_of(arc)
        and factor > 1.0
        and arc.ellipse.radius_x == @radius_x.abs() * factor
        and arc.ellipse.radius_y == @radius_y.abs() * factor
      :straightened(start, end, _) => identical((start, end), (@start, @end)) and not @is_large
      :segment(start, end) =>
        start == @start and end == @end and (@radius_x == 0.0 or @radius_y == 0.0)
      :point(only) => only == @start and only == @end
    }
  }

  plane.check_point(@start)
  plane.check_point(@end)
  plane.check_point(point(@radius_x, @radius_y))
  plane.check_finite(@rotation)
  if @start == @end { return :point(@start) }
  if @radius_x == 0.0 or @radius_y == 0.0 { return :segment(@start, @end) }

  radii = point(@radius_x.abs(), @radius_y.abs())
  plane.check_radius(radii.x)
  plane.check_radius(radii.y)
  axis = plane.direction_at(@rotation)
  if @gap_if_straight(radii, axis) is some(gap) { return :straightened(@start, @end, gap) }

  chord = @chord_on_circle(radii, axis)
  factor = chord.half_length
  if factor > 1.0 {
    diameter = Chord { ..chord, half_length: 1.0 }
    return :enlarged(@arc_over(diameter, radii * factor, axis), factor)
  }

  :fits(@arc_over(chord, radii, axis))
}

spec fn EndpointArc.has_ends_of(self, arc: Arc) -> Bool { arc.start == @start and arc.end == @end }

// An arc's points are only as precise as its radii, which would swamp one that sweeps less.
const least_sweep = 5e-7
const least_half_chord = (least_sweep / 2.0).sin()

// This measures the chord on the unit circle for itself. `chord_on_circle` takes any chord for a
// diameter if the whole ellipse is within a few roundings of the ends.
fn EndpointArc.gap_if_straight(self, radii: Point, axis: Point) -> F64? {
  if @is_large { return none }
  half_chord = plane.resolve(@end - @start, axis) / (radii * 2.0)
  if half_chord.length_squared() >= least_half_chord * least_half_chord { return none }

  // On the circle the gap is 1 - depth, which would cancel, or half² / (1 + depth). One factor of
  // half is stretched back first, since the square could underflow.
  half = plane.norm(half_chord)
  depth = (1.0 - half * half).sqrt()
  half * plane.norm(half_chord.perpendicular() * radii) / (1.0 + depth)
}

// The step from one end to the other, once the ellipse has been shrunk to the unit circle.
data Chord { direction: Point, half_length: F64 }

fn EndpointArc.chord_on_circle(self, radii: Point, axis: Point) -> Chord {
  heading = plane.unit(@end - @start) else panic("the ends differ")
  shrunk = plane.resolve(heading, axis) / radii
  (needed, available) = (plane.norm(@end - @start) / 2.0, 1.0 / plane.norm(shrunk))

  // A chord that's a diameter but for rounding is taken as one. Otherwise an error of 1e-16 would
  // either be reported as an enlargement, or move the center by its square root, 1e-8.
  rounding = 8.0 * F64.epsilon() * max(@start.max_abs_component(), @end.max_abs_component())
  is_diameter = needed.is_near(available, rounding)
  Chord {
    direction: shrunk * available,
    half_length: if is_diameter { 1.0 } else { needed / available },
  }
}

fn EndpointArc.arc_over(self, chord: Chord, radii: Point, axis: Point) -> Arc fails Problem {
  half = chord.half_length
  depth = ((1.0 - half) * (1.0 + half)).sqrt()
  side = if @is_large == @is_positive { -1.0 } else { 1.0 }
  to_center = chord.direction.perpendicular() * (side * depth)
  offset = (to_center * radii).rotate(axis)
  short_way = 2.0 * half.atan2(depth)
  size = if @is_large { tau - short_way } else { short_way }
  Arc {
    ellipse: Ellipse((@start + @end) / 2.0 + offset, radii.x, radii.y, @rotation),
    start_angle: plane.angle_of(-(to_center + chord.direction * half)),
    sweep: if @is_positive { size } else { -size },
    start: @start,
    end: @end,
  }
}

pub type EndpointForm =
  | single(EndpointArc)
  // The ends are the same, or so nearly that they can't place the arc.
  | halves(EndpointArc, EndpointArc)
  // The arc is seen edge on, so draw straight lines through these: its start, each tip of the major
  // axis that it passes, and its end.
  | flat(List<Point>)
  | point(Point)  // The arc has no length.

pub fn Arc.to_endpoints(self) -> EndpointForm {
  // Every form keeps the arc's exact ends, so arcs that were joined stay joined.
  claim match result {
    :single(whole) => identical((whole.start, whole.end), (@start, @end))
      and @has_shape_of(whole)
      and whole.is_large == (@sweep.abs() > pi)
      and whole.start != whole.end
    :halves(first, second) => identical(
      (first.start, first.end, second.end),
      (@start, second.start, @end),
    )
      and @has_shape_of(first)
      and @has_shape_of(second)
      and not first.is_large
      and not second.is_large
    :flat(points) => 2 <= points.size <= 4
      and identical((points[0], points[points.size - 1]), (@start, @end))
      and (points.size > 2 or @start != @end)
    :point(only) => only == @start and only == @end
  }

  // Rounded ends can't place an arc that's this thin, so it's never left to them.
  claim if result is not :point(_) {
    (result is :flat(_)) == (min(@ellipse.radius_x, @ellipse.radius_y) <= @flat_width())
  }

  claim if min(@ellipse.radius_x, @ellipse.radius_y) <= @tolerance() {
    result is :flat(_) | :point(_)
  }

  @endpoint_form(@flat_width())
}

// The largest minor radius that `to_endpoints` calls `flat`. An ellipse's tolerance is hundreds of
// times the rounding at an arc's ends, but an arc's own is only four times, so that needs a wider
// margin. Past the square root, going flat would move a quarter turn farther than its rounded ends
// do.
fn Arc.flat_width(self) -> F64 {
  claim if @tolerance() == @ellipse.tolerance() { result == @tolerance() }

  tolerance = @tolerance()
  wider = min(1000.0 * tolerance, tolerance.sqrt() * @ellipse.major_radius().sqrt())
  if @ellipse.tolerance() < tolerance < wider { wider } else { tolerance }
}

// It's `flat` up to the given minor radius, which differs between `to_endpoints` and a path.
internal fn Arc.endpoint_form(self, flat_up_to: F64) -> EndpointForm {
  if @ellipse.minor_radius() <= flat_up_to {
    passed = @tips_between_ends()
    if passed.is_empty() and @start == @end { return :point(@start) }
    return :flat([@start] + passed + [@end])
  }

  if @needs_halves() {
    middle = @point_at(0.5)
    return :halves(@between(@start, middle, false), @between(middle, @end, false))
  }

  if @start == @end { :point(@start) } else { :single(@between(@start, @end, @sweep.abs() > pi)) }
}

spec fn Arc.has_shape_of(self, form: EndpointArc) -> Bool {
  identical(
    (form.radius_x, form.radius_y, form.rotation),
    (@ellipse.radius_x, @ellipse.radius_y, @ellipse.rotation),
  ) and form.is_positive == (@sweep >= 0.0)
}

// The tips of the major axis that the arc passes, in order, but for any that's at one of its ends.
fn Arc.tips_between_ends(self) -> List<Point> {
  @inner_cuts(tips.angles(@ellipse.radii()))
    .map(cut => cut.point)
    .filter(tip => min(plane.norm(tip - @start), plane.norm(tip - @end)) > @ellipse.tolerance())
}

fn Arc.needs_halves(self) -> Bool {
  if @sweep.abs() <= pi {
    // Round the tip of a needle, even a small arc can end where it began.
    return @start == @end and plane.norm(@point_at(0.5) - @start) > @tolerance()
  }

  // On the unit circle, ends that are a small angle apart place the center to their rounding over
  // that angle, and halves place it to the rounding's square root. For a circle about the origin,
  // this prefers halves below an angle of 1e-7.
  opening = tau - @sweep.abs()
  @start == @end or opening * opening < 0.1 * @tolerance() / @ellipse.minor_radius()
}

internal fn Arc.between(self, start: Point, end: Point, is_large: Bool) -> EndpointArc {
  Ellipse { radius_x, radius_y, rotation, .. } = @ellipse
  EndpointArc { start, end, radius_x, radius_y, rotation, is_large, is_positive: @sweep >= 0.0 }
}
