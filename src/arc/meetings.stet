// Lines that touch or cross an arc, and which meetings of its ellipse belong to it.

part of arc

// The tangents that pass through a point. Each line's `point` is where it touches, and its
// direction is the way that the arc runs.
pub fn Arc.tangents_from(self, viewer: Point) -> List<Line> fails Problem {
  tolerance = @tolerance()
  match @ellipse.tangents_within(viewer, tolerance) {
    :inside => []
    :on_outline(only) => [only].filter_map(tangent => @own_tangent(tangent, tolerance))
    :outside(first, second) => [first, second].filter_map(
      tangent => @own_tangent(tangent, tolerance) else @end_tangent_for(tangent, viewer, tolerance)
    )
  }
}

// A tangent of the ellipse, if it touches this part of it.
fn Arc.own_tangent(self, tangent: Line, tolerance: F64) -> Line? {
  if not @includes(tangent.point, tolerance) { return none }
  plane.line_along(tangent.point, tangent.direction * @turn())
}

// Where the curve is flat, rounding can slide a tangent well past an end. The end's own tangent
// stands in for it, if that passes through the viewer on the same side of where it touches.
fn Arc.end_tangent_for(self, tangent: Line, viewer: Point, tolerance: F64) -> Line? {
  margin = max(tolerance, viewer.max_abs_component() * plane.relative_tolerance) / 2.0
  way = tangent.direction.dot(viewer - tangent.point).sign() * @turn()
  [@tangent_at(0), @tangent_at(1)].first_where(end => {
    seen = plane.resolve(viewer - end.point, end.direction)
    seen.x * way > 0.0 and seen.y.abs() <= margin
  })
}

// The meetings are in order along the line.
pub fn Arc.intersect_line(self, line: Line) -> List<Meeting> {
  claim result.size <= 2

  tolerance = max(@tolerance(), line.tolerance())
  ends =
    [@start, @end].filter(end => line.direction.cross(end - line.point).abs() <= tolerance / 2.0)
  all = @ellipse.contacts_with_line(line, tolerance)
  restrict(
    all,
    ends,
    step => @ellipse.separation(step, tolerance),
    position => @includes(position, tolerance),
  )
}

// Keeps those meetings of two whole curves that are on the parts in question. `ends` has the parts'
// ends that are on both, and each stands in for the meeting that's nearest to it. At a shallow
// angle, rounding can slide a meeting well past an end, and a joint would then be lost.
// Callers choose ends by half the tolerance, so that each is sure to have a meeting of its own.
fn restrict(
  contacts: [Contact],
  ends: [Point],
  separation: fn(Point) -> F64,
  is_on_parts: fn(Point) -> Bool,
) -> List<Meeting> {
  claim result.size <= contacts.size

  meetings = contacts.map(contact => contact.meeting)
  contacts.filter_map(contact => {
    joint = ends.first_where(end => {
      nearest =
        meetings.min_by(other => (separation(other.point() - end), plane.norm(other.point() - end)))
      nearest == contact.meeting
    })

    if joint is some(end) { return some(moved_to(contact.meeting, end)) }
    if is_on_parts(contact.meeting.point()) { return some(contact.meeting) }
    some(moved_to(contact.meeting, try contact.others.first_where(is_on_parts)))
  })
}

fn moved_to(meeting: Meeting, position: Point) -> Meeting {
  match meeting {
    :crossing(_) => :crossing(position)
    :touching(_) => :touching(position)
  }
}

// Whether a point on the ellipse, or just beside it, belongs to this part of it.
fn Arc.includes(self, position: Point, tolerance: F64) -> Bool {
  if @covers(@ellipse.nearest_foot(position)) { return true }
  @gap_to(position) <= @ellipse.gap_to(position) + tolerance
}
