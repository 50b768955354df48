// Lines that touch or cross an arc, and which meetings of its ellipse belong to it.

part of arc

// The meetings are in order along the line.
pub fn Arc.intersect_line(self, line: Line) -> List<Meeting> {
  claim result.size <= 2

  tolerance = max(@tolerance(), line.tolerance())
  var kept = @contacts_with_line(line, tolerance).map(contact => contact.meeting)

  // A crossing that's moved to an end of a needle can pass the other side's.
  kept.sort_by(meeting => line.direction.dot(meeting.point() - @start))
  kept
}

fn Arc.contacts_with_line(self, line: Line, tolerance: F64) -> List<Contact> {
  claim result.size <= 2

  ends =
    [@start, @end].filter(end => line.direction.cross(end - line.point).abs() <= tolerance / 2.0)
  @restrict(@ellipse.contacts_with_line(line, tolerance), ends, tolerance, _ => true)
}

// Keeps those of the ellipse's meetings that are on this arc and on the other part. `ends` has the
// parts' ends that are on both, and each stands in for the meeting of its stretch. At a
// shallow angle, rounding can slide a meeting well past an end, and a joint would then be lost.
// Callers choose ends by half the tolerance, so that each is sure to have a meeting of its own.
fn Arc.restrict(
  self,
  contacts: [Contact],
  ends: [Point],
  tolerance: F64,
  is_on_other: fn(Point) -> Bool,
) -> List<Contact> {
  claim result.size <= contacts.size

  contacts.filter_map(contact => {
    joint = ends.first_where(end => {
      angle = @nearest_angle(end)
      contacts.min_by(other => (angle - other.after).floor_mod(tau)) == contact
    })

    if joint is some(end) {
      return some(Contact { meeting: moved_to(contact.meeting, end), angle: @nearest_angle(end) })
    }

    choices = [(contact.meeting, contact.angle)]
      + contact.others.map(angle => (moved_to(contact.meeting, @ellipse.point_at(angle)), angle))
    (kept, kept_angle) = try choices.first_where(
      ((meeting, angle)) => @keeps_meeting(meeting, angle, tolerance)
        and is_on_other(meeting.point())
    )
    some(Contact { meeting: kept, angle: kept_angle })
  })
}

// The angle of the arc's own nearest point, which on a needle is on the side that the arc is.
fn Arc.nearest_angle(self, target: Point) -> F64 {
  if target == @start { return @start_angle }
  if target == @end { return @angle_at(1) }
  angles =
    @ellipse.feet(target).filter(angle => @covers_angle(angle)) + [@start_angle, @angle_at(1)]
  angles.min_by(angle => plane.norm(@ellipse.point_at(angle) - target))
    else panic("the ends are candidates")
}

// The two sides of a needle touch as one, but each has its own crossing. So a crossing has to be on
// the arc, or within the tolerance of an end by way of the outline.
fn Arc.keeps_meeting(self, meeting: Meeting, angle: F64, tolerance: F64) -> Bool {
  if meeting is :touching(position) { return @passes_point(position, tolerance) }
  @covers_angle(angle) or [0.0, 1.0].any(fraction => {
    halfway = angle + plane.principal_angle(@angle_at(fraction) - angle) / 2.0
    [meeting.point(), @ellipse.point_at(halfway)].all(
      place => plane.norm(place - @point_at(fraction)) <= tolerance
    )
  })
}

fn moved_to(meeting: Meeting, position: Point) -> Meeting {
  match meeting {
    :crossing(_) => :crossing(position)
    :touching(_) => :touching(position)
  }
}

// Whether the arc comes within the tolerance of a point that's on its ellipse, or just beside it.
// Unlike `covers_angle`, this goes by position, so either side of a needle will do.
fn Arc.passes_point(self, position: Point, tolerance: F64) -> Bool {
  if @covers_angle(@ellipse.nearest_foot(position)) { return true }
  @gap_to(position) <= @ellipse.gap_to(position) + tolerance
}
