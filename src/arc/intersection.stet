// Where two arcs meet.

part of arc

pub type ArcIntersection =
  | meets(List<Meeting>)  // One to four. Each says how the two ellipses meet there.
  | apart
  | overlaps(List<Arc>, List<Point>)  // The first arc's shared parts, and any other shared point.

// If the arcs meet at an end of either, that end is given exactly.
pub fn Arc.intersect(self, other: Arc) -> ArcIntersection {
  claim if result is :meets(meetings) { 1 <= meetings.size <= 4 }

  tolerance = max(@tolerance(), other.tolerance())
  joints = @joints_with(other, tolerance)
  (walker, host) = if @ellipse.walks_round(other.ellipse) { (self, other) } else { (other, self) }
  found = match walker.ellipse.encounter(host.ellipse, tolerance) {
    :meets(all) => restrict(
      all,
      joints,
      step => @ellipse.separation(step, tolerance) + other.ellipse.separation(step, tolerance),
      position => @includes(position, tolerance) and other.includes(position, tolerance),
    )
    :same => {
      pieces = @pieces_on(other, tolerance)
      lone = joints.filter(joint => not pieces.any(piece => piece.includes(joint, tolerance)))
      if not pieces.is_empty() { return :overlaps(pieces, lone) }
      lone.map(joint => Meeting.touching(joint))
    }
    // Needles that lie side by side can be within the tolerance, and yet not be found to meet.
    :apart | :inside => joints.first_items(1).map(joint => Meeting.touching(joint))
  }

  if found.is_empty() { :apart } else { :meets(found) }
}

// The ends of either arc that are on both, without repeats.
fn Arc.joints_with(self, other: Arc, tolerance: F64) -> List<Point> {
  claim result.size <= 4

  var joints = List<Point>()
  for end in @ends_on(other, tolerance / 2.0) + other.ends_on(self, tolerance / 2.0) {
    if joints.all(earlier => plane.norm(earlier - end) > tolerance) { joints.push(end) }
  }

  joints
}

fn Arc.ends_on(self, other: Arc, margin: F64) -> List<Point> {
  claim result.size <= 2

  // The ellipse is quicker to measure than the arc, and rules out most ends.
  [@start, @end].filter(
    end => other.ellipse.least_gap_to(end) <= 2.0 * margin and other.gap_to(end) <= margin
  )
}

// The parts of this arc that lie on another arc of the same ellipse.
fn Arc.pieces_on(self, other: Arc, tolerance: F64) -> List<Arc> {
  pieces: List<Arc> = if other.is_closed() {
    [self]
  } else if @is_closed() {
    // A closed arc's own ends mustn't split the answer in two.
    start_angle = @ellipse.nearest_foot(other.start)
    Arc { ..self, start_angle, start: other.start, end: other.start }.cut_at([other.end])
  } else {
    @cut_at([other.start, other.end])
  }

  pieces.filter(piece => {
    middle = piece.point_at(0.5)
    has_length = plane.norm(piece.end - piece.start) > tolerance
      or [piece.start, piece.end].all(end => plane.norm(end - middle) > tolerance)
    has_length and other.includes(middle, tolerance / 2.0)
  })
}

// Cuts the arc at each of these points of its ellipse that it passes through.
fn Arc.cut_at(self, places: [Point]) -> List<Arc> {
  var cuts = places.map(place => (@sweep_to(@ellipse.nearest_foot(place)), place))
  cuts.retain(((swept, _)) => swept < @sweep.abs())
  cuts.sort_by(((swept, _)) => swept)
  cuts.push((@sweep.abs(), @end))

  var pieces = List<Arc>(), done = 0.0, start = @start
  for (swept, end) in cuts {
    start_angle = plane.principal_angle(@start_angle + done * @turn())
    pieces.push(Arc { ..self, start_angle, sweep: (swept - done) * @turn(), start, end })
    (done, start) = (swept, end)
  }

  pieces
}
