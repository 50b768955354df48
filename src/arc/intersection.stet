// Where two arcs meet.

part of arc

pub type ArcIntersection =
  | meets(List<Meeting>)  // One to four. Each says how the two ellipses meet there.
  | apart
  | overlaps(List<Arc>, List<Point>)  // The first arc's shared parts, and any other shared point.

// If the arcs meet at an end of either, that end is given exactly.
pub fn Arc.intersect(self, other: Arc) -> ArcIntersection {
  claim if result is :meets(meetings) { 1 <= meetings.size <= 4 }

  tolerance = max(@tolerance(), other.tolerance())
  found = match @common_with(other, @joints_with(other, tolerance), tolerance) {
    :contacts(contacts) => contacts.map(contact => contact.meeting)
    :parts([], lone) => lone.map(joint => Meeting.touching(joint))
    :parts(pieces, lone) => return :overlaps(pieces, lone)
  }

  if found.is_empty() { :apart } else { :meets(found) }
}

type Common =
  | contacts(List<Contact>)        // Their angles are on the ellipse that walks round the other.
  | parts(List<Arc>, List<Point>)  // As in `overlaps`, but there may be no pieces.

fn Arc.common_with(self, other: Arc, joints: [Point], tolerance: F64) -> Common {
  if @is_copy_of(other, tolerance) { return :parts([self], []) }
  (walker, host) = if @ellipse.walks_round(other.ellipse) { (self, other) } else { (other, self) }
  match walker.ellipse.encounter(host.ellipse, tolerance) {
    :meets(all) => :contacts(
      walker.restrict(all, joints, tolerance, position => host.passes_point(position, tolerance))
    )
    :same => {
      pieces = @pieces_on(other, tolerance)
      lone = joints.filter(joint => not pieces.any(piece => piece.passes_point(joint, tolerance)))
      :parts(pieces, lone)
    }
    // The gap is only measured at a few places, and a joint is a meeting whatever those show.
    :apart | :inside => :parts([], joints.first_items(1))
  }
}

// A short arc's ends hardly place its center, so its copy may be on a different ellipse.
fn Arc.is_copy_of(self, other: Arc, tolerance: F64) -> Bool {
  @ellipse.radii() == other.ellipse.radii()
    and @ellipse.rotation == other.ellipse.rotation
    and ((@start, @end) == (other.start, other.end) or (@start, @end) == (other.end, other.start))
    and @stays_near(other, tolerance / 2.0)
    and other.stays_near(self, tolerance / 2.0)
    and min(@length(), other.length()) > tolerance
}

// Between shared ends, the gap only changes quickly at a tip.
fn Arc.stays_near(self, other: Arc, margin: F64) -> Bool {
  places = List.filled_by(7, index => @point_at(F64(index + 1) / 8.0)) + @tips_between_ends()
  places.all(place => other.gap_to(place) <= margin)
}

// The ends of either arc that are on both, without repeats.
fn Arc.joints_with(self, other: Arc, tolerance: F64) -> List<Point> {
  claim result.size <= 4

  var joints = List<Point>()
  for end in @ends_on(other, tolerance / 2.0) + other.ends_on(self, tolerance / 2.0) {
    if joints.all(earlier => plane.norm(earlier - end) > tolerance) { joints.push(end) }
  }

  joints
}

fn Arc.ends_on(self, other: Arc, margin: F64) -> List<Point> {
  claim result.size <= 2

  // The ellipse is quicker to measure than the arc, and rules out most ends.
  [@start, @end].filter(
    end => other.ellipse.least_gap_to(end) <= 2.0 * margin and other.gap_to(end) <= margin
  )
}

// The parts of this arc that lie on another arc of the same ellipse.
fn Arc.pieces_on(self, other: Arc, tolerance: F64) -> List<Arc> {
  pieces: List<Arc> = if other.is_closed() {
    [self]
  } else {
    @spans_on(other, tolerance).map(span => @piece(span))
  }

  pieces.filter(piece => piece.has_length(tolerance))
}

// A piece of a needle can be back at its start both halfway along and at its end.
fn Arc.has_length(self, tolerance: F64) -> Bool {
  plane.norm(@end - @start) > tolerance or [0.5, 0.25].any(fraction => {
    [@start, @end].all(end => plane.norm(end - @point_at(fraction)) > tolerance)
  })
}

// Between one border and the next, this arc is either all on the other or all off it.
fn Arc.spans_on(self, other: Arc, tolerance: F64) -> List<Span> {
  (start, end) = (@start_cut(), @end_cut())
  borders = [other.start, other.end].flat_map(place => @overlap_borders(place, tolerance))
  var spans = List<Span>(), from = start
  for to in borders.sorted_by(cut => cut.swept) + [end] {
    if other.passes_point(@piece(Span { from, to }).point_at(0.5), tolerance / 2.0) {
      if edit spans.last() is some(last) and last.to == from {
        last.to = to
      } else {
        spans.push(Span { from, to })
      }
    }

    from = to
  }

  // A closed arc's own ends mustn't split the answer in two.
  if @is_closed()
      and spans.size > 1
      and spans[0].from == start
      and spans[spans.size - 1].to == end {
    rest = spans.remove(0).to
    spans[spans.size - 1].to = Cut { ..rest, swept: rest.swept + tau }
  }

  spans
}

// Where an overlap could begin or end, given an end of the other arc.
//
// This takes every foot that's beside the place, where `cuts_on_each_pass` takes one for each side.
// So it may also take a tip between the sides, or the far end of a speck. A spare border only has
// `spans_on` look at one more span, but a spare cut could become a joint.
fn Arc.overlap_borders(self, place: Point, tolerance: F64) -> List<Cut> {
  margin = @ellipse.gap_to(place) + tolerance
  @ellipse.feet(place)
    .filter(angle => plane.norm(@ellipse.point_at(angle) - place) <= margin)
    .map(angle => Cut { swept: @sweep_to(angle), point: place })
    .filter(cut => cut.swept < @sweep.abs())
}
