// Cuts an arc into pieces that join exactly.

part of arc

// A point of an arc, and how far the arc has swept to get there.
internal data Cut { swept: F64, point: Point }
internal data Span { from: Cut, to: Cut }

internal fn Arc.start_cut(self) -> Cut { Cut { swept: 0, point: @start } }
internal fn Arc.end_cut(self) -> Cut { Cut { swept: @sweep.abs(), point: @end } }

// Its ends are exactly the two cuts' points.
internal fn Arc.piece(self, span: Span) -> Arc {
  Arc {
    ..self,
    start_angle: plane.principal_angle(@start_angle + span.from.swept * @turn()),
    sweep: (span.to.swept - span.from.swept) * @turn(),
    start: span.from.point,
    end: span.to.point,
  }
}

// The distances may be in any order, and each joint is exactly `point_at_distance` of one. A cut is
// dropped if it's within the tolerance of an end, or of the last cut kept.
pub fn Arc.cut_at(self, distances: [F64]) -> List<Arc> fails Problem {
  claim succeeds == every distance in distances { @reaches(distance) }
  claim if succeeds { @is_joined_from(result) }

  marks = distances.map(distance => {
    fraction = @fraction_at(distance)
    Mark { distance, cut: Cut { swept: fraction * @sweep.abs(), point: @point_at(fraction) } }
  })

  @split(marks, @tolerance())
}

// Each joint is exactly a meeting that `intersect_line` gives.
pub fn Arc.cut_by_line(self, line: Line) -> List<Arc> {
  claim @is_joined_from(result)

  tolerance = max(@tolerance(), line.tolerance())
  cuts = @contacts_with_line(line, tolerance).flat_map(contact => @cuts_for(contact, tolerance))
  @split(@marks_for(cuts), tolerance)
}

// Each joint is exactly a point that `intersect` gives, or an end of one of its shared parts.
pub fn Arc.cut_by_arc(self, other: Arc) -> List<Arc> {
  claim @is_joined_from(result)

  tolerance = max(@tolerance(), other.tolerance())
  @split(@marks_for(@cuts_by(other, @joints_with(other, tolerance), tolerance)), tolerance)
}

spec fn Arc.is_joined_from(self, pieces: [Arc]) -> Bool {
  is_chain_on(@ellipse, pieces)
    and identical((pieces[0].start, pieces[pieces.size - 1].end), (@start, @end))
}

spec fn is_chain_on(ellipse: Ellipse, pieces: [Arc]) -> Bool {
  pieces.size >= 1
    and every piece in pieces { identical(piece.ellipse, ellipse) }
    and every index in 1..pieces.size { identical(pieces[index].start, pieces[index - 1].end) }
}

// Where another arc meets this one. `joints` has the ends of either that are on both.
fn Arc.cuts_by(self, other: Arc, joints: [Point], tolerance: F64) -> List<Cut> {
  match @common_with(other, joints, tolerance) {
    :contacts(contacts) => contacts.flat_map(contact => {
      // A contact's angle is only of use to the walker. And an end of the other arc has to cut both
      // sides of a needle, since rounding can slide the far side's own crossing past that end.
      place = contact.meeting.point()
      if @ellipse.walks_round(other.ellipse) and place != other.start and place != other.end {
        @cuts_for(contact, tolerance)
      } else {
        @cuts_on_each_pass(place, tolerance)
      }
    })
    :parts(pieces, lone) => pieces.flat_map(piece => @cuts_around(piece))
      + lone.flat_map(place => @cuts_on_each_pass(place, tolerance))
  }
}

// Where a shared part begins and ends. A closed one does neither.
fn Arc.cuts_around(self, piece: Arc) -> List<Cut> {
  if piece.is_closed() { return [] }
  [0.0, 1.0].map(end => Cut { swept: @sweep_to(piece.angle_at(end)), point: piece.point_at(end) })
}

// The two sides of a needle touch as one, but each has its own crossing.
fn Arc.cuts_for(self, contact: Contact, tolerance: F64) -> List<Cut> {
  match contact.meeting {
    :crossing(place) => [Cut { swept: @sweep_to(contact.angle), point: place }]
    :touching(place) => @cuts_on_each_pass(place, tolerance)
  }
}

// One cut for each side of the ellipse that passes a place, so two on a needle.
fn Arc.cuts_on_each_pass(self, place: Point, tolerance: F64) -> List<Cut> {
  @ellipse.passes(place, tolerance).map(angle => Cut { swept: @sweep_to(angle), point: place })
}

// The arc's start, each of these angles that it passes, in order, and its end.
internal fn Arc.cuts_through(self, angles: [F64]) -> List<Cut> {
  claim 2 <= result.size <= angles.size + 2 and identical(result[result.size - 1].point, @end)

  [@start_cut()] + @inner_cuts(angles) + [@end_cut()]
}

// A cut at each of these angles that the arc passes between its ends, in order and without repeats.
fn Arc.inner_cuts(self, angles: [F64]) -> List<Cut> {
  claim result.size <= angles.size

  var cuts = angles.filter_map(angle => {
    swept = @sweep_to(angle)
    if 0.0 < swept < @sweep.abs() {
      some(Cut { swept, point: @ellipse.point_at(angle) })
    } else {
      none
    }
  })

  cuts.sort_by(cut => cut.swept)
  cuts.dedup_by(cut => cut.swept)
  cuts
}

// A cut that's asked for, and its distance along the arc.
data Mark { distance: F64, cut: Cut }

// This leaves out any cut that's on the rest of the ellipse.
fn Arc.marks_for(self, cuts: [Cut]) -> List<Mark> {
  ruler = @ruler()
  cuts
    .filter(cut => cut.swept < @sweep.abs())
    .map(cut => Mark { distance: ruler.length_to(cut.swept), cut })
}

fn Arc.split(self, marks: [Mark], tolerance: F64) -> List<Arc> {
  claim @is_joined_from(result)
  claim if result.size == 1 { identical(result[0], self) }

  length = @length()
  var pieces = List<Arc>(), last = Mark { distance: 0, cut: @start_cut() }
  for mark in marks.sorted_by(mark => mark.distance) {
    if mark.distance - last.distance <= tolerance or length - mark.distance <= tolerance {
      continue
    }

    pieces.push(@piece(Span { from: last.cut, to: mark.cut }))
    last = mark
  }

  if pieces.is_empty() { return [self] }
  pieces.push(@piece(Span { from: last.cut, to: @end_cut() }))
  pieces
}
