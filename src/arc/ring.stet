// Cuts a whole ellipse into a ring of arcs, by treating it as one turn from angle 0.

part of arc

internal fn ring_cut_by_line(ellipse: Ellipse, line: Line) -> EllipseCut {
  (whole, tolerance) = (whole_turn(ellipse), max(ellipse.tolerance(), line.tolerance()))
  contacts = ellipse.contacts_with_line(line, tolerance)
  whole.split_round(contacts.flat_map(contact => whole.cuts_for(contact, tolerance)), tolerance)
}

internal fn ring_cut_by_arc(ellipse: Ellipse, other: Arc) -> EllipseCut {
  (whole, tolerance) = (whole_turn(ellipse), max(ellipse.tolerance(), other.tolerance()))

  // The whole turn's ends aren't real, so an end of the other arc takes their place, both among the
  // joints and where a shared part ends.
  joints = other.joints_with(whole, tolerance)
  seam = joints.first_where(joint => plane.norm(joint - whole.start) <= tolerance) else whole.start
  cuts = whole.cuts_by(other, joints, tolerance)
    .map(cut => if cut.point == whole.start { Cut { ..cut, point: seam } } else { cut })
  whole.split_round(cuts, tolerance)
}

internal spec fn is_ring_on(ellipse: Ellipse, pieces: [Arc]) -> Bool {
  is_chain_on(ellipse, pieces) and identical(pieces[0].start, pieces[pieces.size - 1].end)
}

fn whole_turn(ellipse: Ellipse) -> Arc {
  start = ellipse.point_at(0)
  Arc { ellipse, start_angle: 0, sweep: tau, start, end: start }
}

// Splits a whole turn as if it had no ends, by moving those to its first cut.
fn Arc.split_round(self, cuts: [Cut], tolerance: F64) -> EllipseCut {
  claim if result is :pieces(pieces) { is_ring_on(@ellipse, pieces) }

  // Rounding can put a cut that's at the start just before it.
  length = @length()
  Mark { cut: first, .. } = @marks_for(cuts).min_by(mark => {
    if length - mark.distance <= tolerance { mark.distance - length } else { mark.distance }
  }) else return :uncut

  ring = Arc { ..@piece(Span { from: first, to: first }), sweep: tau }
  later = cuts.map(cut => Cut { ..cut, swept: (cut.swept - first.swept).floor_mod(tau) })
  :pieces(ring.split(ring.marks_for(later), tolerance))
}
