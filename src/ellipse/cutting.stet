// Cuts a whole ellipse into arcs that close up exactly.

part of ellipse

pub type EllipseCut =
  // They run from each cut to the next with growing angle, from the first cut at or after angle 0.
  | pieces(List<Arc>)
  | uncut

// Each joint is exactly a meeting that `intersect_line` gives.
pub fn Ellipse.cut_by_line(self, line: Line) -> EllipseCut {
  claim if result is :pieces(pieces) { arc.is_ring_on(self, pieces) }

  arc.ring_cut_by_line(self, line)
}

// The pieces join those that `other` has when it's cut by `Arc(self, 0, tau)`.
pub fn Ellipse.cut_by_arc(self, other: Arc) -> EllipseCut {
  claim if result is :pieces(pieces) { arc.is_ring_on(self, pieces) }

  arc.ring_cut_by_arc(self, other)
}
