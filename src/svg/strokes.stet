// Chooses commands that still draw an arc once their numbers are rounded.

part of svg

// The arc's endpoint form if that's near enough, and otherwise shorter pieces.
fn strokes_for(whole: Arc, places: Decimals) -> List<Command> {
  claim result.size <= 32
  claim if result.is_empty() { whole.start == whole.end } else { leads_to(result, whole.end) }

  allowed = allowance(whole, places)

  // A flat path isn't measured, so it mustn't stand for an arc that's wider than its tolerance.
  match whole.endpoint_form(whole.tolerance()) {
    :single(form) => if gap(whole, :arc(form), places) <= allowed { return [:arc(form)] }
    :halves(first, second) => if gap_of_halves(whole, first, second, places) <= allowed {
      return [:arc(first), :arc(second)]
    }
    :flat(points) => return points[1..].map(corner => Command.line(corner))
    :point(_) => return []
  }

  strokes_through(whole, whole.cuts_through(joint_angles(whole.ellipse, allowed)), places, allowed)
}

spec fn leads_to(strokes: [Command], end: Point) -> Bool {
  strokes.size >= 1
    and identical(target(strokes[strokes.size - 1]), end)
    and every stroke in strokes { stroke is not :move(_) }
}

// One step, plus the tolerance. README.md promises twice this, which leaves room for what a
// measurement misses.
fn allowance(whole: Arc, places: Decimals) -> F64 {
  resolution(places) * max(1.0, whole.ellipse.major_radius() / 1000.0) + whole.tolerance()
}

fn gap(piece: Arc, stroke: Command, places: Decimals) -> F64 {
  Hull.of_arc(piece).gap_to([drawn(piece.start, stroke, places)], piece.ellipse.axis)
}

// The halves of a thin ellipse can swap tips, and then make the right shape in the wrong order. So
// each also has to be within nearly two allowances of its own half.
fn gap_of_halves(whole: Arc, first: EndpointArc, second: EndpointArc, places: Decimals) -> F64 {
  middle = Cut { swept: whole.sweep.abs() / 2.0, point: first.end }
  before = whole.piece(Span { from: whole.start_cut(), to: middle })
  after = whole.piece(Span { from: middle, to: whole.end_cut() })
  apart = max(gap(before, :arc(first), places), gap(after, :arc(second), places))
  parts = [drawn_arc(first, places), drawn_arc(second, places)]
  max(Hull.of_arc(whole).gap_to(parts, whole.ellipse.axis), apart / 1.8)
}

// Between two neighbors among these angles, either an `A` or an `L` is always near enough.
//
// An `A` that ends beside a thin tip can overshoot it. So each tip has a shoulder on either side,
// up to which a line is within three quarters of the allowance. The rest of each side is then cut
// into twelve, which is too short for a rounded rotation to bend by much.
fn joint_angles(ellipse: Ellipse, allowed: F64) -> List<F64> {
  claim result.size == 28

  [one_tip, other_tip] = tips.angles(ellipse.radii())
  tip = min(one_tip, other_tip)
  shoulder = min(3.0 * allowed / ellipse.minor_radius(), pi / 2.0)
  joints = List.filled_by(13, index => tip + shoulder + (pi - 2.0 * shoulder) * F64(index) / 12.0)
  side = [tip] + joints
  side + side.map(angle => angle + pi)
}

// One command from the first cut to the last if that's near enough, and otherwise each half in
// turn.
fn strokes_through(whole: Arc, cuts: [Cut], places: Decimals, allowed: F64) -> List<Command> {
  require cuts.size >= 2
  decreases cuts.size

  claim result.size < cuts.size and leads_to(result, cuts[cuts.size - 1].point)

  piece = whole.piece(Span { from: cuts[0], to: cuts[cuts.size - 1] })
  (stroke, error) = best_stroke(piece, places, allowed)
  if error <= allowed or cuts.size == 2 { return [stroke] }
  middle = cuts.size / 2

  // allow(deep-input): Each call has half of the cuts, and there are at most 30.
  strokes_through(whole, cuts[..=middle], places, allowed)
    + strokes_through(whole, cuts[middle..], places, allowed)
}

// A piece is kept well short of half a turn, so that a renderer's own rounding can't move it.
const most_sweep = 2.0

// An `A` if that's near enough, and otherwise the nearer of that and an `L`, with its gap.
fn best_stroke(piece: Arc, places: Decimals, allowed: F64) -> (Command, F64) {
  claim result.0 is not :move(_) and identical(target(result.0), piece.end)

  (line, curve) =
    (Command.line(piece.end), Command.arc(piece.between(piece.start, piece.end, false)))
  is_usable =
    piece.sweep.abs() <= most_sweep and piece.ellipse.minor_radius() >= resolution(places) / 2.0
  curve_gap = if is_usable { gap(piece, curve, places) } else { F64.infinity() }
  if curve_gap <= allowed { return (curve, curve_gap) }
  line_gap = gap(piece, line, places)
  if curve_gap < line_gap { (curve, curve_gap) } else { (line, line_gap) }
}
