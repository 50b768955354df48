// What a transform makes of an arc.

part of arc

// A segment runs from the start's image toward the end's. It has exactly those two points, except
// that it reaches past one where the arc doubles back.
pub type ArcImage = arc(Arc) | segment(Point, Point) | point(Point)

// Each fraction of the new arc is the image of the same fraction of this one.
pub fn Arc.transformed(self, change: Transform) -> ArcImage fails Problem {
  // So arcs that were joined stay joined, to the last bit.
  claim if succeeds and result is :arc(moved) {
    identical((moved.start, moved.end), (change.apply(@start), change.apply(@end)))
  }

  claim if succeeds { (result is :arc(_)) == not change.is_flat() }

  image = @ellipse.transformed(change)
  (start, end) = (change.apply(@start), change.apply(@end))
  axes = @ellipse.axes_after(change) else return :point(start)
  match image {
    :ellipse(ellipse) => {
      start_angle = plane.principal_angle((@start_angle - axes.phase) * axes.minor.sign())
      :arc(Arc { ellipse, start_angle, sweep: @sweep * axes.minor.sign(), start, end })
    }
    :segment(back, front) => @flattened(start, end, folds_of(axes, back, front))
    :point(only) => :point(only)
  }
}

// An end of a flattened ellipse, where its image turns back. The angle is on the original.
data Fold { angle: F64, point: Point, outward: Point }

fn folds_of(axes: PrincipalAxes, back: Point, front: Point) -> (Fold, Fold) {
  (
    Fold { angle: axes.phase + pi, point: back, outward: -axes.direction },
    Fold { angle: axes.phase, point: front, outward: axes.direction },
  )
}

// `start` and `end` are the images of the arc's ends. If they're the same, the image is a loop,
// which has no direction of its own.
fn Arc.flattened(self, start: Point, end: Point, folds: (Fold, Fold)) -> ArcImage {
  (from, to) = @flat_extent(start, end, folds)
  if start == end and from == to { return :point(from) }

  // This goes by the points themselves, since rounding can turn a tiny step off the folds' line.
  is_backward = plane.unit(end - start) is some(heading) and heading.dot(to - from) < 0.0
  if is_backward { :segment(to, from) } else { :segment(from, to) }
}

// How far the image reaches toward each fold. That's to the fold itself if the arc turns back
// there, and otherwise to the nearer of its ends.
fn Arc.flat_extent(self, start: Point, end: Point, folds: (Fold, Fold)) -> (Point, Point) {
  ((back, front), is_loop) = (folds, start == end)
  is_start_behind = is_loop or front.outward.dot(end - start) >= 0.0
  (behind, ahead) = if is_start_behind { (start, end) } else { (end, start) }
  (
    if @turns_back_at(back, behind, is_loop) { back.point } else { behind },
    if @turns_back_at(front, ahead, is_loop) { front.point } else { ahead },
  )
}

// This far from where a flat image folds, it has only come back by a rounding or two.
const least_fold = 3e-8

// An end that's at a fold has to keep its exact image, so the fold only counts if it's clearly past
// that end. A loop counts any fold that it reaches, so that a whole turn gives exactly its
// ellipse's segment, wherever it starts.
fn Arc.turns_back_at(self, fold: Fold, nearer_end: Point, is_loop: Bool) -> Bool {
  if is_loop { return @covers_angle(fold.angle) }
  @covers_with_margin(fold.angle, least_fold) and fold.outward.dot(fold.point - nearer_end) > 0.0
}
