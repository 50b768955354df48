// What a transform makes of an arc.

part of arc

// A segment runs from the start's image toward the end's. It has exactly those two points, except
// that it reaches past one where the arc doubles back.
pub type ArcImage = arc(Arc) | segment(Point, Point) | point(Point)

// Each fraction of the new arc is the image of the same fraction of this one.
pub fn Arc.transformed(self, change: Transform) -> ArcImage fails Problem {
  // So arcs that were joined stay joined, to the last bit.
  claim if succeeds and result is :arc(moved) {
    identical((moved.start, moved.end), (change.apply(@start), change.apply(@end)))
  }

  claim if succeeds { (result is :arc(_)) == not change.is_flat() }

  image = @ellipse.transformed(change)
  (start, end) = (change.apply(@start), change.apply(@end))
  axes = @ellipse.axes_after(change) else return :point(start)
  match image {
    :ellipse(ellipse) => {
      start_angle = plane.principal_angle((@start_angle - axes.phase) * axes.minor.sign())
      :arc(Arc { ellipse, start_angle, sweep: @sweep * axes.minor.sign(), start, end })
    }
    :segment(back, front) if start == end => {
      from = if @covers_angle(axes.phase + pi) { back } else { start }
      to = if @covers_angle(axes.phase) { front } else { end }
      if from == to { :point(from) } else { :segment(from, to) }
    }
    :segment(back, front) => {
      way = axes.direction
      (behind, ahead) = if way.dot(end - start) >= 0.0 { (start, end) } else { (end, start) }
      is_past_back = @turns_back_at(axes.phase + pi) and way.dot(behind - back) > 0.0
      is_past_front = @turns_back_at(axes.phase) and way.dot(front - ahead) > 0.0
      from = if is_past_back { back } else { behind }
      to = if is_past_front { front } else { ahead }
      heading = plane.unit(end - start) else panic("the ends differ")
      if heading.dot(to - from) < 0.0 { :segment(to, from) } else { :segment(from, to) }
    }
    :point(only) => :point(only)
  }
}

// This far from where a flat image folds, it has only come back by a rounding or two.
const least_fold = 3e-8

fn Arc.turns_back_at(self, fold: F64) -> Bool {
  least_fold < @sweep_to(fold) < @sweep.abs() - least_fold
}
