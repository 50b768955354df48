// What a transform makes of an arc.

part of arc

// A flattened arc may double back, so its segment can reach past the images of its ends.
pub type ArcImage = arc(Arc) | segment(Point, Point) | point(Point)

// Each fraction of the new arc is the image of the same fraction of this one.
pub fn Arc.transformed(self, change: Transform) -> ArcImage fails Problem {
  // So arcs that were joined stay joined, to the last bit.
  claim if succeeds and result is :arc(moved) {
    identical((moved.start, moved.end), (change.apply(@start), change.apply(@end)))
  }

  claim if succeeds { (result is :arc(_)) == not change.is_flat() }

  image = @ellipse.transformed(change)
  (start, end) = (change.apply(@start), change.apply(@end))
  axes = @ellipse.axes_after(change) else return :point(start)
  match image {
    :ellipse(ellipse) => {
      start_angle = plane.principal_angle((@start_angle - axes.phase) * axes.minor.sign())
      :arc(Arc { ellipse, start_angle, sweep: @sweep * axes.minor.sign(), start, end })
    }
    :segment(back, front) => {
      (behind, ahead) = if axes.direction.dot(end - start) >= 0.0 {
        (start, end)
      } else {
        (end, start)
      }

      from = if @covers(axes.phase + pi) { back } else { behind }
      to = if @covers(axes.phase) { front } else { ahead }
      if from == to { :point(from) } else { :segment(from, to) }
    }
    :point(only) => :point(only)
  }
}
