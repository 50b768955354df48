// What a caller draws for an arc, once it has been to its endpoint form and back through `fit`.

import conics { Arc, EndpointArc, Point }
import ./drawing { Curve, curve_of, straight }
import ./model

pub type Stroke =
  | arc(Arc)
  | line(Point, Point, F64)  // After its ends comes the gap that `fit` reported, or 0.
  | dot(Point)

pub fn after_trip(arc: Arc) -> List<Stroke> {
  match arc.to_endpoints() {
    :single(form) => [stroke_for(form)]
    :halves(first, second) => [stroke_for(first), stroke_for(second)]
    :flat(points) =>
      List.filled_by(points.size - 1, at => Stroke.line(points[at], points[at + 1], 0))
    :point(only) => [:dot(only)]
  }
}

pub fn stroke_for(form: EndpointArc) -> Stroke {
  match form.fit() {
    :fits(arc) | :enlarged(arc, _) => :arc(arc)
    :straightened(start, end, gap) => :line(start, end, gap)
    :segment(_, _) => panic("an arc's radii aren't zero")
    :point(only) => :dot(only)
  }
}

pub fn Stroke.place(self, fraction: F64) -> Point {
  match self {
    :arc(arc) => model.place(arc, fraction)
    :line(from, to, _) => from.mix(to, fraction)
    :dot(only) => only
  }
}

pub fn Stroke.reported_gap(self) -> F64 {
  if self is :line(_, _, gap) { gap } else { 0.0 }
}

// The stroke as a path of straight lines.
pub fn Stroke.corners(self) -> List<Point> {
  match self {
    :arc(_) => List.filled_by(65, step => @place(F64(step) / 64.0))
    :line(from, to, _) => [from, to]
    :dot(only) => [only]
  }
}

pub fn Stroke.curve(self) -> Curve {
  match self {
    :arc(arc) => curve_of(arc)
    :line(from, to, _) => straight(from, to)
    :dot(only) => straight(only, only)
  }
}
