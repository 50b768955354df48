// The endpoint form of an arc that's seen edge on.

import conics { Arc, Ellipse, EndpointArc, Point, Transform, point }
import math { tau }
import ./model
import ./samples { distance_to_path }

fn drawn_piece(form: EndpointArc) -> List<Point> {
  match form.fit() {
    :fits(arc) | :enlarged(arc, _) => List.filled_by(65, step => model.place(arc, F64(step) / 64.0))
    :straightened(start, end, _) | :segment(start, end) => [start, end]
    :point(only) => [only]
  }
}

// What a caller would draw for an arc's endpoint form, as a path of straight lines.
fn drawn(arc: Arc) -> List<Point> {
  match arc.to_endpoints() {
    :single(form) => drawn_piece(form)
    :halves(first, second) => drawn_piece(first) + drawn_piece(second)
    :point(only) => [only]
  }
}

fn coin() -> Arc {
  edge_on = Transform.stretch(6.123233995736766e-17, 1).then(Transform.translate(100, 100))
  face = Arc(Ellipse.circle(point(0, 0), 50), 0, tau)
  :arc(edge) = face.transformed(edge_on) else panic("the transform isn't flat")
  edge
}

fn needle() -> Ellipse { Ellipse(point(0, 1), 1, 1e-20) }

fn tilted(radius_y: F64) -> Arc { Arc(Ellipse(point(100, 100), 50, radius_y, 0.5), 0.5, 1) }

test "a coin that's seen edge on keeps its height" {
  expect distance_to_path(drawn(coin()), point(100, each(50.0, 150.0))) <= 1e-9
}

test "an arc round a needle's tip keeps its tip" {
  expect distance_to_path(drawn(Arc(needle(), -1, 2.5)), point(1, 1)) <= 1e-3
}

test "an arc of a tilted needle grows no spike" {
  expect drawn(tilted(1e-20)).all(corner => corner.x <= 139.0)
}
