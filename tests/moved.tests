// The endpoint form of an arc that has kept the rounding from a trip far away.

import conics { Arc, Ellipse, EndpointArc, point, svg_path }
import ./drawing { Curve, curve_of, drawn_by, follows, straight }
import ./samples { out_and_back }

fn fitted(form: EndpointArc) -> Curve {
  if form.fit() is :fits(arc) | :enlarged(arc, _) { return curve_of(arc) }
  straight(form.start, form.end)
}

fn after_trip(arc: Arc) -> List<Curve> {
  match arc.to_endpoints() {
    :single(form) => [fitted(form)]
    :halves(first, second) => [fitted(first), fitted(second)]
    :flat(points) => List.filled_by(points.size - 1, at => straight(points[at], points[at + 1]))
    :point(only) => [straight(only, only)]
  }
}

test "a thin arc that was moved far away and back is drawn where it is" {
  (width, rotation, start_angle, sweep, far, limit) = each(
    (2e-10, 1.4, 0.4, 6.0, 1e6, 0.05),
    (2e-10, 1.2, 2.2, 1.5, 1e6, 0.002),
    (3e-12, 1.4, -0.6, 1.5, 1e4, 0.002),
  )
  arc = out_and_back(Arc(Ellipse(point(0, 0), 1, width, rotation), start_angle, sweep), far)
  expect follows(after_trip(arc), arc, limit)
  expect follows(drawn_by(svg_path([arc], 2)), arc, 0.02)
}
