// Endpoint arcs that sweep so little that they're nearly straight.

import conics { EndpointArc, Line, point }
import ./samples { distance }

fn slope(radius: F64) -> EndpointArc {
  EndpointArc { start: point(10, 20), end: point(110, 73), radius_x: radius, radius_y: radius }
}

test "a huge radius doesn't move a short arc's middle" {
  expect not (slope(1e20).fit() is :fits(arc)
    and distance(arc.point_at(0.5), point(60, 46.5)) > 1e-6)
}

test "a huge radius doesn't make a short arc cross a distant line" {
  line = Line(point(200, 0), point(0, 1))
  expect not (slope(1e15).fit() is :fits(arc) and not arc.intersect_line(line).is_empty())
}
