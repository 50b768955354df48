// Which way an arc's tangents point, above all on a needle, whose two sides are in one place.

import conics { Arc, Ellipse, Line, point }
import math { pi, tau }
import ./samples { is_at }

// It starts at the left tip, and runs right along its lower side.
fn from_tip(sweep: F64, width: F64) -> Arc { Arc(Ellipse(point(0, 1), 1, width), pi, sweep) }

fn is_level_at(tangent: Line, x: F64, way: F64) -> Bool {
  is_at(tangent.point, x, 1) and is_at(tangent.direction, way, 0)
}

test "one side of a needle has one tangent from a point, which heads the way that it runs" {
  side = from_tip(pi, each(1e-20, 1e-14))
  (arc, way) = each((side, 1.0), (side.reversed(), -1.0))
  (from, touch) = each((0.0, 0.0), (2.0, 0.5))
  [only] = arc.tangents_from(point(from, 1)) else panic("not just one")
  expect is_level_at(only, touch, way)
}

test "a whole needle has a tangent each way" {
  whole = from_tip(tau, each(1e-20, 1e-14))
  [upper, lower] = whole.tangents_from(point(2, 1)) else panic("not two")
  expect is_level_at(upper, 0.5, -1) and is_level_at(lower, 0.5, 1)
}

test "a reverse that ends at a tip doesn't point back" {
  arc = from_tip(F64(each(1..=62)) / 10.0, each(1e-20, 1e-14)).reversed()
  for tangent in [arc.tangent_at(1), arc.tangent_at_distance(arc.length())] {
    expect tangent.direction.x <= 0.0 and tangent.direction.y >= 0.0
  }
}
