// Each call that forgives rounding is tried just within the tolerance, and just beyond it.

import conics { Arc, Ellipse, Line, point }
import math { pi, tau }
import random
import ./figures { oval }
import ./model
import ./samples { any_sized_ellipse }

const tolerance = 5e-13  // The oval's.
const gaps: List<F64> = [0.4 * tolerance, 0.9 * tolerance, 1.1 * tolerance]

// Part of the oval that begins `gap` above its vertex at (5, 0).
fn rising_from(gap: F64) -> Arc { Arc(oval(), gap / 3.0, 1) }

test "the tolerance is 1e-13 of the largest coordinate that an ellipse could reach" (seed: u64) {
  var rng = random.new(seed)
  ellipse = any_sized_ellipse(edit rng)
  expect ellipse.tolerance() == model.tolerance(ellipse)
}

test "a point within the tolerance of the outline has one tangent" {
  (gap, side) = (each(gaps), each(1.0, -1.0))
  viewer = point(5.0 + side * gap, 0)
  count = if gap < tolerance { 1 } else if side > 0.0 { 2 } else { 0 }
  expect Arc(oval(), -1, 2).tangents_from(viewer).size == count
  expect (oval().tangents_from(viewer) is :on_outline(_)) == (count == 1)
}

test "an arc reaches a tolerance past its end, and no farther" {
  gap = each(gaps)
  (arc, count) = (rising_from(gap), if gap < tolerance { 1 } else { 0 })
  expect arc.tangents_from(point(5, -1)).size == count
  expect arc.intersect_line(Line(point(0, 0), point(1, 0))).size == count

  // This is level where it crosses the oval at (5, 0), and has much the same tolerance.
  crosser = Arc(Ellipse.circle(point(5, -0.01), 0.01), 1, 1)
  expect (arc.intersect(crosser) is :meets([:crossing(_)])) == (count == 1)
  expect (crosser.intersect(arc) is :meets([:crossing(_)])) == (count == 1)
}

test "a meeting within half the tolerance of either end is given as that end" {
  arc = each(rising_from(0.4 * tolerance), Arc(oval(), 1, 0.4 * tolerance / 3.0 - 1.0))
  end = if arc.sweep > 0.0 { arc.start } else { arc.end }
  crosser = Arc(Ellipse.circle(point(5, -0.01), 0.01), 1, 1)
  expect arc.intersect_line(Line(point(0, 0), point(1, 0))) == [:crossing(end)]
  expect arc.intersect(crosser) == :meets([:crossing(end)])
  expect crosser.intersect(arc) == :meets([:crossing(end)])
}

test "arcs of one ellipse join across half the tolerance, and not across a whole one" {
  falling = Arc(oval(), 0, -1)
  expect falling.intersect(rising_from(0.4 * tolerance)) == :meets([:touching(point(5, 0))])
  expect falling.intersect(rising_from(1.1 * tolerance)) == :apart
}

test "an overlap leaves out a part that's only a few tolerances long" {
  shorter = rising_from(3.0 * tolerance)
  :overlaps([piece], []) = rising_from(0).intersect(shorter) else panic("no single overlap")
  expect piece.start == shorter.start
}

test "two ellipses touch within the larger of their tolerances" {
  gap = each(gaps)
  (large, small) = (Ellipse.circle(point(-2.5, 0), 2.5), Ellipse.circle(point(1e-3 + gap, 0), 1e-3))
  for outcome in [large.intersect(small), small.intersect(large)] {
    expect if gap < tolerance { outcome is :meets([:touching(_)]) } else { outcome is :apart }
  }
}

test "distances tie within the tolerance" {
  gap = each(gaps)
  expect (oval().nearest(point(0, gap / 2.0)) is :tied([_, _])) == (gap < tolerance)
  expect (Arc(oval(), -2, 4).nearest(point(0, gap / 2.0)) is :tied([_, _])) == (gap < tolerance)
  for (radius_y, target) in [(5.0, point(gap, 0)), (5.0 - gap, point(0, 0))] {
    expect (Ellipse(point(0, 0), 5, radius_y).nearest(target) is :everywhere) == (gap < tolerance)
  }
}

test "an opening that's shorter than the tolerance is closed" {
  gap = each(gaps)
  arc = Arc(oval(), pi / 2.0 + gap / 10.0, tau - gap / 5.0)
  expect (arc.nearest(point(0, 9)) == :single(point(0, 3))) == (gap < tolerance)
}

test "an arc whose ends are equal is a point if it stays within the tolerance of them" {
  gap = each(gaps)
  spike = Arc(Ellipse(point(0, 5), gap, 1e-30), -pi / 2, pi)
  expect (spike.to_endpoints() is :point(_)) == (gap < tolerance)

  // This one is too wide to be flat.
  angle = (2.0 * gap).sqrt()
  tip = Arc(Ellipse(point(0, 4), 1, 1e-12), -angle, 2.0 * angle)
  expect (tip.to_endpoints() is :point(_)) == (gap < tolerance)
}

test "an arc is flat if its minor radius is at most the tolerance" {
  limit = oval().tolerance()
  width = each(0.9 * limit, limit, limit.nextafter(1))
  for ellipse in [Ellipse(point(0, 0), 5, width), Ellipse(point(0, 0), width, 5)] {
    expect (Arc(ellipse, 1, each(1.0, tau)).to_endpoints() is :flat(_)) == (width <= limit)
  }
}

test "a flat path leaves out a tip that's within the tolerance of either end" {
  gap = each(gaps)
  (thin, angle) = (Ellipse(point(0, 0), 5, 1e-20), (2.0 * gap / 5.0).sqrt())
  for arc in [Arc(thin, -angle, 1.0 + angle), Arc(thin, 1, -1.0 - angle)] {
    :flat(points) = arc.to_endpoints() else panic("not flat")
    expect points.has(point(5, 0)) == (gap > tolerance)
  }
}

test "a line through the origin has no tolerance of its own, and touches within the ellipse's" {
  gap = each(gaps)
  circle = Ellipse.circle(point(2.5 + gap, 0), 2.5)
  expect circle.intersect_line(Line(point(0, 0), point(0, 1))).is_empty() == (gap > tolerance)
}

test "a needle is the same as a longer one only within the tolerance" {
  gap = each(gaps)
  (shorter, longer) = (Ellipse(point(0, 0), 5, 1e-20), Ellipse(point(0, 0), 5.0 + gap, 1e-20))
  expect (shorter.intersect(longer) is :same) == (gap < tolerance)
}
