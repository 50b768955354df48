// Cutting a whole ellipse.

import conics { Arc, Ellipse, EllipseCut, Line, Meeting, Point, point }
import math { pi, tau }
import random
import ./figures { circle, dome, level, needle, upright }
import ./model
import ./pieces { expect_cut_at, expect_to_trace, has_lengths, reported }
import ./samples { any_arc, any_arc_meeting, any_ellipse, any_line_through, any_used_arc, is_at }

fn pieces_of(outcome: EllipseCut) -> List<Arc> {
  if outcome is :pieces(parts) { parts } else { [] }
}

fn starts(outcome: EllipseCut) -> List<Point> { pieces_of(outcome).map(part => part.start) }

test "a circle's pieces run from each cut to the next" {
  parts = pieces_of(circle().cut_by_line(Line(point(3, 0), point(0, each(1.0, -1.0)))))
  expect has_lengths(parts, [22.142974, 9.272952])
  expect is_at(parts[0].start, 3, 4) and is_at(parts[0].end, 3, -4)
  expect parts[1].start == parts[0].end and parts[1].end == parts[0].start
}

expect has_lengths(Arc(circle(), 0, tau).cut_by_line(upright(3)), [4.636476, 22.142974, 4.636476])
expect circle().cut_by_line(upright(-5)) == :pieces([Arc(circle(), pi, tau)])
expect circle().cut_by_line(upright(5)) == :pieces([Arc(circle(), 0, tau)])
expect circle().cut_by_line(upright(6)) == :uncut
expect circle().cut_by_arc(each(dome(11), Arc(circle(), 1, tau))) == :uncut
expect starts(circle().cut_by_arc(dome(6))) == reported(dome(6), dome())
expect has_lengths(pieces_of(needle().ellipse.cut_by_line(upright(0.8))), [3.6, 0.4])

test "a cut comes first if it's within the tolerance before angle 0" {
  (share, x) = each((0.9, 5.0), (1.1, -5.0))
  expect starts(circle().cut_by_line(level(-share * circle().tolerance())))[0].x.is_near(x, 1e-14)
}

test "a line along an ellipse's axis cuts it first at angle 0" (seed: u64) {
  var rng = random.new(seed)
  ellipse = any_ellipse(edit rng)
  parts = pieces_of(ellipse.cut_by_line(Line(ellipse.point_at(pi), ellipse.axis)))
  expect parts.size == 2 and parts[0].start_angle.abs() <= 1e-12
}

test "there's no sliver between the last cut and the first" {
  (share, count) = each((0.45, 1), (0.55, 2))
  ellipse = needle().ellipse
  dot = Arc(ellipse, (1.0 - share * ellipse.tolerance()).acos(), 0)
  expect pieces_of(ellipse.cut_by_arc(dot)).size == count
}

test "an arc of the ellipse cuts it at exactly its own ends, even beside angle 0" {
  part = Arc(circle(), each(-1e-14, 0.0, 1e-14, 1.0), each(2.0, -2.0))
  found = starts(circle().cut_by_arc(each(part, part.reversed())))
  expect found.size == 2 and found.has(part.start) and found.has(part.end)
}

test "an arc that ends just past a touch at angle 0 cuts at exactly that end" {
  other = Arc(Ellipse.circle(point(6, 0), 1), pi - 1e-8, 1)
  expect starts(circle().cut_by_arc(other)) == [other.start]
}

fn expect_to_close_up(ellipse: Ellipse, parts: [Arc], tolerance: F64) {
  expect parts[0].start == parts[parts.size - 1].end
  expect parts.size > 1 or parts[0].sweep == tau
  expect_to_trace(Arc(ellipse, parts[0].start_angle, tau), parts, tolerance)

  // Only the first cut may be just before angle 0, and only the last piece may pass it otherwise.
  along = parts.map(part => Arc(ellipse, 0, part.start_angle.floor_mod(tau)).length())
  skipped = if ellipse.perimeter() - along[0] <= 1.05 * tolerance { 1 } else { 0 }
  for index in skipped + 1..along.size { expect along[index - 1] < along[index] }
}

test "an ellipse is cut at exactly its meetings with a line, at any size" (seed: u64) {
  var rng = random.new(seed)
  for _ in 0..20 {
    arc = any_used_arc(edit rng)
    (ellipse, line) = (arc.ellipse, any_line_through(edit rng, arc))
    tolerance = max(model.tolerance(ellipse), 1e-13 * line.point.max_abs_component())
    places = ellipse.intersect_line(line).map(Meeting.point)
    expect (ellipse.cut_by_line(line) == :uncut) == places.is_empty()
    :pieces(parts) = ellipse.cut_by_line(line) else continue
    expect_to_close_up(ellipse, parts, tolerance)
    expect_cut_at(places, parts, tolerance)
    expect places.has(parts[0].start)
  }
}

test "an ellipse is cut at exactly its meetings with an arc, at any size" (seed: u64) {
  var rng = random.new(seed)
  for _ in 0..10 {
    arc = any_used_arc(edit rng)
    (whole, other) = (Arc(arc.ellipse, 0, tau), any_arc_meeting(edit rng, arc))
    tolerance = max(model.own_tolerance(whole), model.own_tolerance(other))
    :pieces(parts) = arc.ellipse.cut_by_arc(other) else {
      if whole.intersect(other) == :apart { continue }
      :overlaps([shared], []) = whole.intersect(other) else panic("a meeting made no cut")
      expect arc.ellipse.perimeter() - shared.length() <= tolerance
      continue
    }

    expect_to_close_up(arc.ellipse, parts, tolerance)

    // An overlap that's about a tolerance long may be just a point on one of the two curves.
    if whole.intersect(other) is :overlaps(_, _) or other.intersect(whole) is :overlaps(_, _) {
      // A shared part that ends about a tolerance from angle 0 may be reported as ending there.
      places = [other.start, other.end] + reported(whole, other)
      expect parts.all(part => places.has(part.start))
    } else {
      expect_cut_at(reported(other, whole), parts, tolerance)
      expect reported(other, whole).has(parts[0].start)
    }
  }
}

test "an ordinary ellipse and an arc that are cut by each other join exactly" (seed: u64) {
  var rng = random.new(seed)
  for _ in 0..20 {
    (ellipse, other) = (any_ellipse(edit rng), any_arc(edit rng))
    corners = other.cut_by_arc(Arc(ellipse, 0, tau)).flat_map(part => [part.start, part.end])
    expect starts(ellipse.cut_by_arc(other)).all(joint => corners.has(joint))
  }
}
