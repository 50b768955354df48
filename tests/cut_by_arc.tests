// Cutting an arc where another one meets it.

import conics { Arc, Ellipse, point }
import math { pi, tau }
import random
import ./figures { dome, needle }
import ./model
import ./pieces { expect_cut_at, expect_to_make_up, has_joints, has_lengths, joints, reported }
import ./samples {
  any_angle, any_arc, any_arc_meeting, any_point, any_used_arc, between, power_of_ten,
}

test "two domes that are cut by each other have the very same joint" {
  (first, second) = (dome().cut_by_arc(dome(6)), dome(6).cut_by_arc(dome()))
  expect has_lengths(first, [4.636476, 11.071487]) and has_lengths(second, [11.071487, 4.636476])
  expect has_joints(first, [point(3, 4)]) and joints(first) == joints(second)
}

expect dome().cut_by_arc(dome(each(0.0, 10.0, 11.0))) == [dome()]
expect dome().cut_by_arc(Arc(dome().ellipse, 1, tau)) == [dome()]
expect needle().cut_by_arc(each(needle(), needle().reversed())) == [needle()]
expect has_joints(dome().cut_by_arc(Arc(Ellipse.circle(point(0, 6), 1), 0, -pi)), [point(0, 5)])

test "an arc of the same ellipse cuts where the shared part begins and ends" {
  inner = Arc(dome().ellipse, 2, -1)
  parts = dome().cut_by_arc(inner)
  expect has_lengths(parts, [5.0, 5.0, 5.707963]) and joints(parts) == [inner.end, inner.start]
}

test "an arc with no length cuts at its one point" {
  dot = Arc(dome().ellipse, 1, 0)
  expect joints(dome().cut_by_arc(dot)) == [dot.start] and dot.cut_by_arc(dome()) == [dot]
}

test "a closed arc keeps its ends, though a shared part runs through them" {
  parts = Arc(dome().ellipse, 0, tau).cut_by_arc(Arc(dome().ellipse, -1, 2))
  expect has_lengths(parts, [5.0, 21.415927, 5.0])
}

test "a needle is cut on each side by a circle, by another needle and by an end" {
  other = each(
    Arc(Ellipse.circle(point(0, 1), 0.8), -1, 2),
    Arc(Ellipse.circle(point(0, 1), 0.8), 0, 1),
    Arc(Ellipse.circle(point(0.8, 2), 1), 0, -pi),
    Arc(Ellipse(point(0.8, 1), 1e-19, 1), -1, 2),
    Arc(Ellipse(point(0.8, 1), 1e-21, 1), -1, 2),
  )
  expect has_lengths(needle().cut_by_arc(other), [0.259698, 0.4, 0.729263])
}

test "a needle is cut on each side that runs along a shared part" {
  parts = needle().cut_by_arc(Arc(needle().ellipse, 0.8.acos(), 0.3.acos() - 0.8.acos()))
  expect has_joints(parts, [point(0.8, 1), point(0.8, 1), point(0.3, 1)])
}

test "an arc that ends on a needle cuts both sides, at any slant" (seed: u64) {
  var rng = random.new(seed)
  for _ in 0..10 {
    arc = Arc(Ellipse(any_point(edit rng), 1, 1e-20, any_angle(edit rng)), -3, 6)
    end = arc.ellipse.point_at(between(edit rng, 0.3, 2.8))
    slant = power_of_ten(edit rng, -5, 0)
    angle = arc.ellipse.rotation + pi / 2.0 + slant
    round = Ellipse.circle(end - point(angle.cos(), angle.sin()), 1)
    parts = arc.cut_by_arc(Arc(round, angle, 1))
    expect parts.size >= 3 and parts[0].length().is_near(parts[parts.size - 1].length(), 1e-9)
  }
}

test "an arc is cut at exactly what intersecting reports, at any size" (seed: u64) {
  var rng = random.new(seed)
  for _ in 0..10 {
    arc = any_used_arc(edit rng)
    other = any_arc_meeting(edit rng, arc)
    tolerance = max(model.own_tolerance(arc), model.own_tolerance(other))
    for (first, second) in [(arc, other), (other, arc)] {
      parts = first.cut_by_arc(second)
      expect_to_make_up(first, parts, tolerance)
      expect_cut_at(reported(first, second), parts, tolerance)
    }
  }
}

test "ordinary arcs that are cut by each other join exactly" (seed: u64) {
  var rng = random.new(seed)
  for _ in 0..20 {
    (first, second) = (any_arc(edit rng), any_arc(edit rng))
    corners = second.cut_by_arc(first).flat_map(part => [part.start, part.end])
    expect joints(first.cut_by_arc(second)).all(joint => corners.has(joint))
  }
}

test "an ordinary arc's pieces overlap it, and meet their neighbors at their joints" (seed: u64) {
  var rng = random.new(seed)
  (arc, other) = (any_arc(edit rng), any_arc(edit rng))
  parts = arc.cut_by_arc(other)
  for index in 1..parts.size {
    (before, part) = (parts[index - 1], parts[index])
    :overlaps([shared], []) = part.intersect(arc) else panic("no single overlap")
    expect shared.start == part.start and shared.end == part.end
    expect reported(before, part).has(part.start)
  }
}
