// Cutting an arc where a line meets it.

import conics { Arc, Ellipse, Line, Meeting, point }
import math { pi }
import random
import ./figures { dome, level, needle, upright }
import ./model
import ./pieces { expect_cut_at, expect_to_make_up, has_joints, has_lengths, joints }
import ./samples {
  any_angle, any_line_through, any_point, any_used_arc, between, is_at, power_of_ten,
}

expect has_joints(dome().cut_by_line(level(4)), [point(3, 4), point(-3, 4)])
expect has_joints(dome().reversed().cut_by_line(level(4)), [point(-3, 4), point(3, 4)])
expect joints(dome().cut_by_line(level(5))) == [point(0, 5)]
expect dome().cut_by_line(level(each(0.0, 6.0, -1.0))) == [dome()]

test "a needle is cut on each side, and the piece round its tip is flat" {
  parts = needle().cut_by_line(upright(0.8))
  expect parts.map(part => part.length().round_to(7)) == [0.2596977, 0.4, 0.7292628]
  :flat([start, tip, end]) = parts[1].to_endpoints() else panic("no path through the tip")
  expect is_at(start, 0.8, 1) and is_at(tip, 1, 1) and is_at(end, 0.8, 1)
}

test "a line through a needle's start cuts it where it comes back, even if it runs along it" {
  parts = needle().cut_by_line(each(upright(needle().start.x), level(1)))
  expect has_lengths(parts, [0.919395, 0.469565])
}

test "a line's own tolerance decides what's a sliver, if that's larger" {
  (y, count) = each((0.9e-4, 1), (1.1e-4, 3))
  expect dome().cut_by_line(Line(point(1e9, y), point(1, 0))).size == count
  expect dome().cut_by_line(level(y)).size == 3
}

test "an arc is cut at exactly its meetings with a line, at any size" (seed: u64) {
  var rng = random.new(seed)
  for _ in 0..20 {
    arc = any_used_arc(edit rng)
    line = any_line_through(edit rng, arc)
    (parts, tolerance) = (arc.cut_by_line(line), model.own_tolerance(arc))
    expect_to_make_up(arc, parts, tolerance)
    expect_cut_at(arc.intersect_line(line).map(Meeting.point), parts, tolerance)
  }
}

test "each side of a needle is cut once, at its own crossing, at any slant" (seed: u64) {
  var rng = random.new(seed)
  for _ in 0..20 {
    ellipse = Ellipse(any_point(edit rng), 1, power_of_ten(edit rng, -20, -11), any_angle(edit rng))
    arc = Arc(ellipse, pi * F64(rng.below(2)) - 3.0, 6)
    slant = ellipse.rotation + power_of_ten(edit rng, -6, 0.4)
    line = Line(ellipse.point_at(between(edit rng, 0.3, 2.8)), point(slant.cos(), slant.sin()))
    found = joints(arc.cut_by_line(line))
    expect found.size == 2 and arc.intersect_line(line).all(meeting => found.has(meeting.point()))
  }
}
