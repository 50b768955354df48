import conics { Arc, Ellipse, EndpointArc, Line, point }
import math { pi }
import random
import ./figures { oval, upright }
import ./model
import ./samples {
  any_angle, any_arc, any_ellipse, any_point, any_sign, any_sized_arc, between, distance,
  height_over, is_at, is_on, out_and_back, power_of_ten,
}

expect oval().tangents_from(point(0, 0)) == :inside
expect oval().tangents_from(point(5, 0)) == :on_outline(upright(5))

test "a corner of the bounds sees two of the vertices" {
  :outside(first, second) = oval().tangents_from(point(5, 3)) else panic("it's outside")
  expect is_at(first.point, 0, 3) and is_at(second.point, 5, 0)
  [only] = Arc(oval(), pi, -2).tangents_from(point(5, 3)) else panic("there's one")
  expect is_at(only.point, 0, 3) and is_at(only.direction, 1, 0)
  expect Arc(oval(), 0, pi / 2).tangents_from(point(5, 3)).size == 2
}

test "tangents pass through the point, and don't cut the ellipse" (seed: u64) {
  var rng = random.new(seed)
  (ellipse, viewer) = (any_ellipse(edit rng), any_point(edit rng))
  match ellipse.tangents_from(viewer) {
    :inside => expect height_over(ellipse, viewer) < 0.0
    :on_outline(_) => expect is_on(ellipse, viewer)
    :outside(first, second) => {
      expect first.direction.dot(viewer - first.point)
        < 0.0
        < second.direction.dot(viewer - second.point)
      for tangent in [first, second] {
        expect is_on(ellipse, tangent.point)
        expect tangent.direction.cross(viewer - tangent.point).is_near(0, 1e-12)
        expect [-1e-3, 1e-3].all(
          step => height_over(ellipse, tangent.point + tangent.direction * step) > 0.0
        )
      }
    }
  }
}

expect oval().intersect_line(upright(0)) == [:crossing(point(0, -3)), :crossing(point(0, 3))]
expect oval().intersect_line(upright(-5)) == [:touching(point(-5, 0))]
expect oval().intersect_line(upright(5.00000000001)) == []
expect oval().intersect_line(upright(4.99999999999)).size == 2
expect Arc(oval(), 0, pi).intersect_line(upright(0)) == [:crossing(point(0, 3))]

test "a tangent touches once, and a chord crosses at its ends" (seed: u64) {
  var rng = random.new(seed)
  (ellipse, angle) = (any_ellipse(edit rng), any_angle(edit rng))
  (from, to) = (ellipse.point_at(angle), ellipse.point_at(angle + 2.0))
  [:touching(touch)] = ellipse.intersect_line(ellipse.tangent_at(angle)) else panic("no touch")
  expect distance(touch, from) <= 1e-11
  [:crossing(first), :crossing(second)] =
    ellipse.intersect_line(Line(from, to - from)) else panic("no crossings")
  expect distance(first, from) <= 1e-11 and distance(second, to) <= 1e-11
}

test "a line through an arc's end meets it there, however shallow the angle" (seed: u64) {
  var rng = random.new(seed)
  arc = any_arc(edit rng)
  for slant in [0.0, 1e-9, -1e-7, 1e-6, -1e-5, 1.0] {
    line = Line(arc.end, point(1, slant).rotate(arc.tangent_at(1).direction))
    expect arc.intersect_line(line).count(meeting => meeting.point() == arc.end) == 1
  }
}

test "an arc's meetings are in order along the line, whichever way either runs" (seed: u64) {
  var rng = random.new(seed)
  sweep = between(edit rng, 0.5, 6) * any_sign(edit rng)
  arc = Arc(any_ellipse(edit rng), any_angle(edit rng), sweep)
  places = [0.0, 0.3, 0.6, 1.0].map(fraction => arc.point_at(fraction))
  for from in places {
    for to in places.filter(place => place != from) {
      [:crossing(first), :crossing(second)] =
        arc.intersect_line(Line(from, to - from)) else panic("no crossings")
      expect distance(first, from) <= 1e-10 and distance(second, to) <= 1e-10
    }
  }
}

test "a line meets an arc only where the arc is" (seed: u64) {
  var rng = random.new(seed)
  sweep = between(edit rng, 0.5, 5) * any_sign(edit rng)
  arc = Arc(any_ellipse(edit rng), any_angle(edit rng), sweep)
  before = arc.ellipse.point_at(arc.start_angle - 1e-6 * sweep)
  after = arc.ellipse.point_at(arc.start_angle + (1.0 + 1e-6) * sweep)
  expect arc.intersect_line(Line(before, after - before)) == []
  for outside in [before, after] {
    [:crossing(only)] =
      arc.intersect_line(Line(outside, arc.point_at(0.5) - outside)) else panic("not just one")
    expect distance(only, arc.point_at(0.5)) <= 1e-10
  }
}

test "a meeting at an arc's end is named for what the whole ellipse does there" {
  quarter = Arc(oval(), 0, pi / 2)
  expect quarter.intersect_line(upright(5)) == [:touching(point(5, 0))]
  expect quarter.intersect_line(upright(0)) == [:crossing(point(0, 3))]
}

test "a line touches within the oval's tolerance, or within its own if that's larger" {
  (y, tolerance) = each((0.0, 5e-13), (1e6, 1e-7), (-1e9, 1e-4))
  (gap, count) = each((-1.1, 2), (-0.9, 1), (0.9, 1), (1.1, 0))
  line = Line(point(5.0 + gap * tolerance, y), point(0, 1))
  for meetings in [oval().intersect_line(line), Arc(oval(), -1, 2).intersect_line(line)] {
    expect meetings.size == count
    expect count != 1 or meetings == [:touching(point(5, 0))]
  }
}

test "a line that's given by a distant point still touches, and still meets an end" (seed: u64) {
  var rng = random.new(seed)
  arc = Arc(any_ellipse(edit rng), any_angle(edit rng), 2.0 * any_sign(edit rng))
  (tangent, far) = (arc.tangent_at(0.5), power_of_ten(edit rng, 4, 8))
  distant = Line(tangent.point + tangent.direction * far, tangent.direction)
  for meetings in [arc.ellipse.intersect_line(distant), arc.intersect_line(distant)] {
    [:touching(touch)] = meetings else panic("no touch")
    expect distance(touch, tangent.point) <= 1e-11
  }

  across = arc.tangent_at(1).direction.perpendicular()
  expect arc.intersect_line(Line(arc.end + across * far, across)).has(:crossing(arc.end))
}

test "a point of an arc has the tangent there, and the rest of its ellipse has none" (seed: u64) {
  var rng = random.new(seed)
  sweep = between(edit rng, 0.5, 5) * any_sign(edit rng)
  arc = Arc(any_ellipse(edit rng), any_angle(edit rng), sweep)
  for fraction in [0.0, rng.float(), 1.0] {
    expected = arc.tangent_at(fraction)
    [only] = arc.tangents_from(expected.point) else panic("not just one")
    expect distance(only.point, expected.point) <= 1e-13
    expect distance(only.direction, expected.direction) <= 1e-10
  }

  for fraction in [-1e-6, 1.000001, 1.1] {
    expect arc.tangents_from(arc.ellipse.point_at(arc.start_angle + fraction * sweep)) == []
  }

  expect arc.tangents_from(arc.ellipse.center) == []
}

test "an arc that was moved in from far away still has the tangents at its ends" {
  (angle, sweep) = (F64(each(0..12)), each(1.0, -1.0))
  arc = out_and_back(Arc(Ellipse(point(0.3, 0.1), 2, 1, 0.4), angle, sweep), 1e9)
  for expected in [arc.tangent_at(0), arc.tangent_at(1)] {
    [only] = arc.tangents_from(expected.point) else panic("not just one")
    expect distance(only.direction, expected.direction) <= 1e-6
  }
}

test "the corner where an arc's two end tangents cross sees both of them" {
  form = EndpointArc { start: point(0, 0), end: point(1, 0.4), radius_x: 1000, radius_y: 1000 }
  :fits(arc) = form.fit() else panic("no fit")
  corner = point(0.5001077033117597, 0.19973074172060085)
  [last, first] = arc.tangents_from(corner) else panic("not two tangents")
  expect distance(first.point, form.start) <= 1e-9 and distance(last.point, form.end) <= 1e-9
}

test "a point on one of an arc's tangents sees that tangent, at any size" (seed: u64) {
  var rng = random.new(seed)
  for _ in 0..20 {
    arc = any_sized_arc(edit rng)
    (tangent, way) = (arc.tangent_at([0.0, rng.float(), 1.0][rng.below(3)]), any_sign(edit rng))
    step = arc.ellipse.major_radius() * power_of_ten(edit rng, -7, 9) * way
    viewer = tangent.point + tangent.direction * step
    (found, tolerance) = (arc.tangents_from(viewer), model.tolerance(arc.ellipse))
    for line in found {
      expect model.gap(arc, line.point) <= 2.0 * tolerance
      expect line.direction.cross(viewer - line.point).abs()
        <= 2.0 * max(tolerance, 1e-13 * viewer.max_abs_component())
    }

    // A point that counts as on the outline has just the tangent there. Any other has two, and the
    // one that it was put on is told from the other by which way it points.
    if arc.ellipse.distance_to(viewer) > 2.0 * tolerance {
      expect found.any(line => line.direction.dot(viewer - line.point) * way > 0.0)
    }
  }
}

test "an arc that crosses a grazing line meets it, though it starts just past the touch" {
  arc = Arc(Ellipse.circle(point(0, 0), 1), 1e-8, 1)
  [:touching(found)] = arc.intersect_line(upright(1.0 - 8e-14)) else panic("not one meeting")
  expect distance(found, point(1, 0)) <= 5e-7
}

test "one side of a needle crosses a line once" {
  upper = Arc(Ellipse(point(0, 0), 1, 1e-20), 0, pi)
  [:crossing(found)] = upper.intersect_line(upright(0.5)) else panic("not one crossing")
  expect is_at(found, 0.5, 0)
}
