import conics { Arc, Ellipse, Line, point }
import math { pi }
import random
import ./samples { any_angle, any_arc, any_ellipse, any_point, distance, is_at, is_on, level }

fn oval() -> Ellipse { Ellipse(point(0, 0), 5, 3) }
fn upright(x: F64) -> Line { Line(point(x, 0), point(0, 1)) }

expect oval().tangents_from(point(0, 0)) == :inside
expect oval().tangents_from(point(5, 0)) == :on_outline(upright(5))

test "a corner of the bounds sees two of the vertices" {
  :outside(first, second) = oval().tangents_from(point(5, 3)) else panic("it's outside")
  expect is_at(first.point, 0, 3) and is_at(second.point, 5, 0)
  [only] = Arc(oval(), pi, -2).tangents_from(point(5, 3)) else panic("there's one")
  expect is_at(only.point, 0, 3) and is_at(only.direction, 1, 0)
  expect Arc(oval(), 0, pi / 2).tangents_from(point(5, 3)).size == 2
}

test "tangents pass through the point, and don't cut the ellipse" (seed: u64) {
  var rng = random.new(seed)
  (ellipse, viewer) = (any_ellipse(edit rng), any_point(edit rng))
  match ellipse.tangents_from(viewer) {
    :inside => expect level(ellipse, viewer) < 0.0
    :on_outline(_) => expect is_on(ellipse, viewer)
    :outside(first, second) => {
      expect first.direction.dot(viewer - first.point)
        < 0.0
        < second.direction.dot(viewer - second.point)
      for tangent in [first, second] {
        expect is_on(ellipse, tangent.point)
        expect tangent.direction.cross(viewer - tangent.point).is_near(0, 1e-12)
        expect [-1e-3, 1e-3].all(
          step => level(ellipse, tangent.point + tangent.direction * step) > 0.0
        )
      }
    }
  }
}

expect oval().intersect_line(upright(0)) == [:crossing(point(0, -3)), :crossing(point(0, 3))]
expect oval().intersect_line(upright(-5)) == [:touching(point(-5, 0))]
expect oval().intersect_line(upright(5.00000000001)) == []
expect oval().intersect_line(upright(4.99999999999)).size == 2
expect Arc(oval(), 0, pi).intersect_line(upright(0)) == [:crossing(point(0, 3))]

test "a tangent touches once, and a chord crosses at its ends" (seed: u64) {
  var rng = random.new(seed)
  (ellipse, angle) = (any_ellipse(edit rng), any_angle(edit rng))
  (from, to) = (ellipse.point_at(angle), ellipse.point_at(angle + 2.0))
  [:touching(touch)] = ellipse.intersect_line(ellipse.tangent_at(angle)) else panic("no touch")
  expect distance(touch, from) <= 1e-11
  [:crossing(first), :crossing(second)] =
    ellipse.intersect_line(Line(from, to - from)) else panic("no crossings")
  expect distance(first, from) <= 1e-11 and distance(second, to) <= 1e-11
}

test "a line through an arc's end meets it there, however shallow the angle" (seed: u64) {
  var rng = random.new(seed)
  arc = any_arc(edit rng)
  for slant in [0.0, 1e-9, -1e-7, 1e-6, -1e-5, 1.0] {
    line = Line(arc.end, point(1, slant).rotate(arc.tangent_at(1).direction))
    expect arc.intersect_line(line).count(meeting => meeting.point() == arc.end) == 1
  }
}
