// Examples of SVG paths.

import conics { Arc, Ellipse, Transform, point, svg_path }
import math { pi, tau }
import ./drawing { drawn_by, follows, limit_for }
import ./figures { dome, needle, upright_needle }
import ./outcomes { arc_image }
import ./samples { out_and_back }

fn slope(rotation: F64 = 0.0) -> Arc { Arc(Ellipse(point(0, 0), 200, 50, rotation), 0, 1) }

// It has no sweep, and is 1 to the right of this center.
fn dot(x: F64, y: F64) -> Arc { Arc(Ellipse.circle(point(x, y), 1), 0, 0) }

fn written_rotation(radians: F64, decimals: Int) -> Text {
  svg_path([slope(radians)], decimals).split(' ').list()[6]
}

expect svg_path([slope()], 2) == "M 200 0 A 200 50 0 0 1 108.06 42.07"
expect svg_path([slope(-1e-9)], 2) == "M 200 0 A 200 50 0 0 1 108.06 42.07"
expect svg_path([slope()], 0) == "M 200 0 A 200 50 0 0 1 108 42"
expect svg_path([slope().reversed()], 2) == "M 108.06 42.07 A 200 50 0 0 0 200 0"

test "a large arc of a tilted ellipse" {
  arc = Arc(Ellipse(point(10, 20), 30, 12.5, -pi / 6.0), 0.5, -4.5)
  expect svg_path([arc], 3) == "M 35.797 12.026 A 30 12.5 150 1 0 -2.252 37.997"
}

expect svg_path([Arc(dome().ellipse, 0, tau)], 2) == "M 5 0 A 5 5 0 0 1 -5 0 A 5 5 0 0 1 5 0"
expect svg_path([needle()], 2) == "M 0.54 1 L 1 1 L 0.07 1"

test "an upright needle's path visits its tips in the order that it runs" {
  whole = Arc(upright_needle(), 0, tau)
  expect svg_path([whole], 2) == "M 1 0 L 1 1 L 1 -1 L 1 0"
  expect svg_path([whole.reversed()], 2) == "M 1 0 L 1 -1 L 1 1 L 1 0"
}

test "an upright ellipse whose width rounds to nothing is drawn as lines through its tips" {
  whole = Arc(Ellipse(point(0, 0), 0.4, 100), 0, tau)
  expect svg_path([whole], 0) == "M 0 0 L 0 100 L 0 0 L 0 -100 L 0 0"
}

test "a move is left out only after an exact joint" {
  expect svg_path([dome(), dome(-10)], 2) == "M 5 0 A 5 5 0 0 1 -5 0 A 5 5 0 0 1 -15 0"
  expect svg_path([dome(), dome(-10.0 - 2e-15)], 2)
    == "M 5 0 A 5 5 0 0 1 -5 0 M -5 0 A 5 5 0 0 1 -15 0"
}

test "a point at a joint adds nothing" {
  arcs = [dot(4, 0), dome(), dot(-6, 0), dome(-10), dot(-16, 0)]
  expect svg_path(arcs, 2) == "M 5 0 A 5 5 0 0 1 -5 0 A 5 5 0 0 1 -15 0"
}

test "a point that's elsewhere breaks the path" {
  expect svg_path([dome(), dot(0, 0), dome(-10)], 2)
    == "M 5 0 A 5 5 0 0 1 -5 0 M 1 0 M -5 0 A 5 5 0 0 1 -15 0"
}

expect svg_path([dot(-1.125, -0.001)], 2) == "M -0.13 0"
expect svg_path([dot(0, 1.005)], 2) == "M 1 1"
expect svg_path([dot(1e21, 1e-7)], 12) == "M 1000000000000000000000 0.0000001"
expect svg_path([dot(1e23, -0.4)], 0) == "M 99999999999999991611392 0"
expect svg_path([dot(1.5, -99.5)], 0) == "M 3 -100"

test "whole degrees stay whole, and come to between 0 and 180" {
  for degrees in -720..=720 {
    expect written_rotation(F64(degrees).to_radians(), 12) == "{degrees.floor_mod(180)}"
  }
}

expect written_rotation(pi - 1e-4, 1) == "0"
expect written_rotation(pi - 1e-4, 2) == "179.99"
expect written_rotation(-pi / 8.0, 0) == "158"

// These were worked out to 400 digits.
expect written_rotation(1e22, 9) == "121.548141052"
expect written_rotation(-1e308, 9) == "26.961808982"

test "a circle that's closed or nearly so is drawn where it is, with only arcs" {
  (radius, start_angle, sweep, start, end) = each(
    (5.0, 0.0, tau - 1e-4, "5 0", "5 0"),
    (100.0, 0.5, 359.99.to_radians(), "87.76 47.94", "87.77 47.93"),
    (100.0, 0.6, tau, "82.53 56.46", "82.53 56.46"),
  )
  arc = Arc(Ellipse.circle(point(0, 0), radius), start_angle, sweep)
  text = svg_path([arc], 2)
  expect follows(drawn_by(text), arc, 0.02)
  expect text.starts_with("M {start} A") and text.ends_with(" {end}")
  expect text.count("M") == 1 and text.count("L") == 0
}

test "a thin arc is drawn at its own length" {
  (radius_x, radius_y, rotation, start_angle, sweep, decimals, limit) = each(
    (1.0, 0.001, 0.0, -1.0, 2.5, 2, 0.02),
    (500.0, 0.01, 1.0, 0.0, tau, 2, 0.02),
    (500.0, 1.0, 0.5, 0.0, tau, 0, 2.0),
    (100.0, 0.4, 0.0, pi / 2.0, tau, 0, 2.0),
  )
  arc = Arc(Ellipse(point(0, 0), radius_x, radius_y, rotation), start_angle, sweep)
  expect follows(drawn_by(svg_path([arc], decimals)), arc, limit)
}

expect svg_path([Arc(dome().ellipse, 0, tau - 1e-4)], 2)
  == "M 5 0 A 5 5 0 0 1 0 5 A 5 5 0 0 1 -5 0 A 5 5 0 0 1 0 -5 A 5 5 0 0 1 5 0"

test "halves are kept if their decimals make an exact diameter, though floats wouldn't" {
  arc = Arc(Ellipse.circle(point(0.1, 0.2), 1.3), 12.0.atan2(5), tau)
  expect svg_path([arc], each(1..=12))
    == "M 0.6 1.4 A 1.3 1.3 0 0 1 -0.4 -1 A 1.3 1.3 0 0 1 0.6 1.4"
}

test "the largest circle is drawn where it is" {
  (arc, decimals) = (Arc(Ellipse.circle(point(0, 0), 1e150), F64(each(0..6)), tau), each(0, 12))
  expect follows(drawn_by(svg_path([arc], decimals)), arc, limit_for(arc, decimals))
}

test "an ellipse of any width is drawn where it is, though its rotation is half a degree off" {
  ellipse = Ellipse(point(0.5, 0.5), 1000, 1.3.powi(each(-4..26)), 30.4999.to_radians())
  arc = Arc(ellipse, each(0.0, 1.0), tau)
  expect follows(drawn_by(svg_path([arc], 0)), arc, 2)
}

expect svg_path([], each(0..=12)) == ""

test "other counts of decimals are refused, even with nothing to write" {
  decimals = each(-1, 13, Int.min_value(), Int.max_value())
  expect svg_path([slope()], decimals) fails :decimals_out_of_range
  expect svg_path([], decimals) fails :decimals_out_of_range
}

// Each trip rounds the center down and the start up, which doubles the gap between them.
fn with_infinite_start() -> Arc {
  var arc = Arc(Ellipse.circle(point(0, 0), 2.0.powi(-400)), 0, pi)
  for _ in 0..600 {
    gap = arc.start.x
    arc = out_and_back(arc_image(arc, Transform.translate(gap, 0)), gap * 2.0.powi(53))
  }

  enlarge = Transform.stretch(1e130, 1e130)
  arc_image(arc_image(arc, enlarge), enlarge)
}

test "an end that isn't finite is refused" {
  broken = with_infinite_start()
  expect broken.start.x == F64.infinity()
  expect svg_path([dome(), each(broken, broken.reversed())], 2) fails :not_finite
}
