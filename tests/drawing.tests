// What a path's text draws, by SVG's rules, and whether that follows an arc. It reads the numbers
// as big integers, and calls none of the package's geometry.

import big { Integer }
import conics { Arc, Ellipse, Point, point }
import math { pi, tau }
import ./model
import ./samples { distance }

// The points center + first cos t + second sin t, as t grows from 0 to `sweep`.
pub data Curve { center: Point, first: Point, second: Point, sweep: F64 }

fn Curve.at(self, t: F64) -> Point { @center + @first * t.cos() + @second * t.sin() }

// They're in order. Some are spaced by angle and some by heading, so that no sharp tip is missed.
fn Curve.samples(self) -> List<Point> {
  by_angle = List.filled_by(49, index => @sweep * F64(index) / 48.0)
  by_heading = List.filled_by(48, index => {
    normal = point((tau * F64(index) / 48.0).cos(), (tau * F64(index) / 48.0).sin())
    normal.dot(@second).atan2(normal.dot(@first)).floor_mod(tau)
  })

  (by_angle + by_heading.filter(t => t < @sweep)).sorted_by(t => t).map(t => @at(t))
}

pub fn straight(from: Point, to: Point) -> Curve {
  Curve { center: (from + to) / 2.0, first: (from - to) / 2.0, second: point(0, 0), sweep: pi }
}

pub fn curve_of(arc: Arc) -> Curve {
  (radii, axis) = (point(arc.ellipse.radius_x, arc.ellipse.radius_y), arc.ellipse.axis)
  start = point(arc.start_angle.cos(), arc.start_angle.sin())
  Curve {
    center: arc.ellipse.center,
    first: (start * radii).rotate(axis),
    second: (start.perpendicular() * radii).rotate(axis) * 1.0.copysign(arc.sweep),
    sweep: arc.sweep.abs(),
  }
}

// A number times 1e12.
fn whole(word: Str) -> Integer {
  (before, after) = word.cut('.')
  Integer.parse_decimal("{before}{(after else "").pad_end(12, '0')}") else panic("it's a number")
}

fn ratio(top: Integer, bottom: Integer) -> F64 {
  top.divide_to_float(bottom) else panic("it's in range")
}

fn read_pair(x: Str, y: Str) -> Point {
  point(ratio(whole(x), whole("1")), ratio(whole(y), whole("1")))
}

const one = Integer.from_int(10).pow(50)

// The cosine and sine, times `one`.
fn axis_at(degrees: Str) -> (Integer, Integer) {
  angle = whole(degrees).mul(whole("314159265358979323846264338327950288419.716939937511"))
  var cos = Integer.from_int(0), sin = Integer.from_int(0), x = one, y = Integer.from_int(0)
  for power in 1..70 {
    (cos, sin) = (cos.add(x), sin.add(y))
    divisor = whole("180").mul(one).mul_int(power)
    next_x = y.neg().mul(angle).div_rounded(divisor, :half_even) else panic("it isn't zero")
    y = x.mul(angle).div_rounded(divisor, :half_even) else panic("it isn't zero")
    x = next_x
  }

  (cos, sin)
}

// The words begin with the pen's place.
fn arc_command(words: [Str]) -> Curve {
  [x1, y1, "A", rx, ry, degrees, large, positive, x2, y2] = words else panic("it's an arc")
  (from, to) = (read_pair(x1, y1), read_pair(x2, y2))
  if (x1, y1) == (x2, y2) or rx == "0" or ry == "0" { return straight(from, to) }

  // On the unit circle, the step from the chord's middle to its start is (x, y) over `scale`.
  (cos, sin) = axis_at(degrees)
  (dx, dy) = (whole(x1).sub(whole(x2)), whole(y1).sub(whole(y2)))
  x = dx.mul(cos).add(dy.mul(sin)).mul(whole(ry))
  y = dy.mul(cos).sub(dx.mul(sin)).mul(whole(rx))
  scale = whole(rx).mul(whole(ry)).mul(one).mul_int(2)
  spare = scale.pow(2).sub(x.pow(2)).sub(y.pow(2))
  depth = if spare.sign() > 0 { ratio(spare, scale.pow(2)).sqrt() } else { 0.0 }

  half = point(ratio(x, scale), ratio(y, scale))
  length = half.x.hypot(half.y)
  (radii, axis) = (read_pair(rx, ry), point(ratio(cos, one), ratio(sin, one)))
  to_center = half.perpendicular() / length * (if large == positive { depth } else { -depth })
  (start, short_way) = (half - to_center, 2.0 * length.atan2(depth))
  ahead = if positive == "1" { start.perpendicular() } else { -start.perpendicular() }
  Curve {
    center: (from + to) / 2.0 + (to_center * radii).rotate(axis),
    first: (start * radii).rotate(axis),
    second: (ahead * radii).rotate(axis),
    sweep: if large == "1" { tau - short_way } else { short_way },
  }
}

// The text has to be of one arc. Its move is drawn as a dot.
pub fn drawn_by(text: Str) -> List<Curve> {
  words = text.split(' ').list()
  var curves: List<Curve> = [straight(read_pair(words[1], words[2]), read_pair(words[1], words[2]))]
  for at, word in words {
    if word == "A" { curves.push(arc_command(words[at - 2..at + 8])) }
    if word == "L" {
      (from, to) =
        (read_pair(words[at - 2], words[at - 1]), read_pair(words[at + 1], words[at + 2]))
      curves.push(straight(from, to))
    }
  }

  curves
}

// Whether a walk along the curves that never turns back comes within `limit` of each stop in turn.
fn visits(curves: [Curve], stops: [Point], limit: F64) -> Bool {
  var index = 0, t = 0.0
  for stop in stops {
    loop {
      curve = curves.get(index) else return false
      gap = distance(curve.at(t), stop)
      if gap <= limit { break }
      if t == curve.sweep {
        (index, t) = (index + 1, 0.0)
        continue
      }

      // At its speed, and the most that it could speed up, this stride can't skip the stop.
      speed = distance(curve.first * t.sin(), curve.second * t.cos())
      size = curve.first.x.hypot(curve.first.y) + curve.second.x.hypot(curve.second.y)
      spare = 2.0 * (gap - 0.999 * limit)
      stride = spare / (speed + speed.hypot(size.sqrt() * spare.sqrt()))
      t = min(curve.sweep, max(t + stride, t.nextafter(curve.sweep)))
    }
  }

  true
}

// Whether the curves and the arc each stay within `limit` of the other, and in the same order.
pub fn follows(curves: [Curve], arc: Arc, limit: F64) -> Bool {
  visits(curves, curve_of(arc).samples(), limit)
    and visits([curve_of(arc)], curves.flat_map(curve => curve.samples()), limit)
}

pub fn step(arc: Arc, decimals: Int) -> F64 {
  major = max(arc.ellipse.radius_x, arc.ellipse.radius_y)
  (if major > 1000.0 { major / 1000.0 } else { 1.0 }) / F64(10.pow(decimals))
}

// As README.md gives it.
pub fn limit_for(arc: Arc, decimals: Int) -> F64 {
  2.0 * step(arc, decimals) + 2.0 * model.own_tolerance(arc)
}

test "radii that are too small are enlarged, as a renderer would" {
  [_, half] = drawn_by("M 270.15 420.74 A 500 0.01 57.3 0 1 -270.15 -420.74") else panic("one arc")
  expect half.first.length().hypot(half.second.length()).round() == 1744.0
}

test "a circle isn't followed by half of it, by two laps or by its reverse" {
  circle = Arc(Ellipse.circle(point(0, 0), 5), 0, tau)
  expect follows([curve_of(circle)], circle, 1e-12)
  expect not follows(drawn_by("M 5 0 A 5 5 0 0 1 -5 0"), circle, 1)
  expect not follows([curve_of(circle), curve_of(circle)], circle, 1)
  expect not follows([curve_of(circle.reversed())], circle, 1)
}
