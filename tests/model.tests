// A slow, plain model of an arc at any size. It reads the arc's numbers, and calls none of the
// package's geometry.

import conics { Arc, Ellipse, Point, point }
import math { pi }
import ./samples { distance }

// The largest coordinate that the ellipse could reach.
fn reach(ellipse: Ellipse) -> F64 {
  ellipse.center.max_abs_component() + max(ellipse.radius_x, ellipse.radius_y)
}

pub fn rounding(ellipse: Ellipse) -> F64 { F64.epsilon() * reach(ellipse) }

// As README.md gives it. This is 450 roundings.
pub fn tolerance(ellipse: Ellipse) -> F64 { 1e-13 * reach(ellipse) }

// An arc also allows for the rounding that shows at its ends.
pub fn own_tolerance(arc: Arc) -> F64 {
  error = max(distance(arc.start, place(arc, 0)), distance(arc.end, place(arc, 1)))
  max(tolerance(arc.ellipse), 4.0 * error)
}

pub fn place(arc: Arc, fraction: F64) -> Point {
  at_angle(arc.ellipse, arc.start_angle + fraction * arc.sweep)
}

fn at_angle(ellipse: Ellipse, angle: F64) -> Point {
  (x, y) = (ellipse.radius_x * angle.cos(), ellipse.radius_y * angle.sin())
  (cos, sin) = (ellipse.rotation.cos(), ellipse.rotation.sin())
  ellipse.center + point(x * cos - y * sin, x * sin + y * cos)
}

// The ends of the major axis that the arc passes, in order.
pub fn tips(arc: Arc) -> List<Point> {
  end_angle = arc.start_angle + arc.sweep
  (first, last) = (min(arc.start_angle, end_angle), max(arc.start_angle, end_angle))
  offset = if arc.ellipse.radius_x >= arc.ellipse.radius_y { 0.0 } else { 0.5 }
  angles = List.filled_by(8, step => (F64(step - 4) + offset) * pi)
  rising = angles.filter(angle => first < angle < last).map(angle => at_angle(arc.ellipse, angle))
  if arc.sweep < 0.0 { rising.reversed() } else { rising }
}

// The least value that `measure` has along the arc. Each sixteenth of the ellipse is searched by
// itself, since a distance along a line, or from a point on that piece, has just one dip there.
pub fn least(arc: Arc, measure: fn(Point) -> F64) -> F64 {
  end_angle = arc.start_angle + arc.sweep
  (first, last) = (min(arc.start_angle, end_angle), max(arc.start_angle, end_angle))
  var best = F64.infinity()
  for piece in -24..24 {
    var low = max(first, F64(piece) * pi / 8.0), high = min(last, F64(piece + 1) * pi / 8.0)
    if low > high { continue }
    for end in [low, high] { best = min(best, measure(at_angle(arc.ellipse, end))) }
    for _ in 0..70 {
      (left, right) = (0.6 * low + 0.4 * high, 0.4 * low + 0.6 * high)
      at_left = measure(at_angle(arc.ellipse, left))
      at_right = measure(at_angle(arc.ellipse, right))
      if at_left < at_right { high = right } else { low = left }
      best = min(best, min(at_left, at_right))
    }
  }

  best
}

pub fn gap(arc: Arc, target: Point) -> F64 { least(arc, sample => distance(sample, target)) }

// The length of the first `fraction` of the sweep. It adds up the speed between each vertex of the
// ellipse and the next.
pub fn length(arc: Arc, fraction: F64 = 1.0) -> F64 {
  (size, turn) = (fraction * arc.sweep.abs(), 1.0.copysign(arc.sweep))
  (cos, sin) = (arc.start_angle.cos(), turn * arc.start_angle.sin())
  first_vertex = if cos * sin > 0.0 { (cos / sin).atan() } else { (-sin / cos).atan() }
  var total = 0.0, from = 0.0
  for quarter in 0..=4 {
    to = min(size, first_vertex + F64(quarter) * pi / 2.0)
    total += integral(from, to, swept => {
      // Adding the two angles first would round away a short sweep.
      turned = point(cos, sin).rotate(point(swept.cos(), swept.sin()))
      (arc.ellipse.radius_x * turned.y).hypot(arc.ellipse.radius_y * turned.x)
    })

    from = to
  }

  total
}

// The tanh-sinh rule, whose samples crowd toward both ends.
fn integral(from: F64, to: F64, value_at: fn(F64) -> F64) -> F64 {
  if from == to { return 0.0 }
  var total = 0.0
  for step in -120..=120 {
    t = F64(step) / 32.0
    share = 1.0 / (1.0 + (-2.0 * t.sinh()).exp())
    total += value_at(from + (to - from) * share) * t.cosh() / t.sinh().cosh().powi(2)
  }

  total / 64.0 * (to - from)
}
