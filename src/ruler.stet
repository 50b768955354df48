// Lengths along the ellipse (radii.x cos t, radii.y sin t).
//
// Angles here are counted from a tip of the major axis. The curve moves slowest there, so that's
// where a short length needs every digit of its angles.

import math { pi }
import ./plane { Point }
import ./tips

// Measures from one angle, in one direction.
pub type Ruler {
  radii: Radii,
  start: F64,    // The angle from the nearest tip, which is negative if that tip is ahead.
  behind: F64,   // The length from that tip to the start, with the same sign.
  quarter: F64,  // A quarter of the perimeter.
}

// The angle is from -pi to pi. `turn` is 1 to measure the way that it grows, or else -1.
pub fn Ruler.new(axes: Point, start_angle: F64, turn: F64) -> Ruler {
  radii = Radii { major: max(axes.x, axes.y), minor: min(axes.x, axes.y) }
  start = tips.past_nearest(axes, start_angle) * turn
  Ruler { radii, start, behind: radii.from_tip(start), quarter: radii.from_tip(pi / 2.0) }
}

pub fn Ruler.perimeter(self) -> F64 { 4.0 * @quarter }

// The length that's covered by sweeping this far, from 0 up to one turn.
pub fn Ruler.length_to(self, swept: F64) -> F64 {
  // The lengths from the tip to each end would mostly cancel.
  if swept <= @start.abs() / 8.0 { return @short_length_to(swept) }

  half_turns = ((@start + swept) / pi).round()
  2.0 * half_turns * @quarter + @radii.from_tip(@start + swept - half_turns * pi) - @behind
}

// The rate at which `length_to` grows.
pub fn Ruler.speed_at(self, swept: F64) -> F64 {
  (@radii.major * (@start + swept).sin()).hypot(@radii.minor * (@start + swept).cos())
}

// The five-point Gauss-Legendre rule, as places from 0 to 1 and their weights.
const gauss_rule: [(F64, F64); 5] = [
  (0.046910077030668004, 0.11846344252809454),
  (0.23076534494715845, 0.23931433524968324),
  (0.5, 0.28444444444444444),
  (0.7692346550528415, 0.23931433524968324),
  (0.953089922969332, 0.11846344252809454),
]

// The speed only bends sharply at a tip. With none within seven times the sweep, the rule's error
// is below a rounding.
fn Ruler.short_length_to(self, swept: F64) -> F64 {
  swept * math.sum_of(gauss_rule, ((place, weight)) => weight * @speed_at(place * swept))
}

data Radii { major: F64, minor: F64 }

// Beyond this ratio of speeds, the minor radius adds less than a rounding to a length.
const needle_ratio = 1e9

// The length from a tip to an angle that's within a quarter turn of it, with the angle's sign. It's
// an elliptic integral of the second kind, in a form whose terms never cancel.
fn Radii.from_tip(self, angle: F64) -> F64 {
  (sin, cos) = (angle.sin(), angle.cos())
  ratio = sin * (@major / @minor)
  if ratio.abs() > needle_ratio { return @major * sin * sin.abs() / (1.0 + cos) }

  (first, second) = carlson_integrals(cos * cos, cos * cos + ratio * ratio)
  @minor * sin * (first + (ratio - sin) * (ratio + sin) * second / 3.0)
}

// Carlson's R_F and R_D, both of (low, high, 1). Each step brings the three numbers about four
// times nearer, and a mean can then stand for them, with an error of the square of their spread.
fn carlson_integrals(low: F64, high: F64) -> (F64, F64) {
  var x = low, y = high, z = 1.0, weight = 1.0, shed = 0.0
  for _ in 0..most_steps {
    if y - x <= 1e-8 * z { break }
    (root_x, root_y, root_z) = (x.sqrt(), y.sqrt(), z.sqrt())
    step = root_x * root_y + root_y * root_z + root_z * root_x
    shed += 3.0 * weight / (root_z * (z + step))
    (x, y, z, weight) = ((x + step) / 4.0, (y + step) / 4.0, (z + step) / 4.0, weight / 4.0)
  }

  mean = (x + y + 3.0 * z) / 5.0
  ((3.0 / (x + y + z)).sqrt(), shed + weight / (mean * mean.sqrt()))
}

// The widest spread, from 0 to the square of `needle_ratio`, closes in fewer steps than this.
const most_steps = 24
