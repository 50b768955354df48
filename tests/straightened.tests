// Endpoint arcs that sweep so little that they're nearly straight.

import conics { EndpointArc, Line, Point, point }
import random { Rng }
import ./samples { any_angle, any_sign, between, distance, power_of_ten }

fn slope(radius: F64) -> EndpointArc {
  EndpointArc { start: point(10, 20), end: point(110, 73), radius_x: radius, radius_y: radius }
}

test "a huge radius doesn't move a short arc's middle" {
  expect not (slope(1e20).fit() is :fits(arc)
    and distance(arc.point_at(0.5), point(60, 46.5)) > 1e-6)
}

test "a huge radius doesn't make a short arc cross a distant line" {
  line = Line(point(200, 0), point(0, 1))
  expect not (slope(1e15).fit() is :fits(arc) and not arc.intersect_line(line).is_empty())
}

// An endpoint form, and what's known of the true arc that it was made from. `bulge` is the step
// from the chord's middle to the arc's.
data Known { form: EndpointArc, sweep: F64, bulge: Point }

// It never works out the center, so it keeps its precision however little it sweeps. A tilted one
// is at most 1e4 times as long as it's wide, since rounding its ends soon makes it another arc.
fn any_known(edit rng: Rng, size: F64) -> Known {
  (rotation, digits) = [(0.0, 40.0), (0.0, 1.0), (any_angle(edit rng), 2.0)][rng.below(3)]
  scale = power_of_ten(edit rng, -100, 100)
  radii = point(scale, scale).map(radius => radius * power_of_ten(edit rng, -digits, digits))
  (sweep, halfway) = (size * any_sign(edit rng), any_angle(edit rng))
  (axis, outward) = (point(rotation.cos(), rotation.sin()), point(halfway.cos(), halfway.sin()))
  chord = (outward.perpendicular() * radii).rotate(axis) * (2.0 * (sweep / 2.0).sin())
  start = chord * between(edit rng, -2, 1)
  form = EndpointArc {
    start,
    end: start + chord,
    radius_x: radii.x,
    radius_y: radii.y,
    rotation,
    is_positive: sweep > 0.0,
  }

  Known { form, sweep, bulge: (outward * radii).rotate(axis) * (2.0 * (sweep / 4.0).sin().powi(2)) }
}

fn Known.place(self, fraction: F64) -> Point {
  half = @sweep / 2.0
  along = 0.5 + (@sweep * (fraction - 0.5)).sin() / (2.0 * half.sin())
  out = (half * fraction).sin() * (half * (1.0 - fraction)).sin() / (half / 2.0).sin().powi(2)
  @form.start + (@form.end - @form.start) * along + @bulge * out
}

fn Known.major_radius(self) -> F64 { max(@form.radius_x, @form.radius_y) }

test "what's fitted follows the true arc, however little that sweeps" (seed: u64) {
  var rng = random.new(seed)
  for digits in [4.0, 8.0, 16.0, 60.0] {
    size = power_of_ten(edit rng, -digits, 0)
    known = any_known(edit rng, size)
    for fraction in [0.0, rng.float(), 0.5, 1.0] {
      truth = known.place(fraction)
      match known.form.fit() {
        :fits(arc) =>
          expect distance(arc.point_at(fraction), truth) <= 1e-8 * size * known.major_radius()
        :enlarged(_, _) | :segment(_, _) | :point(_) => panic("its radii span two different ends")
      }
    }
  }
}
