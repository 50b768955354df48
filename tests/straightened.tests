// Endpoint arcs that sweep so little that they're nearly straight.

import conics { Arc, Ellipse, EndpointArc, Point, point }
import math { tau }
import random { Rng }
import ./samples { any_angle, any_sign, between, distance, distance_to_path, power_of_ten }

fn sloping_form(radius: F64) -> EndpointArc {
  EndpointArc { start: point(10, 20), end: point(110, 73), radius_x: radius, radius_y: radius }
}

fn level_form(radius_x: F64, radius_y: F64) -> EndpointArc {
  EndpointArc { start: point(0, 0), end: point(100, 0), radius_x, radius_y }
}

fn has_gap(form: EndpointArc, expected: F64) -> Bool {
  :straightened(start, end, gap) = form.fit() else return false
  start == form.start and end == form.end and gap.is_near(expected, 1e-7 * expected)
}

test "a short arc with a huge radius is straightened, and its gap is reported" {
  (radius, gap) = each(
    (1e15, 1.601125e-12),
    (1e20, 1.601125e-17),
    (-1e20, 1.601125e-17),
    (3.4e38, 4.709191e-36),
    (1e150, 1.601125e-147),
  )

  expect has_gap(EndpointArc { ..sloping_form(radius), is_positive: each(true, false) }, gap)
}

expect has_gap(level_form(2.1e8, 2.1e8), 5.952381e-6)
expect level_form(1.9e8, 1.9e8).fit() is :fits(arc) and arc.sweep.is_near(5.263158e-7, 5e-14)
expect Arc(Ellipse.circle(point(0, 0), 1), 1, 1e-300).sweep == 1e-300

test "the long way round isn't straightened" {
  :fits(arc) = EndpointArc { ..level_form(1e12, 1e12), is_large: true }.fit() else panic("no fit")
  expect arc.sweep.is_near(tau - 1e-10, 1e-15)
}

test "the tip of a very long ellipse is straightened, though its gap is large" {
  expect has_gap(level_form(1e11, 1e20), 12.5)
}

test "a gap is kept where the sweep's square would underflow" {
  expect has_gap(EndpointArc { ..level_form(1e150, 1e150), end: point(1e-50, 0) }, 1.25e-251)
}

test "a short chord of a speck isn't taken for its diameter" {
  form = EndpointArc { ..level_form(1e-10, 1e-10), start: point(1e9, 0), end: point(1e9, 1e-20) }
  expect has_gap(form, 1.25e-31)
}

test "a huge radius doesn't hide a point, a segment or a bad number" {
  expect EndpointArc { ..level_form(1e20, 1e20), end: point(0, 0) }.fit() == :point(point(0, 0))
  expect level_form(1e20, 0).fit() == :segment(point(0, 0), point(100, 0))
  expect level_form(1e20, each(9e-151, 1.1e150)).fit() fails :out_of_range
  expect level_form(1e20, F64.infinity()).fit() fails :not_finite
  expect EndpointArc { ..level_form(1e20, 1e20), rotation: F64.nan() }.fit() fails :not_finite
}

// An endpoint form, and what's known of the true arc that it was made from. `bulge` is the step
// from the chord's middle to the arc's.
data Known { form: EndpointArc, sweep: F64, bulge: Point }

// It never works out the center, so it keeps its precision however little it sweeps. A tilted one
// is at most 1e4 times as long as it's wide, since rounding its ends soon makes it another arc.
fn any_known(edit rng: Rng, size: F64) -> Known {
  (rotation, digits) = [(0.0, 40.0), (0.0, 1.0), (any_angle(edit rng), 2.0)][rng.below(3)]
  scale = power_of_ten(edit rng, -100, 100)
  radii = point(scale, scale).map(radius => radius * power_of_ten(edit rng, -digits, digits))
  (sweep, halfway) = (size * any_sign(edit rng), any_angle(edit rng))
  (axis, outward) = (point(rotation.cos(), rotation.sin()), point(halfway.cos(), halfway.sin()))
  chord = (outward.perpendicular() * radii).rotate(axis) * (2.0 * (sweep / 2.0).sin())
  start = chord * between(edit rng, -2, 1)
  form = EndpointArc {
    start,
    end: start + chord,
    radius_x: radii.x,
    radius_y: radii.y,
    rotation,
    is_positive: sweep > 0.0,
  }

  Known { form, sweep, bulge: (outward * radii).rotate(axis) * (2.0 * (sweep / 4.0).sin().powi(2)) }
}

fn Known.place(self, fraction: F64) -> Point {
  half = @sweep / 2.0
  along = 0.5 + (@sweep * (fraction - 0.5)).sin() / (2.0 * half.sin())
  out = (half * fraction).sin() * (half * (1.0 - fraction)).sin() / (half / 2.0).sin().powi(2)
  @form.start + (@form.end - @form.start) * along + @bulge * out
}

fn Known.major_radius(self) -> F64 { max(@form.radius_x, @form.radius_y) }

// How much more than a rounding the chord is off by, once the ellipse is shrunk to a circle.
fn Known.leverage(self) -> F64 {
  if @form.rotation == 0.0 { 1.0 } else { @major_radius() / min(@form.radius_x, @form.radius_y) }
}

fn Known.gap(self) -> F64 { distance(point(0, 0), @bulge) }

fn Known.gap_rounding(self) -> F64 {
  at_tip = @major_radius() * @sweep * @sweep / 8.0
  F64.epsilon() * if @form.rotation == 0.0 { @gap() } else { at_tip * @leverage() }
}

test "what's fitted follows the true arc, however little that sweeps" (seed: u64) {
  var rng = random.new(seed)
  for digits in [4.0, 8.0, 16.0, 60.0] {
    size = power_of_ten(edit rng, -digits, 0)
    known = any_known(edit rng, size)
    for fraction in [0.0, rng.float(), 0.5, 1.0] {
      truth = known.place(fraction)
      match known.form.fit() {
        :fits(arc) =>
          expect distance(arc.point_at(fraction), truth) <= 1e-8 * size * known.major_radius()
        :straightened(start, end, gap) => {
          rounding = F64.epsilon() * (distance(start, end) + gap) + known.gap_rounding()
          expect distance_to_path([start, end], truth) <= gap + 16.0 * rounding
        }
        :enlarged(_, _) | :segment(_, _) | :point(_) => panic("its radii span two different ends")
      }
    }
  }
}

test "a gap is precise, however little the arc sweeps" (seed: u64) {
  var rng = random.new(seed)
  for digits in [7.0, 16.0, 60.0] {
    size = power_of_ten(edit rng, -digits, -6.31)
    known = any_known(edit rng, size)
    :straightened(_, _, gap) = known.form.fit() else panic("not straightened")
    expect gap.is_near(known.gap(), 16.0 * known.gap_rounding())
  }
}

test "an arc is straightened just when it sweeps less than 5e-7" (seed: u64) {
  var rng = random.new(seed)
  for _ in 0..10 {
    excess = power_of_ten(edit rng, -15, -0.1) * any_sign(edit rng)
    known = any_known(edit rng, 5e-7 * (1.0 + excess))
    if excess.abs() <= 8.0 * F64.epsilon() * known.leverage() { continue }
    fit = known.form.fit()
    expect if excess < 0.0 { fit is :straightened(_, _, _) } else { fit is :fits(_) }
  }
}
