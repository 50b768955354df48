// The endpoint form of an arc that has kept the rounding from a trip far away.

import conics { Arc, Ellipse, point, svg_path }
import math { pi, tau }
import random { Rng }
import ./drawing { drawn_by, follows }
import ./model
import ./samples { any_angle, any_point, any_sign, between, out_and_back, power_of_ten }
import ./trip { after_trip }

fn comes_back_within(arc: Arc, limit: F64) -> Bool {
  follows(after_trip(arc).map(stroke => stroke.curve()), arc, limit)
}

test "a thin arc that was moved far away and back is drawn where it is" {
  (width, rotation, start_angle, sweep, far, limit) = each(
    (2e-10, 1.4, 0.4, 6.0, 1e6, 0.05),
    (2e-10, 1.2, 2.2, 1.5, 1e6, 0.002),
    (3e-12, 1.4, -0.6, 1.5, 1e4, 0.002),
  )
  arc = out_and_back(Arc(Ellipse(point(0, 0), 1, width, rotation), start_angle, sweep), far)
  expect comes_back_within(arc, limit)
  expect follows(drawn_by(svg_path([arc], 2)), arc, 0.02)
}

// Its own tolerance is more than its ellipse's, and at most `coarsest` of its major radius. It may
// be of any width, and is often within a few thousand tolerances of having none.
fn any_moved_arc(edit rng: Rng, size: F64, coarsest: F64) -> Arc {
  loop {
    (length, far) = (power_of_ten(edit rng, -100, 100), power_of_ten(edit rng, 2, 16))
    share = far * F64.epsilon() * power_of_ten(edit rng, -1, [4.0, 14.0][rng.below(2)])
    width = length * min(1.0, share)
    (radius_x, radius_y) = if rng.below(2) == 0 { (length, width) } else { (width, length) }
    ellipse = Ellipse(any_point(edit rng) * length, radius_x, radius_y, any_angle(edit rng))
    arc = out_and_back(Arc(ellipse, any_angle(edit rng), size * any_sign(edit rng)), far * length)
    tolerance = model.own_tolerance(arc)
    if 1.05 * model.tolerance(arc.ellipse) < tolerance <= coarsest * length { return arc }
  }
}

test "a moved arc of any width comes back within README.md's limits for thin arcs" (seed: u64) {
  var rng = random.new(seed)
  little = power_of_ten(edit rng, -4, 0)
  for (size, limit) in [
    (pi / 2.0, 0.001),
    (pi + little * any_sign(edit rng), 0.2),
    (tau - little, 0.05),
    (between(edit rng, 0, tau), 0.2),
  ] {
    arc = any_moved_arc(edit rng, size, 1e-6)
    expect comes_back_within(arc, limit * arc.ellipse.major_radius())
  }
}

test "a moved arc's flat path is within its minor radius and twice its tolerance" (seed: u64) {
  var rng = random.new(seed)
  for size in [between(edit rng, 0, tau), power_of_ten(edit rng, -9, 0), pi, tau] {
    arc = any_moved_arc(edit rng, size, 10)
    if arc.to_endpoints() is :single(_) | :halves(_, _) { continue }
    expect comes_back_within(arc, arc.ellipse.minor_radius() + 2.0 * model.own_tolerance(arc))
  }
}

test "a path keeps the width of an arc that's flat only because it was moved" {
  arc = out_and_back(Arc(Ellipse(point(0, 0), 1, 1e-8), 1, 1), 1e6)
  expect arc.to_endpoints() is :flat(_)
  expect svg_path([arc], 9)
    == "M 0.540302306 0.000000008 A 1 0.00000001 0 0 1 -0.416146837 0.000000009"
}
