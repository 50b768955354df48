// The length of an arc, and the perimeter of an ellipse.

import conics { Arc, Ellipse, point }
import math { pi, tau }
import random
import ./figures { arch, needle }
import ./model
import ./samples { any_sign, any_sized_arc, any_sized_ellipse, between, power_of_ten }

expect arch().length().is_near(428.92108876, 5e-9)
expect arch().ellipse.perimeter().is_near(857.84217752, 5e-9)
expect Arc(arch().ellipse, 1, 1e-12).length().is_near(1.7044868197e-10, 5e-21)
expect Arc(arch().ellipse, each(0.0, 1.0), 0).length() == 0.0
expect Arc(Ellipse.circle(point(0, 0), 1e16), 1, -1e-14).length().is_near(100, 1e-11)
expect needle().length().is_near(1.3889605, 5e-8)

fn is_precise(found: F64, expected: F64) -> Bool { found.is_near(expected, 1e-13 * expected) }

// Two radii, a start angle and a sweep, with the length that 700-digit arithmetic gives.
const known_lengths: List<(F64, F64, F64, F64, F64)> = [
  (1.0, 1e-20, 0.0, 1e-9, 5e-19),
  (1.0, 1e-20, -1e-12, 3e-12, 2.5000000000000025e-24),
  (1.0, 1e-9, -1e-9, 3e-9, 4.105679289785514e-18),
  (1.0, 1e-30, pi, 1e-20, 1.2245967991473532e-36),
  (1.0, 1e-30, pi, -1e-6, 5.000000001224229e-13),
  (1e-12, 1.0, 1.5707963, 1e-7, 3.038476836391155e-15),
  (1.0, 0.0001, 3.0, tau, 4.0000002019326955),
  (1.0, 0.999999, -2.0, 5.0, 4.9999977590548035),
  (1e150, 1e-150, 0.0, 1e-200, 4.9999999999999995e-251),
  (1e-150, 1e150, 1.0, -6.0, 3.882546710144758e150),
  (3e-150, 1e-150, 2.0, 1e-100, 2.7594518447428013e-250),
]

test "hard lengths agree with exact arithmetic, and so does the model" {
  (radius_x, radius_y, start_angle, sweep, expected) = each(known_lengths)
  arc = Arc(Ellipse(point(0, 0), radius_x, radius_y), start_angle, sweep)
  expect is_precise(arc.length(), expected)
  expect is_precise(model.length(arc), expected)
}

test "a length and a perimeter are right to 1e-13 of themselves, at any size" (seed: u64) {
  var rng = random.new(seed)
  for _ in 0..5 {
    arc = any_sized_arc(edit rng)
    expect is_precise(arc.length(), model.length(arc))
    expect is_precise(arc.ellipse.perimeter(), model.length(Arc(arc.ellipse, 0, tau)))
  }
}

test "a short arc beside a vertex, or round one, is right to 1e-13 of itself" (seed: u64) {
  var rng = random.new(seed)
  for _ in 0..10 {
    offset = power_of_ten(edit rng, -25, 0)
    start_angle = F64(rng.below(5) - 2) * pi / 2.0 + offset * any_sign(edit rng)
    sweep = offset * between(edit rng, -6, 2).exp2() * any_sign(edit rng)
    arc = Arc(any_sized_ellipse(edit rng), start_angle, sweep)
    expect is_precise(arc.length(), model.length(arc))
  }
}
