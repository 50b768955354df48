import conics { Arc }
import math { tau }
import random
import ./figures { arch }
import ./model
import ./samples { any_used_arc, distance }

test "the arch's reverse passes the same point, heading the opposite way" {
  tangent = arch().reversed().tangent_at_distance(328.92108876)
  expect distance(tangent.point, arch().point_at_distance(100)) <= 5e-9
  expect distance(tangent.direction, -arch().tangent_at_distance(100).direction) <= 1e-10
}

expect Arc(arch().ellipse, 0.1, tau).reversed() == Arc(arch().ellipse, 0.1, -tau)
expect Arc(arch().ellipse, 0.1, 0).reversed() == Arc(arch().ellipse, 0.1, 0)

test "a reverse is the same curve with its ends swapped exactly, at any size" (seed: u64) {
  var rng = random.new(seed)
  for _ in 0..10 {
    arc = any_used_arc(edit rng)
    (back, slack) = (arc.reversed(), 20.0 * model.rounding(arc.ellipse))
    expect back.start == arc.end and back.end == arc.start and back.start_angle.abs() <= tau / 2.0
    expect back.length().is_near(arc.length(), slack)
    for fraction in [0.0, rng.float(), 1.0] {
      expect distance(model.place(back, fraction), model.place(arc, 1.0 - fraction)) <= slack
    }
  }
}
