// Times each of the main calls on random ellipses, most of which overlap.

import conics { Arc, Ellipse, Equation, Transform, point, svg_path }
import random

const rounds = 20_000

// Counting the calls that return true keeps the compiler from leaving them out.
fn measure<E>(name: Str, ellipses: [Ellipse], call: fn(Ellipse, Ellipse) -> Bool fails E) fails E {
  started = Clock.monotonic()
  var hits = 0
  for index in 0..rounds {
    if call(ellipses[index], ellipses[index + 1]) { hits += 1 }
  }

  micros = (Clock.monotonic() - started).float_seconds() * 1e6 / F64(rounds)
  Console.print("{name.pad_end(24)}{micros.to_fixed(2).pad_start(8)} µs  ({hits} true)")
}

fn main() {
  var rng = random.new(1)
  ellipses = List.filled_by(rounds + 1, _ => {
    Ellipse(
      point(rng.float(), rng.float()),
      0.1 + rng.float(),
      0.1 + rng.float(),
      3.0 * rng.float(),
    )
  })

  measure("arc bounds", ellipses, (one, _) => Arc(one, 1, 4).bounds().min.x < 0.0)
  measure("transform", ellipses, (one, _) => one.transformed(Transform.shear(1, 0)) is :ellipse(_))
  measure("nearest point", ellipses, (one, other) => one.nearest(other.center) is :single(_))
  measure("two ellipses", ellipses, (one, other) => one.intersect(other) is :meets(_))
  measure(
    "two arcs",
    ellipses,
    (one, other) => Arc(one, 1, 4).intersect(Arc(other, 0, 4)) is :meets(_),
  )
  measure("arc length", ellipses, (one, _) => Arc(one, 1, 4).length() > 2.0)
  measure(
    "point at a distance",
    ellipses,
    (one, _) => Arc(one, 1, 4).point_at_distance(0.4).x < 0.0,
  )
  measure(
    "cut by an arc",
    ellipses,
    (one, other) => Arc(one, 1, 4).cut_by_arc(Arc(other, 0, 4)).size > 1,
  )
  measure("SVG path", ellipses, (one, _) => svg_path([Arc(one, 1, 4)], 3).size > 50)
  measure(
    "to an equation and back",
    ellipses,
    (one, _) => Equation.from_ellipse(one).shape() is :ellipse(_),
  )
  measure("five points", ellipses, (one, _) => {
    Equation.through([0.0, 1.0, 2.0, 3.0, 4.0].map(angle => one.point_at(angle))) is :unique(_)
  })
}
