import conics { Arc, Ellipse, Transform, point }
import math { pi }
import random { Rng }
import ./samples { any_arc, any_point, distance, is_at, path }

fn oval() -> Ellipse { Ellipse(point(1, 1), 2, 1) }

expect Transform.shear(2, 0)
    .then(Transform.translate(1, 0))
    .then(Transform.rotate(pi / 2))
    .apply(point(1, 1))
  == point(-1, 4)

expect oval().transformed(Transform {}) == :ellipse(oval())
expect oval().transformed(Transform.stretch(1, 3)) == :ellipse(Ellipse(point(1, 3), 3, 2, pi / 2))
expect oval().transformed(Transform.stretch(1, 0)) == :segment(point(-1, 0), point(3, 0))
expect oval().transformed(Transform.stretch(0, 0)) == :point(point(0, 0))
expect oval().transformed(Transform.stretch(1e150, 1)) fails :out_of_range
expect oval().transformed(Transform.stretch(1, 1e-200)) fails :out_of_range
expect oval().transformed(Transform.rotate(F64.nan())) fails :not_finite

test "a sheared circle's radii are the golden ratio and its inverse" {
  :ellipse(sheared) = Ellipse.from_axes(point(0, 0), point(1, 0), point(1, 1)) else panic("flat")
  golden = (1.0 + 5.0.sqrt()) / 2.0
  expect sheared.radius_x.is_near(golden, 1e-15) and sheared.radius_y.is_near(1.0 / golden, 1e-15)
}

test "a turned circle is still exactly a circle" {
  turn = Transform.rotate(F64(each(0..20)))
  :ellipse(turned) = Ellipse(point(1, 2), 3, 3, 0.4).transformed(turn) else panic("flat")
  expect turned.radius_x == turned.radius_y
}

test "a very thin image is an ellipse, and a rounded projection is a segment" {
  tilted = Ellipse(point(0, 0), 2, 1, 0.5)
  :ellipse(thin) = tilted.transformed(Transform.stretch(1, 1e-100)) else panic("flat")
  expect (thin.radius_x * thin.radius_y).is_near(2e-100, 1e-114)
  projection = Transform.rotate(0.3).then(Transform.stretch(1, 0)).then(Transform.rotate(1.1))
  expect tilted.transformed(projection) is :segment(_, _)
}

test "a flattened arc covers the part where it doubles back" {
  flatten = Transform.stretch(1, 0)
  expect Arc(oval(), -pi / 2, pi).transformed(flatten) == :segment(point(1, 0), point(3, 0))
  expect Arc(oval(), 0, 0).transformed(flatten) == :point(point(3, 0))
}

test "the image of an arc is the images of its points" (seed: u64, is_flat: Bool) {
  var rng = random.new(seed)
  arc = any_arc(edit rng)
  x_axis = any_point(edit rng)
  y_axis = if is_flat { x_axis * -0.7 } else { any_point(edit rng) }
  change = Transform { x_axis, y_axis, offset: any_point(edit rng) }
  moved = path(arc).map(sample => change.apply(sample))
  match arc.transformed(change) {
    :arc(image) => {
      expect not is_flat and image.start == moved[0] and image.end == moved[1000]
      for step, sample in path(image) { expect distance(sample, moved[step]) <= 1e-12 }
    }
    :segment(from, to) => {
      expect moved.all(
        sample => distance(from, sample) + distance(sample, to) <= distance(from, to) + 1e-12
      )
      expect [from, to].all(end => moved.any(sample => distance(sample, end) <= 1e-3))
    }
    :point(only) => expect moved.all(sample => is_at(sample, only.x, only.y))
  }
}
