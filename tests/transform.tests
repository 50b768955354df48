import conics { Arc, Ellipse, Point, Transform, point }
import math { pi, tau }
import random { Rng }
import ./model
import ./outcomes { arc_image }
import ./samples {
  any_angle, any_arc, any_point, any_sign, any_sized_arc, any_used_arc, between, distance, is_at,
  path, power_of_ten,
}

fn shifted_oval() -> Ellipse { Ellipse(point(1, 1), 2, 1) }

expect Transform.shear(2, 0)
    .then(Transform.translate(1, 0))
    .then(Transform.rotate(pi / 2))
    .apply(point(1, 1))
  == point(-1, 4)

expect shifted_oval().transformed(Transform {}) == :ellipse(shifted_oval())

expect shifted_oval().transformed(Transform.stretch(1, 3))
  == :ellipse(Ellipse(point(1, 3), 3, 2, pi / 2))

expect shifted_oval().transformed(Transform.stretch(1, 0)) == :segment(point(-1, 0), point(3, 0))
expect shifted_oval().transformed(Transform.stretch(0, 0)) == :point(point(0, 0))
expect shifted_oval().transformed(Transform.stretch(1e150, 1)) fails :out_of_range
expect shifted_oval().transformed(Transform.stretch(1, 1e-200)) fails :out_of_range
expect shifted_oval().transformed(Transform.rotate(F64.nan())) fails :not_finite

test "a sheared circle's radii are the golden ratio and its inverse" {
  :ellipse(sheared) = Ellipse.from_axes(point(0, 0), point(1, 0), point(1, 1)) else panic("flat")
  golden = (1.0 + 5.0.sqrt()) / 2.0
  expect sheared.radius_x.is_near(golden, 1e-15) and sheared.radius_y.is_near(1.0 / golden, 1e-15)
}

test "a turned or mirrored circle is still exactly a circle" {
  turn = Transform.rotate(F64(each(0..20))).then(Transform.stretch(1, each(1.0, -1.0)))
  :ellipse(turned) = Ellipse(point(1, 2), 3, 3, 0.4).transformed(turn) else panic("flat")
  expect turned.radius_x == turned.radius_y
}

test "a very thin image is an ellipse, and a rounded projection is a segment" {
  tilted = Ellipse(point(0, 0), 2, 1, 0.5)
  :ellipse(thin) = tilted.transformed(Transform.stretch(1, 1e-100)) else panic("flat")
  expect (thin.radius_x * thin.radius_y).is_near(2e-100, 1e-114)
  projection = Transform.rotate(0.3).then(Transform.stretch(1, 0)).then(Transform.rotate(1.1))
  expect tilted.transformed(projection) is :segment(_, _)
}

test "a flattened arc covers the part where it doubles back" {
  flatten = Transform.stretch(1, 0)
  expect Arc(shifted_oval(), -pi / 2, pi).transformed(flatten) == :segment(point(1, 0), point(3, 0))
  expect Arc(shifted_oval(), 0, 0).transformed(flatten) == :point(point(3, 0))
}

test "a flattened arc runs from its start toward its end" {
  (start_angle, sweep, last) = each((0.0, pi / 2.0, 0.0), (-1.0, 2.5, 5.0 * 1.5.cos()))
  (arc, flatten) =
    (Arc(Ellipse.circle(point(0, 0), 5), start_angle, sweep), Transform.stretch(1, 0))
  :segment(from, to) = arc.transformed(flatten) else panic("it's flat")
  expect is_at(from, 5, 0) and is_at(to, last, 0)
  expect arc.reversed().transformed(flatten) == :segment(to, from)
}

test "a flattened arc that doubles back at both ends still has a direction" {
  (arc, flatten) = (Arc(Ellipse.circle(point(0, 0), 5), -0.5, 4.3), Transform.stretch(1, 0))
  expect arc.transformed(flatten) == :segment(point(5, 0), point(-5, 0))
  expect arc.reversed().transformed(flatten) == :segment(point(-5, 0), point(5, 0))
}

test "a flattened whole turn is its ellipse's segment, whichever way it runs" {
  whole = Arc(Ellipse.circle(point(0, 0), 5), each(1.0, 0.0, 2e-8), tau)
  expect each(whole, whole.reversed()).transformed(Transform.stretch(1, 0))
    == :segment(point(-5, 0), point(5, 0))
}

test "the image of an arc is the images of its points" (seed: u64, is_flat: Bool) {
  var rng = random.new(seed)
  arc = any_arc(edit rng)
  x_axis = any_point(edit rng)
  y_axis = if is_flat { x_axis * -0.7 } else { any_point(edit rng) }
  change = Transform { x_axis, y_axis, offset: any_point(edit rng) }
  moved = path(arc).map(sample => change.apply(sample))
  match arc.transformed(change) {
    :arc(image) => {
      expect not is_flat and image.start == moved[0] and image.end == moved[1000]
      for step, sample in path(image) { expect distance(sample, moved[step]) <= 1e-12 }
    }
    :segment(from, to) => {
      expect moved.all(
        sample => distance(from, sample) + distance(sample, to) <= distance(from, to) + 1e-12
      )
      expect [from, to].all(end => moved.any(sample => distance(sample, end) <= 1e-3))
    }
    :point(only) => expect moved.all(sample => is_at(sample, only.x, only.y))
  }
}

test "axes that are parallel to within eight roundings are flat, and no others" {
  (slope, length) = (each(1.0.ldexp(-30), (-1.0).ldexp(-200)), each(1.0, (-1.0).ldexp(40)))
  (roundings, is_flat) = each((0.0, true), (8.0, true), (-7.0, true), (9.0, false), (-9.0, false))
  y_axis = point(1, slope * (1.0 + roundings * F64.epsilon())) * length
  change = Transform { x_axis: point(1, slope), y_axis }.then(Transform.rotate(each(0.0, pi)))
  expect (shifted_oval().transformed(change) is :segment(_, _)) == is_flat
  expect (Arc(shifted_oval(), 0, 1).transformed(change) is :segment(_, _)) == is_flat
}

// It scales, perhaps mirrors, and multiplies by `squash` in one direction.
fn any_sized_transform(edit rng: Rng, arc: Arc, squash: F64) -> Transform {
  scale = power_of_ten(edit rng, -10, 10)
  offset = any_point(edit rng) * scale * arc.ellipse.major_radius() * power_of_ten(edit rng, -9, 9)
  Transform.rotate(any_angle(edit rng))
    .then(Transform.stretch(scale * any_sign(edit rng), scale * squash))
    .then(Transform { ..Transform.rotate(any_angle(edit rng)), offset })
}

fn plain_image(change: Transform, position: Point) -> Point {
  Transform { x_axis, y_axis, offset } = change
  point(
    x_axis.x * position.x + y_axis.x * position.y + offset.x,
    x_axis.y * position.x + y_axis.y * position.y + offset.y,
  )
}

// What one rounding of the arc's coordinates can grow to.
fn rounding_after(change: Transform, arc: Arc) -> F64 {
  growth = change.x_axis.length().hypot(change.y_axis.length())
  model.rounding(arc.ellipse) * growth + F64.epsilon() * change.offset.length()
}

test "an arc's image is right to a few roundings, at any size" (seed: u64) {
  var rng = random.new(seed)
  for _ in 0..10 {
    (arc, squash) = (any_sized_arc(edit rng), min(1.0, power_of_ten(edit rng, -12, 3)))
    change = any_sized_transform(edit rng, arc, squash)
    image = arc_image(arc, change)
    expect arc.ellipse.transformed(change) == :ellipse(image.ellipse)
    expect image.ellipse.radius_x >= image.ellipse.radius_y and image.start_angle.abs() <= pi
    expect image.sweep == arc.sweep * change.x_axis.cross(change.y_axis).sign()
    for fraction in [0.0, 0.25, 0.5, 0.75, 1.0] {
      expected = plain_image(change, model.place(arc, fraction))
      expect distance(model.place(image, fraction), expected) <= 20.0 * rounding_after(change, arc)
    }
  }
}

test "a flattened arc reaches just as far as its points do, at any size" (seed: u64) {
  var rng = random.new(seed)
  arc = any_sized_arc(edit rng)
  change = any_sized_transform(edit rng, arc, 0)
  (from, to) = match arc.transformed(change) {
    :arc(_) => panic("it's flat")
    :segment(one, other) => (one, other)
    :point(only) => (only, only)
  }

  for way in [point(1, 0), point(0, 1), point(-1, 0), point(0, -1), point(0.6, 0.8)] {
    expected = model.least(arc, sample => way.dot(plain_image(change, sample)))
    expect min(way.dot(from), way.dot(to)).is_near(expected, 8.0 * rounding_after(change, arc))
  }
}

test "a flattened arc's segment never runs from its end toward its start" (seed: u64) {
  var rng = random.new(seed)
  for _ in 0..50 {
    arc = any_used_arc(edit rng)
    change = any_sized_transform(edit rng, arc, 0)
    (start, end) = (change.apply(arc.start), change.apply(arc.end))
    if start == end { continue }
    :segment(from, to) = arc.transformed(change) else panic("its ends differ")
    expect (to - from).dot(end - start) >= 0.0
  }
}

test "a flattened arc that doesn't double back has exactly the images of its ends" (seed: u64) {
  var rng = random.new(seed)
  for _ in 0..50 {
    whole = any_arc(edit rng)
    change = any_sized_transform(edit rng, whole, 0)

    // The image turns back at this angle, and half a turn on. The arc may end at either.
    (first, second) = whole.ellipse.half_axes()
    way = if change.x_axis == point(0, 0) { change.y_axis } else { change.x_axis }
    fold = way.dot(change.apply_to_step(second)).atan2(way.dot(change.apply_to_step(first)))
    from = [0.0, between(edit rng, 0, 1.5)][rng.below(2)]
    to = [pi, from + power_of_ten(edit rng, -16, 0)][rng.below(2)]
    side = Arc(whole.ellipse, fold + from, to - from)
    for arc in [side, side.reversed()] {
      (start, end) = (change.apply(arc.start), change.apply(arc.end))
      expect start == end or arc.transformed(change) == :segment(start, end)
    }
  }
}

test "a squashed ellipse keeps its area and its direction, however thin and tilted" (seed: u64) {
  var rng = random.new(seed)
  (arc, turn) = (any_arc(edit rng), Transform.rotate(any_angle(edit rng)))
  squash = power_of_ten(edit rng, -100, 0) * any_sign(edit rng)
  area = arc.ellipse.radius_x * arc.ellipse.radius_y * squash.abs()
  for stretch in [Transform.stretch(1, squash), Transform.stretch(squash, 1)] {
    for change in [stretch.then(turn), turn.then(stretch)] {
      image = arc_image(arc, change)
      expect (image.ellipse.radius_x * image.ellipse.radius_y / area).is_near(1, 1e-10)
      expect image.sweep == arc.sweep * squash.sign()
    }
  }
}

test "an upright ellipse that's squashed keeps exact radii" {
  (width, squash) = (F64(each(1..50)), each(1e-5, 1e-150))
  expect Ellipse(point(0, 0), width, 1).transformed(Transform.stretch(1, squash))
    == :ellipse(Ellipse(point(0, 0), width, squash))
}

// These radii underflow to zero, but the image isn't a point or a segment.
expect Ellipse.circle(point(0, 0), 1e-150)
  .transformed(Transform.stretch(each(1.0, 1e-300), 1e-300)) fails :out_of_range
