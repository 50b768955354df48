import conics { Arc, Ellipse, EndpointArc, point }
import math { pi, tau }
import random
import ./model
import ./samples {
  any_angle, any_ellipse, any_point, any_radius, any_sign, between, distance, is_at, power_of_ten,
}

fn across(radius_x: F64, radius_y: F64) -> EndpointArc {
  EndpointArc { start: point(0, 0), end: point(8, 0), radius_x, radius_y }
}

test "the flags pick among four arcs" {
  (is_large, is_positive, center_y, middle_y) = each(
    (false, true, 3.0, -2.0),
    (false, false, -3.0, 2.0),
    (true, true, -3.0, -8.0),
    (true, false, 3.0, 8.0),
  )

  :fits(arc) = EndpointArc { ..across(5, 5), is_large, is_positive }.fit() else panic("no fit")
  expect is_at(arc.ellipse.center, 4, center_y) and is_at(arc.point_at(0.5), 4, middle_y)
}

test "small radii grow in proportion, and the factor is reported" {
  :enlarged(arc, factor) = across(2, 1).fit() else panic("not enlarged")
  expect factor == 2.0 and arc.ellipse == Ellipse(point(4, 0), 4, 2) and arc.sweep == pi
}

expect across(4, 1).fit() is :fits(_)
expect across(3.999999999999, 1).fit() is :enlarged(_, _)
expect across(1e-150, 1e-150).fit() is :enlarged(_, _)
expect across(-5, -5).fit() == across(5, 5).fit()
expect across(0, 5).fit() == :segment(point(0, 0), point(8, 0))
expect EndpointArc { ..across(5, 5), end: point(0, 0) }.fit() == :point(point(0, 0))
expect across(0, F64.nan()).fit() fails :not_finite
expect across(1e-100, 1e100).fit() fails :out_of_range

test "an arc joins its ends, with radii no larger than it needs" (
  seed: u64,
  is_large: Bool,
  is_positive: Bool,
) {
  var rng = random.new(seed)
  given = EndpointArc {
    start: any_point(edit rng),
    end: any_point(edit rng),
    radius_x: any_radius(edit rng),
    radius_y: any_radius(edit rng),
    rotation: any_angle(edit rng),
    is_large,
    is_positive,
  }

  if given.start == given.end { return }
  arc = match given.fit() {
    :fits(fitted) => fitted
    :enlarged(grown, _) => {
      // No chord is longer than the diameter beside it, so nothing smaller would do.
      expect grown.ellipse.center == (given.start + given.end) / 2.0
      grown
    }
    :straightened(_, _, _) | :segment(_, _) | :point(_) => panic("it isn't degenerate")
  }

  expect distance(arc.ellipse.point_at(arc.start_angle), given.start) <= arc.ellipse.tolerance()
  expect distance(arc.ellipse.point_at(arc.start_angle + arc.sweep), given.end)
    <= arc.ellipse.tolerance()
  expect (arc.sweep > 0.0) == is_positive
  expect if is_large { arc.sweep.abs() >= pi } else { arc.sweep.abs() <= pi }
}

test "an arc comes back from its endpoints" (seed: u64) {
  var rng = random.new(seed)
  arc = Arc(any_ellipse(edit rng), any_angle(edit rng), between(edit rng, -tau, tau))
  :single(form) = arc.to_endpoints() else panic("it's neither closed nor empty")
  :fits(back) = form.fit() else panic("no fit")
  expect distance(back.point_at(0.3), arc.point_at(0.3)) <= 1e-8
}

test "half a circle comes back with its center, and isn't enlarged" (seed: u64) {
  var rng = random.new(seed)
  circle = Ellipse.circle(any_point(edit rng), any_radius(edit rng))
  :single(form) = Arc(circle, any_angle(edit rng), pi).to_endpoints() else panic("it's open")
  :fits(back) = form.fit() else panic("no fit")
  expect distance(back.ellipse.center, circle.center) <= 1e-14
}

test "a closed arc becomes two halves, and an empty one a point" {
  ellipse = Ellipse(point(4, 0), 4, 1)
  back = EndpointArc { ..across(4, 1), start: point(8, 0), end: point(0, 0) }
  expect Arc(ellipse, pi, tau).to_endpoints() == :halves(across(4, 1), back)
  expect Arc(ellipse, 1, tau - 1e-12).to_endpoints() is :halves(_, _)
  expect Arc(ellipse, 0, 0).to_endpoints() == :point(point(8, 0))
}

test "radii are left alone only if they miss by eight roundings or less" {
  (start, end) = each(
    (point(0, 0), point(8, 0)),
    (point(8, 0), point(0, 0)),
    (point(0, -1024), point(0, -1016)),
    (point(-4, 1048576), point(4, 1048576)),
  )

  scale = 1.0.ldexp(each(-300, 0, 300))
  roundings = each(-9.0, -7.5, 0.0, 7.5, 9.0)
  radius = 4.0 + roundings * F64.epsilon() * max(start.max_abs_component(), end.max_abs_component())
  form = EndpointArc {
    ..across(radius * scale, radius * scale),
    start: start * scale,
    end: end * scale,
  }

  match form.fit() {
    :enlarged(_, factor) => expect roundings < -8.0 and factor.is_near(4.0 / radius, 5e-16)
    :fits(arc) => expect roundings > -8.0 and (arc.sweep == pi) == (roundings < 8.0)
    :straightened(_, _, _) | :segment(_, _) | :point(_) => panic("it isn't degenerate")
  }
}

test "small radii grow just enough to reach the ends, at any size" (seed: u64, is_large: Bool) {
  var rng = random.new(seed)
  for _ in 0..10 {
    size = power_of_ten(edit rng, -100, 100)
    (radius_x, radius_y) = (size * between(edit rng, 1, 4), size * between(edit rng, 1, 4))
    ellipse = Ellipse(any_point(edit rng) * size, radius_x, radius_y, any_angle(edit rng))
    half = Arc(ellipse, any_angle(edit rng), pi * any_sign(edit rng))
    :single(form) = half.to_endpoints() else panic("it's open")
    needed = 1.0 + power_of_ten(edit rng, -13, 10)
    small = EndpointArc {
      ..form,
      radius_x: radius_x / needed,
      radius_y: radius_y / needed,
      is_large,
    }

    :enlarged(grown, factor) = small.fit() else panic("not enlarged")
    expect (factor / needed).is_near(1, 2e-14)
    for fraction in [0.0, 0.5, 1.0] {
      error = distance(model.place(grown, fraction), model.place(half, fraction))
      expect error <= 20.0 * model.rounding(ellipse)
    }
  }
}

test "the halves of a nearly closed arc run from its start to its own end" {
  sweep = (tau - each(1e-14, 1e-11, 9e-8)) * each(1.0, -1.0)
  arc = Arc(Ellipse(point(1, 2), 4, 3, 0.5), 1, sweep)
  :halves(first, second) = arc.to_endpoints() else panic("it's nearly closed")
  expect first.start == arc.start and second.end == arc.end and arc.start != arc.end
  expect first.end == arc.point_at(0.5) and second.start == first.end
}
