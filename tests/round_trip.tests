// An arc's trip to its endpoint form and back.

import conics { Arc, Ellipse, EndpointArc, Point, point }
import math { pi, tau }
import random
import ./model
import ./samples { any_sized_arc, distance, out_and_back }

fn fitted(form: EndpointArc) -> Arc {
  match form.fit() {
    :fits(arc) | :enlarged(arc, _) => arc
    :segment(_, _) | :point(_) => panic("it isn't degenerate")
  }
}

fn place_on(form: EndpointArc, fraction: F64) -> Point {
  if form.start == form.end { form.start } else { model.place(fitted(form), fraction) }
}

fn place_after_trip(arc: Arc, fraction: F64) -> Point {
  match arc.to_endpoints() {
    :single(form) => place_on(form, fraction)
    :halves(first, _) if fraction <= 0.5 => place_on(first, 2.0 * fraction)
    :halves(_, second) => place_on(second, 2.0 * fraction - 1.0)
    :point(only) => only
  }
}

// How far an arc can move on the trip. Its ends are off by a few roundings, and by eight more if
// they're taken for a diameter's. Shrunk to the unit circle, they're off by `blur`. That moves the
// center by a few times blur over the sine of the sweep, up to a few times its square root, though
// a short arc hardly feels its center. Ends that no longer fit also enlarge the circle by up to
// blur.
fn drift(arc: Arc) -> F64 {
  error = 12.0 * model.rounding(arc.ellipse)
  (blur, size) = (error / arc.ellipse.minor_radius(), arc.sweep.abs())
  leverage = if size < 1.0 { 3.0 * (size + blur) } else { 4.0 / size.sin().abs() }
  error + arc.ellipse.major_radius() * min(blur * leverage, 3.0 * blur.sqrt() + blur)
}

test "an arc comes back as nearly as its rounded ends allow, at any size" (seed: u64) {
  var rng = random.new(seed)
  for _ in 0..20 {
    arc = any_sized_arc(edit rng)
    for step in 0..=8 {
      fraction = F64(step) / 8.0
      expect distance(place_after_trip(arc, fraction), model.place(arc, fraction)) <= drift(arc)
    }
  }
}

test "a nearly closed circle that's far from the origin stays where it is" {
  arc = Arc(Ellipse.circle(point(1e9, 1e9), 1), F64(each(0..6)), tau - each(3e-7, 1e-5, 1e-3, 0.1))
  expect distance(place_after_trip(arc, 0.25), arc.point_at(0.25)) <= 1e-3
}

test "a nearly closed circle that was moved in from far away stays where it is" {
  arc = out_and_back(Arc(Ellipse.circle(point(0, 0), 1), F64(each(1..6)), tau - 1e-6), 1e9)
  expect distance(place_after_trip(arc, 0.25), arc.point_at(0.25)) <= 1e-3
}

test "an arc round a needle's tip isn't a point, though its ends are equal" {
  arc = Arc(Ellipse(point(0, 1), 1, 1e-20), -1, 2)
  expect arc.start == arc.end and distance(place_after_trip(arc, 0.5), point(1, 1)) <= 1e-15
}
