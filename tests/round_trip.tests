// An arc's trip to its endpoint form and back.

import conics { Arc, Ellipse, Point, point }
import math { pi, tau }
import random { Rng }
import ../src/arc { as_arc, as_single }
import ./model
import ./samples {
  any_angle, any_point, any_sign, any_sized_arc, between, distance, out_and_back, power_of_ten,
}
import ./trip { after_trip, stroke_for }

fn place_after_trip(arc: Arc, fraction: F64) -> Point {
  if arc.to_endpoints() is :flat(_) { panic("a flat path has no fractions") }
  match after_trip(arc) {
    [whole] => whole.place(fraction)
    [first, _] if fraction <= 0.5 => first.place(2.0 * fraction)
    [_, second] => second.place(2.0 * fraction - 1.0)
    else => panic("only a flat path has more strokes")
  }
}

fn largest_reported_gap(arc: Arc) -> F64 {
  var largest = 0.0
  for stroke in after_trip(arc) { largest = max(largest, stroke.reported_gap()) }
  largest
}

// How far an arc can move on the trip. Its ends are off by a few roundings, and by eight more if
// they're taken for a diameter's. Shrunk to the unit circle, they're off by `blur`. That moves the
// center by a few times blur over the sine of the sweep, up to a few times its square root, though
// a short arc hardly feels its center. Ends that no longer fit also enlarge the circle by up to
// blur.
fn drift(arc: Arc) -> F64 {
  error = 12.0 * model.rounding(arc.ellipse)
  (blur, size) = (error / arc.ellipse.minor_radius(), arc.sweep.abs())
  leverage = if size < 1.0 { 3.0 * (size + blur) } else { 4.0 / size.sin().abs() }
  error + arc.ellipse.major_radius() * min(blur * leverage, 3.0 * blur.sqrt() + blur)
}

fn is_edge_on(arc: Arc) -> Bool { arc.ellipse.minor_radius() <= model.tolerance(arc.ellipse) }

test "an arc comes back as nearly as its rounded ends allow, at any size" (seed: u64) {
  var rng = random.new(seed)
  for _ in 0..20 {
    arc = any_sized_arc(edit rng)
    if is_edge_on(arc) { continue }  // See the next test, and flat.tests.
    allowed = drift(arc) + largest_reported_gap(arc)
    for step in 0..=8 {
      fraction = F64(step) / 8.0
      expect distance(place_after_trip(arc, fraction), model.place(arc, fraction)) <= allowed
    }
  }
}

test "a needle's arc is fitted as nearly as its rounded ends allow, at any size" (seed: u64) {
  var rng = random.new(seed)
  for _ in 0..20 {
    arc = any_sized_arc(edit rng)
    if not is_edge_on(arc) { continue }

    // The ends of a nearly closed arc can't place it, so that's cut in two.
    count = if arc.sweep.abs() > 1.5 * pi { 2 } else { 1 }
    for index in 0..count {
      sweep = arc.sweep / F64(count)
      piece = Arc(arc.ellipse, arc.start_angle + F64(index) * sweep, sweep)
      stroke = stroke_for(as_single(piece))
      allowed = drift(piece) + stroke.reported_gap()
      for step in 0..=8 {
        fraction = F64(step) / 8.0
        expect distance(stroke.place(fraction), model.place(piece, fraction)) <= allowed
      }
    }
  }
}

test "an arc that's just too wide to be flat moves no more than README.md says" (seed: u64) {
  var rng = random.new(seed)
  center = any_point(edit rng) * power_of_ten(edit rng, -3, 5)
  for (width, size, limit) in [(1.01, 3.4, 0.21), (1.01, tau, 0.05), (100.0, 3.17, 0.021)] {
    radius_y = width * model.tolerance(Ellipse.circle(center, 1))
    ellipse = Ellipse(center, 1, radius_y, any_angle(edit rng))
    arc = Arc(ellipse, any_angle(edit rng), size - between(edit rng, 0, 0.5))
    expect distance(place_after_trip(arc, 0.5), model.place(arc, 0.5)) <= limit
  }
}

test "a nearly closed circle that's far from the origin stays where it is" {
  arc = Arc(Ellipse.circle(point(1e9, 1e9), 1), F64(each(0..6)), tau - each(3e-7, 1e-5, 1e-3, 0.1))
  expect distance(place_after_trip(arc, 0.25), arc.point_at(0.25)) <= 1e-3
}

test "a nearly closed circle that was moved in from far away stays where it is" {
  arc = out_and_back(Arc(Ellipse.circle(point(0, 0), 1), F64(each(1..6)), tau - 1e-6), 1e9)
  expect distance(place_after_trip(arc, 0.25), arc.point_at(0.25)) <= 1e-3
}

test "a nearly closed, thin ellipse stays where it is" {
  arc = Arc(Ellipse(point(0, 0), 1, 1e-8, 0.5), F64(each(1..6)), tau - each(2e-7, 1e-5))
  expect distance(place_after_trip(arc, 0.25), arc.point_at(0.25)) <= 3e-4
}

test "an arc round a needle's tip isn't a point, though its ends are equal" {
  thin = Arc(Ellipse(point(0, 1), 1, 1e-20), -1, 2)
  expect thin.to_endpoints() == :flat([thin.start, point(1, 1), thin.start])
  arc = Arc(Ellipse(point(0, 1), 1, 1e-12), -1e-5, 2e-5)
  expect arc.start == arc.end and distance(place_after_trip(arc, 0.5), point(1, 1)) <= 1e-15
}

test "an arc meets or overlaps what comes back, and only where both are" (seed: u64) {
  var rng = random.new(seed)
  for _ in 0..5 {
    arc = any_sized_arc(edit rng)
    if arc.start == arc.end { continue }
    back = as_arc(as_single(arc))
    tolerance = max(model.tolerance(arc.ellipse), model.tolerance(back.ellipse))
    common: List<Point> = match arc.intersect(back) {
      :apart => panic("they have the same ends")
      :meets(meetings) => meetings.map(meeting => meeting.point())
      :overlaps(pieces, lone) =>
        lone + pieces.flat_map(piece => [piece.start, piece.point_at(0.5), piece.end])
    }

    for found in common {
      expect model.gap(arc, found) <= 2.0 * tolerance and model.gap(back, found) <= 2.0 * tolerance
    }
  }
}

fn any_plump_arc(edit rng: Rng, size: F64) -> Arc {
  scale = power_of_ten(edit rng, -100, 100)
  (radius_x, radius_y) = (scale * between(edit rng, 1, 3), scale * between(edit rng, 1, 3))
  ellipse = Ellipse(any_point(edit rng) * scale, radius_x, radius_y, any_angle(edit rng))
  Arc(ellipse, any_angle(edit rng), size * any_sign(edit rng))
}

fn refitted(arc: Arc) -> Arc {
  [:arc(back)] = after_trip(arc) else panic("it comes back as one arc")
  back
}

test "an arc that its ends place well overlaps what comes back, from end to end" (seed: u64) {
  var rng = random.new(seed)
  for size in [between(edit rng, 0.2, 2.9), pi, between(edit rng, 3.4, 6)] {
    arc = any_plump_arc(edit rng, size)
    :overlaps([piece], []) = arc.intersect(refitted(arc)) else panic("no single overlap")
    expect piece.start == arc.start and piece.end == arc.end
    expect piece.sweep.is_near(arc.sweep, 1e-13)
  }
}

test "a very short arc and what comes back are one stretch" (seed: u64) {
  var rng = random.new(seed)
  size = power_of_ten(edit rng, -14, -1)
  arc = any_plump_arc(edit rng, size)
  back = as_arc(as_single(arc))
  match arc.intersect(back) {
    :overlaps([piece], []) => expect piece.start == arc.start and piece.end == arc.end
    :meets([only]) => {
      expect only.point() == arc.start or only.point() == arc.end

      // A copy that's any longer has to overlap, as in copies.tests.
      tolerance = max(model.own_tolerance(arc), model.own_tolerance(back))
      expect min(arc.length(), back.length()) <= tolerance
    }
    else => panic("not one stretch")
  }
}

fn check_just_off_half_a_turn(seed: u64) {
  var rng = random.new(seed)
  size = pi + power_of_ten(edit rng, -16, -1) * any_sign(edit rng)
  arc = any_plump_arc(edit rng, size)
  back = refitted(arc)
  match arc.intersect(back) {
    :overlaps([piece], []) => expect piece.start == arc.start and piece.end == arc.end
    :meets([one, other]) =>
      expect [arc.start, arc.end].all(end => one.point() == end or other.point() == end)
    :meets([only]) => {
      // A gap that measures just the tolerance may part the outlines on one side only. It's
      // measured at the vertices, among other places, and one of those shows at least 1 / √2 of the
      // shift.
      shift = distance(arc.ellipse.center, back.ellipse.center) / model.tolerance(arc.ellipse)
      expect 0.99 <= shift <= 1.42 and (only.point() == arc.start or only.point() == arc.end)
    }
    else => panic("an end was lost")
  }
}

test "an arc that's just off half a turn meets what comes back at both ends" (seed: u64) {
  check_just_off_half_a_turn(seed)
}

test "an arc that comes back just a tolerance away may meet it in one stretch" {
  check_just_off_half_a_turn(20864)
  check_just_off_half_a_turn(9519407065036761915)
}

// Whether the outlines stay together round one of the tips, which joins the two sides' stretches.
fn share_a_tip(first: Ellipse, second: Ellipse) -> Bool {
  [0.0, pi].any(tip => {
    gap = min(first.distance_to(second.point_at(tip)), second.distance_to(first.point_at(tip)))
    gap <= max(model.tolerance(first), model.tolerance(second))
  })
}

test "half of a thin ellipse meets what comes back at both ends" {
  ellipse = Ellipse(point(0.3, 0.7), 1, each(1e-4, 1e-6, 1e-8), 0.1 * F64(each(1..30)))
  for step in 0..30 {
    arc = Arc(ellipse, 0.1 * F64(step), pi)
    back = refitted(arc)
    match arc.intersect(back) {
      :overlaps([piece], []) => expect piece.start == arc.start and piece.end == arc.end
      :meets([_]) => expect share_a_tip(ellipse, back.ellipse)
      :meets([one, other]) =>
        expect [arc.start, arc.end].all(end => one.point() == end or other.point() == end)
      else => panic("an end was lost")
    }
  }
}

test "a short arc of a needle meets what comes back, on a needle that lies beside it" {
  thin = Ellipse(point(0, 0), 5.02090395230709e-18, 0.5429704431078658, -0.3241860054609216)
  arc = Arc(thin, 0.6266471295308078, 3.3146980213253733e-9)
  expect arc.intersect(as_arc(as_single(arc))) == :meets([:touching(arc.start)])
}
