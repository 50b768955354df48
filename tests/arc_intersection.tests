import conics { Arc, Ellipse, EndpointArc, Meeting, Point, Transform, point }
import math { pi, tau }
import random
import ./figures { circle }
import ./model
import ./outcomes { arc_image, meetings_of }
import ./samples {
  any_angle, any_ellipse, between, distance, is_at, any_sized_arc, any_point, power_of_ten,
  out_and_back,
}

test "arcs meet only where both of them are" {
  upper = Arc(circle(0), 0, pi)
  [:crossing(found)] = meetings_of(upper, Arc(circle(8), 0, pi)) else panic("no crossing")
  expect is_at(found, 4, 3)
  expect upper.intersect(Arc(circle(8), 0, -pi)) == :apart
}

test "arcs of one ellipse may share ends, a stretch, or both" {
  (upper, east, west) = (Arc(circle(0), 0, pi), point(5, 0), point(-5, 0))
  expect upper.intersect(Arc(circle(0), pi, pi)) == :meets([:touching(east), :touching(west)])
  expect upper.intersect(upper) == :overlaps([upper], [])
  expect upper.intersect(Arc(circle(0), pi, 1.5 * pi))
    == :overlaps([Arc(circle(0), 0, pi / 2)], [west])
}

// An arc round a clock face.
data Hours { start: Hour, sweep: Sweep }
type Hour = Int where 0 <= it < 12
type Sweep = Int where -12 <= it <= 12

fn Hours.on(self, ellipse: Ellipse) -> Arc {
  Arc(ellipse, tau * (F64(@start) / 12.0), tau * (F64(@sweep) / 12.0))
}

fn Hours.half_hours(self) -> Set<Int> {
  Set.of(
    List.filled_by(
      2 * Int(@sweep).abs() + 1,
      step => (2 * @start + step * Int(@sweep).sign()).floor_mod(24),
    )
  )
}

test "overlaps match those of sets of half hours" (seed: u64, first: Hours, second: Hours) {
  var rng = random.new(seed)
  ellipse = any_ellipse(edit rng)
  both = first.half_hours().intersection(second.half_hours())
  hours = both.count(mark => mark % 2 == 1)
  stretches = both.count(mark => mark % 2 == 1 and not both.has((mark + 2) % 24))
  lone = both.count(mark => not both.has((mark + 1) % 24) and not both.has((mark + 23) % 24))
  match first.on(ellipse).intersect(second.on(ellipse)) {
    :apart => expect both.is_empty()
    :meets(meetings) => expect hours == 0 and meetings.size == lone
    :overlaps(pieces, points) => {
      expect pieces.size == (if hours == 12 { 1 } else { stretches }) and points.size == lone
      expect pieces.all(piece => piece.start_angle.abs() <= pi)
      swept = math.sum_of(pieces, piece => piece.sweep)
      expect swept.is_near(tau * F64(hours * Int(first.sweep).sign()) / 12.0, 1e-11)
      for mark in both {
        place = ellipse.point_at(tau * F64(mark) / 24.0)
        expect pieces.any(piece => piece.distance_to(place) <= 1e-12)
          or points.any(other => distance(other, place) <= 1e-12)
      }
    }
  }
}

// An arc with a positive sweep is the part of its ellipse to the right of its chord.
fn is_beyond_chord(arc: Arc, place: Point) -> Bool {
  (arc.end - arc.start).cross(place - arc.start) * arc.sweep < 0.0
}

test "arcs keep just those meetings of their ellipses that are on both" (seed: u64) {
  var rng = random.new(seed)
  first = Arc(any_ellipse(edit rng), between(edit rng, -pi, pi), between(edit rng, -tau, tau))
  second = Arc(any_ellipse(edit rng), between(edit rng, -pi, pi), between(edit rng, -tau, tau))
  :meets(all) = first.ellipse.intersect(second.ellipse) else return
  expect meetings_of(first, second) == all.filter(
    meeting => is_beyond_chord(first, meeting.point()) and is_beyond_chord(second, meeting.point())
  )
}

test "a smooth joint is found once, even after a long way out and back" (seed: u64) {
  var rng = random.new(seed)
  first = Arc(any_ellipse(edit rng), any_angle(edit rng), 1)
  radius = between(edit rng, 0.1, 5)
  for kink in [0.0, 1e-9, -1e-7, 1e-5] {
    across = point(kink, 2.0 * radius).rotate(first.tangent_at(1).direction)
    form = EndpointArc { start: first.end, end: first.end + across, radius_x: 0.01, radius_y: 0.01 }
    :enlarged(second, _) = form.fit() else panic("the radii are too small")
    for far in [0.0, 1e9] {
      (one, other) = (out_and_back(first, far), out_and_back(second, far))
      expect meetings_of(one, other).count(meeting => meeting.point() == one.end) == 1
    }
  }
}

test "a joint that rounding has loosened doesn't hide a crossing" {
  slant = 0.1 * F64(each(1..20))
  first = Arc(Ellipse(point(0.3, 0), 2, 1, slant), 0, pi / 2)

  // This circle touches the ellipse from inside at the arc's end, and leaves it lower down.
  round = Ellipse.circle(first.end.mix(first.ellipse.center, 2.0), 2)
  second = Arc(round, slant + pi / 2.0, -pi)
  longer = Arc(first.ellipse, -pi / 2, pi)
  meetings = meetings_of(out_and_back(longer, 1e9), out_and_back(second, 1e9))
  expect meetings.size == 2 and meetings.count(meeting => meeting is :crossing(_)) == 1
}

test "an arc that's warped about one of its ends still meets the original, at any size" (
  seed: u64,
) {
  var rng = random.new(seed)
  for _ in 0..20 {
    (arc, amount) = (any_sized_arc(edit rng), power_of_ten(edit rng, -15, -1))
    warp = if rng.below(2) == 0 {
      Transform.stretch(1.0 + amount, 1.0 + amount)
    } else {
      Transform {
        x_axis: point(1, 0) + any_point(edit rng) * amount,
        y_axis: point(0, 1) + any_point(edit rng) * amount,
      }
    }

    change = Transform { ..warp, offset: arc.end - warp.apply(arc.end) }
    warped = arc_image(arc, change)
    expect arc.intersect(warped) != :apart and warped.intersect(arc) != :apart
  }
}

test "thin arcs that are joined just beside their tips meet there" (seed: u64) {
  var rng = random.new(seed)
  for _ in 0..50 {
    ellipse = Ellipse(any_point(edit rng), 1, power_of_ten(edit rng, -12, -6), any_angle(edit rng))
    arc = Arc(ellipse, power_of_ten(edit rng, -7, -1), 1)
    growth = 1.0 + power_of_ten(edit rng, -6, 0)
    warp = Transform.stretch(growth, growth)
    change = Transform { ..warp, offset: arc.start - warp.apply(arc.start) }
    grown = arc_image(arc, change)
    expect arc.intersect(grown) is :overlaps(_, _)
      or meetings_of(arc, grown).any(meeting => meeting.point() == arc.start)
  }
}

test "a tiny arc touches itself once, or overlaps itself if it's longer than the tolerance" {
  tolerances = each(0.0, 0.9, 1.1, 1.9, 2.1)
  arc = Arc(circle(0), 0, tolerances * 1e-13)
  expect if tolerances < 1.0 {
    arc.intersect(arc) == :meets([:touching(arc.start)])
  } else {
    arc.intersect(arc) is :overlaps([_], [])
  }
}

test "an arc that crosses a grazing arc meets it, though it starts just past the touch" {
  first = Arc(Ellipse.circle(point(0, 0), 1), 1e-8, 1)
  second = Arc(Ellipse.circle(point(2.0 - 2.5e-13, 0), 1), 2, 2)
  [:touching(found)] = meetings_of(first, second) else panic("not one meeting")
  expect distance(found, point(1, 0)) <= 6e-7
}

test "each side of a needle meets each side of one that it passes through" {
  lying = Arc(Ellipse(point(0, 0), 1, 9e-14), each(0.5, 0.5 - pi), 2)
  standing = Arc(Ellipse(point(0, 0), 8e-14, 1), each(-1.0, pi - 1.0), 2)
  [only] = meetings_of(lying, standing) else panic("not one meeting")
  expect is_at(only.point(), 0, 0)
}

fn edge_on(start_angle: F64, sweep: F64) -> Arc {
  view = Transform.rotate(0.3)
    .then(Transform.stretch(1, (pi / 2.0).cos()))
    .then(Transform.translate(0, 5))
  arc_image(Arc(Ellipse.circle(point(0, 0), 1), start_angle, sweep), view)
}

test "an arc that's seen edge on still overlaps a part of itself" {
  inner = edge_on(1.2, 0.3)
  :overlaps([piece], []) = edge_on(0.2, 2.3).intersect(inner) else panic("no single overlap")
  expect piece.start == inner.start and piece.end == inner.end
}

test "opposite sides of a needle overlap only where both are" {
  thin = Ellipse(point(0, 0), 1, 1e-20)
  lower = Arc(thin, -1, -0.5)
  :overlaps([piece], []) = Arc(thin, 0.2, 2.3).intersect(lower) else panic("no single overlap")
  expect piece.start == lower.start and piece.end == lower.end
}

test "an overlap is just what two arcs have in common, at any width" (seed: u64) {
  var rng = random.new(seed)
  for _ in 0..10 {
    (low, high) = [(-11.0, 0.0), (-14.0, -11.0), (-20.0, -14.0)][rng.below(3)]
    width = power_of_ten(edit rng, low, high)
    ellipse = Ellipse(any_point(edit rng), 1, width, any_angle(edit rng))
    turned = Ellipse(ellipse.center, width, 1, ellipse.rotation + pi / 2.0)
    first = Arc(ellipse, any_angle(edit rng), any_angle(edit rng))
    second = Arc([ellipse, turned][rng.below(2)], any_angle(edit rng), any_angle(edit rng))
    (pieces, lone): (List<Arc>, List<Point>) = match first.intersect(second) {
      :overlaps(shared, points) => (shared, points)
      :meets(meetings) => ([], meetings.map(Meeting.point))
      :apart => ([], [])
    }

    tolerance = model.tolerance(ellipse)
    for step in 0..=16 {
      fraction = F64(step) / 16.0
      for place in lone + pieces.map(piece => model.place(piece, fraction)) {
        expect max(first.distance_to(place), second.distance_to(place)) <= 2.0 * tolerance
      }

      for place in [model.place(first, fraction), model.place(second, fraction)] {
        if max(first.distance_to(place), second.distance_to(place)) > tolerance / 10.0 { continue }

        // Two sides that part slowly from a tip are one stretch, and one point may stand for it.
        is_parting = width * ellipse.angle_of(place).sin().abs() < tolerance / 10.0 < 2.0 * width
        reach = if is_parting { 1.0 } else { 2.0 * tolerance }
        expect pieces.any(piece => piece.distance_to(place) <= reach)
          or lone.any(other => distance(other, place) <= reach)
      }
    }
  }
}

test "an arc that's seen edge on crosses a circle once" {
  round = Arc(Ellipse.circle(point(5, 5), 5), 0, tau)
  [:crossing(found)] = meetings_of(edge_on(0.2, 2.3), round) else panic("not one crossing")
  expect is_at(found, 0, 5)
}
