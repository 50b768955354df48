import conics { Ellipse, Equation, Meeting, Transform, point }
import math { pi }
import random
import ./figures { circle }
import ./samples {
  any_angle, any_ellipse, any_point, between, distance, height_over, is_at, is_on, outline,
}

fn ellipse_meetings(first: Ellipse, second: Ellipse) -> List<Meeting> {
  if first.intersect(second) is :meets(meetings) { meetings } else { [] }
}

expect circle(0, 1).intersect(circle(2.00000000001, 1)) == :apart
expect circle(0, 1).intersect(circle(2, 1)) == :meets([:touching(point(1, 0))])
expect circle(0, 1).intersect(circle(1.99999999999, 1)) is :meets([:crossing(_), :crossing(_)])
expect circle(0, 0.1).intersect(circle(0.3, 0.2)) == :meets([:touching(point(0.1, 0))])
expect circle(0, 1).intersect(circle(0, 2)) == :inside
expect circle(0, 3).intersect(circle(1, 1)) == :surrounds
expect circle(0, 1).intersect(circle(1, 1e-20)) == :meets([:touching(point(1, 0))])

test "an ellipse is the same as itself, however it's described" (seed: u64) {
  var rng = random.new(seed)
  ellipse = any_ellipse(edit rng)
  turned = Ellipse(ellipse.center, ellipse.radius_y, ellipse.radius_x, ellipse.rotation + pi / 2.0)
  :ellipse(converted) = Equation.from_ellipse(ellipse).shape() else panic("wrong kind")
  expect [ellipse, turned, converted].all(other => ellipse.intersect(other) == :same)
}

test "thin ellipses that differ only at their tips aren't the same" {
  (first, second) = (Ellipse(point(0, 0), 1, 1e-6), Ellipse(point(1e-8, 1e-14), 1, 1e-6))
  expect first.intersect(second) is :meets([:crossing(_), :crossing(_)])
}

test "a needle that's thinner than the tolerance touches once, and not once for each side" {
  expect circle(0, 1).intersect(Ellipse(point(1, 0), 1e-18, 0.5)) is :meets([:touching(_)])
}

test "a needle that lies along another touches it once" {
  longer = Ellipse(
    point(-0.2702934354272105, 1.8299591295963557e-15),
    1.2750894416651715,
    8.05340111543392e-15,
  )
  expect Ellipse(point(0, 0), 1, 8.21450852731277e-15).intersect(longer) is :meets([:touching(_)])
}

test "both sides of a needle cross, though it's thinner than the tolerance" {
  meetings =
    ellipse_meetings(Ellipse(point(0.1, 0), 9, 1e-30, 0.3 * F64(each(0..10))), circle(0, 1))
  expect meetings is [:crossing(_), :crossing(_), :crossing(_), :crossing(_)]
}

test "a touch that's just beside the middle of a side isn't moved there" {
  touch = point(1e-7.sin(), 1e-7.cos())
  [:touching(found)] =
    ellipse_meetings(circle(0, 1), Ellipse.circle(touch * 3.0, 2)) else panic("no touch")
  expect is_at(found, touch.x, touch.y)
}

test "a tip that pokes out is two crossings, though its sides are within the tolerance" {
  x = -0.6488454072278451
  first = Ellipse(point(x, -0.6102964022662654), 8.988986779757457e-8, 0.8566415281346584, pi)
  second = Ellipse(
    point(x, -0.6102956625515094),
    8.98893292393309e-8,
    0.8566422783024319,
    3.141592653589759,
  )
  expect ellipse_meetings(first, second).count(meeting => meeting is :crossing(_)) == 4
}

test "nested thin ellipses touch where their sides are within the tolerance" {
  (shift, rotation) = (each(0.0, 5e-9, -5e-9), 0.3 * F64(each(0..10)))
  (radii, grown) = (point(1, 1e-6), 1.0 + 1e-8)
  outer = Ellipse(point(0, 0), radii.x * grown, radii.y * grown, rotation)
  inner = each(
    Ellipse(outer.axis * shift, radii.x, radii.y, rotation),
    Ellipse(outer.axis * shift, radii.y, radii.x, rotation + pi / 2.0),
  )

  expect inner.intersect(outer) is :meets([:touching(_), :touching(_)])
}

test "two needles cross four times" {
  (first, second) = (Ellipse(point(0, 0), 1, 1e-11), Ellipse(point(0.6, 0.6), 1e-11, 1))
  meetings = ellipse_meetings(first, second)
  (x, y) = (each(-8e-12, 8e-12), each(-8e-12, 8e-12))
  expect meetings.size == 4 and meetings.any(meeting => is_at(meeting.point(), 0.6 + x, y))
}

test "every crossing that a walk round the outline finds is reported" (seed: u64) {
  var rng = random.new(seed)
  (first, second) = (any_ellipse(edit rng), any_ellipse(edit rng))
  (meetings, walk) = (ellipse_meetings(first, second), outline(first))
  expect (first.intersect(second) is :same) == walk.all(sample => is_on(second, sample))
  expect meetings == ellipse_meetings(second, first)
  expect meetings.all(meeting => is_on(first, meeting.point()) and is_on(second, meeting.point()))
  clear = (walk + walk).filter(sample => not is_on(second, sample))
  for step in 1..clear.size {
    (from, to) = (clear[step - 1], clear[step])
    if height_over(second, from) * height_over(second, to) > 0.0 { continue }
    expect meetings.any(
      meeting => meeting is :crossing(found) and distance(found, from) <= distance(to, from)
    )
  }

  if meetings.is_empty() and not clear.is_empty() {
    expect (first.intersect(second) is :inside) == (height_over(second, walk[0]) < 0.0)
    expect (first.intersect(second) is :surrounds) == (height_over(first, second.point_at(0)) < 0.0)
  }
}

// The whole points of x² + y² = 25.
const pegs: [(Int, Int); 12] = [
  (5, 0),
  (4, 3),
  (3, 4),
  (0, 5),
  (-3, 4),
  (-4, 3),
  (-5, 0),
  (-4, -3),
  (-3, -4),
  (0, -5),
  (3, -4),
  (4, -3),
]

// The line a x + b y + c = 0 through two pegs. If they're the same, it's the tangent.
fn chord(from: (Int, Int), to: (Int, Int)) -> (Int, Int, Int) {
  if from == to { return (from.0, from.1, -25) }
  (from.1 - to.1, to.0 - from.0, from.0 * to.1 - from.1 * to.0)
}

// A multiple of the circle's equation, plus the product of two chords, meets the circle just at the
// chords' ends. An end that's used an even number of times is a touch, and any other is a crossing.
fn ellipse_through(ends: [(Int, Int)]) -> Ellipse {
  ((p, q, r), (s, t, u)) = (chord(ends[0], ends[1]), chord(ends[2], ends[3]))
  k = 120
  equation =
    Equation(k + p * s, p * t + q * s, k + q * t, p * u + r * s, q * u + r * t, r * u - 25 * k)
  :ellipse(ellipse) = equation.shape() else panic("k is large enough")
  ellipse
}

// How far an error in the curves can move a meeting. At a distance s from an end that's used n
// times, the gap between them is about steepness * sⁿ. A touch is placed where the gap's slope is
// zero.
fn meeting_drift(end: (Int, Int), ends: [(Int, Int)], error: F64) -> F64 {
  var steepness = 1e-4, order = 0
  for other in ends {
    if other == end {
      order += 1
    } else {
      steepness *= F64(other.0 - end.0).hypot(F64(other.1 - end.1))
    }
  }

  2.0 * (error / steepness).pow(1.0 / F64(if order % 2 == 0 { order - 1 } else { order }))
}

fn ellipse_image(ellipse: Ellipse, change: Transform) -> Ellipse {
  :ellipse(changed) = ellipse.transformed(change) else panic("it isn't flat")
  changed
}

test "every pattern of contact is found, up to fourfold, at any size and slant" (seed: u64) {
  var rng = random.new(seed)
  for pattern in [[0, 1, 2, 3], [0, 0, 1, 2], [0, 0, 1, 1], [0, 0, 0, 1], [0, 0, 0, 0]] {
    var shuffled = pegs
    rng.shuffle(edit shuffled)
    ends = pattern.map(index => shuffled[index])
    size = 10.0.pow(between(edit rng, -140, 140))
    offset = any_point(edit rng) * size
    change = Transform.rotate(any_angle(edit rng))
      .then(Transform.stretch(size, size * 10.0.pow(between(edit rng, -5, 0))))
      .then(Transform { ..Transform.rotate(any_angle(edit rng)), offset })
    (first, second) =
      (ellipse_image(circle(0, 5), change), ellipse_image(ellipse_through(ends), change))
    meetings = ellipse_meetings(first, second)
    for meeting in meetings {
      expect [first, second].all(curve => curve.distance_to(meeting.point()) <= curve.tolerance())
    }

    // This is about how far rounding has moved the curves, measured on the original circle.
    error = 1e-14 * first.radius_x / first.radius_y
    expect meetings.size == Set.of(ends).size
    for end in ends {
      order = ends.count(other => other == end)
      expected = change.apply(point(F64(end.0), F64(end.1)))
      slack = size * meeting_drift(end, ends, error)
      expect meetings.any(
        meeting => distance(meeting.point(), expected) <= slack
          and (meeting is :touching(_)) == (order % 2 == 0)
      )
    }
  }
}

test "a needle that passes through another's tip meets it" {
  longer = Ellipse(point(0, 0), 2, 5.849348788367817e-13, 0.9577145768270796)
  shorter = Ellipse(
    point(-0.5963349698872685, -0.8477297600164849),
    1,
    3.937561178752495e-13,
    4.099259342425523,
  )

  [only] = ellipse_meetings(longer, shorter) else panic("not one meeting")
  expect distance(only.point(), longer.point_at(pi)) <= 1e-8
}
