// Cutting an arc at distances along it.

import conics { Arc, Ellipse, point }
import random
import ./figures { arch, needle }
import ./model
import ./pieces { expect_to_make_up, has_joints, has_lengths, joints }
import ./samples { any_used_arc, between }

test "the arch is cut in order, with no slivers" {
  parts = arch().cut_at([300.0, 100.0, 0.0, 100.0 + 1e-12, arch().length()])
  expect has_lengths(parts, [100.0, 200.0, 128.921089])
  expect has_joints(parts, [point(113.978367, 41.085986), point(-85.357480, 45.217599)])
  expect joints(parts) == [arch().point_at_distance(100), arch().point_at_distance(300)]
}

expect arch().cut_at([]) == [arch()]
expect arch().cut_at([-1e-12, arch().length() + 1e-12]) == [arch()]
expect Arc(arch().ellipse, 1, 0).cut_at([0.0]) == [Arc(arch().ellipse, 1, 0)]
expect arch().cut_at([100.0, each(-0.001, 429.0), 200.0]) fails :past_an_end
expect arch().cut_at([100.0, each(F64.nan(), F64.infinity()), 200.0]) fails :not_finite

test "a sliver is measured from the last cut that was kept, and from the end" {
  (arc, step) = (arch(), 0.6 * arch().ellipse.tolerance())
  from = each(0.0, 100.0, arc.length() - 5.0 * step)
  distances = List.filled_by(6, index => from + F64(index) * step)
  kept: List<Int> = if from == 0.0 { [2, 4] } else if from == 100.0 { [0, 2, 4] } else { [0, 2] }
  expect joints(arc.cut_at(distances.reversed()))
    == kept.map(index => arc.point_at_distance(distances[index]))
}

test "an arc that's shorter than its tolerance can't be cut or measured along" {
  arc = Arc(Ellipse.circle(point(0, 0), 1e16), 1, -1e-14)
  expect arc.length().is_near(100, 1e-11) and arc.ellipse.tolerance() == 1000.0
  expect arc.cut_at([25.0, 50.0, 75.0]) == [arc]
  expect arc.distance_along(arc.end) == 0.0
}

test "ten thousand cuts lose nothing" {
  arc = each(arch(), needle())
  distances = List.filled_by(10_000, index => arc.length() * F64(index + 1) / 10_001.0)
  parts = arc.cut_at(distances.reversed())
  expect joints(parts) == distances.map(distance => arc.point_at_distance(distance))
  expect_to_make_up(arc, parts, model.own_tolerance(arc))
}

test "pieces join at exactly the distances that are kept, at any size" (seed: u64) {
  var rng = random.new(seed)
  for _ in 0..5 {
    arc = any_used_arc(edit rng)
    (length, tolerance) = (arc.length(), model.own_tolerance(arc))

    // They come in clusters, which are a few tolerances wide.
    distances = [0.0, rng.float(), 0.5, 1.0]
      .flat_map(share => [0, 1, 2].map(_ => share * length + between(edit rng, -3, 3) * tolerance))
      .filter(distance => 0.0 <= distance <= length)
    parts = arc.cut_at(distances)
    expect_to_make_up(arc, parts, tolerance)

    // The model's tolerance for a moved arc is rounded differently, so it can't judge a near tie.
    if tolerance != arc.ellipse.tolerance() { continue }
    var kept: List<F64> = [0.0]
    for distance in distances.sorted_by(distance => distance) {
      if (kept + [length]).all(other => (distance - other).abs() > tolerance) {
        kept.push(distance)
      }
    }

    expect joints(parts) == kept[1..].map(distance => arc.point_at_distance(distance))
  }
}

test "an arc that was moved in from far away drops slivers by its own tolerance" {
  arc = samples.out_and_back(Arc(arch().ellipse, 1, 1), 1e9)
  share = each(0.9, 1.1)
  parts = arc.cut_at([50.0, 50.0 + share * model.own_tolerance(arc)])
  expect parts.size == if share < 1.0 { 2 } else { 3 }
}
