// The rules of SVG paths, on generated arcs and numbers.

import conics { Arc, Ellipse, Point, point, svg_path }
import math { pi, tau }
import random { Rng }
import ./drawing { drawn_by, follows, limit_for }
import ./samples {
  any_angle, any_point, any_sign, any_sized_arc, any_used_arc, out_and_back, power_of_ten,
}
import ./svg_model { is_path_of, rounded }

fn rounded_pair(place: Point, decimals: Int) -> Text {
  "{rounded(place.x, decimals)} {rounded(place.y, decimals)}"
}

test "a number is rounded from its exact value, at a tie and on either side of one" (seed: u64) {
  var rng = random.new(seed)
  decimals = rng.below(13)
  odd = F64(2 * rng.below(10.pow(rng.below(16))) + 1) * any_sign(edit rng)
  exact_tie = odd.ldexp(-decimals - 1)
  near_tie = odd / F64(2 * 10.pow(decimals))
  carry = F64(10.pow(rng.below(6))) - 0.5 / F64(10.pow(decimals))
  for middle in [exact_tie, near_tie, carry, odd * power_of_ten(edit rng, -40, 130)] {
    for y in [middle.nextafter(0.0), middle, middle.nextafter(2.0 * middle)] {
      dot = Arc(Ellipse.circle(point(0, y), 1), 0, 0)
      expect svg_path([dot], decimals) == "M 1 {rounded(y, decimals)}"
    }
  }
}

test "joined and separate arcs of any size are written as the model says" (seed: u64) {
  var rng = random.new(seed), arcs = List<Arc>()
  for _ in 0..rng.below(5) {
    arc = any_used_arc(edit rng)
    arcs += arc.cut_at(List.filled_by(rng.below(3), _ => rng.float() * arc.length()))
    if rng.below(3) == 0 { arcs.push(arc.reversed()) }
  }

  decimals = rng.below(13)
  expect is_path_of(svg_path(arcs, decimals), arcs, decimals)
}

test "an arc's pieces join in one text, and in separate ones" (seed: u64) {
  var rng = random.new(seed)
  (arc, decimals) = (any_used_arc(edit rng), rng.below(13))
  pieces = arc.cut_at(List.filled_by(rng.below(4), _ => rng.float() * arc.length()))
  expect svg_path(pieces, decimals).count("M") == 1

  var pen = rounded_pair(arc.start, decimals)
  for piece in pieces {
    text = svg_path([piece], decimals)
    words = text.split(' ').list()
    expect words.first_items(3).join(" ") == "M {pen}"
    pen = words.last_items(2).join(" ")
  }

  expect pen == rounded_pair(arc.end, decimals)
}

// Rounding does the most harm to an ellipse that's from a step to some thousands wide, and near
// half a turn or a whole one.
fn any_fragile_arc(edit rng: Rng, decimals: Int) -> Arc {
  length = power_of_ten(edit rng, [-1.0 - F64(decimals), 2.0][rng.below(2)], 5)
  step = max(1.0, length / 1000.0) / F64(10.pow(decimals))
  width = min(length, step * power_of_ten(edit rng, -1, [2.0, 4.0, 16.0][rng.below(3)]))
  (radius_x, radius_y) = if rng.below(2) == 0 { (length, width) } else { (width, length) }
  ellipse = Ellipse(any_point(edit rng) * length, radius_x, radius_y, any_angle(edit rng))
  Arc { start_angle, sweep, .. } = any_sized_arc(edit rng)
  arc = Arc(ellipse, start_angle, [sweep, sweep, pi, tau][rng.below(4)] * any_sign(edit rng))
  if rng.below(4) == 0 { out_and_back(arc, width * power_of_ten(edit rng, 10, 16)) } else { arc }
}

test "a path draws its arc once and in its own direction, to within two steps" (seed: u64) {
  var rng = random.new(seed)
  for _ in 0..3 {
    decimals = rng.below(13)
    for arc in [any_used_arc(edit rng), any_fragile_arc(edit rng, decimals)] {
      text = svg_path([arc], decimals)
      expect follows(drawn_by(text), arc, limit_for(arc, decimals))
      expect is_path_of(text, [arc], decimals)
    }
  }
}
