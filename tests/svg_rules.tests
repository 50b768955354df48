// The rules of SVG paths, on generated arcs and numbers.

import conics { Arc, Ellipse, Point, point, svg_path }
import random
import ./samples { any_sign, any_used_arc, power_of_ten }
import ./svg_model { is_path_of, rounded }

fn rounded_pair(place: Point, decimals: Int) -> Text {
  "{rounded(place.x, decimals)} {rounded(place.y, decimals)}"
}

test "a number is rounded from its exact value, at a tie and on either side of one" (seed: u64) {
  var rng = random.new(seed)
  decimals = rng.below(13)
  odd = F64(2 * rng.below(10.pow(rng.below(16))) + 1) * any_sign(edit rng)
  exact_tie = odd.ldexp(-decimals - 1)
  near_tie = odd / F64(2 * 10.pow(decimals))
  carry = F64(10.pow(rng.below(6))) - 0.5 / F64(10.pow(decimals))
  for middle in [exact_tie, near_tie, carry, odd * power_of_ten(edit rng, -40, 130)] {
    for y in [middle.nextafter(0.0), middle, middle.nextafter(2.0 * middle)] {
      dot = Arc(Ellipse.circle(point(0, y), 1), 0, 0)
      expect svg_path([dot], decimals) == "M 1 {rounded(y, decimals)}"
    }
  }
}

test "joined and separate arcs of any size are written as the model says" (seed: u64) {
  var rng = random.new(seed), arcs = List<Arc>()
  for _ in 0..rng.below(5) {
    arc = any_used_arc(edit rng)
    arcs += arc.cut_at(List.filled_by(rng.below(3), _ => rng.float() * arc.length()))
    if rng.below(3) == 0 { arcs.push(arc.reversed()) }
  }

  decimals = rng.below(13)
  expect is_path_of(svg_path(arcs, decimals), arcs, decimals)
}

test "an arc's pieces join in one text, and in separate ones" (seed: u64) {
  var rng = random.new(seed)
  (arc, decimals) = (any_used_arc(edit rng), rng.below(13))
  pieces = arc.cut_at(List.filled_by(rng.below(4), _ => rng.float() * arc.length()))
  expect svg_path(pieces, decimals).count("M") == 1

  var pen = rounded_pair(arc.start, decimals)
  for piece in pieces {
    text = svg_path([piece], decimals)
    words = text.split(' ').list()
    expect words.first_items(3).join(" ") == "M {pen}"
    pen = words.last_items(2).join(" ")
  }

  expect pen == rounded_pair(arc.end, decimals)
}
