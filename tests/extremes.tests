// Whatever floats a caller gives, each call either fails or gives finite numbers. None panics.

import conics { Arc, Ellipse, EndpointArc, Equation, Line, Point, Transform, point, svg_path }
import math { pi, tau }
import random { Rng }
import ./samples { between }
import ./svg_model { is_path_of }

const awkward: List<F64> = [
  0.0,
  5e-324,
  1e-300,
  1e-150,
  1e-16,
  1.0,
  pi,
  tau,
  1e16,
  5e149,
  1e150,
  1e308,
]

fn wild_number(edit rng: Rng) -> F64 {
  size = match rng.below(100) {
    0 => F64.nan()
    1 => F64.infinity()
    2..=60 => awkward[rng.below(awkward.size)]
    else => 10.0.pow(between(edit rng, -150, 150))
  }

  if rng.below(2) == 0 { size } else { -size }
}

fn wild_point(edit rng: Rng) -> Point { point(wild_number(edit rng), wild_number(edit rng)) }

fn wild_arc(edit rng: Rng) -> Arc {
  loop {
    radii = wild_point(edit rng).abs()
    ellipse = Ellipse(wild_point(edit rng), radii.x, radii.y, wild_number(edit rng)) catch _ {
      continue
    }

    return Arc(ellipse, wild_number(edit rng), wild_number(edit rng)) catch _ { continue }
  }
}

// Printing an answer reaches every number in it.
fn is_finite(answer: Str) -> Bool {
  not answer.contains("{F64.nan()}") and not answer.contains("{F64.infinity()}")
}

fn show_line(line: Line) -> Text { "{line.point} {line.direction}" }

fn show_arc(arc: Arc) -> Text {
  "{arc.bounds()} {arc.ellipse.foci()} {show_line(arc.tangent_at(0.5))}"
}

test "questions about extreme arcs have finite answers" (seed: u64) {
  var rng = random.new(seed)
  for _ in 0..10 {
    (arc, other, target) = (wild_arc(edit rng), wild_arc(edit rng), wild_point(edit rng))
    expect is_finite(show_arc(arc))
    expect is_finite("{arc.to_endpoints()}")
    expect is_finite("{arc.ellipse.intersect(other.ellipse)}")
    expect is_finite("{arc.intersect_line(other.tangent_at(0.5))}")
    expect is_finite("{arc.ellipse.intersect_line(other.tangent_at(0.5))}")
    if arc.intersect(other) is :meets(meetings) { expect is_finite("{meetings}") }
    expect arc.ellipse.intersect(arc.ellipse) == :same and arc.intersect(arc) is not :apart

    gap = arc.distance_to(target) catch _ { continue }
    expect is_finite("{gap} {arc.nearest(target)} {arc.ellipse.nearest(target)}")
    expect is_finite(arc.tangents_from(target).map(show_line).join(" "))
  }
}

test "an extreme arc can be measured, reversed and cut" (seed: u64) {
  var rng = random.new(seed)
  for _ in 0..5 {
    (arc, other, target) = (wild_arc(edit rng), wild_arc(edit rng), wild_point(edit rng))
    (length, line) = (arc.length(), other.tangent_at(0.5))
    expect 0.0 <= length <= 1.001 * arc.ellipse.perimeter() <= 7e150
    expect is_finite(show_line(arc.reversed().tangent_at_distance(length / 3.0)))

    var parts = arc.cut_at([length / 2.0]) + arc.cut_by_line(line) + arc.cut_by_arc(other)
    for outcome in [arc.ellipse.cut_by_line(line), arc.ellipse.cut_by_arc(other)] {
      if outcome is :pieces(ring) { parts.extend(ring) }
    }

    expect parts.all(part => is_finite("{show_arc(part)} {part.length()} {part.to_endpoints()}"))
    along = arc.distance_along(target) catch _ { continue }
    expect 0.0 <= along <= length
    found = arc.point_at_distance(wild_number(edit rng)) catch _ { continue }
    expect found.is_finite()
  }
}

test "extreme arcs are written as the model says" (seed: u64) {
  var rng = random.new(seed)
  (arcs, decimals) = (List.filled_by(5, _ => wild_arc(edit rng)), rng.below(13))
  expect is_path_of(svg_path(arcs, decimals), arcs, decimals)
}

test "an extreme transform or endpoint form gives a finite arc, or fails" (seed: u64) {
  var rng = random.new(seed)
  for _ in 0..10 {
    change = Transform {
      x_axis: wild_point(edit rng),
      y_axis: wild_point(edit rng),
      offset: wild_point(edit rng),
    }

    image = wild_arc(edit rng).transformed(change) catch _ { continue }
    expect is_finite(match image {
      :arc(arc) => show_arc(arc)
      :segment(from, to) => "{from} {to}"
      :point(only) => "{only}"
    })
  }

  for _ in 0..10 {
    (start, end, radii) = (wild_point(edit rng), wild_point(edit rng), wild_point(edit rng))
    form = EndpointArc {
      start,
      end,
      radius_x: radii.x,
      radius_y: radii.y,
      rotation: wild_number(edit rng),
    }

    fit = form.fit() catch _ { continue }
    if fit is :straightened(_, _, gap) { expect gap.is_finite() and gap >= 0.0 }
    if fit is :fits(arc) | :enlarged(arc, _) {
      expect is_finite(show_arc(arc))
      expect [start, end].all(given => arc.ellipse.distance_to(given) <= arc.ellipse.tolerance())
    }
  }
}

test "an extreme ellipse's equation is an ellipse, and five extreme points have a shape" (
  seed: u64,
) {
  var rng = random.new(seed)
  expect Equation.from_ellipse(wild_arc(edit rng).ellipse).kind() == :ellipse
  points = [
    wild_point(edit rng),
    wild_point(edit rng),
    wild_point(edit rng),
    wild_point(edit rng),
    wild_point(edit rng),
  ]
  if not points.all(each_point => each_point.is_finite()) { return }
  :unique(equation) = Equation.through(points) else return
  shape = equation.shape() catch :out_of_range { return }
  expect shape.kind() is not :point | :imaginary_ellipse | :imaginary_parallel_lines
    | :contradiction
}
