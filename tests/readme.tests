// README.md's examples.

import conics { Arc, Ellipse, EndpointArc, Equation, point, svg_path }
import ./figures { arch, dome }
import ./pieces { has_lengths }
import ./samples { is_at }

test "the first example's answers are as shown" {
  :ellipse(pond) = Equation(4, 0, 9, 0, 0, -36).shape() else panic("it's an ellipse")
  expect pond.radius_x == 3.0 and pond.radius_y == 2.0
  expect Equation(1, 0, -1, 0, 0, 0).kind().name == "crossing_lines"
  expect pond.intersect(Ellipse.circle(point(4, 0), 1)) == :meets([:touching(point(3, 0))])

  plan = EndpointArc { start: point(0, 0), end: point(8, 0), radius_x: 2, radius_y: 1 }
  :enlarged(bridge, factor) = plan.fit() else panic("the radii are too small")
  expect factor == 2.0 and svg_path([bridge], 2) == "M 0 0 A 4 2 0 0 1 8 0"
}

// Each dash and each gap is `step` long.
fn dashes(arc: Arc, step: F64) -> List<Arc> {
  count = (arc.length() / step).floor().to_int() else panic("the step is too small")
  pieces = arc.cut_at(List.filled_by(count, index => F64(index + 1) * step))
  List.filled_by((pieces.size + 1) / 2, index => pieces[2 * index])
}

// For arcs that cross once, this is the first up to the crossing, and the second from there on.
// It's none if those don't join, as when the second arc ends on the first.
fn trimmed(first: Arc, second: Arc) -> (Arc, Arc)? {
  (before, after) = (first.cut_by_arc(second), second.cut_by_arc(first))
  (head, tail) = (before[0], after[after.size - 1])
  if head.end == tail.start { (head, tail) } else { none }
}

expect has_lengths(dashes(arch(), 10), List.filled(21, 10.0) + [8.921089])

test "a step that divides the length leaves no sliver at the end" {
  count = each(1..50)
  expect dashes(arch(), arch().length() / F64(2 * count)).size == count
}

test "trimmed domes make a pointed arch" {
  (rise, fall) = trimmed(dome(), dome(6)) else panic("they cross")
  expect rise.start == dome().start and rise.end == fall.start and fall.end == dome(6).end
  expect is_at(rise.end, 3, 4)
  expect svg_path([rise, fall], 2) == "M 5 0 A 5 5 0 0 1 3 4 A 5 5 0 0 1 1 0"
  expect svg_path([fall, rise], 2) == "M 3 4 A 5 5 0 0 1 1 0 M 5 0 A 5 5 0 0 1 3 4"
}

test "arcs aren't trimmed if the second ends on the first, or the first starts on the second" {
  stub = dome(6).cut_by_arc(dome())[0]
  expect trimmed(dome(), stub) is none and trimmed(stub.reversed(), dome()) is none
  expect trimmed(stub, dome()) is some((head, _)) and head == stub
}

expect trimmed(dome(), dome(11)) is none
