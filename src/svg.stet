// Writes arcs as the text of an SVG path.

import ./arc { Arc, EndpointArc }
import ./plane { Point, Problem }

type Decimals = Int where 0 <= it <= 12

type Command = move(Point) | line(Point) | arc(EndpointArc)

pub fn path(arcs: [Arc], decimals: Int) -> Text fails Problem {
  places = Decimals.of(decimals) else fail :decimals_out_of_range

  // Transforms can magnify the rounding at an arc's ends until they overflow.
  if not arcs.all(part => part.start.is_finite() and part.end.is_finite()) { fail :not_finite }

  var text = ""
  for index in 0..arcs.size {
    for command in commands_at(arcs, index) {
      if not text.is_empty() { text.push(' ') }
      text.add(command_text(command, places))
    }
  }

  text
}

// What one of the arcs adds to the path.
fn commands_at(arcs: [Arc], index: Int) -> List<Command> {
  require 0 <= index < arcs.size

  strokes: List<Command> = match arcs[index].to_endpoints() {
    :single(whole) => [:arc(whole)]
    :halves(first, second) => [:arc(first), :arc(second)]
    :flat(points) => points[1..].map(corner => Command.line(corner))
    :point(_) => []
  }

  start = arcs[index].start
  if index > 0 and arcs[index - 1].end == start { strokes } else { [Command.move(start)] + strokes }
}

fn command_text(command: Command, places: Decimals) -> Text {
  match command {
    :move(to) => "M {pair_text(to, places)}"
    :line(to) => "L {pair_text(to, places)}"
    :arc(form) => {
      radii = pair_text(plane.point(form.radius_x, form.radius_y), places)
      flags = "{flag_text(form.is_large)} {flag_text(form.is_positive)}"
      "A {radii} {rotation_text(form.rotation, places)} {flags} {pair_text(form.end, places)}"
    }
  }
}

fn flag_text(is_set: Bool) -> Str {
  if is_set { "1" } else { "0" }
}

fn pair_text(pair: Point, places: Decimals) -> Text {
  "{number_text(pair.x, places)} {number_text(pair.y, places)}"
}

// An ellipse is the same after half a turn, so this is at least 0 and below 180.
fn rotation_text(radians: F64, places: Decimals) -> Text {
  // Whole turns come off first, since a huge angle would lose its direction in degrees.
  degrees = plane.principal_angle(radians).to_degrees().floor_mod(180.0)
  rounded = number_text(degrees, places)
  if rounded == "180" { "0" } else { rounded }
}

// `to_fixed` rounds the float's exact value, with ties going away from zero.
fn number_text(number: F64, places: Decimals) -> Text {
  rounded = number.to_fixed(places).without_trailing_zeros()
  if rounded == "-0" { "0" } else { rounded }
}
