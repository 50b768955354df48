// Writes arcs as the text of an SVG path.

part svg/reading, svg/strokes

import math { pi }
import ./arc { Arc, Cut, EndpointArc, Span }
import ./ellipse { Ellipse }
import ./hull { Hull }
import ./plane { Point, Problem, point }
import ./tips
import ./wide { Wide }

type Decimals = Int where 0 <= it <= 12

type Command = move(Point) | line(Point) | arc(EndpointArc)

pub fn path(arcs: [Arc], decimals: Int) -> Text fails Problem {
  spec has_finite_ends = every one in arcs { one.start.is_finite() and one.end.is_finite() }

  claim succeeds == (0 <= decimals <= 12 and has_finite_ends)

  places = Decimals.of(decimals) else fail :decimals_out_of_range

  // Transforms can magnify the rounding at an arc's ends until they overflow.
  if not arcs.all(one => one.start.is_finite() and one.end.is_finite()) { fail :not_finite }

  var text = ""
  for index in 0..arcs.size {
    for command in commands_at(arcs, index, places) {
      if not text.is_empty() { text.push(' ') }
      text.add(command_text(command, places))
    }
  }

  text
}

// What one of the arcs adds to the path.
fn commands_at(arcs: [Arc], index: Int, places: Decimals) -> List<Command> {
  require 0 <= index < arcs.size

  spec current = arcs[index]
  spec is_joined = index > 0 and arcs[index - 1].end == current.start

  // The only move is a first one, to a start that isn't joined.
  claim is_joined or (result.first() is some(:move(to)) and identical(to, current.start))
  claim every at in 0..result.size { (result[at] is :move(_)) == (at == 0 and not is_joined) }

  claim result.size <= (if is_joined { 32 } else { 33 })

  // The pen is left at this arc's end, so the next one is never drawn from the wrong place.
  // `identical` allows for NaN, and `==` for a point whose ends differ in the sign of a zero.
  claim match result.last() {
    some(command) => identical(target(command), current.end) or target(command) == current.end
    none => index > 0 and arcs[index - 1].end == current.end
  }

  strokes = strokes_for(arcs[index], places)
  start = arcs[index].start
  if index > 0 and arcs[index - 1].end == start { strokes } else { [Command.move(start)] + strokes }
}

spec fn target(command: Command) -> Point {
  match command {
    :move(to) | :line(to) => to
    :arc(form) => form.end
  }
}

fn command_text(command: Command, places: Decimals) -> Text {
  match command {
    :move(to) => "M {pair_text(to, places)}"
    :line(to) => "L {pair_text(to, places)}"
    :arc(form) => {
      radii = pair_text(point(form.radius_x, form.radius_y), places)
      flags = "{flag_text(form.is_large)} {flag_text(form.is_positive)}"
      "A {radii} {rotation_text(form.rotation, places)} {flags} {pair_text(form.end, places)}"
    }
  }
}

fn flag_text(is_set: Bool) -> Str {
  if is_set { "1" } else { "0" }
}

fn pair_text(pair: Point, places: Decimals) -> Text {
  "{number_text(pair.x, places)} {number_text(pair.y, places)}"
}

// An ellipse is the same after half a turn, so this is at least 0 and below 180.
fn rotation_text(radians: F64, places: Decimals) -> Text {
  rounded = number_text(degrees(radians), places)
  if rounded == "180" { "0" } else { rounded }
}

// Whole turns come off first, since a huge angle would lose its direction in degrees.
fn degrees(radians: F64) -> F64 { plane.principal_angle(radians).to_degrees().floor_mod(180.0) }

// `to_fixed` rounds the float's exact value, with ties going away from zero.
fn number_text(number: F64, places: Decimals) -> Text {
  rounded = number.to_fixed(places).without_trailing_zeros()
  if rounded == "-0" { "0" } else { rounded }
}
