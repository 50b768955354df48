// A slow, plain model of a path's text. It rounds with big integers, and reads the text back.

import big { Integer }
import conics { Arc, EndpointArc, Point }
import math { pi }

pub fn rounded(number: F64, decimals: Int) -> Text {
  (fraction, exponent) = number.abs().frexp()
  significand = Integer.from_float(fraction.ldexp(53)) else panic("it's finite")
  scaled = significand.mul_int(10.pow(decimals))
  half_units = if exponent >= 52 { scaled.shl(exponent - 52) } else { scaled.shr(52 - exponent) }
  units = half_units.add_int(1).shr(1)
  digits = units.decimal().pad_start(decimals + 1, '0')
  var tail = ".{digits[digits.size - decimals..]}"
  while tail.ends_with("0") or tail == "." { _ = tail.pop() }
  sign = if number < 0.0 and not units.is_zero() { "-" } else { "" }
  "{sign}{digits[..digits.size - decimals]}{tail}"
}

// A rotation's last digit isn't exact, so it's compared with the ellipse's axis.
type Word = exactly(Text) | number(F64) | rotation(Point)

fn words_to(command: Str, to: Point) -> List<Word> {
  [:exactly(command), :number(to.x), :number(to.y)]
}

fn arc_words(form: EndpointArc, axis: Point) -> List<Word> {
  [
    :exactly("A"),
    :number(form.radius_x),
    :number(form.radius_y),
    :rotation(axis),
    :exactly(if form.is_large { "1" } else { "0" }),
    :exactly(if form.is_positive { "1" } else { "0" }),
    :number(form.end.x),
    :number(form.end.y),
  ]
}

fn path_words(arcs: [Arc]) -> List<Word> {
  var words = List<Word>()
  var pen: Point? = none
  for arc in arcs {
    if pen != arc.start { words += words_to("M", arc.start) }
    axis = arc.ellipse.axis
    match arc.to_endpoints() {
      :single(whole) => words += arc_words(whole, axis)
      :halves(first, second) => words += arc_words(first, axis) + arc_words(second, axis)
      :flat(points) => words += points[1..].flat_map(corner => words_to("L", corner))
      :point(_) => {}
    }

    pen = arc.end
  }

  words
}

fn is_rotation_of(written: Str, axis: Point, decimals: Int) -> Bool {
  degrees = written.to_float() else return false
  radians = degrees * pi / 180.0
  error = (axis.x * radians.sin() - axis.y * radians.cos()).abs().asin() * 180.0 / pi
  0.0 <= degrees < 180.0
    and written == rounded(degrees, decimals)
    and error <= 0.5 / F64(10.pow(decimals)) + 1e-13
}

pub fn is_path_of(text: Str, arcs: [Arc], decimals: Int) -> Bool {
  if arcs.is_empty() { return text == "" }
  (written, expected) = (text.split(' ').list(), path_words(arcs))
  if written.size != expected.size { return false }
  for index, word in written {
    is_right = match expected[index] {
      :exactly(wanted) => word == wanted
      :number(number) => word == rounded(number, decimals)
      :rotation(axis) => is_rotation_of(word, axis, decimals)
    }

    if not is_right { return false }
  }

  true
}
