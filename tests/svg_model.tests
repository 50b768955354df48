// A slow, plain model of a path's text. It rounds with big integers, and reads the text back.

import big { Integer }
import conics { Arc, Ellipse, EndpointArc, Point, point, svg_path }
import math { pi }
import ../src/arc { path_form }
import ./drawing { drawn_by, follows, step }
import ./model

pub fn rounded(number: F64, decimals: Int) -> Text {
  (fraction, exponent) = number.abs().frexp()
  significand = Integer.from_float(fraction.ldexp(53)) else panic("it's finite")
  scaled = significand.mul_int(10.pow(decimals))
  half_units = if exponent >= 52 { scaled.shl(exponent - 52) } else { scaled.shr(52 - exponent) }
  units = half_units.add_int(1).shr(1)
  digits = units.decimal().pad_start(decimals + 1, '0')
  var tail = ".{digits[digits.size - decimals..]}"
  while tail.ends_with("0") or tail == "." { _ = tail.pop() }
  sign = if number < 0.0 and not units.is_zero() { "-" } else { "" }
  "{sign}{digits[..digits.size - decimals]}{tail}"
}

// A rotation's last digit isn't exact, so it's compared with the ellipse's axis.
type Word = exactly(Text) | number(F64) | rotation(Point)

fn words_to(command: Str, to: Point) -> List<Word> {
  [:exactly(command), :number(to.x), :number(to.y)]
}

fn arc_words(form: EndpointArc, axis: Point) -> List<Word> {
  [
    :exactly("A"),
    :number(form.radius_x),
    :number(form.radius_y),
    :rotation(axis),
    :exactly(if form.is_large { "1" } else { "0" }),
    :exactly(if form.is_positive { "1" } else { "0" }),
    :number(form.end.x),
    :number(form.end.y),
  ]
}

fn endpoint_words(arc: Arc) -> List<Word> {
  axis = arc.ellipse.axis
  strokes: List<Word> = match path_form(arc) {
    :single(whole) => arc_words(whole, axis)
    :halves(first, second) => arc_words(first, axis) + arc_words(second, axis)
    :flat(points) => points[1..].flat_map(corner => words_to("L", corner))
    :point(_) => []
  }

  words_to("M", arc.start) + strokes
}

// The text chooses where its pieces join, and which of them are straight.
fn piece_words(arc: Arc, written: [Str]) -> List<Word> {
  Ellipse { radius_x, radius_y, axis, .. } = arc.ellipse
  var words = words_to("M", arc.start)
  for index, word in written {
    if word != "A" and word != "L" { continue }
    last = index + (if word == "A" { 7 } else { 2 })
    [x, y] = written[last - 1..=last].filter_map(number => number.to_float()) else panic("no pair")
    end = if last == written.size - 1 { arc.end } else { point(x, y) }
    form = EndpointArc { start: end, end, radius_x, radius_y, is_positive: arc.sweep >= 0.0 }
    words += if word == "A" { arc_words(form, axis) } else { words_to("L", end) }
  }

  words
}

fn is_rotation_of(written: Str, axis: Point, decimals: Int) -> Bool {
  degrees = written.to_float() else return false
  radians = degrees * pi / 180.0
  error = (axis.x * radians.sin() - axis.y * radians.cos()).abs().asin() * 180.0 / pi
  0.0 <= degrees < 180.0
    and written == rounded(degrees, decimals)
    and error <= 0.5 / F64(10.pow(decimals)) + 1e-13
}

fn has_words(written: [Str], expected: [Word], decimals: Int) -> Bool {
  if written.size != expected.size { return false }
  for index, word in written {
    is_right = match expected[index] {
      :exactly(wanted) => word == wanted
      :number(number) => word == rounded(number, decimals)
      :rotation(axis) => is_rotation_of(word, axis, decimals)
    }

    if not is_right { return false }
  }

  true
}

// The rotation is taken from what was written, if that has one.
fn endpoint_text(arc: Arc, written: [Str], decimals: Int) -> Text {
  words: List<Text> = endpoint_words(arc).map(word => match word {
    :exactly(wanted) => wanted
    :number(number) => rounded(number, decimals)
    :rotation(_) if written.find("A") is some(index) => "{written[index + 3]}"
    :rotation(axis) => rounded(axis.y.atan2(axis.x).to_degrees().floor_mod(180.0), decimals)
  })

  words.join(" ")
}

// An arc is only written in pieces if its endpoint form would be off by more than a step. That's
// judged by samples, which can miss a fiftieth of the gap.
fn is_text_of(written: [Str], arc: Arc, decimals: Int) -> Bool {
  if has_words(written, endpoint_words(arc), decimals) { return true }
  limit = 0.98 * step(arc, decimals) + model.tolerance(arc.ellipse) / 2.0
  1 <= written.count(word => word == "A" or word == "L") <= 32
    and has_words(written, piece_words(arc, written), decimals)
    and not follows(drawn_by(endpoint_text(arc, written, decimals)), arc, limit)
}

// A path is each arc's own text, less the move where it joins the one before.
pub fn is_path_of(text: Str, arcs: [Arc], decimals: Int) -> Bool {
  var words = List<Text>()
  var pen: Point? = none
  for arc in arcs {
    alone = svg_path([arc], decimals) catch _ { return false }
    written = alone.split(' ').list()
    if not is_text_of(written, arc, decimals) { return false }
    for word in written[if pen == arc.start { 3 } else { 0 }..] { words.push(word) }
    pen = arc.end
  }

  text == words.join(" ")
}
