// What SVG's rules make of a command, once its numbers are rounded.

part of svg

fn drawn(from: Point, command: Command, places: Decimals) -> Hull {
  match command {
    :move(to) => drawn_line(to, to, places)
    :line(to) => drawn_line(from, to, places)
    :arc(form) => drawn_arc(form, places)
  }
}

fn drawn_line(from: Point, to: Point, places: Decimals) -> Hull {
  Hull.of_segment(as_written(from, places), as_written(to, places))
}

// Near half a turn, the center moves by the square root of any error in the chord. So this reads
// the decimals to twice a float's digits, where `fit` could be off by 1e-8 of the radius.
fn drawn_arc(form: EndpointArc, places: Decimals) -> Hull {
  chord = drawn_line(form.start, form.end, places)
  (radius_x, radius_y) =
    (written_digits(form.radius_x, places), written_digits(form.radius_y, places))
  x = written_digits(form.end.x, places).minus(written_digits(form.start.x, places)).over(Wide(2))
  y = written_digits(form.end.y, places).minus(written_digits(form.start.y, places)).over(Wide(2))
  if (x.high == 0.0 and y.high == 0.0) or min(radius_x.high, radius_y.high) == 0.0 { return chord }

  // Half of the chord, and its distance from the center, once the ellipse is the unit circle.
  (cos, sin) =
    wide.cos_sin(written_digits(degrees(form.rotation), places).over(written_digits(90, places)))
  half_x = x.times(cos).plus(y.times(sin)).over(radius_x)
  half_y = y.times(cos).minus(x.times(sin)).over(radius_y)
  spare = Wide(1).minus(half_x.times(half_x)).minus(half_y.times(half_y)).high
  depth = if spare > 0.0 { spare.sqrt() } else { 0.0 }

  // Radii that are too small grow just enough.
  (half, axis) = (point(half_x.high, half_y.high), point(cos.high, sin.high))
  length = plane.norm(half)
  radii = point(radius_x.high, radius_y.high) * resolution(places) * max(length, 1.0)
  middle = ((half / length).perpendicular() * radii).rotate(axis)
    * (if form.is_positive { -1.0 } else { 1.0 })
  rise = if form.is_large { -depth } else { depth }
  Hull {
    center: chord.center - middle * rise,
    middle,
    ahead: (half / length * radii).rotate(axis),
    half_sweep: length.atan2(rise),
  }
}

// What a 1 in the last decimal is worth, such as 0.01 for two places.
fn resolution(places: Decimals) -> F64 { F64.from_decimal(1, -places) }

// A number as it's written, but without its point. With two places, -1.234 is -123.
fn written_digits(number: F64, places: Decimals) -> Wide {
  var size = Wide(0)
  for byte in number.to_fixed(places).bytes {
    if byte.is_digit() { size = size.times(Wide(10)).plus(Wide(F64(byte - '0'))) }
  }

  if number < 0.0 { size.negated() } else { size }
}

fn as_written(place: Point, places: Decimals) -> Point {
  place.map(number => written_digits(number, places).high) * resolution(places)
}
