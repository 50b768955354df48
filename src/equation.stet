// A conic as the equation a x² + b xy + c y² + d x + e y + f = 0.

import big { Integer }
import ./ellipse { Ellipse }
import ./exact { Vector }
import ./plane { Point, Problem }
import ./projective { Triple, line_pair }
import ./quadratic { Kind, Quadratic, Terms }
import ./shape { Shape, shape_of }

// The coefficients are kept as integers in lowest terms, so an equation and a nonzero multiple of
// it are the same value.
pub type Equation { pub readonly coefficients: Quadratic }

pub fn Equation.new(a: Int, b: Int, c: Int, d: Int, e: Int, f: Int) -> Equation {
  claim result.kind() == Terms { a, b, c, d, e, f }.kind()
  claim Terms { a, b, c, d, e, f }.reduces_to(result.coefficients.terms())

  Equation.from_big(Quadratic(a, b, c, d, e, f))
}

// Takes integer coefficients of any size.
pub fn Equation.from_big(given: Quadratic) -> Equation {
  claim result.coefficients.terms().kind() == given.terms().kind()
  claim given.terms().reduces_to(result.coefficients.terms())

  coefficients = given.in_lowest_terms()
  proof quadratic.reducing_keeps_the_kind(given.terms(), coefficients.terms())
  Equation { coefficients }
}

// Takes each float for exactly the number that it holds. 0.1 doesn't hold a tenth, so to classify
// an equation with decimal coefficients, multiply it up to whole numbers first.
pub fn Equation.from_floats(a: F64, b: F64, c: F64, d: F64, e: F64, f: F64) -> Equation
    fails Problem {
  whole = exact.whole_multiples([a, b, c, d, e, f])
  Equation.from_big(Quadratic {
    a: whole[0],
    b: whole[1],
    c: whole[2],
    d: whole[3],
    e: whole[4],
    f: whole[5],
  })
}

// Nothing is rounded, so the result describes an ellipse however thin or distant this one is. Its
// coefficients are large unless the ellipse's numbers are round.
pub fn Equation.from_ellipse(ellipse: Ellipse) -> Equation {
  Ellipse { center, axis, radius_x, radius_y, .. } = ellipse
  numbers = [center.x, center.y, axis.x, axis.y, radius_x, radius_y, 1.0]
  whole = exact.whole_multiples(numbers) catch _ { panic("an ellipse's numbers are finite") }
  (origin, along) = (Vector { x: whole[0], y: whole[1] }, Vector { x: whole[2], y: whole[3] })
  (square_x, square_y, one) = (whole[4].pow(2), whole[5].pow(2), whole[6])

  // In its own axes, it's ry² x² + rx² y² = rx² ry². The last factor allows for the length of
  // `along`.
  (x, y) = (coordinate(origin, along, one), coordinate(origin, along.perpendicular(), one))
  var conic = projective.blend(line_pair(x, x), square_y, line_pair(y, y), square_x)
  conic.f = conic.f.sub(square_x.mul(square_y).mul(along.dot(along)))
  Equation.from_big(conic)
}

// Measures a point along an axis. `origin` has been multiplied by `scale`, and the point hasn't.
fn coordinate(origin: Vector, axis: Vector, scale: Integer) -> Triple {
  Triple { x: axis.x.mul(scale), y: axis.y.mul(scale), w: axis.dot(origin).neg() }
}

// Five points lie on just one conic, unless two are the same or four are in line.
pub type FivePointFit = unique(Equation) | repeated_point | four_in_line

// The conic that passes exactly through five points.
pub fn Equation.through(points: [Point]) -> FivePointFit fails Problem {
  require points.size == 5

  claim if succeeds and result is :unique(found) {
    found.kind() is not :plane and every i in 0..5 {
      projective.value_at(found.coefficients, triple_of(points[i])) == 0
    }
  }

  equation = through_triples(points.map(triple_of))
  if equation.kind() is not :plane { return :unique(equation) }
  is_repeated = points.any(one => points.count(other => other == one) > 1)
  if is_repeated { :repeated_point } else { :four_in_line }
}

fn through_triples(triples: [Triple]) -> Equation {
  require triples.size == 5

  claim every i in 0..5 { projective.value_at(result.coefficients, triples[i]) == 0 }

  conic = projective.conic_through(triples)
  equation = Equation.from_big(conic)
  prove every i in 0..5 { projective.value_at(equation.coefficients, triples[i]) == 0 } by {
    spec p = triples[i]
    quadratic.reducing_keeps_the_solutions(
      conic.terms(),
      equation.coefficients.terms(),
      p.x.value(),
      p.y.value(),
      p.w.value(),
    )
  }

  equation
}

fn triple_of(position: Point) -> Triple fails Problem {
  whole = exact.whole_multiples([position.x, position.y, 1.0])
  Triple { x: whole[0], y: whole[1], w: whole[2] }
}

// What the equation describes. This is exact.
pub fn Equation.kind(self) -> Kind {
  claim result == @coefficients.terms().kind()

  @coefficients.kind()
}

// The curve with its position and size. The case is exact, and the numbers in it are rounded. It
// fails only if one of those would be out of range.
pub fn Equation.shape(self) -> Shape fails Problem {
  claim if succeeds { result.kind() == @kind() }

  shape_of(@coefficients)
}

pub Equation is Shown {
  fn text(self) -> Text {
    Quadratic { a, b, c, d, e, f } = @coefficients
    var left = ""
    for (coefficient, variables) in [(a, "x²"), (b, "xy"), (c, "y²"), (d, "x"), (e, "y"), (f, "")] {
      if coefficient.is_zero() { continue }

      // In lowest terms, the first coefficient is positive.
      if not left.is_empty() {
        left.add(if coefficient.negative { " - " } else { " + " })
      }

      digits = coefficient.magnitude.decimal()
      if digits != "1" or variables.is_empty() { left.add(digits) }
      left.add(variables)
    }

    if left.is_empty() { "0 = 0" } else { "{left} = 0" }
  }
}

// The second equation is the first one multiplied by the fraction m / n.
pub proof fn multiplying_changes_nothing(first: Quadratic, second: Quadratic, m: Int, n: Int) {
  require m != 0, n != 0, first.terms().times(m) == second.terms().times(n)

  claim Equation.from_big(first) == Equation.from_big(second)

  spec one = Equation.from_big(first).coefficients
  spec other = Equation.from_big(second).coefficients
  quadratic.multiples_reduce_alike(first.terms(), second.terms(), m, n, one, other)
}
