// Builds conics out of lines, in exact homogeneous coordinates.

import big { Integer }
import ./quadratic { Quadratic, Terms }

// Either the point (x / w, y / w), or the line of points whose dot product with this is zero.
pub data Triple { x: Integer, y: Integer, w: Integer }

// The conic that consists of two lines.
pub fn line_pair(first: Triple, second: Triple) -> Quadratic {
  claim every p: Triple {
    value_at(result, p) == exact_dot(first, p) * exact_dot(second, p)
  }

  Quadratic {
    a: first.x.mul(second.x),
    b: first.x.mul(second.y).add(first.y.mul(second.x)),
    c: first.y.mul(second.y),
    d: first.x.mul(second.w).add(first.w.mul(second.x)),
    e: first.y.mul(second.w).add(first.w.mul(second.y)),
    f: first.w.mul(second.w),
  }
}

// The conic through five points. Up to its sign, this is the textbook's 6 by 6 determinant, so all
// its coefficients are zero exactly when there's more than one such conic.
pub fn conic_through(points: [Triple]) -> Quadratic {
  require points.size == 5

  claim every i in 0..5 { value_at(result, points[i]) == 0 }

  // Both pairs of opposite sides pass through the first four points, and so does any blend of them.
  // The fifth point picks the blend.
  (top, bottom) = (join(points[0], points[1]), join(points[2], points[3]))
  (left, right) = (join(points[0], points[2]), join(points[1], points[3]))
  blend(
    line_pair(top, bottom),
    dot(left, points[4]).mul(dot(right, points[4])),
    line_pair(left, right),
    dot(top, points[4]).mul(dot(bottom, points[4])).neg(),
  )
}

// first times m, plus second times n.
pub fn blend(first: Quadratic, m: Integer, second: Quadratic, n: Integer) -> Quadratic {
  claim every p: Triple {
    value_at(result, p) == value_at(first, p) * m.value() + value_at(second, p) * n.value()
  }

  (one, other) = (first.times(m), second.times(n))
  Quadratic {
    a: one.a.add(other.a),
    b: one.b.add(other.b),
    c: one.c.add(other.c),
    d: one.d.add(other.d),
    e: one.e.add(other.e),
    f: one.f.add(other.f),
  }
}

// The line through two points.
fn join(p: Triple, q: Triple) -> Triple {
  claim exact_dot(result, p) == 0 and exact_dot(result, q) == 0

  Triple {
    x: p.y.mul(q.w).sub(p.w.mul(q.y)),
    y: p.w.mul(q.x).sub(p.x.mul(q.w)),
    w: p.x.mul(q.y).sub(p.y.mul(q.x)),
  }
}

fn dot(line: Triple, p: Triple) -> Integer {
  claim result.value() == exact_dot(line, p)

  line.x.mul(p.x).add(line.y.mul(p.y)).add(line.w.mul(p.w))
}

pub spec fn exact_dot(line: Triple, p: Triple) -> Int {
  line.x.value() * p.x.value() + line.y.value() * p.y.value() + line.w.value() * p.w.value()
}

pub spec fn value_at(conic: Quadratic, p: Triple) -> Int {
  conic.terms().at(p.x.value(), p.y.value(), p.w.value())
}
