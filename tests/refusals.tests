// Each call refuses a bad number wherever it's given one, and says why.

import conics { Arc, Ellipse, EndpointArc, Equation, Line, Point, Problem, Transform, point }

const bad_points: List<(Point, Problem)> = [
  (point(F64.nan(), 1), :not_finite),
  (point(1, -F64.infinity()), :not_finite),
  (point(-1.1e150, 1), :out_of_range),
  (point(1, 1.1e150), :out_of_range),
]

fn refusal<T>(call: fn() -> T fails Problem) -> Problem? {
  _ = call() catch problem { return problem }
  none
}

test "a question about a bad point is refused" {
  (bad, problem) = each(bad_points)
  arc = Arc(Ellipse(point(0, 0), 2, 1), 0, each(0.0, 1.0))
  expect refusal(() => arc.nearest(bad)) == problem
  expect refusal(() => arc.distance_to(bad)) == problem
  expect refusal(() => arc.distance_along(bad)) == problem
  expect refusal(() => arc.tangents_from(bad)) == problem
  expect refusal(() => arc.ellipse.nearest(bad)) == problem
  expect refusal(() => arc.ellipse.distance_to(bad)) == problem
  expect refusal(() => arc.ellipse.tangents_from(bad)) == problem
  expect refusal(() => arc.ellipse.angle_of(bad)) == problem
}

test "a bad point makes no line or ellipse" {
  (bad, problem) = each(bad_points)
  expect refusal(() => Line(bad, point(1, 0))) == problem
  expect refusal(() => Ellipse(bad, 2, 1)) == problem
  expect refusal(() => Ellipse(point(0, 0), bad.x, bad.y)) == problem
}

test "a bad number makes no endpoint arc, not even a degenerate one" {
  (bad, problem) = each(bad_points)
  good = EndpointArc {
    start: point(0, 0),
    end: point(each(0.0, 1.0), 0),
    radius_x: each(0.0, 1.0),
    radius_y: 1,
  }

  expect refusal(() => EndpointArc { ..good, start: bad }.fit()) == problem
  expect refusal(() => EndpointArc { ..good, end: bad }.fit()) == problem
  expect refusal(() => EndpointArc { ..good, radius_x: bad.x, radius_y: bad.y }.fit()) == problem
  expect EndpointArc { ..good, rotation: F64.nan() }.fit() fails :not_finite
}

test "a radius that's out of range isn't enlarged into it" {
  (radius_x, radius_y) = each((9e-151, 1e-150), (1e-150, 9e-151))
  form = EndpointArc { start: point(0, 0), end: point(1, 1), radius_x, radius_y }
  expect form.fit() fails :out_of_range
}

test "a transform with a bad number is refused, even if the image would be in range" {
  (bad, problem) = each(bad_points)
  speck = Ellipse.circle(point(0, 0), 1e-100)
  for change in [Transform { x_axis: bad }, Transform { y_axis: bad }, Transform { offset: bad }] {
    expect refusal(() => speck.transformed(change)) == problem
    expect refusal(() => Arc(speck, 0, 1).transformed(change)) == problem
  }
}

test "a degenerate answer that's out of range is refused too" {
  circle = Ellipse.circle(point(each(-1.0, 1.0), 0), 1)
  expect circle.transformed(Transform.stretch(9e149, 0)) fails :out_of_range
  expect Equation.from_floats(0, 0, 0, 1, 0, 1e151).shape() fails :out_of_range
}

test "each problem explains itself" {
  expect Problem.all.map(problem => "{problem}") == [
    "a number is infinite or NaN",
    "a coordinate is beyond 1e+150, or a radius is below 1e-150",
    "a radius is zero or negative",
    "a line's direction is zero",
    "an arc sweeps more than one turn",
    "a distance is past an end of its arc",
    "the count of decimals isn't from 0 to 12",
  ]
}
