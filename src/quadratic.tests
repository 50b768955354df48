type Small = Int where -9 <= it <= 9

table standard_form(kind: Kind) -> [Int; 6] {
  :ellipse                  => [1, 0, 2, 0, 0, -1]
  :parabola                 => [1, 0, 0, 0, -1, 0]
  :hyperbola                => [0, 1, 0, 0, 0, -1]
  :point                    => [1, 0, 1, 0, 0, 0]
  :crossing_lines           => [0, 1, 0, 0, 0, 0]
  :parallel_lines           => [1, 0, 0, 0, 0, -1]
  :double_line              => [1, 0, 0, 0, 0, 0]
  :line                     => [0, 0, 0, 1, 0, 0]
  :imaginary_ellipse        => [1, 0, 1, 0, 0, 1]
  :imaginary_parallel_lines => [1, 0, 0, 0, 0, 1]
  :contradiction            => [0, 0, 0, 0, 0, 1]
  :plane                    => [0, 0, 0, 0, 0, 0]
}

test "each standard form has its kind, with x and y either way round" {
  kind = each(Kind.all)
  [a, b, c, d, e, f] = standard_form(kind)
  expect Quadratic(a, b, c, d, e, f).kind() == kind
  expect Quadratic(c, b, a, e, d, f).kind() == kind
}

// x becomes p x + q y + r, and y becomes s x + t y + u.
test "a change of coordinates keeps the kind" (change: [Small; 6]) {
  [p, q, r, s, t, u] = change
  if p * t == q * s { return }
  for kind in Kind.all {
    [a, b, c, d, e, f] = standard_form(kind)
    changed = Quadratic(
      a * p * p + b * p * s + c * s * s,
      2 * a * p * q + b * (p * t + q * s) + 2 * c * s * t,
      a * q * q + b * q * t + c * t * t,
      2 * a * p * r + b * (p * u + r * s) + 2 * c * s * u + d * p + e * s,
      2 * a * q * r + b * (q * u + r * t) + 2 * c * t * u + d * q + e * t,
      a * r * r + b * r * u + c * u * u + d * r + e * u + f,
    )

    expect changed.kind() == kind
  }
}

test "a difference of 1 that a float would lose decides the kind" {
  n = 3_000_000_000
  expect Quadratic(1, 2 * n, n * n + 1, 1, 0, -1).kind() == :ellipse
  expect Quadratic(1, 2 * n, n * n, 1, 0, -1).kind() == :parabola
  expect Quadratic(1, 2 * n, n * n - 1, 1, 0, -1).kind() == :hyperbola
}

test "the ends of Int's range don't overflow" {
  (low, high) = (Int.min_value(), Int.max_value())
  expect Quadratic(low, low, low, high, high, high).kind() == :ellipse
  expect Quadratic(low, low, low, low, low, low).kind() == :imaginary_ellipse
}
