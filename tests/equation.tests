import big { Integer }
import conics { Equation, Quadratic }

expect "{Equation(-8, 0, -18, 2, -2, 72)}" == "4x² + 9y² - x + y - 36 = 0"
expect "{Equation(0, -3, 0, 0, 0, 3)}" == "xy - 1 = 0"
expect "{Equation(0, 0, 0, 0, 0, -7)}" == "1 = 0"
expect "{Equation(0, 0, 0, 0, 0, 0)}" == "0 = 0"

test "a multiple of an equation is the same equation" (coefficients: [Int; 6], factor: Int) {
  if factor == 0 { return }
  [a, b, c, d, e, f] = coefficients
  multiple = Quadratic(a, b, c, d, e, f).times(Integer.from_int(factor).pow(5))
  expect Equation.from_big(multiple) == Equation(a, b, c, d, e, f)
}

test "floats are read exactly, from the smallest to the largest" {
  k = each(5e-324, -0.1, 1.0, 1e307)
  expect Equation.from_floats(k, 4.0 * k, 4.0 * k, 0.0, -0.0, -k) == Equation(1, 4, 4, 0, 0, -1)
  expect Equation.from_floats(1e308, 0.0, 5e-324, 0.0, 1.0, 0.0).kind() == :ellipse
}

test "a coefficient that isn't finite is refused" {
  bad = each(F64.nan(), F64.infinity(), -F64.infinity())
  expect Equation.from_floats(1.0, 0.0, 1.0, 0.0, 0.0, bad) fails :not_finite
}
