// Conversions between floats and big integers.

import big { Integer }
import ./plane { Point, Problem }

const significand_bits = 53

// Multiplies all the numbers by one power of two, so that each is whole. Nothing is rounded.
pub fn whole_multiples(numbers: [F64]) -> List<Integer> fails Problem {
  claim if succeeds { result.size == numbers.size }

  if not numbers.all(number => number.is_finite()) { fail :not_finite }
  lowest = numbers.map(number => number.frexp().1).min() else return []
  numbers.map(number => {
    (fraction, exponent) = number.frexp()
    significand = Integer.from_float(fraction.ldexp(significand_bits)) else panic("it's finite")
    significand.shl(exponent - lowest)
  })
}

// The float that's nearest to a fraction.
pub fn ratio(numerator: Integer, denominator: Integer) -> F64 fails Problem {
  require not denominator.is_zero()

  // Adding 0 turns -0 into 0, which prints better and is on the expected side of atan2's cut.
  (numerator.divide_to_float(denominator) else fail :out_of_range) + 0.0
}

// A step in the plane whose coordinates are whole.
pub data Vector { x: Integer, y: Integer }

pub fn Vector.dot(self, other: Vector) -> Integer { @x.mul(other.x).add(@y.mul(other.y)) }
pub fn Vector.perpendicular(self) -> Vector { Vector { x: @y.neg(), y: @x } }

pub fn Vector.plus(self, other: Vector) -> Vector {
  Vector { x: @x.add(other.x), y: @y.add(other.y) }
}

pub fn Vector.times(self, factor: Integer) -> Vector {
  Vector { x: @x.mul(factor), y: @y.mul(factor) }
}

// Divides both coordinates, and rounds each once.
pub fn Vector.over(self, denominator: Integer) -> Point fails Problem {
  position = plane.point(ratio(@x, denominator), ratio(@y, denominator))
  plane.check_point(position)
  position
}

// A step in the same direction whose larger coordinate is 1 or -1. Zero stays zero.
pub fn Vector.direction(self) -> Point {
  largest = if @x.magnitude.compare(@y.magnitude) >= 0 { @x.abs() } else { @y.abs() }
  if largest.is_zero() { return plane.point(0, 0) }
  @over(largest) catch _ { panic("neither coordinate is above 1") }
}
