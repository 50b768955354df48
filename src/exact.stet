// Conversions between floats and big integers.

import arrays
import big { Integer }
import ./plane { Problem }

const significand_bits = 53

// Multiplies all the numbers by one power of two, so that each is whole. Nothing is rounded.
pub fn whole_multiples<n>(numbers: [F64; n]) -> [Integer; n] fails Problem {
  if not numbers.all(number => number.is_finite()) { fail :not_finite }
  lowest = arrays.map(numbers, number => number.frexp().1).min() else panic("there are numbers")
  arrays.map(numbers, number => {
    (fraction, exponent) = number.frexp()
    significand = Integer.from_float(fraction.ldexp(significand_bits)) else panic("it's finite")
    significand.shl(exponent - lowest)
  })
}
