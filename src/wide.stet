// Numbers with about 32 digits, each held as the sum of two floats ("double-double" arithmetic).

import math { pi }

// `high` is the nearest float to the number, and `low` is the rest.
pub type Wide { pub readonly high: F64, low: F64 }

pub fn Wide.new(number: F64) -> Wide { Wide { high: number, low: 0 } }

// How far the float `pi` falls short of the true number.
pub const pi_remainder = 1.2246467991473532e-16

fn exact_sum(first: F64, second: F64) -> Wide {
  high = first + second
  added = high - first
  Wide { high, low: (first - (high - added)) + (second - added) }
}

pub fn Wide.negated(self) -> Wide { Wide { high: -@high, low: -@low } }

pub fn Wide.plus(self, other: Wide) -> Wide {
  sum = exact_sum(@high, other.high)
  exact_sum(sum.high, sum.low + (@low + other.low))
}

pub fn Wide.minus(self, other: Wide) -> Wide { @plus(other.negated()) }

pub fn Wide.times(self, other: Wide) -> Wide {
  product = @high * other.high
  exact_sum(product, @high.mul_add(other.high, -product) + (@high * other.low + @low * other.high))
}

pub fn Wide.over(self, other: Wide) -> Wide {
  estimate = @high / other.high
  exact_sum(estimate, @minus(other.times(Wide(estimate))).high / other.high)
}

// The cosine and sine of an angle from 0 to 2 right angles. They're exact at a whole number.
pub fn cos_sin(right_angles: Wide) -> (Wide, Wide) {
  whole = right_angles.high.round()
  rest = right_angles.minus(Wide(whole)).times(Wide { high: pi / 2.0, low: pi_remainder / 2.0 })

  // Their Taylor series, from the last term that counts at half a right angle.
  square = rest.times(rest)
  var cos = Wide(1), sin = rest
  for term in reverse 1..14 {
    power = F64(2 * term)
    cos = Wide(1).minus(cos.times(square.over(Wide(power * (power - 1.0)))))
    sin = rest.minus(sin.times(square.over(Wide(power * (power + 1.0)))))
  }

  if whole == 0.0 { return (cos, sin) }
  if whole == 1.0 { (sin.negated(), cos) } else { (cos.negated(), sin.negated()) }
}

test "the cosines and sines that are known exactly are right to 31 digits" {
  (degrees, quarters) = each((0, 4), (30, 3), (45, 2), (60, 1), (90, 0), (135, 2), (180, 4))
  (cos, sin) = cos_sin(Wide(F64(degrees)).over(Wide(90)))
  expect cos.times(cos).minus(Wide(F64(quarters) / 4.0)).high.abs() <= 1e-31
  expect sin.times(sin).minus(Wide(1.0 - F64(quarters) / 4.0)).high.abs() <= 1e-31
  expect sin.high >= 0.0 and (cos.high < 0.0) == (degrees > 90)
}
