// Finds the angle at which a function crosses zero.

// Newton's method needs about six steps at a simple root, but crawls at a repeated one. After this
// many, bisection finishes the job.
const newton_steps = 24

// This many halvings take a whole turn to less than `precision`.
const bisection_steps = 56
const precision = 5e-16

pub data Sample { value: F64, slope: F64 }

pub Sample is vector

// The function is negative just after `low`, and positive just before `high`. It may be zero at
// either, and the caller's word about the signs is taken over what rounding makes of them.
pub fn rising_root(low: F64, high: F64, sample_at: fn(F64) -> Sample) -> F64 {
  var below = low, above = high, guess = (low + high) / 2.0
  for step in 0..newton_steps + bisection_steps {
    Sample { value, slope } = sample_at(guess)
    if value < 0.0 { below = guess } else { above = guess }
    newton = guess - value / slope
    is_usable = step < newton_steps and slope > 0.0 and (below < newton < above or newton == guess)
    previous = replace(edit guess, if is_usable { newton } else { (below + above) / 2.0 })
    if guess.is_near(previous, precision) { break }
  }

  // Symmetry often puts a root exactly at an end, which the search only approaches.
  if guess.is_near(low, 2.0 * precision) { return low }
  if guess.is_near(high, 2.0 * precision) { high } else { guess }
}

expect rising_root(0, 2, t => Sample { value: t * t - 2.0, slope: 2.0 * t })
  .is_near(2.0.sqrt(), 5e-16)

expect rising_root(0, 3, t => Sample { value: t * t - t, slope: 2.0 * t - 1.0 }) == 1.0
expect rising_root(0, 1, t => Sample { value: t.sin(), slope: t.cos() }) == 0.0
expect rising_root(-1, 2, t => Sample { value: t * t * t, slope: 3.0 * t * t }).is_near(0, 2e-15)

// Bisection alone finds the same roots, so only the count would show that this had broken.
test "Newton's method finds a simple root in a few steps" {
  var steps = 0
  _ = rising_root(0, 2, t => {
    steps += 1
    Sample { value: t * t - 2.0, slope: 2.0 * t }
  })

  expect steps <= 7
}
