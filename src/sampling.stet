// Chooses how far to nudge each input, and calls the user's function.
import random
import ./problem { Problem }

// A difference is taken across `span` steps, and its slope's truncation error grows as the step to
// the power of `order`. The relative steps are the square root and the cube root of a float's
// precision, which balance that error against rounding.
pub table Scheme | calls_per_group: Size | calls_per_direction: Size | span: F64 | order: Size
    | relative_step: F64 {
  forward | 1 | 2 | 1.0 | 1 | 1.4901161193847656e-8
  central | 2 | 3 | 2.0 | 2 | 6.0554544523933395e-6
}

pub type Magnitude = F64 where it >= 0.0 and it.is_finite()

// Returns a step for each input: the one that was given, or else one in proportion to the input.
pub fn choose_steps(x: [F64], given: List<F64>?, relative_step: F64) -> List<F64> fails Problem {
  claim if succeeds { result.size == x.size }
  claim if succeeds {
    every value in x { value.is_finite() }
  }

  claim if succeeds {
    every step in result { step != 0.0 }
  }

  if given is some(steps) and steps.size != x.size { fail :wrong_step_count(x.size, steps.size) }
  var chosen = List<F64>()
  for input, value in x {
    if not value.is_finite() { fail :input_not_finite(input) }
    wanted = if given is some(steps) { steps[input] } else { relative_step * max(value.abs(), 1.0) }
    step = exact_step(value, wanted)

    // No input is ever moved by more than two steps, in either direction.
    if step == 0.0 or not (value.abs() + 2.0 * step.abs()).is_finite() { fail :bad_step(input) }
    chosen.push(step)
  }

  chosen
}

// Rounds a step to what adding or subtracting it really changes, so that rounding doesn't spoil a
// slope. It's measured away from 0, where floats may be further apart.
pub fn exact_step(value: F64, wanted: F64) -> F64 {
  ((value.abs() + wanted.abs()) - value.abs()).copysign(wanted)
}

// Returns between a quarter and all of each step. Its sign is kept, in case its input is at a
// bound.
pub fn random_shares(steps: [F64], edit rng: random.Rng) -> List<F64> {
  steps.map(step => (0.25 + 0.75 * rng.float()) * step)
}

// Every call of the user's function goes through here, so that claims can count them. The number
// of outputs is none if it isn't known yet. Only a trial's outputs may be NaNs or infinities.
pub fn evaluate<E>(
  f: fn([F64]) -> List<F64> fails E,
  point: [F64],
  output_count: Size?,
  is_trial: Bool = false,
) -> List<F64> fails E | Problem {
  claim if succeeds and output_count is some(expected) { result.size == expected }

  outputs = f(point)
  if output_count is some(expected) and outputs.size != expected {
    fail Problem.wrong_output_count(expected, outputs.size)
  }

  if not is_trial and outputs.find_where(value => not value.is_finite()) is some(output) {
    fail Problem.output_not_finite(output)
  }

  outputs
}

// Returns x with some of its inputs moved by a multiple of their steps.
pub fn nudged(x: [F64], inputs: [Int], steps: [F64], multiple: F64) -> List<F64> {
  claim result.size == x.size
  claim every input, value in x {
    identical(
      result[input],
      if inputs.has(input) { value + multiple * steps[input] } else { value },
    )
  }

  var point = copy x
  for input in inputs { point[input] = x[input] + multiple * steps[input] }
  point
}
