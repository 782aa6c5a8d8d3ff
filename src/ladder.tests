import ./sampling { choose_steps }

fn steps_of(value: F64, given: F64?, rung_count: Size) -> List<F64> {
  ladder = Ladder.new(value, given, rung_count)
  List.filled_by(rung_count, rung => ladder.step(rung))
}

test "a ladder runs from nearly a fifth of an input, or of 1, to far below the input's own size" {
  (value, top, bottom) =
    each((1.0, 0.19, 1e-13), (1e12, 1.9e11, 0.1), (1e-12, 0.19, 1e-25), (0.0, 0.19, 1e-19))
  steps = steps_of(each(value, -value), none, each(25, 50))
  expect (steps[0] / top).is_near(1.0, 1e-12)
  expect (steps[steps.size - 1] / bottom).is_near(1.0, 0.01)
}

test "inputs of ordinary sizes shrink by one ratio" {
  rung_count = each(25, 50)
  ratio = Ladder.new(each(1e-3, 0.3, -0.7, 40.0, 1e12), none, rung_count).ratio
  expect ratio.is_near(Ladder.new(1.0, none, rung_count).ratio, 1e-12)
}

test "a given step is the top of its ladder, unless it's over the limit" {
  expect steps_of(1.0, -0.125, 25)[0] == -0.125
  expect steps_of(1.0, -10.0, 25)[0].is_near(-0.19, 1e-15)
}

test "the spot check at any lower step stays within the step above it, but for rounding" {
  value = each(0.0, 1e-300, 0.3, -7e9)
  steps = steps_of(value, each(none, 0.1), 25)
  for rung in 1..25 {
    expect 1.7 * steps[rung] < steps[rung - 1] + 2.0 * F64.epsilon() * value.abs()
  }
}

type Exponent = Int where -1074 <= it <= 1023

test "each step keeps its sign and its limits, and an ordinary estimate accepts it" (
  fraction: i8,
  exponent: Exponent,
  step_exponent: Exponent?,
  is_downward: Bool,
) {
  value = (F64(fraction) / 64.0).ldexp(exponent)
  sign = if is_downward and step_exponent is not none { -1.0 } else { 1.0 }
  given = step_exponent.map(power => sign.ldexp(power))

  // A careful estimate refuses these before it makes a ladder.
  _ = choose_steps([value], given.map(step => [step]), 1e-8) catch _ { return }

  for step in steps_of(value, given, each(25, 50)) {
    expect step.sign() == sign and step.abs() <= 0.2 * max(value.abs(), 1.0)
    if given is some(largest) { expect step.abs() <= 2.0 * largest.abs() }
    expect choose_steps([value], [step], 1e-8) succeeds
  }
}
