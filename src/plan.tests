import ./helpers { Diverged, counted, one_by_one, plan_for, recorded }
import ./samples { Index, linear, random_point, waves, waves_slope, weight }

// With whole numbers for inputs and steps, a linear function's slopes come out exactly.
const whole_point: List<F64> = [3.0, -1.0, 4.0, 0.0, -5.0, 9.0, 2.0, -6.0]
const whole_steps: List<F64> = [1.0, 2.0, -1.0, 4.0, 3.0, -8.0, 5.0, 7.0]

test "each Jacobian entry is recovered, in the announced calls" (
  pairs: List<(Index, Index)>,
  scheme: Scheme,
) {
  pattern = samples.square_of(pairs)
  plan = Plan.for_jacobian(pattern, scheme)
  var calls = 0
  found = plan.estimate(whole_point, x => counted(edit calls, linear(pattern, x)), Options {
    steps: whole_steps,
  })

  expect found.matrix().values == pattern.entries.map(weight)
  expect calls == plan.calls()
}

test "one plan finds a curved function's slopes at several points" {
  (scheme, error) = each((Scheme.forward, 1e-6), (Scheme.central, 1e-9))
  pattern = samples.scattered(300, 1)
  plan = Plan.for_jacobian(pattern, scheme)
  for seed in 0..3 {
    point = random_point(300, seed)
    found = plan.estimate(point, x => waves(pattern, x))
    for at, entry in pattern.entries {
      expect found.matrix().values[at].is_near(waves_slope(entry, point), error)
    }
  }
}

test "a function may have more or fewer outputs than inputs" {
  pattern = each(
    Pattern.of_rows(2, [[0], [], [0, 1], [1]]),
    Pattern.of_rows(5, [[1, 4]]),
    Pattern.of_rows(3, []),
    Pattern.of_rows(0, [[]]),
  )
  found = Plan.for_jacobian(pattern)
    .estimate(List.filled(pattern.input_count, 0.0), x => linear(pattern, x))
  expect found.matrix().values == pattern.entries.map(weight)
}

test "a step grows with its input" {
  value = each(1e20, -1e20)
  found = one_by_one().estimate([value], x => [x[0] * x[0]])
  expect found.matrix().get(0, 0).is_near(2.0 * value, 1e13)
}

test "rounding a nudged input doesn't spoil its slope" {
  steps: List<F64>? = each(none, [3e-16])
  expect one_by_one().estimate([1.1], x => [x[0]], Options { steps }).matrix().values == [1.0]
}

test "rounding on the far side of a central difference doesn't spoil its slope" {
  // Floats are twice as far apart below -1 as above it.
  expect one_by_one(:central)
      .estimate([-1.0], x => [x[0]], Options { steps: [1e-15] })
      .matrix().values
    == [1.0]
}

type Exponent = Int where -60 <= it <= 60
type Spacings = Int where -12 <= it <= 12

test "an input's slope along itself is exactly 1, however near a power of two it is" (
  exponent: Exponent,
  from_power: Spacings,
  step_size: Spacings,
  is_negative: Bool,
  scheme: Scheme,
) {
  power = (if is_negative { -1.0 } else { 1.0 }).ldexp(exponent)
  spacing = power * F64.epsilon() / 2.0
  (value, step) = (power + F64(from_power) * spacing, F64(step_size) * spacing)
  plan = one_by_one(scheme)
  found = plan.estimate([value], x => [x[0]], Options { steps: [step] }) catch problem {
    expect problem == :bad_step(0) and (value + step == value or value - step == value)
    return
  }

  expect found.matrix().values == [1.0]
}

test "an estimate nudges each group in turn by its steps, and nothing else" {
  scheme = each(Scheme.all)
  var visited = List<List<F64>>()
  plan = Plan.for_jacobian(Pattern.of_rows(3, [[0, 1], [1, 2]]), scheme, check_directions: 0)
  _ = plan.estimate([0.0, -1000.0, 2.0], x => recorded(edit visited, x, [x[0] + x[1], x[1] + x[2]]))

  // Each row has how many of each input's default steps a call is from the point.
  unit = if scheme is :forward { 1.49e-8 } else { 6.055e-6 }
  moves = visited.map(
    x => [x[0], (x[1] + 1000.0) / 1000.0, (x[2] - 2.0) / 2.0].map(
      share => (share / unit).round_to(2)
    )
  )
  expect moves == match scheme {
    :forward => [[0.0, 0.0, 0.0], [1.0, 0.0, 1.0], [0.0, 1.0, 0.0]]
    :central => [
      [0.0, 0.0, 0.0],
      [1.0, 0.0, 1.0],
      [-1.0, 0.0, -1.0],
      [0.0, 1.0, 0.0],
      [0.0, -1.0, 0.0],
    ]
  }
}

test "forward steps keep to one side of a bound" {
  expect one_by_one().estimate([0.0], x => [x[0].pow(2.5)]).matrix().get(0, 0).is_near(0.0, 1e-6)

  downward = Options { steps: [-1e-8] }
  expect one_by_one().estimate([1.0], x => [(1.0 - x[0]).pow(2.5)]) fails :output_not_finite(0)
  found = one_by_one().estimate([1.0], x => [(1.0 - x[0]).pow(2.5)], downward)
  expect found.matrix().get(0, 0).is_near(0.0, 1e-6)
}

test "a bad point or step is refused before any call" {
  (point, steps, expected): (List<F64>, List<F64>?, Problem) = each(
    ([1.0, 2.0], none, :wrong_input_count(1, 2)),
    ([F64.nan()], none, :input_not_finite(0)),
    ([F64.max_value()], none, :bad_step(0)),
    ([1.0], [], :wrong_step_count(1, 0)),
    ([1.0], [1e-30], :bad_step(0)),
    ([1.0], [F64.nan()], :bad_step(0)),
  )
  _ = one_by_one()
      .estimate(point, _ => panic("the function was called"), Options { steps }) catch problem {
    expect problem == expected
    return
  }

  expect false
}

test "a bad answer from the function is refused" {
  expect one_by_one().estimate([1.0], _ => [1.0, 2.0]) fails :wrong_output_count(1, 2)
  expect one_by_one().estimate([1.0], _ => []) fails :wrong_output_count(1, 0)
  expect one_by_one().estimate([0.0], x => [1.0 / x[0]]) fails :output_not_finite(0)
  expect one_by_one().estimate([0.0], x => [x[0].sign() * 1e305]) fails :slope_not_finite(0, 0)
}

test "the function's own failure is passed on" {
  expect one_by_one().estimate([1.0], x => {
    if x[0] > 1.0 { fail Diverged {} }
    [x[0]]
  }) fails Diverged {}
}

test "each Hessian entry is recovered, in the announced calls" (
  pairs: List<(Index, Index)>,
  scheme: Scheme,
) {
  given = samples.square_of(pairs)
  pattern = given.symmetric()
  plan = Plan.for_hessian(given, scheme)
  var calls = 0
  found = plan.estimate(whole_point, x => counted(edit calls, linear(pattern, x)), Options {
    steps: whole_steps,
  })

  expect found.matrix().pattern.entries == pattern.entries
  expect found.matrix().values == pattern.entries.map(weight)
  expect calls == plan.calls()
}

test "a curved function's Hessian is accurate and exactly symmetric" {
  (scheme, error) = each((Scheme.forward, 1e-5), (Scheme.central, 1e-8))
  scattered = samples.scattered(100, 2).union(Pattern.banded(100, 0, 0)).symmetric()
  pattern = each(samples.grid(10), samples.arrowhead(30), scattered)
  point = random_point(pattern.input_count, 3)
  found =
    Plan.for_hessian(pattern, scheme).estimate(point, x => samples.coupled_gradient(pattern, x))

  var exact = Map<Entry, F64>()
  for entry in pattern.entries {
    slope = -(point[entry.output] + point[entry.input]).sin()
    exact.get_or_insert(entry, 0.0) += slope
    exact.get_or_insert(Entry { ..entry, input: entry.output }, 0.0) += slope
  }

  for entry in pattern.entries {
    expect found.matrix()
      .get(entry.output, entry.input)
      .is_near(exact.get(entry) else F64.nan(), error)
    expect found.matrix().get(entry.output, entry.input)
      == found.matrix().get(entry.input, entry.output)
  }
}

test "a Hessian's pattern has to be square" {
  expect Plan.for_hessian(Pattern.of_rows(2, [[0]])) fails :not_square
}

test "a plan tries as many directions as it was asked to, and announces their calls" {
  (scheme, directions) = (each(Scheme.all), each(0, 1, 5))
  band = Pattern.banded(8, 1, 1)
  plan = plan_for(each(Kind.all), band, scheme, directions)
  var calls = 0
  found = plan.estimate(whole_point, x => counted(edit calls, linear(band, x)))

  expect calls == if scheme is :forward { 4 + 2 * directions } else { 7 + 3 * directions }
  expect plan.calls() == calls
  expect found.check == if directions == 0 { :skipped } else { :passed }
}
