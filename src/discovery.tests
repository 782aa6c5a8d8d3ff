// Tests what probing and mending do by any method. Each method's own tests are beside its file.
import ./grouping { Kind }
import ./helpers { Diverged, counted, plan_for, scouting_calls }
import ./samples { Index, linear, random_point, waves }

test "probing finds just the true pattern" (pairs: List<(Index, Index)>, seed: u8) {
  truth = samples.square_of(pairs)
  expect discover_pattern(random_point(8, seed), x => waves(truth, x), ProbeOptions { seed })
    == truth
}

test "a branch that ends just past the point is found" {
  expect discover_pattern([-1e-6], x => [min(x[0], 0.0)]).has(0, 0)
}

test "a branch that's taken elsewhere needs a point of its own" {
  here = discover_pattern([1.0, 0.0], x => [max(x[0], x[1])])
  there = discover_pattern([0.0, 1.0], x => [max(x[0], x[1])])
  expect here == Pattern.of_rows(2, [[0]]) and here.union(there) == Pattern.of_rows(2, [[0, 1]])
}

test "a function that varies by itself is refused, unless its noise is declared" {
  var rng = random.new(1)
  expect discover_pattern([1.0, 2.0], x => [x[0], x[1] + 1e-9 * rng.float()]) fails :not_repeatable(
    1
  )
  found = discover_pattern([1.0, 2.0], x => [x[0], x[1] + 1e-9 * rng.float()], ProbeOptions {
    noise: 1e-9,
  })

  expect found == Pattern.banded(2, 0, 0)
}

test "two calls at one point may differ by twice the noise, and no more" {
  var calls = 0
  expect discover_pattern([1.0], _ => flickering(edit calls), ProbeOptions { noise: 0.5 })
    == Pattern.of_rows(1, [[]])
  expect discover_pattern([1.0], _ => flickering(edit calls), ProbeOptions {
    noise: 0.499,
  }) fails :not_repeatable(0)
}

// Returns 1 and 0 by turns.
fn flickering(edit calls: Int) -> List<F64> {
  calls += 1
  [F64(calls % 2)]
}

test "probing nudges an input by about a ten-thousandth of its size" {
  var farthest = 0.0
  _ = discover_pattern([-100.0], x => {
    farthest = max(farthest, x[0] + 100.0)
    [x[0]]
  })

  expect 0.005 <= farthest <= 0.02
}

test "probing keeps to the side that its steps are on" {
  expect discover_pattern([1.0], x => [(1.0 - x[0]).sqrt()]) fails :output_not_finite(0)
  expect discover_pattern([1.0], x => [(1.0 - x[0]).sqrt()], ProbeOptions { steps: [-0.01] })
    .has(0, 0)
}

test "probing the outputs that a spot check names completes a pattern" (
  given: List<(Index, Index)>,
  missed: List<(Index, Index)>,
  kind: Kind,
) {
  pattern = samples.square_of(given)
  whole = samples.square_of(given + missed)
  truth = if kind is :hessian { whole.symmetric() } else { whole }
  plan = plan_for(kind, pattern, :forward)
  point = random_point(8, 1)
  named = if plan.estimate(point, x => linear(truth, x)).check is :incomplete(outputs) {
    outputs
  } else {
    []
  }

  expect complete_pattern(plan.pattern, named, point, x => linear(truth, x)) == truth
}

test "completing leaves the other outputs alone" {
  truth = Pattern.banded(3, 2, 2)
  found = complete_pattern(Pattern.banded(3, 0, 0), [1], random_point(3, 1), x => linear(truth, x))
  expect found == Pattern.of_rows(3, [[0], [0, 1, 2], [2]])
}

test "mending takes its outputs in any order, and with repeats" {
  size = each(3, 20)
  found = complete_pattern(
    Pattern.of_rows(size, [[0], [1], [2]]),
    [2, 0, 2],
    List.filled(size, 1.0),
    x => [x[0] + x[1], x[1] + x[2], x[2] + x[0]],
  )

  expect found == Pattern.of_rows(size, [[0, 1], [1], [0, 2]])
}

test "completing doesn't pay for an output that it wasn't asked about" {
  truth = samples.arrowhead(256)
  guess = Pattern.new(256, 256, truth.entries.filter(entry => entry.output != 3))
  var calls = 0
  found =
    complete_pattern(guess, [3], random_point(256, 1), x => counted(edit calls, linear(truth, x)))

  expect found == truth
  expect calls <= 64 + scouting_calls
}

test "completing refuses an output or a point that the pattern doesn't have" {
  pattern = Pattern.banded(1, 0, 0)
  expect complete_pattern(pattern, [1], [0.0], x => [x[0]]) fails :no_such_output(1)
  expect complete_pattern(pattern, [-1], [0.0], x => [x[0]]) fails :no_such_output(-1)
  expect complete_pattern(pattern, [0], [], x => [x[0]]) fails :wrong_input_count(1, 0)
}

test "probing refuses a bad point or step before any call" {
  (value, step, expected): (F64, F64, Problem) = each(
    (F64.nan(), 1.0, :input_not_finite(0)),
    (1.0, 1e-30, :bad_step(0)),
    // This moves its input, but the share of it that's drawn for input 2 doesn't.
    (1.0, 2.3e-16, :bad_step(2)),
    // Two of these fit after the point itself, but not after the one close by.
    (1e308, 3.95e307, :bad_step(0)),
  )
  (point, options) = (List.filled(8, value), ProbeOptions { steps: List.filled(8, step) })
  _ = each(
    discover_pattern(point, _ => panic("the function was called"), options),
    complete_pattern(Pattern.banded(8, 0, 0), [0], point, _ => panic("it was called"), options),
  ) catch problem {
    expect problem == expected
    return
  }

  expect false
}

test "an output that isn't finite ends the probing, whichever call returns it" {
  point = List.filled(each(2, 17), 1.0)
  var total = 0
  _ = discover_pattern(point, x => counted(edit total, [x[0], 0.0]))

  for bad_call in 1..=total {
    var calls = 0
    expect discover_pattern(point, x => {
      calls += 1
      [x[0], if calls == bad_call { F64.nan() } else { 0.0 }]
    }) fails :output_not_finite(1)
  }
}

// Probes a function of one output, or mends that output from no entries.
fn probe_one_output<E>(point: [F64], is_mending: Bool, f: fn([F64]) -> List<F64> fails E) -> Pattern
    fails E | Problem {
  if is_mending {
    return complete_pattern(Pattern.new(1, point.size, []), [0], point, f)
  }

  discover_pattern(point, f)
}

test "the function's own failure ends probing or mending at once, whichever call fails" {
  (point, is_mending) = (List.filled(each(5, 17), 1.0), each(false, true))
  var total = 0
  _ = probe_one_output(point, is_mending, x => counted(edit total, [x[0]]))

  for bad_call in 1..=total {
    var calls = 0
    expect probe_one_output(point, is_mending, x => {
      calls += 1
      if calls == bad_call { fail Diverged {} }
      [x[0]]
    }) fails Diverged {}

    expect calls == bad_call
  }
}

test "an extra output ends the probing at once, whichever call but the first returns it" {
  point = List.filled(each(5, 17), 1.0)
  var total = 0
  _ = discover_pattern(point, x => counted(edit total, [x[0]]))

  for bad_call in 2..=total {
    var calls = 0
    expect discover_pattern(point, x => {
      calls += 1
      List.filled(if calls == bad_call { 2 } else { 1 }, x[0])
    }) fails :wrong_output_count(1, 2)

    expect calls == bad_call
  }

  expect "{Problem.wrong_output_count(1, 2)}" == "expected 1 outputs, but the function returned 2"
}

// Returns the points that probing tries, for a function whose slopes hide one another.
fn points_tried(point: [F64], options: ProbeOptions) -> List<List<F64>> {
  var tried = List<List<F64>>()
  _ = discover_pattern(point, x => {
    tried.push(x)
    List.filled_by(
      x.size - 1,
      i => max((x[i] - point[i]).abs() - 4.0 * (x[i + 1] - point[i + 1]).abs(), 0.0),
    )
  }, options)

  tried
}

test "hidden slopes are sought within two steps, on their side, and alike for one seed" (seed: u8) {
  point = random_point(each(16, 17, 40), seed)
  steps = List.filled_by(point.size, input => if input % 3 == 0 { -0.125 } else { 0.001 })
  tried = points_tried(point, ProbeOptions { steps, seed })
  expect tried == points_tried(point, ProbeOptions { steps, seed })
  for x in tried {
    for input, value in point { expect 0.0 <= (x[input] - value) / steps[input] <= 2.0 }
  }
}

test "an input that isn't nudged keeps its value, even if that's -0" {
  tried = points_tried(List.filled(40, -0.0), ProbeOptions {})
  expect tried.all(x => x.all(value => value.bits() != 0.0.bits()))
}

test "mending no outputs adds nothing" {
  guess = Pattern.banded(each(3, 20), 0, 0)
  expect complete_pattern(guess, [], List.filled(guess.input_count, 1.0), x => x.reversed())
    == guess
}
