// Tests the rules that every careful estimate keeps.
import random
import ./grouping { Kind }
import ./helpers { counted, one_by_one, plan_for }
import ./pattern { Entry, Pattern }
import ./plan { Options, Plan }
import ./problem { Problem }
import ./samples { Index, linear, random_point, weight }
import ./sampling { Scheme }

type Directions = Int where 0 <= it <= 3

test "each entry is recovered within its error, in the announced calls" (
  pairs: List<(Index, Index)>,
  kind: Kind,
  scheme: Scheme,
  directions: Directions,
) {
  plan = plan_for(kind, samples.square_of(pairs), scheme, directions)
  var calls = 0
  found =
    plan.careful_estimate(random_point(8, 1), x => counted(edit calls, linear(plan.pattern, x)))

  check_calls = directions * if scheme is :forward { 2 } else { 3 }
  expect calls == plan.careful_calls() and calls == 1 + 50 * plan.groups.size + check_calls
  expect (found.check is :skipped) == (directions == 0) and found.steps.size == 8
  for output in 0..8 {
    for input in 0..8 {
      is_entry = plan.pattern.has(output, input)
      truth = if is_entry { weight(Entry { output, input }) } else { 0.0 }
      error = found.errors().get(output, input)
      expect (found.matrix().get(output, input) - truth).abs() <= error <= 1e-9 * truth
    }
  }
}

type Exponent = Int where -1074 <= it <= 1023
data Number { fraction: i8, exponent: Exponent }

fn Number.value(self) -> F64 { (F64(@fraction) / 64.0).ldexp(@exponent) }

// Expects a careful estimate to refuse just what an ordinary one does, and to keep to its limits.
fn expect_limits_kept(point: [F64], steps: List<F64>?, scheme: Scheme) {
  // The last input has no entries.
  plan = Plan.for_jacobian(Pattern.of_rows(3, [[0], [0, 1]]), scheme)
  _ = plan.estimate(point, _ => [0.0, 0.0], Options { steps }) catch refusal {
    _ = plan.careful_estimate(point, _ => panic("it was called"), Options { steps }) catch problem {
      expect problem == refusal
      return
    }

    panic("it wasn't refused")
  }

  signs = steps.map(given => given.map(step => step.sign())) else [1.0, 1.0, 1.0]
  found = plan.careful_estimate(
    point,
    x => {
      for input, value in point {
        move = x[input] - value
        expect move.abs() <= 0.2 * max(value.abs(), 1.0)
        expect scheme is :central or move * signs[input] >= 0.0
        if steps is some(given) {
          expect move.abs() <= 2.0 * given[input].abs() + 2.0 * F64.epsilon() * value.abs()
        }
      }

      [x[0].atan(), x[0] / 4.0 + x[1] / 4.0]
    },
    Options { steps },
  )

  expect found.steps.map(step => step.sign()) == signs
  expect plan.estimate(point, _ => [0.0, 0.0], Options { steps: found.steps }) succeeds
}

test "it keeps its limits and signs at any point, and an ordinary estimate accepts its steps" (
  point: [Number; 3],
  steps: [Number; 3]?,
  scheme: Scheme,
) {
  given = steps.map(numbers => numbers.map(number => number.value()))
  expect_limits_kept(point.map(number => number.value()), given, scheme)
}

test "so it does with steps from a float's spacing to far over a fifth, and near overflow" {
  (step, scheme) = (each(2e-16, 7e-16, 1e-8, 0.1, 0.19, 50.0), each(Scheme.all))
  expect_limits_kept([1.0, -1.0, 0.0], [step, -step, each(step, -step)], scheme)
  expect_limits_kept([1.79e308, -1.79e308, 5e-324], none, scheme)
}

test "a bad point or step is refused as an ordinary estimate refuses it" {
  (point, steps): (List<F64>, List<F64>?) = each(
    ([1.0], none),
    ([1.0, F64.nan(), 1.0], none),
    ([1.0, 1.0, F64.max_value()], none),
    ([1.0, 1.0, 1.0], [0.1]),
    ([1.0, 1.0, 1.0], [0.1, 1e-30, 0.1]),
    ([1.0, 1.0, 1.0], [0.1, 0.1, 1e308]),
  )
  expect_limits_kept(point, steps, each(Scheme.all))
}

test "an output that leaves its domain rules out those steps for it alone" {
  plan = Plan.for_jacobian(Pattern.of_rows(1, [[0], [0], []]), each(Scheme.all), 0)
  found = plan.careful_estimate([0.0], x => {
    [(1e-6 - x[0]).sqrt(), 1e9 + x[0], if x[0] == 0.0 { 1.0 } else { F64.infinity() }]
  })

  expect found.matrix().get(0, 0).is_near(-500.0, 1e-3) and found.errors().get(0, 0) < 1e-3
  expect found.matrix().get(1, 0).is_near(1.0, 1e-4) and found.errors().get(1, 0) < 1e-4
}

test "the steps that are found keep the spot check inside the domain" {
  (bound, scheme) = (0.01 * F64(each(1..=20)), each(Scheme.all))
  found = one_by_one(scheme)
    .careful_estimate([0.0], x => [if x[0].abs() < bound { 1e6 + x[0] } else { F64.nan() }])
  expect found.check == :passed
}

test "it fails, naming the output, if that isn't finite at the point or in the spot check" {
  plan = Plan.for_jacobian(Pattern.banded(2, 0, 0), each(Scheme.all))
  bad_call = each(1, 52, plan.careful_calls())
  var calls = 0
  expect plan.careful_estimate([1.0, 1.0], x => {
    calls += 1
    [x[0], if calls == bad_call { F64.nan() } else { x[1] }]
  }) fails :output_not_finite(1)

  expect calls == bad_call
}

test "an entry needs three steps, and a trial needs the right number of outputs" {
  plan = Plan.for_jacobian(Pattern.banded(2, 0, 0), check_directions: 0)
  var calls = 0
  good_calls = each(3, 4)
  _ = plan.careful_estimate([1.0, 1.0], x => {
    calls += 1
    [x[0], if calls <= good_calls { x[1] } else { F64.nan() }]
  }) catch problem {
    expect good_calls == 3 and problem == :output_not_finite(1)
    return
  }

  expect good_calls == 4
  expect plan.careful_estimate([1.0, 1.0], x => if x[0] == 1.0 {
    copy x
  } else {
    []
  }) fails :wrong_output_count(2, 0)
}

test "a slope that overflows at every step is refused" {
  expect one_by_one(each(Scheme.all))
    .careful_estimate([0.0], x => [x[0].sign() * 1e308]) fails :slope_not_finite(0, 0)
}

test "a function may have no inputs or no outputs" {
  pattern = each(Pattern.of_rows(3, []), Pattern.of_rows(0, [[]]))
  found = Plan.for_jacobian(pattern, each(Scheme.all))
    .careful_estimate(List.filled(pattern.input_count, 0.0), x => linear(pattern, x))
  expect found.check == :passed and found.steps.size == pattern.input_count
}

test "an input keeps its usual step if that suits, so a product passes" {
  (scheme, usual) = each((Scheme.forward, 1.49e-8), (Scheme.central, 6.06e-6))
  plan = Plan.for_jacobian(Pattern.of_rows(2, [[0, 1]]), scheme)
  found = plan.careful_estimate([0.7, 0.9], x => [x[0] * x[1]])
  expect found.check == :passed and found.steps.all(step => (step / usual).is_near(1.0, 0.01))
}

test "where an input's outputs want different steps, it gets the smaller" {
  plan = Plan.for_jacobian(Pattern.of_rows(1, [[0], [0]]), each(Scheme.all))
  found = plan.careful_estimate([0.3], x => [1e9 + x[0], (1e4 * x[0]).sin()])
  expect 1e-12 < found.steps[0] < 1e-7
}

test "the spot check takes the steps that were found" {
  var last = 0.0
  found = one_by_one(:central).careful_estimate([0.0], x => {
    last = x[0]
    [1e9 + x[0]]
  })

  expect found.steps[0] > 0.01 and 0.25 <= -last / found.steps[0] <= 1.0
}

test "it names just the outputs that lack an entry" (
  given: List<(Index, Index)>,
  missed: List<(Index, Index)>,
  scheme: Scheme,
) {
  (pattern, truth) = (samples.square_of(given), samples.square_of(given + missed))
  lacking = truth.entries.filter(entry => not pattern.has(entry.output, entry.input))
  var expected = lacking.map(entry => entry.output)
  expected.dedup()

  found =
    Plan.for_jacobian(pattern, scheme).careful_estimate(random_point(8, 1), x => linear(truth, x))
  expect found.check == if expected.is_empty() { :passed } else { :incomplete(expected) }
}

test "an input that's left out of a huge output is noticed, wherever the point is" {
  plan = Plan.for_jacobian(Pattern.of_rows(2, [[0]]), each(Scheme.all))
  point: List<F64> = [each(0.002, 0.3, -1.0, 3.0), each(0.05, 0.7, -2.0)]
  offset = each(1e6, 1e9)
  expect plan.careful_estimate(point, x => [offset + x[0] + 2.0 * x[1]]).check == :incomplete([0])
}

test "a slope as large as its output's largest is missed at most 1 time in 20" {
  (scheme, size) = (each(Scheme.all), 10.0.powi(each(0..=12)))
  plan = each(
    Plan.for_jacobian(Pattern.of_rows(2, [[0], [1]]), scheme),
    Plan.for_jacobian(Pattern.of_rows(2, [[0], [0, 1]]), scheme),
    Plan.for_hessian(Pattern.banded(2, 0, 0), scheme),
  )
  (offset, bend, noise, second) = each(
    (size, 0.0, 0.0, 0.7),
    (0.0, size, 0.0, 0.7),
    (0.0, 0.0, 1.0 / size, 0.7),
    (0.0, 0.0, 0.0, 1.0 / size),
  )
  var rng = random.new(-1), passes = 0
  for seed in 0..40 {
    found = plan.careful_estimate(
      [0.3, second],
      x => {
        (a, b) = (x[0] - 0.3, x[1] - second)
        [offset + a + b + bend * (a * a + b * b * b) + noise * rng.float(), offset + a + b]
      },
      Options { seed, noise },
    )

    if found.check is :passed { passes += 1 }
  }

  expect passes <= 2
}

test "a slope of 0 at a round number gets a small error, if another input moves its output" {
  plan = Plan.for_jacobian(Pattern.of_rows(2, [[0, 1]]), each(Scheme.all))
  found = plan.careful_estimate([0.0, 1.0], x => [5.0 + x[0] * x[1]])
  expect found.matrix().get(0, 1) == 0.0 and found.errors().get(0, 1) < 1e-12
}

test "but a slope that's too faint to move a coarse output is within its error" {
  plan = Plan.for_jacobian(Pattern.of_rows(2, [[0, 1]]), each(Scheme.all))
  offset = each(0.0, 5.0)
  found =
    plan.careful_estimate([0.0, 0.0], x => [((offset + x[0] + 2e-3 * x[1]) * 1e3).round() / 1e3])
  expect found.matrix().get(0, 1) == 0.0 and 2e-3 <= found.errors().get(0, 1) < 1.0
}
