// Tests how often a careful estimate calls the function, and when it fails.
import ./grouping { Kind }
import ./helpers { Diverged, counted, one_by_one, plan_for }
import ./pattern { Entry, Pattern }
import ./plan { Options, Plan }
import ./samples { Index, linear, random_point, weight }
import ./sampling { Scheme }

type Directions = Int where 0 <= it <= 3

test "a careful estimate recovers each entry within its error, in the announced calls" (
  pairs: List<(Index, Index)>,
  kind: Kind,
  scheme: Scheme,
  directions: Directions,
) {
  plan = plan_for(kind, samples.square_of(pairs), scheme, directions)
  var calls = 0
  found =
    plan.careful_estimate(random_point(8, 1), x => counted(edit calls, linear(plan.pattern, x)))

  check_calls = directions * if scheme is :forward { 2 } else { 3 }
  expect calls == plan.careful_calls() and calls == 1 + 50 * plan.groups.size + check_calls
  expect (found.check is :skipped) == (directions == 0) and found.steps.size == 8
  for output in 0..8 {
    for input in 0..8 {
      is_entry = plan.pattern.has(output, input)
      truth = if is_entry { weight(Entry { output, input }) } else { 0.0 }
      error = found.errors().get(output, input)
      expect (found.matrix().get(output, input) - truth).abs() <= error <= 1e-9 * truth
    }
  }
}

test "a careful estimate's function may have no inputs or no outputs" {
  pattern = each(Pattern.of_rows(3, []), Pattern.of_rows(0, [[]]))
  found = Plan.for_jacobian(pattern, each(Scheme.all))
    .careful_estimate(List.filled(pattern.input_count, 0.0), x => linear(pattern, x))
  expect found.check == :passed and found.steps.size == pattern.input_count
}

test "a careful estimate passes the function's own failure on at once" {
  var calls = 0
  expect one_by_one(each(Scheme.all)).careful_estimate([1.0], x => {
    calls += 1
    if calls == 3 { fail Diverged {} }
    [x[0].ln()]
  }) fails Diverged {}

  expect calls == 3
}

test "a careful estimate refuses a step of 0 before any call" {
  expect one_by_one(:forward).careful_estimate([0.999], _ => panic("it was called"), Options {
    steps: [0.0],
  }) fails :bad_step(0)
}

test "a square root at 0 fails with the central scheme, which leaves it no steps" {
  expect one_by_one(:central).careful_estimate([0.0], x => [x[0].sqrt()]) fails :output_not_finite(
    0
  )
}

test "a careful estimate fails if an output isn't finite at the point or in the spot check" {
  plan = Plan.for_jacobian(Pattern.banded(2, 0, 0), each(Scheme.all))
  bad_call = each(1, 52, plan.careful_calls())
  var calls = 0
  expect plan.careful_estimate([1.0, 1.0], x => {
    calls += 1
    [x[0], if calls == bad_call { F64.nan() } else { x[1] }]
  }) fails :output_not_finite(1)

  expect calls == bad_call
}

test "an entry needs three steps, and a trial needs the right number of outputs" {
  plan = Plan.for_jacobian(Pattern.banded(2, 0, 0), check_directions: 0)
  var calls = 0
  good_calls = each(3, 4)
  _ = plan.careful_estimate([1.0, 1.0], x => {
    calls += 1
    [x[0], if calls <= good_calls { x[1] } else { F64.nan() }]
  }) catch problem {
    expect good_calls == 3 and problem == :output_not_finite(1)
    return
  }

  expect good_calls == 4
  expect plan.careful_estimate([1.0, 1.0], x => if x[0] == 1.0 {
    copy x
  } else {
    []
  }) fails :wrong_output_count(2, 0)
}

test "a slope that overflows at every step is refused" {
  expect one_by_one(each(Scheme.all))
    .careful_estimate([0.0], x => [x[0].sign() * 1e308]) fails :slope_not_finite(0, 0)
}
