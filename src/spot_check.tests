import ./discovery { complete_pattern }
import ./grouping { Kind }
import ./helpers { counted, one_output, plan_for, right_verdict }
import ./pattern { Pattern }
import ./plan { Options, Plan }
import ./samples { Index, coupled_gradient, linear, random_point, waves }

test "the spot check names just the outputs that lack an entry" (
  given: List<(Index, Index)>,
  missed: List<(Index, Index)>,
  scheme: Scheme,
) {
  pattern = samples.square_of(given)
  truth = samples.square_of(given + missed)
  found = Plan.for_jacobian(pattern, scheme).estimate(random_point(8, 1), x => linear(truth, x))
  expect found.check == right_verdict(pattern, truth)
}

test "one missed entry is found among ten thousand outputs" {
  // Input 7001 is in the same group as one of the output's own, so its effect is credited to that.
  pattern = Pattern.banded(10_000, 1, 1)
  truth = pattern.union(Pattern.new(10_000, 10_000, [Entry { output: 42, input: 7001 }]))
  plan = Plan.for_jacobian(pattern, each(Scheme.all))
  found = plan.estimate(random_point(10_000, 1), x => waves(truth, x))
  expect found.check == :incomplete([42])
  expect found.matrix() fails :incomplete_pattern([42])
}

test "a missed entry that's a hundredth of its neighbors is found" {
  plan = Plan.for_jacobian(Pattern.banded(6, 0, 0), each(Scheme.all))
  found = plan.estimate(
    random_point(6, 1),
    x => List.filled_by(6, i => x[i].exp() + if i == 2 { 0.01 * x[5] } else { 0.0 }),
    Options { seed: each(0..20) },
  )
  expect found.check == :incomplete([2])
}

test "a missed entry is found though its input is far smaller than the output's other" {
  (scheme, large) = each((Scheme.forward, 1e4), (Scheme.central, 1e4), (Scheme.central, 1e6))
  plan = Plan.for_jacobian(Pattern.banded(2, 0, 0), scheme)
  found = plan.estimate([each(large, -large), 1.0], x => [x[0] + x[1], x[1]])
  expect found.check == :incomplete([0])
}

test "equal steps find a missed entry that default ones are too unequal to show" {
  plan = Plan.for_jacobian(Pattern.banded(2, 0, 0), each(Scheme.all))
  found = plan.estimate([1e9, 1.0], x => [x[0] + x[1], x[1]], Options { steps: [0.1, 0.1] })
  expect found.check == :incomplete([0])
}

fn first_outputs(count: Size) -> List<Int> { List.filled_by(count, output => output) }

test "a tiny step, or no tolerance, doesn't get an output blamed for the prediction's rounding" {
  plan = Plan.for_jacobian(Pattern.banded(500, 0, 0), each(Scheme.all))
  step = each(0.7, -0.7)
  steps = List.filled_by(500, i => if i == 0 { 1e-30 } else { step })
  found = plan.estimate(
    List.filled(500, 0.0),
    x => List.filled_by(500, i => x[i] * F64(i) / 7.0),
    Options { steps, tolerance: each(1e-4, 0.0) },
  )
  expect found.check == :inconclusive(first_outputs(500))
}

test "a Hessian's missed entry names both its outputs, and at most their neighbors" (
  given: List<(Index, Index)>,
  a: Index,
  b: Index,
  scheme: Scheme,
) {
  pattern = samples.square_of(given).symmetric()
  truth = samples.square_of(given + [(a, b)]).symmetric()
  found = Plan.for_hessian(pattern, scheme).estimate(random_point(8, 1), x => linear(truth, x))
  if pattern.has(a, b) {
    expect found.check == :passed
  } else {
    :incomplete(named) = found.check else panic("the missed entry wasn't noticed")
    expect named.has(a) and named.has(b)
    expect named.all(output => truth.has(output, a) or truth.has(output, b))
  }
}

// Functions whose differences are mostly curvature or rounding, at least where the inputs are 0.
type Awkward =
  | square
  | product
  | saddle
  | cube
  | steep
  | offset
  | versine
  | saturated
  | coarse
  | tiny
  | huge
  | constant

fn awkward(kind: Awkward, a: F64, b: F64) -> F64 {
  match kind {
    :square => a * a + b * b
    :product => a * b
    :saddle => a * a - 2.0 * b * b
    :cube => a * a * a - b * b * a
    :steep => (50.0 * a - 30.0 * b).exp()
    :offset => 1e6 + a.sin() + b
    :versine => 9.81 * (1.0 - a.cos())
    :saturated => (5.0 * a + 3.0 * b).tanh() - 1.0
    :coarse => (1e7 + a) - 1e7
    :tiny => 1e-200 * (a.sin() + b)
    :huge => 1e200 * (a.sin() + b)
    :constant => 7.0
  }
}

test "a complete pattern isn't blamed, however awkward the function" {
  kind = each(Awkward.all)
  point = each(List.filled(500, 0.0), random_point(500, 4))
  plan = Plan.for_jacobian(Pattern.banded(500, 1, 0), each(Scheme.all))
  found = plan.estimate(point, x => List.filled_by(500, i => awkward(kind, x[i], x[max(i - 1, 0)])))
  expect found.check is :passed | :inconclusive(_)
  if kind is :steep | :tiny | :huge { expect found.check == :passed }
}

test "squared differences aren't blamed at a point where the inputs are all equal" {
  plan = Plan.for_jacobian(Pattern.banded(1000, 1, 0))
  found = plan.estimate(
    List.filled(1000, 0.5),
    x => List.filled_by(1000, i => (x[i] - x[max(i - 1, 0)]).powi(2)),
  )
  expect found.check == :inconclusive(first_outputs(1000))
}

test "inner rounding raises a known false alarm, and the unchecked matrix still has the slopes" {
  found = one_output(2, :central).estimate([30.0, 1.0], x => [x[1] * (1.0 + (-x[0]).exp()).ln()])
  expect found.check == :incomplete([0])
  expect found.matrix() fails :incomplete_pattern([0])
  for input in 0..2 {
    expect found.unchecked_matrix.get(0, input).is_near(0.0, 1e-12)
  }
}

fn morse_bonds(x: [F64]) -> List<F64> {
  List.filled_by(x.size - 1, i => (1.0 - (x[i] - x[i + 1]).exp()).powi(2))
}

test "Morse bonds at rest raise known false alarms, to which mending adds nothing" {
  pattern = Pattern.of_rows(10_001, List.filled_by(10_000, i => [i, i + 1]))
  zeros = List.filled(10_001, 0.0)
  found = Plan.for_jacobian(pattern, :central).estimate(zeros, morse_bonds)
  :incomplete(named) = found.check else panic("README.md says that some outputs are named")
  expect 30 <= named.size <= 40
  expect complete_pattern(pattern, named, zeros, morse_bonds) == pattern
  expect found.unchecked_matrix.values.all(slope => slope.is_near(0.0, 1e-10))
}

type Power = Int where 2 <= it <= 6
type Weight = Int where -3 <= it <= 3
type Decades = Int where 0 <= it <= 12

// Such a function doesn't bend, or change at all, along a direction whose weighted sum is 0.
test "a complete pattern isn't blamed for any power of a weighted sum, however near 0 that is" (
  power: Power,
  a: Weight,
  b: Weight,
  c: Weight,
  nearness: Decades,
  scheme: Scheme,
) {
  offset = F64(10).powi(-nearness)
  plan = Plan.for_jacobian(Pattern.banded(1000, 2, 0), scheme)
  found = plan.estimate(List.filled(1000, 0.0), x => List.filled_by(1000, i => {
    sum = F64(a) * x[i] + F64(b) * x[max(i - 1, 0)] + F64(c) * x[max(i - 2, 0)]
    (sum + offset).powi(power)
  }))

  expect found.check is :passed | :inconclusive(_)
}

test "the Hessian of springs that are slack at rest isn't blamed, even if they only pull" {
  (scheme, least_stretch) = (each(Scheme.all), each(-1.0, 0.0))
  pattern = Pattern.of_rows(4000, List.filled_by(4000, i => [i, i ^ 1]))
  found = Plan.for_hessian(pattern, scheme).estimate(List.filled(4000, 0.5), x => {
    List.filled_by(4000, i => {
      tension = max(x[i & ~1] - x[i | 1], least_stretch).powi(3)
      if i % 2 == 0 { tension } else { -tension }
    })
  })

  expect found.check == :inconclusive(first_outputs(4000))
}

test "a Hessian isn't blamed though its inputs' sizes are far apart" {
  // A slope that's read along a small input has that step's error, magnified by a large one's step.
  pattern = Pattern.banded(200, 1, 1)
  point = List.filled_by(200, i => F64(i).sin() * if i % 2 == 0 { 1.0 } else { 1e6 })
  found = Plan.for_hessian(pattern, each(Scheme.all)).estimate(point, x => linear(pattern, x))
  expect found.check is :passed | :inconclusive(_)
}

test "a Hessian's output isn't blamed for being too large to show its slope" {
  offset = each(1e13, -1e13)
  plan = Plan.for_hessian(Pattern.banded(2, 1, 1), each(Scheme.all))
  expect plan.estimate([1.0, 2.0], x => [offset + x[1], x[0]]).check == :inconclusive([0])
}

test "declared noise is let off, even if it all goes into the slopes and leaves no bend" {
  pattern = Pattern.banded(200, 4, 4)
  plan = Plan.for_jacobian(pattern)
  var calls = 0
  found = plan.estimate(
    List.filled(200, 0.0),
    x => {
      error = if 1 <= calls <= plan.groups.size { 1e-6 } else { 0.0 }
      calls += 1
      linear(pattern, x).map(output => output + error)
    },
    Options { noise: 1e-6 },
  )

  expect found.check == :inconclusive(first_outputs(200))
}

test "declared noise at the point is let off, though it goes into every slope of a long row" {
  // The check's calls happen to be off by as much as the first, so they show no bend.
  plan = Plan.for_jacobian(Pattern.of_rows(100, [List.filled_by(100, input => input)]))
  var calls = 0
  found = plan.estimate(
    List.filled(100, 0.0),
    x => {
      error = if 1 <= calls <= plan.groups.size { -1e-9 } else { 1e-9 }
      calls += 1
      [x.sum() + error]
    },
    Options { noise: 1e-9 },
  )

  expect found.check == :inconclusive([0])
}

type Sign = Int where -1 <= it <= 1
type RowLength = Int where 1 <= it <= 150

test "a complete pattern isn't blamed however its declared noise falls, and however long its rows" (
  length: RowLength,
  kind: Kind,
  scheme: Scheme,
  at_point: Sign,
  ahead: Sign,
  behind: Sign,
  in_check: Sign,
) {
  pattern = Pattern.banded(length, length, length)
  plan = plan_for(kind, pattern, scheme)
  var calls = 0
  found = plan.estimate(
    List.filled(length, 0.0),
    x => {
      calls += 1
      sign = if calls == 1 {
        at_point
      } else if calls > 1 + plan.groups.size * scheme.calls_per_group {
        in_check
      } else if x.sum() > 0.0 {
        ahead
      } else {
        behind
      }

      List.filled(length, x.sum() + F64(sign) * 1e-6)
    },
    Options { noise: 1e-6, steps: List.filled(length, 1e-3) },
  )

  expect found.check is :passed | :inconclusive(_)
  if length <= 10 and at_point == in_check { expect found.check == :passed }
}

test "a Hessian's small output isn't blamed for the rounding in a large one" {
  pattern = Pattern.banded(200, 1, 1)
  found = Plan.for_hessian(pattern, each(Scheme.all)).estimate(random_point(200, 5), x => {
    var gradient = coupled_gradient(pattern, x)
    for output in 0..200 by 2 { gradient[output] += 1e7 }
    gradient
  })

  expect found.check is :passed | :inconclusive(_)
}

test "a function that isn't a gradient fails a Hessian's check" {
  found = Plan.for_hessian(Pattern.banded(2, 1, 1)).estimate([1.0, 2.0], x => [x[1], -x[0]])
  expect found.check is :incomplete(_)
}

test "an output that stands still is named if its mirror image says that it should move" {
  plan = Plan.for_hessian(Pattern.banded(2, 1, 1), each(Scheme.all))
  found = plan.estimate([1.0, 2.0], x => [0.0, x[0] + x[1]], Options { seed: each(0..10) })
  expect found.check == :incomplete([0])
}

test "an output that really is constant passes a Hessian's check, if it has no entries" {
  (pattern, expected) = each(
    (Pattern.of_rows(2, [[], [1]]), SpotCheck.passed),
    (Pattern.banded(2, 1, 1), SpotCheck.inconclusive([0])),
  )
  plan = Plan.for_hessian(pattern, each(Scheme.all))
  expect plan.estimate([1.0, 2.0], x => [3.0, x[1] * x[1]]).check == expected
}

test "an output that jumps for its group, and not in the check, is taken to be coarse" {
  // Only the group's nudge lands on the jump. In a Hessian, its slope is mirrored to output 0.
  (kind, scheme) = (each(Kind.all), each(Scheme.all))
  pattern = Pattern.banded(2, 1, 1)
  plan = plan_for(kind, pattern, scheme)
  found = plan.estimate([0.0, 0.0], x => [x[0], if x[0] == 1.0 { 1e-3 } else { 0.0 }], Options {
    steps: [1.0, each(8.0, -0.125)],
  })

  expect found.check == :inconclusive([1])
  expect found.matrix().get(1, 0) == 1e-3 / scheme.span
}

test "a faint missed entry is let off by the noise or the tolerance" {
  plan = Plan.for_jacobian(Pattern.banded(2, 0, 0))
  (options, expected) = each(
    (Options {}, SpotCheck.incomplete([0])),
    (Options { noise: 2e-11 }, SpotCheck.passed),
    (Options { tolerance: 0.01 }, SpotCheck.passed),
    (Options { noise: 1e-9 }, SpotCheck.inconclusive([0, 1])),
    (Options { tolerance: 0.1 }, SpotCheck.inconclusive([0, 1])),
  )
  expect plan.estimate([1.0, 1.0], x => [x[0] + 0.01 * x[1], x[1]], options).check == expected
}

test "a mismatch or an allowance that isn't a number counts against its output" {
  nan = F64.nan()
  evidence = Evidence { mismatches: [nan, 1.0, 1.0], bends: [0.0; 3], changes: [1.0; 3] }
  expect evidence.judge([1.0, 1.0, nan], [false; 3]) == :incomplete([0, 2])
}

test "the check can't tell for an output that was off by much, though its allowance is narrow" {
  steps: List<F64> = [1.0, 1.0]
  plan = Plan.for_jacobian(Pattern.banded(2, 0, 0))
  slopes = plan.estimate([0.0, 0.0], x => copy x, Options { steps }).unchecked_matrix
  evidence = Evidence { mismatches: [0.01, 0.1], bends: [0.0; 2], changes: [1.0; 2] }
  zeros: List<F64> = [0.0, 0.0]
  subject = Subject {
    x: zeros,
    outputs: zeros,
    steps,
    slopes,
    sources: plan.pattern.entries,
    scheme: :forward,
    tolerance: 1e-4,
    noise: 0.0,
  }

  expect evidence.allowances(subject, :as_seen).all(allowance => allowance.is_near(1e-4, 1e-12))
  expect evidence.could_tell(subject) == [true, false]
}

// A function whose every other output has one known slope, and one that its pattern lacks.
data MissedSlope {
  scheme: Scheme = :forward,
  directions: Size = 2,
  // The missed slope, as a share of the known one.
  missed: F64 = 1.0,
  // The known input's size. The missed one is 1.
  known_size: F64 = 1.0,
  // The outputs' second derivative along their known inputs.
  curvature: F64 = 0.0,
  options: Options = Options {},
}

// Each output draws its own shares of the steps, so one estimate makes two thousand trials.
fn MissedSlope.percent_noticed(self) -> F64 {
  plan = Plan.for_jacobian(Pattern.banded(4000, 0, 0), @scheme, @directions)
  found = plan.estimate(
    List.filled_by(4000, i => if i % 2 == 0 { @known_size } else { 1.0 }),
    x => List.filled_by(4000, i => {
      if i % 2 == 1 { return x[i] }
      x[i] + @curvature / 2.0 * (x[i] - @known_size).powi(2) + @missed * x[i + 1]
    }),
    @options,
  )

  :incomplete(named) = found.check else return 0.0
  expect named.all(output => output % 2 == 0)
  F64(named.size) / 20.0
}

test "a missed slope is noticed as often as README.md says" {
  scheme = each(Scheme.all)
  expect MissedSlope { scheme }.percent_noticed() >= 99.9
  expect MissedSlope { scheme, missed: 1e-2 }.percent_noticed() >= 99.0
  expect MissedSlope { scheme, missed: 1e-3 }.percent_noticed() >= 90.0
  expect MissedSlope { scheme, missed: 1e-4 }.percent_noticed() == 0.0
}

test "a missed slope is noticed though it cancels the known one, and the output barely moves" {
  expect MissedSlope { scheme: each(Scheme.all), missed: -1.0, curvature: 1.0 }.percent_noticed()
    >= 99.9
}

test "a missed slope is noticed along an input that's far smaller than the known one" {
  expect MissedSlope { known_size: 1e4 }.percent_noticed() >= 95.0
  expect MissedSlope { known_size: 1e2, missed: 1e-2 }.percent_noticed() >= 95.0
  expect MissedSlope { scheme: :central, known_size: 1e6 }.percent_noticed() >= 95.0
}

test "curvature and declared noise hide only a slope that's faint beside them" {
  expect MissedSlope { curvature: 1e4 }.percent_noticed() >= 90.0
  expect MissedSlope { scheme: :central, curvature: 1e4, missed: 1e-2 }.percent_noticed() >= 99.0
  expect MissedSlope { options: Options { noise: 1e-10 } }.percent_noticed() >= 90.0
}

test "each further direction notices more missed slopes" {
  for (directions, least) in [(1, 70.0), (2, 90.0), (4, 99.0)] {
    expect MissedSlope { directions, missed: 1e-3 }.percent_noticed() >= least
  }
}

test "a skipped check takes no calls, and says that it was skipped" {
  plan = Plan.for_jacobian(Pattern.banded(9, 1, 1), check_directions: 0)
  var calls = 0
  found = plan.estimate(random_point(9, 1), x => counted(edit calls, waves(plan.pattern, x)))

  expect found.check == :skipped and calls == 4 and plan.calls() == 4
  expect found.outputs == waves(plan.pattern, random_point(9, 1))
}

test "a long list of outputs is cut short in a message" {
  expect "{Problem.incomplete_pattern([3, 5])}"
    == "the pattern appears incomplete for these outputs: 3, 5"
  expect "{Problem.incomplete_pattern(List.filled_by(25, i => i))}".ends_with("8, 9 and 15 more")
  expect "{SpotCheck.inconclusive(first_outputs(25))}".ends_with("8, 9 and 15 more")
}

expect "{SpotCheck.passed}, {SpotCheck.skipped}" == "passed, skipped"
expect "{SpotCheck.incomplete([4])}" == "the pattern appears incomplete for these outputs: 4"
