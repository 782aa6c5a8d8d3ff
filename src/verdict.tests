// Tests that the spot check only passes an estimate if it could have seen a missed entry.
import random
import ./grouping { Kind }
import ./helpers { Miss, counted, plan_for }
import ./pattern { Pattern }
import ./plan { Options, Plan }
import ./samples { exp_band, rising_point, second_differences }
import ./sampling { Scheme }
import ./spot_check { SpotCheck }

fn without_second_input(scheme: Scheme = :forward) -> Plan {
  Plan.for_jacobian(Pattern.of_rows(2, [[0]]), scheme)
}

test "a missed input with an infinite slope doesn't pass as curvature" {
  var calls = 0
  found =
    without_second_input().estimate([1.0, 0.0], x => counted(edit calls, [x[0] + x[1].sqrt()]))

  expect found.check == :inconclusive([0]) and calls == 6
  expect found.matrix().values == [8193.0]
}

fn rounded_to_f32(x: [F64]) -> List<F64> { [F64(F32(3.0 * x[0])), F64(F32(x[1] * x[1]))] }

test "outputs that are too coarse for their steps don't pass with slopes of 0" {
  found = Plan.for_jacobian(Pattern.banded(2, 0, 0)).estimate([1.0, 2.0], rounded_to_f32)
  expect "{found.check}" == "the spot check couldn't tell for these outputs: 0, 1"
}

test "a missed input seldom passes, however large a constant is added to its output" {
  plan = without_second_input(each(Scheme.all))
  offset = F64(10).powi(each(0..=12))
  checks = List.filled_by(
    1000,
    seed => plan.estimate([1.0, 1.0], x => [offset + x[0] + x[1]], Options { seed }).check,
  )

  expect checks.count(check => check is :passed) <= 50
}

// The ways in which a missed slope can be hidden.
type Blur =
  | offset
  | lost_digits
  | curvature
  | large_input
  | declared_noise
  | undeclared_noise
  | tolerance
  | small_step
  | underflow

// A blur's size, as a power of two.
type Severity = Int where 0 <= it <= 52

// Returns an output whose slopes along two inputs are equal, from how far each input has moved.
fn Blur.output(self, size: F64, a: F64, b: F64, edit rng: random.Rng) -> F64 {
  match self {
    :offset => size + a + b
    :lost_digits => (size + a + b) - size
    :curvature => a + b + size * (a * a + b * b * b)
    :declared_noise | :undeclared_noise => a + b + (2.0 * rng.float() - 1.0) / size
    :underflow => (a + b) * F64.smallest_normal() / size
    :large_input | :tolerance | :small_step => a + b
  }
}

fn Blur.options(self, size: F64) -> Options {
  match self {
    :declared_noise => Options { noise: 1.0 / size }
    :tolerance => Options { tolerance: 1.0 / size }
    :small_step => Options { steps: [1.0 / size, 1.0 / size] }
    else => Options {}
  }
}

// Counts the seeds of 400 that pass, for a pattern that lacks output 0's slope along input 1.
fn count_passes(blur: Blur, severity: Severity, miss: Miss, scheme: Scheme, sign: F64) -> Int {
  size = 1.0.ldexp(severity)
  point: List<F64> = [if blur is :large_input { size } else { 0.0 }, 1.0]
  plan = miss.plan(scheme)
  var rng = random.new(-1), passes = 0
  for seed in 0..400 {
    found = plan.estimate(
      point,
      x => {
        (a, b) = (x[0] - point[0], sign * (x[1] - point[1]))
        first = blur.output(size, a, b, edit rng)
        match miss {
          :credited => [first, b]
          :lost => [first, a + b]
          :mirrored => [first, sign * first]
        }
      },
      Options { ..blur.options(size), seed },
    )

    if found.check is :passed { passes += 1 }
  }

  passes
}

test "a slope as large as its output's largest is missed at most 1 time in 20, whatever hides it" (
  blur: Blur,
  severity: Severity,
  miss: Miss,
  scheme: Scheme,
  is_negative: Bool,
) {
  expect count_passes(blur, severity, miss, scheme, if is_negative { -1.0 } else { 1.0 }) <= 20
}

test "a large slope is missed at most 1 time in 20 where the check's numbers run out of digits" {
  (miss, scheme) = (each(Miss.all), each(Scheme.all))
  (blur, severity) = each((Blur.small_step, 52), (Blur.underflow, 26), (Blur.underflow, 34))
  expect count_passes(blur, severity, miss, scheme, 1.0) <= 20
}

test "a large slope is missed at most 1 time in 20 at any tolerance, where the margin is thinnest" {
  plan = without_second_input(each(Scheme.all))
  tolerance = 0.005 * F64(each(1..=20))
  checks = List.filled_by(
    1000,
    seed => plan.estimate([1.0, 1.0], x => [x[0] + x[1]], Options { seed, tolerance }).check,
  )

  expect checks.count(check => check is :passed) <= 50
}

test "inputs of very different sizes are inconclusive, and equal steps then show what's missing" {
  (steps, expected): (List<F64>?, SpotCheck) =
    each((none, :inconclusive([0])), ([1e-3, 1e-3], :incomplete([0])))
  found = without_second_input().estimate([1e6, 1.0], x => [x[0] + x[1]], Options { steps })
  expect found.check == expected
}

test "coarse outputs pass with steps that are large enough" {
  plan = Plan.for_jacobian(Pattern.banded(2, 0, 0), :central)
  found = plan.estimate([1.0, 2.0], rounded_to_f32, Options { steps: [0.1, 0.1] })
  expect found.check == :passed
  expect found.matrix().get(0, 0).is_near(3.0, 1e-5) and found.matrix().get(1, 1).is_near(4.0, 1e-5)
}

test "declared noise that swamps the steps is inconclusive, even if a row lists every input" {
  plan = plan_for(each(Kind.all), Pattern.banded(1, 0, 0), each(Scheme.all))
  (steps, expected): (List<F64>?, SpotCheck) =
    each((none, :inconclusive([0])), ([0.01], :passed), ([-0.01], :passed))
  expect plan.estimate([1.0], x => [x[0]], Options { steps, noise: 1e-6 }).check == expected
}

test "an incomplete output comes before an inconclusive one, and a constant is neither" {
  (last_row, expected): (List<Int>, SpotCheck) =
    each(([0], :incomplete([3])), ([0, 2], :inconclusive([2])))
  plan = Plan.for_jacobian(Pattern.of_rows(3, [[0], [], [1], last_row]), each(Scheme.all))
  found = plan.estimate([1.0, -1.0, 1.0], x => [x[0], 5.0, max(x[1], 0.0), x[0] + x[2]])
  expect found.check == expected
}

test "an output with no entries is inconclusive if it moved, even just behind the point" {
  (scheme, side) = each((Scheme.forward, 1.0), (Scheme.central, 1.0), (Scheme.central, -1.0))
  plan = Plan.for_jacobian(Pattern.of_rows(1, [[], []]), scheme)
  found = plan.estimate([0.0], x => [5.0, max(side * x[0], 0.0).powi(2)], Options { noise: 1e-6 })
  expect found.check == :inconclusive([1])
}

test "an output with no entries is inconclusive if it moved alike on both sides, with no mismatch" {
  plan = Plan.for_jacobian(Pattern.of_rows(1, [[]]), :central)
  expect plan.estimate([0.0], x => [x[0].abs()]).check == :inconclusive([0])
}

test "an ordinary function of ten thousand inputs passes" {
  (scheme, expected_calls) = each((Scheme.forward, 8), (Scheme.central, 13))
  plan = plan_for(each(Kind.all), Pattern.banded(10_000, 1, 1), scheme)
  var calls = 0
  found = plan.estimate(rising_point(10_000), x => counted(edit calls, exp_band(x)))

  expect found.check == :passed and calls == expected_calls
}

// Among so many outputs, a few happen to barely move along any of the check's directions.
test "a function of ten thousand inputs whose slopes add up to 0 passes, whatever the seed" {
  plan = plan_for(each(Kind.all), Pattern.banded(10_000, 1, 1), each(Scheme.all))
  point = List.filled_by(10_000, i => F64(i).sin())
  for seed in 0..30 {
    expect plan.estimate(point, second_differences, Options { seed }).check == :passed
  }
}

test "slopes that are all curvature never pass, even where they happen to cancel" {
  plan = Plan.for_jacobian(Pattern.of_rows(2, [[0, 1]]), each(Scheme.all))
  power = each(2..=5)
  for seed in 0..1000 {
    found = plan.estimate([1.0, 1.0], x => [(x[0] - x[1]).powi(power)], Options { seed })
    expect found.check == :inconclusive([0])
  }
}

test "a complete pattern passes up to README.md's limits, and is inconclusive well beyond them" {
  (scheme, size, length) = each((Scheme.forward, 1e3, 50), (Scheme.central, 1e5, 200))
  (factor, expected) = each((1, SpotCheck.passed), (100, SpotCheck.inconclusive([0])))
  options = Options { seed: each(0..10) }

  pair = Plan.for_jacobian(Pattern.of_rows(2, [[0, 1]]), scheme)
  large = size * F64(factor)
  expect pair.estimate([1.1, 1.3], x => [large + x[0] + x[1]], options).check == expected
  expect pair.estimate([1.1 * large, 1.3], x => [x[0] + x[1]], options).check == expected

  inputs = List.filled_by(if factor == 1 { length } else { 400 }, input => input)
  row = Plan.for_jacobian(Pattern.of_rows(inputs.size, [inputs]), scheme)
  point = rising_point(inputs.size)
  expect row.estimate(point, x => [x.sum()], options).check == expected
}

test "an output's largest slope may be negative, and may come anywhere in its row" {
  plan = Plan.for_jacobian(Pattern.of_rows(2, [[0, 1]]), each(Scheme.all))
  (a, b) = each((-1.0, 0.0), (0.0, -1.0), (-1.0, 1e-9))
  expect plan.estimate([1.0, 1.0], x => [a * x[0] + b * x[1]]).check == :passed
}

// Expects one output with a complete pattern to be inconclusive, and then to pass with `options`.
fn expect_mended(x: [F64], f: fn([F64]) -> List<F64>, scheme: Scheme, options: Options) {
  pattern = Pattern.of_rows(x.size, [List.filled_by(x.size, input => input)])
  expect Plan.for_jacobian(pattern).estimate(x, f).check == :inconclusive([0])
  expect Plan.for_jacobian(pattern, scheme).estimate(x, f, options).check == :passed
}

test "what README.md says to try next gets a pass" {
  expect_mended([1.1], x => [1e7 + x[0]], :forward, Options { steps: [1e-3] })
  expect_mended([1e6, 1.0], x => [x.sum()], :forward, Options { steps: [1e-3, 1e-3] })
  expect_mended([1.1], x => [F64(F32(x[0].exp()))], :central, Options { steps: [0.01] })
  expect_mended([0.0], x => [(1e5 * x[0]).exp()], :forward, Options { steps: [1e-12] })
  expect_mended(List.filled(400, 1.1), x => [x.sum()], :central, Options { tolerance: 1e-5 })
}
