// Tests that the spot check only passes an estimate if it could have seen a missed entry.
import random
import ./pattern { Pattern }
import ./plan { Options, Plan }
import ./sampling { Scheme }

fn without_second_input(scheme: Scheme = :forward) -> Plan {
  Plan.for_jacobian(Pattern.of_rows(2, [[0]]), scheme)
}

test "a missed input with an infinite slope doesn't pass as curvature" {
  var calls = 0
  found = without_second_input().estimate([1.0, 0.0], x => {
    calls += 1
    [x[0] + x[1].sqrt()]
  })

  expect found.check == :inconclusive([0]) and calls == 6
  expect found.matrix().values == [8193.0]
}

fn rounded_to_f32(x: [F64]) -> List<F64> { [F64(F32(3.0 * x[0])), F64(F32(x[1] * x[1]))] }

test "outputs that are too coarse for their steps don't pass with slopes of 0" {
  found = Plan.for_jacobian(Pattern.banded(2, 0, 0)).estimate([1.0, 2.0], rounded_to_f32)
  expect "{found.check}" == "the spot check couldn't tell for these outputs: 0, 1"
}

test "a missed input seldom passes, however large a constant is added to its output" {
  plan = without_second_input(each(Scheme.all))
  offset = F64(10).powi(each(0..=12))
  checks = List.filled_by(
    1000,
    seed => plan.estimate([1.0, 1.0], x => [offset + x[0] + x[1]], Options { seed }).check,
  )

  expect checks.count(check => check is :passed) <= 50
}

// The ways in which a missed slope can be hidden.
type Blur =
  | offset
  | lost_digits
  | curvature
  | large_input
  | declared_noise
  | undeclared_noise
  | tolerance
  | small_step
  | underflow

// A blur's size, as a power of two.
type Severity = Int where 0 <= it <= 52

// A missed slope is credited to another input of its group, or lost, or missed twice in a Hessian.
type Miss = credited | lost | mirrored

fn Miss.plan(self, scheme: Scheme) -> Plan {
  match self {
    :credited => Plan.for_jacobian(Pattern.of_rows(2, [[0], [1]]), scheme)
    :lost => Plan.for_jacobian(Pattern.of_rows(2, [[0], [0, 1]]), scheme)
    :mirrored => Plan.for_hessian(Pattern.banded(2, 0, 0), scheme)
  }
}

// Returns an output whose slopes along two inputs are equal, from how far each input has moved.
fn Blur.output(self, size: F64, a: F64, b: F64, edit rng: random.Rng) -> F64 {
  match self {
    :offset => size + a + b
    :lost_digits => (size + a + b) - size
    :curvature => a + b + size * (a * a + b * b * b)
    :declared_noise | :undeclared_noise => a + b + (2.0 * rng.float() - 1.0) / size
    :underflow => (a + b) * F64.smallest_normal() / size
    :large_input | :tolerance | :small_step => a + b
  }
}

fn Blur.options(self, size: F64) -> Options {
  match self {
    :declared_noise => Options { noise: 1.0 / size }
    :tolerance => Options { tolerance: 1.0 / size }
    :small_step => Options { steps: [1.0 / size, 1.0 / size] }
    else => Options {}
  }
}

// Counts the seeds of 400 that pass, for a pattern that lacks output 0's slope along input 1.
fn count_passes(blur: Blur, severity: Severity, miss: Miss, scheme: Scheme, sign: F64) -> Int {
  size = 1.0.ldexp(severity)
  point: List<F64> = [if blur is :large_input { size } else { 0.0 }, 1.0]
  plan = miss.plan(scheme)
  var rng = random.new(-1), passes = 0
  for seed in 0..400 {
    found = plan.estimate(
      point,
      x => {
        (a, b) = (x[0] - point[0], sign * (x[1] - point[1]))
        first = blur.output(size, a, b, edit rng)
        match miss {
          :credited => [first, b]
          :lost => [first, a + b]
          :mirrored => [first, sign * first]
        }
      },
      Options { ..blur.options(size), seed },
    )

    if found.check is :passed { passes += 1 }
  }

  passes
}

test "a slope as large as its output's largest is missed at most 1 time in 20, whatever hides it" (
  blur: Blur,
  severity: Severity,
  miss: Miss,
  scheme: Scheme,
  is_negative: Bool,
) {
  expect count_passes(blur, severity, miss, scheme, if is_negative { -1.0 } else { 1.0 }) <= 20
}
