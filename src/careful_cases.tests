// The cases that the owner gave for a careful estimate.
import random
import ./grouping { Kind }
import ./helpers { Diverged, counted, one_by_one, plan_for }
import ./pattern { Entry, Pattern }
import ./plan { CarefulEstimate, Options, Plan }
import ./samples { exp_band, rising_point, robertson, robertson_pattern, robertson_slopes }
import ./sampling { Magnitude, Scheme }

// Each slope is within its error of the truth, and each error is at most that share of the truth.
fn expect_good_to(found: CarefulEstimate, truths: [F64], share: F64) {
  expect truths.size == found.matrix().values.size
  for at, truth in truths {
    expect (found.matrix().values[at] - truth).abs() <= found.errors().values[at]
    expect found.errors().values[at] <= share * truth.abs()
  }
}

test "Robertson's kinetics is good to 1e-5, and its steps serve at a point nearby" {
  plan = Plan.for_jacobian(robertson_pattern(), each(Scheme.all))
  (point, last_slope): (List<F64>, F64) =
    each(([5e-4, 2e-9, 0.9995], 0.12), ([2e-8, 8e-14, 1.0], 4.8e-6))
  found = plan.careful_estimate(point, robertson)
  expect_good_to(found, robertson_slopes(point), 1e-5)
  expect found.matrix().get(2, 1).is_near(last_slope, 1e-5 * last_slope)
  expect found.outputs == robertson(point)

  nearby = point.map(value => 1.01 * value)
  slopes = plan.estimate(nearby, robertson, Options { steps: found.steps }).matrix()
  for at, truth in robertson_slopes(nearby) {
    expect slopes.values[at].is_near(truth, 1e-4 * truth.abs())
  }
}

fn huge_sum(x: [F64]) -> List<F64> { [1e9 + x[0] + 2.0 * x[1]] }

test "an output that's huge beside its slopes is good to 1e-3, and passes" {
  plan = Plan.for_jacobian(Pattern.of_rows(2, [[0, 1]]), each(Scheme.all))
  found = plan.careful_estimate([0.3, 0.7], huge_sum, Options { seed: each(0..20) })
  expect_good_to(found, [1.0, 2.0], 1e-3)
  expect found.check == :passed
}

test "with an input left out it's incomplete, and its slopes and errors are withheld" {
  plan = Plan.for_jacobian(Pattern.of_rows(2, [[0]]), each(Scheme.all))
  found = plan.careful_estimate([0.3, 0.7], huge_sum, Options { seed: each(0..20) })
  expect found.check == :incomplete([0])
  expect found.matrix() fails :incomplete_pattern([0])
  expect found.errors() fails :incomplete_pattern([0])
}

test "two outputs of one input each get a step that suits them" {
  plan = Plan.for_jacobian(Pattern.of_rows(1, [[0], [0]]), each(Scheme.all))
  found = plan.careful_estimate([0.3], x => [1e9 + x[0], (10_000.0 * x[0]).sin()])
  expect_good_to(found, [1.0, 10_000.0 * 3000.0.cos()], 1e-3)
}

test "outputs in single precision, or with declared noise, get honest and small errors" {
  (scheme, is_noisy, most_error) = each(
    (Scheme.forward, false, 0.02),
    (Scheme.central, false, 0.002),
    (Scheme.forward, true, 0.05),
    (Scheme.central, true, 0.005),
  )
  pattern = Pattern.of_rows(1000, List.filled_by(1000, i => [i, (i + 7) % 1000]))
  point = rising_point(1000)
  var rng = random.new(each(0..3))
  found = Plan.for_jacobian(pattern, scheme)
    .careful_estimate(
      point,
      x => List.filled_by(1000, i => {
        exact = (x[i] / 2.0).exp() + x[(i + 7) % 1000]
        if is_noisy { exact + 1e-6 * (2.0 * rng.float() - 1.0) } else { F64(F32(exact)) }
      }),
      Options { noise: if is_noisy { 1e-6 } else { 0.0 } },
    )

  var honest = 0
  for at, entry in pattern.entries {
    truth = if entry.output == entry.input { (point[entry.input] / 2.0).exp() / 2.0 } else { 1.0 }
    error = found.errors().values[at]
    if (found.matrix().values[at] - truth).abs() <= error { honest += 1 }
    expect error <= most_error
  }

  expect honest >= 1980
}

test "logarithms from 1e-12 to 1e12 are good to 1e-4, though trials may go below 0" {
  point = List.filled_by(1000, i => 10.0.pow(-12.0 + 24.0 * F64(i) / 999.0))
  plan = Plan.for_jacobian(Pattern.banded(1000, 0, 0), each(Scheme.all))
  found = plan.careful_estimate(point, x => x.map(value => value.ln()))
  expect_good_to(found, point.map(value => 1.0 / value), 1e-4)
}

test "the function's own failure is passed on at once" {
  var calls = 0
  expect one_by_one(each(Scheme.all)).careful_estimate([1.0], x => {
    calls += 1
    if calls == 3 { fail Diverged {} }
    [x[0].ln()]
  }) fails Diverged {}

  expect calls == 3
}

test "a negative step keeps an input under its bound, and comes back negative" {
  found = one_by_one(:forward)
    .careful_estimate(
      [0.999],
      x => {
        expect 0.9988 <= x[0] <= 0.999
        [(1.0 - x[0]).ln()]
      },
      Options { steps: [-1e-4] },
    )

  expect_good_to(found, [-1.0 / (1.0 - 0.999)], 1e-5)
  expect found.steps[0] < 0.0
}

test "a step of 0 is refused before any call" {
  expect one_by_one(:forward).careful_estimate([0.999], _ => panic("it was called"), Options {
    steps: [0.0],
  }) fails :bad_step(0)
}

test "a square root at 0 has a finite forward slope, and an error at least that large" {
  found = one_by_one(:forward).careful_estimate([0.0], x => [x[0].sqrt()])
  expect 0.0 < found.matrix().get(0, 0) <= found.errors().get(0, 0)
}

test "a square root at 0 fails with the central scheme, which leaves it no steps" {
  expect one_by_one(:central).careful_estimate([0.0], x => [x[0].sqrt()]) fails :output_not_finite(
    0
  )
}

test "ten thousand outputs in a band pass and are good to 1e-5, in the announced calls" {
  (scheme, expected_calls) = each((Scheme.forward, 155), (Scheme.central, 157))
  (band, kind) = (Pattern.banded(10_000, 1, 1), each(Kind.all))
  plan = plan_for(kind, band, scheme)
  point = rising_point(10_000)
  var calls = 0
  found = plan.careful_estimate(point, x => counted(edit calls, exp_band(x)))

  expect found.check == :passed
  expect calls == plan.careful_calls() and calls == expected_calls
  truths = band.entries.map(entry => if entry.output == entry.input {
    point[entry.input].exp() - 2.0
  } else {
    1.0
  })

  expect_good_to(found, truths, 1e-5)

  if kind is :hessian {
    for i in 1..10_000 {
      expect found.matrix().get(i, i - 1) == found.matrix().get(i - 1, i)
      expect found.errors().get(i, i - 1) == found.errors().get(i - 1, i)
    }
  }
}

fn bell(a: F64) -> F64 { (-a * a).exp() }

fn two_lines(a: F64) -> F64 { 1.0 + bell(a - 500.0) + bell(a - 553.0) }

test "a pulse and two spectral lines, which level off and move again, are good to 1e-4" {
  plan = one_by_one(each(Scheme.all))
  pulse = plan.careful_estimate([100.0], x => [
    (100.0 * (x[0] - 100.0)).tanh() - (100.0 * (x[0] - 110.0)).tanh(),
  ])

  expect_good_to(pulse, [100.0], 1e-4)
  expect_good_to(plan.careful_estimate([500.5], x => [two_lines(x[0])]), [-bell(0.5)], 1e-4)
}

data Swept { slope: F64, error: F64, truth: F64 }

// Estimates f at 1,000 points from one end to the other, and expects 990 to be within their errors.
fn sweep(
  from: F64,
  to: F64,
  f: fn(F64) -> F64,
  true_slope: fn(F64) -> F64,
  noise: Magnitude = 0.0,
) -> List<Swept> {
  point = List.filled_by(1000, i => from + (to - from) * F64(i) / 999.0)
  found = Plan.for_jacobian(Pattern.banded(1000, 0, 0), each(Scheme.all), check_directions: 0)
    .careful_estimate(point, x => x.map(a => f(a)), Options { noise })
  swept = List.filled_by(1000, at => Swept {
    slope: found.matrix().values[at],
    error: found.errors().values[at],
    truth: true_slope(point[at]),
  })

  expect swept.count(one => (one.slope - one.truth).abs() <= one.error) >= 990
  swept
}

test "so is most of a sweep of the two lines" {
  swept = sweep(499.0, 501.0, two_lines, a => -2.0 * (a - 500.0) * bell(a - 500.0))
  expect swept.count(one => one.error <= 1e-4) > 500
}

table Leveling | from: F64 | to: F64 {
  saturation   | 0.001     | 0.005
  decay        | 1e-6      | 3e-6
  edge         | 998.0     | 1002.0
  line         | 498.0     | 502.0
}

// Returns the value and the slope.
fn Leveling.at(self, a: F64) -> (F64, F64) {
  match self {
    :saturation => (a / (a + 0.001), 0.001 / (a + 0.001).powi(2))
    :decay => ((-a / 1e-6).exp(), -1e6 * (-a / 1e-6).exp())
    :edge => ((a - 1000.0).tanh(), 1.0 / (a - 1000.0).cosh().powi(2))
    :line => (bell(a - 500.0), -2.0 * (a - 500.0) * bell(a - 500.0))
  }
}

fn coarse_saturation(a: F64) -> F64 { (Leveling.saturation.at(a).0 * 100.0).round() / 100.0 }

test "a saturating curve that's rounded to two places gets a slope of the right size" {
  found = one_by_one(each(Scheme.all)).careful_estimate([0.001], x => [coarse_saturation(x[0])])
  expect 100.0 <= found.matrix().get(0, 0) <= 400.0
  expect_good_to(found, [250.0], 4.0)
}

test "and its errors hold in a sweep" {
  _ = sweep(0.001, 0.002, coarse_saturation, a => Leveling.saturation.at(a).1)
}

test "so do those of four curves that level off, to three places or with noise" {
  (curve, noise): (Leveling, Magnitude) = (each(Leveling.all), each(0.0, 0.001))
  var rng = random.new(1)
  swept = sweep(
    curve.from,
    curve.to,
    a => {
      exact = curve.at(a).0
      if noise > 0.0 {
        exact + noise * (2.0 * rng.float() - 1.0)
      } else {
        (exact * 1e3).round() / 1e3
      }
    },
    a => curve.at(a).1,
    noise,
  )

  expect swept.count(one => one.error <= 2.0 * one.truth.abs()) >= 500
}
