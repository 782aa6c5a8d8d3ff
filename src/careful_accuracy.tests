// Tests that a careful estimate's slopes are within their errors, and that those errors are small.
import random
import ./grouping { Kind }
import ./helpers { counted, expect_good_to, one_by_one, plan_for }
import ./pattern { Pattern }
import ./plan { Options, Plan }
import ./samples {
  exp_band, huge_sum, rising_point, robertson, robertson_pattern, robertson_slopes,
}
import ./sampling { Scheme }

test "Robertson's kinetics is good to 1e-5, and its steps serve at a point nearby" {
  plan = Plan.for_jacobian(robertson_pattern(), each(Scheme.all))
  (point, last_slope): (List<F64>, F64) =
    each(([5e-4, 2e-9, 0.9995], 0.12), ([2e-8, 8e-14, 1.0], 4.8e-6))
  found = plan.careful_estimate(point, robertson)
  expect_good_to(found, robertson_slopes(point), 1e-5)
  expect found.matrix().get(2, 1).is_near(last_slope, 1e-5 * last_slope)
  expect found.outputs == robertson(point)

  nearby = point.map(value => 1.01 * value)
  slopes = plan.estimate(nearby, robertson, Options { steps: found.steps }).matrix()
  for at, truth in robertson_slopes(nearby) {
    expect slopes.values[at].is_near(truth, 1e-4 * truth.abs())
  }
}

test "an output that's huge beside its slopes is good to 1e-3, and passes" {
  plan = Plan.for_jacobian(Pattern.of_rows(2, [[0, 1]]), each(Scheme.all))
  found = plan.careful_estimate([0.3, 0.7], huge_sum, Options { seed: each(0..20) })
  expect_good_to(found, [1.0, 2.0], 1e-3)
  expect found.check == :passed
}

test "two outputs of one input each get a step that suits them" {
  plan = Plan.for_jacobian(Pattern.of_rows(1, [[0], [0]]), each(Scheme.all))
  found = plan.careful_estimate([0.3], x => [1e9 + x[0], (10_000.0 * x[0]).sin()])
  expect_good_to(found, [1.0, 10_000.0 * 3000.0.cos()], 1e-3)
}

test "outputs in single precision, or with declared noise, get honest and small errors" {
  (scheme, is_noisy, most_error) = each(
    (Scheme.forward, false, 0.02),
    (Scheme.central, false, 0.002),
    (Scheme.forward, true, 0.05),
    (Scheme.central, true, 0.005),
  )
  pattern = Pattern.of_rows(1000, List.filled_by(1000, i => [i, (i + 7) % 1000]))
  point = rising_point(1000)
  var rng = random.new(each(0..3))
  found = Plan.for_jacobian(pattern, scheme)
    .careful_estimate(
      point,
      x => List.filled_by(1000, i => {
        exact = (x[i] / 2.0).exp() + x[(i + 7) % 1000]
        if is_noisy { exact + 1e-6 * (2.0 * rng.float() - 1.0) } else { F64(F32(exact)) }
      }),
      Options { noise: if is_noisy { 1e-6 } else { 0.0 } },
    )

  var honest = 0
  for at, entry in pattern.entries {
    truth = if entry.output == entry.input { (point[entry.input] / 2.0).exp() / 2.0 } else { 1.0 }
    error = found.errors().values[at]
    if (found.matrix().values[at] - truth).abs() <= error { honest += 1 }
    expect error <= most_error
  }

  expect honest >= 1980
}

test "declaring the rounding of an inner term as noise makes the errors honest" {
  point = List.filled_by(1000, i => 2.0 * F64(i) / 999.0)
  found = Plan.for_jacobian(Pattern.banded(1000, 0, 0), each(Scheme.all))
    .careful_estimate(point, x => x.map(a => (a.exp() * 1e3).round() / 1e3 + a), Options {
      noise: 5e-4,
    })

  for at, a in point {
    expect found.matrix().values[at].is_near(a.exp() + 1.0, found.errors().values[at])
  }
}

test "logarithms from 1e-12 to 1e12 are good to 1e-4, though trials may go below 0" {
  point = List.filled_by(1000, i => 10.0.pow(-12.0 + 24.0 * F64(i) / 999.0))
  plan = Plan.for_jacobian(Pattern.banded(1000, 0, 0), each(Scheme.all))
  found = plan.careful_estimate(point, x => x.map(value => value.ln()))
  expect_good_to(found, point.map(value => 1.0 / value), 1e-4)
}

test "a square root at 0 has a finite forward slope, and an error at least that large" {
  found = one_by_one(:forward).careful_estimate([0.0], x => [x[0].sqrt()])
  expect 0.0 < found.matrix().get(0, 0) <= found.errors().get(0, 0)
}

test "ten thousand outputs in a band pass and are good to 1e-5, in the announced calls" {
  (scheme, expected_calls) = each((Scheme.forward, 155), (Scheme.central, 157))
  (band, kind) = (Pattern.banded(10_000, 1, 1), each(Kind.all))
  plan = plan_for(kind, band, scheme)
  point = rising_point(10_000)
  var calls = 0
  found = plan.careful_estimate(point, x => counted(edit calls, exp_band(x)))

  expect found.check == :passed
  expect calls == plan.careful_calls() and calls == expected_calls
  truths = band.entries.map(entry => if entry.output == entry.input {
    point[entry.input].exp() - 2.0
  } else {
    1.0
  })

  expect_good_to(found, truths, 1e-5)

  if kind is :hessian {
    for i in 1..10_000 {
      expect found.matrix().get(i, i - 1) == found.matrix().get(i - 1, i)
      expect found.errors().get(i, i - 1) == found.errors().get(i - 1, i)
    }
  }
}

test "an output that leaves its domain rules out those steps for it alone" {
  plan = Plan.for_jacobian(Pattern.of_rows(1, [[0], [0], []]), each(Scheme.all), 0)
  found = plan.careful_estimate([0.0], x => {
    [(1e-6 - x[0]).sqrt(), 1e9 + x[0], if x[0] == 0.0 { 1.0 } else { F64.infinity() }]
  })

  expect found.matrix().get(0, 0).is_near(-500.0, 1e-3) and found.errors().get(0, 0) < 1e-3
  expect found.matrix().get(1, 0).is_near(1.0, 1e-4) and found.errors().get(1, 0) < 1e-4
}

test "a slope of 0 at a round number gets a small error, if another input moves its output" {
  plan = Plan.for_jacobian(Pattern.of_rows(2, [[0, 1]]), each(Scheme.all))
  found = plan.careful_estimate([0.0, 1.0], x => [5.0 + x[0] * x[1]])
  expect found.matrix().get(0, 1) == 0.0 and found.errors().get(0, 1) < 1e-12
}

test "a slope that's too faint to move a coarse output is within its error" {
  plan = Plan.for_jacobian(Pattern.of_rows(2, [[0, 1]]), each(Scheme.all))
  offset = each(0.0, 5.0)
  found =
    plan.careful_estimate([0.0, 0.0], x => [((offset + x[0] + 2e-3 * x[1]) * 1e3).round() / 1e3])
  expect found.matrix().get(0, 1) == 0.0 and 2e-3 <= found.errors().get(0, 1) < 1.0
}
