// Tests the spot check that ends a careful estimate.
import random
import ./helpers { Miss, one_by_one, right_verdict }
import ./pattern { Pattern }
import ./plan { Options, Plan }
import ./samples { Index, huge_sum, linear, random_point }
import ./sampling { Scheme }

test "the spot check takes the steps that were found" {
  var last = 0.0
  found = one_by_one(:central).careful_estimate([0.0], x => {
    last = x[0]
    [1e9 + x[0]]
  })

  expect found.steps[0] > 0.01 and 0.25 <= -last / found.steps[0] <= 1.0
}

test "a careful estimate's check names just the outputs that lack an entry" (
  given: List<(Index, Index)>,
  missed: List<(Index, Index)>,
  scheme: Scheme,
) {
  (pattern, truth) = (samples.square_of(given), samples.square_of(given + missed))
  found =
    Plan.for_jacobian(pattern, scheme).careful_estimate(random_point(8, 1), x => linear(truth, x))
  expect found.check == right_verdict(pattern, truth)
}

test "a careful estimate with an input left out is incomplete, and withholds slopes and errors" {
  plan = Plan.for_jacobian(Pattern.of_rows(2, [[0]]), each(Scheme.all))
  found = plan.careful_estimate([0.3, 0.7], huge_sum, Options { seed: each(0..20) })
  expect found.check == :incomplete([0])
  expect found.matrix() fails :incomplete_pattern([0])
  expect found.errors() fails :incomplete_pattern([0])
}

test "an input that's left out of a huge output is noticed, wherever the point is" {
  plan = Plan.for_jacobian(Pattern.of_rows(2, [[0]]), each(Scheme.all))
  point: List<F64> = [each(0.002, 0.3, -1.0, 3.0), each(0.05, 0.7, -2.0)]
  offset = each(1e6, 1e9)
  expect plan.careful_estimate(point, x => [offset + x[0] + 2.0 * x[1]]).check == :incomplete([0])
}

test "a careful check misses a slope as large as its output's largest at most 1 time in 20" {
  (scheme, size) = (each(Scheme.all), 10.0.powi(each(0..=12)))
  plan = each(Miss.all).plan(scheme)
  (offset, bend, noise, second) = each(
    (size, 0.0, 0.0, 0.7),
    (0.0, size, 0.0, 0.7),
    (0.0, 0.0, 1.0 / size, 0.7),
    (0.0, 0.0, 0.0, 1.0 / size),
  )
  var rng = random.new(-1), passes = 0
  for seed in 0..40 {
    found = plan.careful_estimate(
      [0.3, second],
      x => {
        (a, b) = (x[0] - 0.3, x[1] - second)
        [offset + a + b + bend * (a * a + b * b * b) + noise * rng.float(), offset + a + b]
      },
      Options { seed, noise },
    )

    if found.check is :passed { passes += 1 }
  }

  expect passes <= 2
}
