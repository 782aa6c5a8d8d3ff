// The cases that the owner gave for probing, in which one input hides another's slope.
import ./discovery { ProbeOptions, complete_pattern, discover_pattern }
import ./helpers { counted }
import ./pattern { Pattern }
import ./plan { Estimate, Options, Plan }
import ./samples { exp_band, rising_point }

fn switched(a: F64, b: F64, e: F64) -> F64 {
  if b > 0.0 { e } else { a }
}

fn shortfall(a: F64, b: F64, c: F64) -> F64 { max(a - b - c, 0.0) }

fn peak(a: F64, b: F64) -> F64 { a * (-(1.7e9 - b).powi(2)).exp() }

// Expects both probing and mending to find input 0, and returns an estimate by the probed pattern.
fn probed_estimate(point: [F64], f: fn([F64]) -> List<F64>, steps: List<F64>? = none) -> Estimate {
  seed = each(0..100)
  expect complete_pattern(Pattern.of_rows(5, [[4]]), [0], point, f, ProbeOptions { seed }).has(0, 0)
  found = discover_pattern(point, f, ProbeOptions { seed })
  expect found.has(0, 0)
  Plan.for_jacobian(found).estimate(point, f, Options { steps, seed })
}

fn has_unit_slope(estimate: Estimate, input: Int) -> Bool {
  estimate.unchecked_matrix.get(0, input).is_near(1.0, 1e-6)
}

fn is_fooled(estimate: Estimate) -> Bool {
  estimate.check == :passed and not has_unit_slope(estimate, 0)
}

test "the input that a switch selects is found, at the threshold" {
  expect not is_fooled(probed_estimate([1.0, 0.0, 1.0, 1.0, 1.0], x => [
    switched(x[0], x[1], x[4]),
  ]))
}

test "just short of the threshold, its estimate passes too" {
  estimate = probed_estimate([1.0, -1e-5, 1.0, 1.0, 1.0], x => [switched(x[0], x[1], x[4])])
  expect estimate.check == :passed and has_unit_slope(estimate, 0)
}

test "a shortfall's demand is found, though its supplies outweigh it" {
  zeros = List.filled(5, 0.0)
  expect not is_fooled(
    each(
      probed_estimate(zeros, x => [shortfall(x[0], x[1], x[2]) + x[4]]),
      probed_estimate(zeros, x => [max(x[0] - 4.0 * x[1], 0.0) + x[4]]),
    )
  )
}

test "the height of a narrow peak is found, though it's 0" {
  expect not is_fooled(probed_estimate([0.0, 1.7e9, 0.0, 0.0, 0.0], x => [peak(x[0], x[1]) + x[4]]))
}

test "with steps that suit the peak, its estimate passes too" {
  estimate = probed_estimate(
    [0.0, 1.7e9, 0.0, 0.0, 0.0],
    x => [peak(x[0], x[1]) + x[4]],
    List.filled(5, 1e-6),
  )

  expect estimate.check == :passed and has_unit_slope(estimate, 0) and has_unit_slope(estimate, 4)
}

// Expects probing to find input `stride * i` for nearly each of 3,000 outputs i.
fn expect_most_found(point: [F64], stride: Int, output_at: fn([F64], Int) -> F64) {
  var calls = 0
  found = discover_pattern(
    point,
    x => counted(edit calls, List.filled_by(3000, i => output_at(x, stride * i))),
  )

  expect calls <= 2000
  expect found.entries.count(entry => entry.input == stride * entry.output) >= 2970
}

test "99 in 100 of 3,000 switches' inputs are found, in 2,000 calls" {
  point = List.filled_by(6001, i => F64(1 - i % 2))
  expect_most_found(point, 2, (x, at) => switched(x[at], x[at + 1], x[at + 2]))
}

test "so are those of 3,000 shortfalls" {
  expect_most_found(List.filled(9000, 0.0), 3, (x, at) => shortfall(x[at], x[at + 1], x[at + 2]))
}

test "so are the heights of 3,000 narrow peaks" {
  point = List.filled_by(6000, i => 1.7e9 * F64(i % 2))
  expect_most_found(point, 2, (x, at) => peak(x[at], x[at + 1]))
}

test "a smooth band of ten thousand outputs gets just its entries, in 400 calls" {
  var calls = 0
  found = discover_pattern(rising_point(10_000), x => counted(edit calls, exp_band(x)))

  expect found == Pattern.banded(10_000, 1, 1) and found.entries.size == 29_998
  expect calls <= 400
}
