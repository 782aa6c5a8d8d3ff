// Tests that the spot check only passes an estimate if it could have seen a missed entry.
import ./pattern { Pattern }
import ./plan { Options, Plan }
import ./sampling { Scheme }

fn without_second_input(scheme: Scheme = :forward) -> Plan {
  Plan.for_jacobian(Pattern.of_rows(2, [[0]]), scheme)
}

test "a missed input with an infinite slope doesn't pass as curvature" {
  found = without_second_input().estimate([1.0, 0.0], x => [x[0] + x[1].sqrt()])
  expect found.check != :passed
}

fn rounded_to_f32(x: [F64]) -> List<F64> { [F64(F32(3.0 * x[0])), F64(F32(x[1] * x[1]))] }

test "outputs that are too coarse for their steps don't pass with slopes of 0" {
  found = Plan.for_jacobian(Pattern.banded(2, 0, 0)).estimate([1.0, 2.0], rounded_to_f32)
  expect found.check != :passed
}

test "a missed input seldom passes, however large a constant is added to its output" {
  plan = without_second_input(each(Scheme.all))
  offset = F64(10).powi(each(0..=12))
  checks = List.filled_by(
    1000,
    seed => plan.estimate([1.0, 1.0], x => [offset + x[0] + x[1]], Options { seed }).check,
  )

  expect checks.count(check => check is :passed) <= 50
}
