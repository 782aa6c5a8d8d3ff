// Tests how far a careful estimate moves each input, and the steps that it returns.
import ./helpers { expect_good_to, one_by_one, one_output }
import ./pattern { Pattern }
import ./plan { Options, Plan }
import ./problem { Problem }
import ./sampling { Scheme }

type Exponent = Int where -1074 <= it <= 1023
data Number { fraction: i8, exponent: Exponent }

fn Number.value(self) -> F64 { (F64(@fraction) / 64.0).ldexp(@exponent) }

// Expects a careful estimate to refuse just what an ordinary one does, and to keep to its limits.
fn expect_limits_kept(point: [F64], steps: List<F64>?, scheme: Scheme) {
  // The last input has no entries.
  plan = Plan.for_jacobian(Pattern.of_rows(3, [[0], [0, 1]]), scheme)
  _ = plan.estimate(point, _ => [0.0, 0.0], Options { steps }) catch refusal {
    _ = plan.careful_estimate(point, _ => panic("it was called"), Options { steps }) catch problem {
      expect problem == refusal
      return
    }

    panic("it wasn't refused")
  }

  signs = steps.map(given => given.map(step => step.sign())) else [1.0, 1.0, 1.0]
  found = plan.careful_estimate(
    point,
    x => {
      for input, value in point {
        move = x[input] - value
        expect move.abs() <= 0.2 * max(value.abs(), 1.0)
        expect scheme is :central or move * signs[input] >= 0.0
        if steps is some(given) {
          expect move.abs() <= 2.0 * given[input].abs() + 2.0 * F64.epsilon() * value.abs()
        }
      }

      [x[0].atan(), x[0] / 4.0 + x[1] / 4.0]
    },
    Options { steps },
  )

  expect found.steps.map(step => step.sign()) == signs
  expect plan.estimate(point, _ => [0.0, 0.0], Options { steps: found.steps }) succeeds
}

test "a careful estimate keeps its limits and signs, and an ordinary one accepts its steps" (
  point: [Number; 3],
  steps: [Number; 3]?,
  scheme: Scheme,
) {
  given = steps.map(numbers => numbers.map(number => number.value()))
  expect_limits_kept(point.map(number => number.value()), given, scheme)
}

test "a careful estimate keeps its limits with tiny steps, huge steps and near overflow" {
  (step, scheme) = (each(2e-16, 7e-16, 1e-8, 0.1, 0.19, 50.0), each(Scheme.all))
  expect_limits_kept([1.0, -1.0, 0.0], [step, -step, each(step, -step)], scheme)
  expect_limits_kept([1.79e308, -1.79e308, 5e-324], none, scheme)
}

test "a bad point or step is refused as an ordinary estimate refuses it" {
  (point, steps): (List<F64>, List<F64>?) = each(
    ([1.0], none),
    ([1.0, F64.nan(), 1.0], none),
    ([1.0, 1.0, F64.max_value()], none),
    ([1.0, 1.0, 1.0], [0.1]),
    ([1.0, 1.0, 1.0], [0.1, 1e-30, 0.1]),
    ([1.0, 1.0, 1.0], [0.1, 0.1, 1e308]),
  )
  expect_limits_kept(point, steps, each(Scheme.all))
}

test "the steps that are found keep the spot check inside the domain" {
  (bound, scheme) = (0.01 * F64(each(1..=20)), each(Scheme.all))
  found = one_by_one(scheme)
    .careful_estimate([0.0], x => [if x[0].abs() < bound { 1e6 + x[0] } else { F64.nan() }])
  expect found.check == :passed
}

test "an input keeps its usual step if that suits, so a product passes" {
  (scheme, usual) = each((Scheme.forward, 1.49e-8), (Scheme.central, 6.06e-6))
  plan = Plan.for_jacobian(Pattern.of_rows(2, [[0, 1]]), scheme)
  found = plan.careful_estimate([0.7, 0.9], x => [x[0] * x[1]])
  expect found.check == :passed and found.steps.all(step => (step / usual).is_near(1.0, 0.01))
}

test "where an input's outputs want different steps, it gets the smaller" {
  plan = Plan.for_jacobian(Pattern.of_rows(1, [[0], [0]]), each(Scheme.all))
  found = plan.careful_estimate([0.3], x => [1e9 + x[0], (1e4 * x[0]).sin()])
  expect 1e-12 < found.steps[0] < 1e-7
}

test "a negative step keeps an input under its bound, and comes back negative" {
  found = one_by_one(:forward)
    .careful_estimate(
      [0.999],
      x => {
        expect 0.9988 <= x[0] <= 0.999
        [(1.0 - x[0]).ln()]
      },
      Options { steps: [-1e-4] },
    )

  expect_good_to(found, [-1.0 / (1.0 - 0.999)], 1e-5)
  expect found.steps[0] < 0.0
}

test "a huge negative step is cut down to a fifth, and keeps its sign" {
  found = one_by_one()
    .careful_estimate(
      [1.0],
      x => {
        expect 0.8 <= x[0] <= 1.0
        [x[0].exp()]
      },
      Options { steps: [-1e300] },
    )

  expect found.check == :passed and found.steps[0] < 0.0
  expect (found.matrix().get(0, 0) - 1.0.exp()).abs() <= found.errors().get(0, 0) < 1e-6
}

test "a step that would overflow its input is refused before any call, and not cut down" {
  options = Options { steps: [-F64.max_value()] }
  expect one_by_one().careful_estimate([1.0], _ => panic("it was called"), options) fails :bad_step(
    0
  )
  expect "{Problem.bad_step(0)}" == "the step for input 0 doesn't move it to another finite number"
}

fn log_of_rest(x: [F64]) -> List<F64> { [F64(F32((1.0 - x.sum()).ln()))] }

// Each step stays in the domain by itself, but the spot check takes them all at once.
test "the steps that are found can take the spot check out of the domain, unless they're limited" {
  (plan, point) = (one_output(200, :central), List.filled(200, 0.0045))
  expect plan.careful_estimate(point, log_of_rest) fails :output_not_finite(0)
  expect "{Problem.output_not_finite(0)}" == "output 0 isn't finite at or near the point"

  found = plan.careful_estimate(point, log_of_rest, Options { steps: List.filled(200, 1e-4) })
  for input in 0..200 {
    expect (found.matrix().get(0, input) + 10.0).abs() <= found.errors().get(0, input) <= 0.1
  }
}
