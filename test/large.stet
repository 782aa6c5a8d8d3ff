// Runs the package on a hundred times as many inputs as the spec speaks of, and prints the times.
import nudge { Matrix, Options, Pattern, Plan }

const size = 1_000_000

// The gradient of the sum of exp(x[i] - x[i + 1]), so each of its slopes is known.
fn gradient(x: [F64]) -> List<F64> {
  var outputs = List.filled(x.size, 0.0)
  for i in 0..x.size - 1 {
    pull = (x[i] - x[i + 1]).exp()
    outputs[i] += pull
    outputs[i + 1] -= pull
  }

  outputs
}

fn counted_gradient(edit calls: Int, x: [F64]) -> List<F64> {
  calls += 1
  gradient(x)
}

fn check_plan(plan: Plan, point: [F64]) {
  start = Clock.monotonic()
  var calls = 0
  estimate = plan.estimate(point, x => counted_gradient(edit calls, x))
  Console.print("{plan.kind}: {calls} calls in {Clock.monotonic() - start}")
  if calls != 8 or plan.calls() != 8 { panic("a band of three should take 8 calls") }
  if estimate.check is not :passed { panic("an ordinary function should pass") }

  slopes = estimate.matrix()
  for i in 0..size - 1 {
    exact = -(point[i] - point[i + 1]).exp()
    if not (slopes.get(i, i + 1).is_near(exact, 1e-6)
        and slopes.get(i + 1, i).is_near(exact, 1e-6)) {
      panic("a slope between {i} and the next is wrong")
    }
  }
}

fn check_careful(plan: Plan, point: [F64]) {
  start = Clock.monotonic()
  var calls = 0
  estimate = plan.careful_estimate(point, x => counted_gradient(edit calls, x))
  Console.print("careful {plan.kind}: {calls} calls in {Clock.monotonic() - start}")
  if calls != 155 or plan.careful_calls() != 155 { panic("a band of three should take 155 calls") }
  if estimate.check is not :passed { panic("an ordinary function should pass") }

  var outside = 0
  for i in 0..size - 1 {
    exact = -(point[i] - point[i + 1]).exp()
    error = estimate.errors().get(i, i + 1)
    if not estimate.matrix().get(i, i + 1).is_near(exact, error) { outside += 1 }
    if error > 1e-5 * exact.abs() { panic("the error between {i} and the next is too large") }
  }

  if outside > size / 100 { panic("{outside} slopes are outside their errors") }
}

// Each output's largest slope is on the diagonal, and is the size of the two beside it together.
fn check_cutoff(plan: Plan, point: [F64]) {
  options = Options { cutoff: 0.4 }
  start = Clock.monotonic()
  check_cleaned(plan.estimate(point, gradient, options).matrix(), point)
  Console.print("{plan.kind} with a cutoff: {Clock.monotonic() - start}")
  check_cleaned(plan.careful_estimate(point, gradient, options).matrix(), point)
}

fn check_cleaned(slopes: Matrix, point: [F64]) {
  pulls = List.filled_by(size - 1, i => (point[i] - point[i + 1]).exp())
  var cleared = 0
  for i in 1..size - 2 {
    share = pulls[i] / (pulls[i] + min(pulls[i - 1], pulls[i + 1]))
    slope = slopes.get(i, i + 1)
    if slope == 0.0 { cleared += 1 }
    if slope != slopes.get(i + 1, i) { panic("the slopes between {i} and the next differ") }
    if (slope == 0.0) != (share < 0.4) and not share.is_near(0.4, 1e-6) {
      panic("the slope between {i} and the next was wrongly cleared or kept")
    }
  }

  if cleared == 0 { panic("no slope was cleared") }
}

fn main() {
  point = List.filled_by(size, i => F64(i).sin())
  start = Clock.monotonic()
  var calls = 0
  pattern = nudge.discover(point, x => counted_gradient(edit calls, x))
  Console.print("probing: {calls} calls in {Clock.monotonic() - start}")
  if pattern.entries != Pattern.banded(size, 1, 1).entries {
    panic("probing found the wrong pattern")
  }

  check_plan(Plan.for_jacobian(pattern), point)
  check_plan(Plan.for_hessian(pattern), point)
  check_careful(Plan.for_hessian(pattern), point)
  check_cutoff(Plan.for_hessian(pattern), point)
}
