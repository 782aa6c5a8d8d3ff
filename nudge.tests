import random
import ./src/helpers { counted, recorded }
import ./src/samples { robertson, robertson_pattern }

fn neighbor_products(x: [F64]) -> List<F64> { List.filled_by(x.size - 1, i => x[i] * x[i + 1]) }

// The gradient of Rosenbrock's function, the sum of 100 (x[i + 1] - x[i]^2)^2 + (1 - x[i])^2.
fn rosenbrock_gradient(x: [F64]) -> List<F64> {
  var gradient = List.filled(x.size, 0.0)
  for i in 0..x.size - 1 {
    gap = x[i + 1] - x[i] * x[i]
    gradient[i] += -400.0 * x[i] * gap - 2.0 * (1.0 - x[i])
    gradient[i + 1] += 200.0 * gap
  }

  gradient
}

test "a Jacobian needs only a function and a point, and its plan can be reused" {
  (found, estimate) = jacobian([1.0, 2.0, 3.0, 4.0], neighbor_products)
  expect found.groups == [[0, 2], [1, 3]] and found.calls() == 7
  expect estimate.check == :passed
  expect estimate.matrix().get(1, 2).is_near(2.0, 1e-6)
  expect found.estimate([5.0, 6.0, 7.0, 8.0], neighbor_products)
    .matrix()
    .get(1, 2)
    .is_near(6.0, 1e-6)
}

test "README.md's example passes" {
  point = List.filled_by(10_000, i => F64(i % 100))
  planned = Plan.for_jacobian(Pattern.of_rows(10_000, List.filled_by(9999, i => [i, i + 1])))
  estimate = planned.estimate(point, neighbor_products)
  expect planned.calls() == 7 and estimate.check == :passed
  expect estimate.matrix().get(41, 41).to_fixed(3) == "42.000"

  (probed_plan, probed) = jacobian(point, neighbor_products)
  expect "{probed_plan.groups.size} groups, {probed.check}" == "2 groups, passed"
}

test "README.md's example of a careful estimate gives what it shows" {
  planned = Plan.for_jacobian(robertson_pattern())
  expect planned.careful_calls() == 155 and planned.calls() == 8
  expect planned.estimate([5e-4, 2e-9, 0.9995], robertson).matrix().get(2, 1).to_fixed(3) == "0.567"

  careful: CarefulEstimate = planned.careful_estimate([5e-4, 2e-9, 0.9995], robertson)
  expect careful.matrix().get(2, 1).to_fixed(4) == "0.1200" and careful.errors().get(2, 1) < 1e-6

  nearby = planned.estimate([5.05e-4, 2.02e-9, 0.9994], robertson, Options { steps: careful.steps })
  expect nearby.matrix().get(2, 1).to_fixed(4) == "0.1212"
}

test "README.md's example of a cutoff gives what it shows" {
  cutoff: Cutoff = 1e-6
  estimate = Plan.for_jacobian(Pattern.of_rows(2, [[0, 1]]))
    .estimate([1.0, 0.0], x => [x[0] + x[1] * x[1]], Options { cutoff })
  expect "{estimate.matrix().values}" == "[1, 0]"
}

test "a kink nearby fools a careful estimate, unless its steps stop short of the kink" {
  (steps, slope): (List<F64>?, F64) = each((none, 1.0), ([5e-4], 0.0))
  careful = Plan.for_jacobian(Pattern.banded(1, 0, 0))
    .careful_estimate([-0.002], x => [max(x[0], 0.0)], Options { steps })
  expect careful.matrix().get(0, 0).is_near(slope, 0.05)
}

test "a pattern that's given isn't probed for" {
  var calls = 0
  (found, estimate) = jacobian(
    [1.0, 2.0, 3.0],
    x => counted(edit calls, neighbor_products(x)),
    Pattern.of_rows(3, [[0, 1], [2]]),
  )

  expect calls == found.calls()
  expect estimate.check == :incomplete([1])
}

test "a Hessian's pattern that's given isn't probed for, even if it lacks an entry" {
  (given, is_complete) = each((Pattern.banded(5, 1, 0), true), (Pattern.banded(5, 0, 0), false))
  var calls = 0
  (found, estimate) =
    hessian(List.filled(5, 1.0), x => counted(edit calls, rosenbrock_gradient(x)), given)

  expect calls == found.calls()
  expect found.pattern.entries == given.symmetric().entries
  expect (estimate.check == :passed) == is_complete
}

test "Rosenbrock's Hessian at its minimum is the textbook's" {
  given = each(none, some(Pattern.banded(100, 1, 0)))
  (found, estimate) = hessian(List.filled(100, 1.0), rosenbrock_gradient, given)
  expect found.groups.size == 3
  expect found.pattern.entries == Pattern.banded(100, 1, 1).entries

  slopes = estimate.matrix()
  for (output, input, exact) in [(0, 0, 802.0), (50, 50, 1002.0), (99, 99, 200.0), (7, 8, -400.0)] {
    expect slopes.get(output, input).is_near(exact, 1e-4)
  }
}

test "a gradient needs an output for each input" {
  expect hessian([1.0, 2.0, 3.0], neighbor_products) fails :not_square
}

fn visit(x: [F64], edit visited: List<List<F64>>) -> List<F64> {
  recorded(edit visited, x, neighbor_products(x))
}

test "no input moves by more than two steps, or backward unless the scheme is central" (
  scheme: Scheme,
  seed: u8,
) {
  point: List<F64> = [1.0, -2.0, 0.0]
  steps: List<F64> = [0.5, -0.25, 0.125]
  var visited = List<List<F64>>()
  found = discover(point, x => visit(x, edit visited), ProbeOptions { steps, seed })

  _ = Plan.for_jacobian(found, scheme)
    .estimate(point, x => visit(x, edit visited), Options { steps, seed })

  least = if scheme is :central { -1.0 } else { 0.0 }
  for x in visited {
    for input in 0..3 {
      expect least <= (x[input] - point[input]) / steps[input] <= 2.0
    }
  }
}

type Operation = estimating | discovering | completing

// Returns the points at which an operation calls the function.
fn points_visited(operation: Operation, steps: List<F64>?, seed: Int) -> List<List<F64>> {
  point: List<F64> = [1.0, -2.0, 0.0]
  guess = Pattern.of_rows(3, [[0], [1, 2]])
  var visited = List<List<F64>>()
  match operation {
    :estimating => _ =
      Plan.for_jacobian(guess).estimate(point, x => visit(x, edit visited), Options { steps, seed })
    :discovering => _ = discover(point, x => visit(x, edit visited), ProbeOptions { steps, seed })
    :completing =>
      _ = complete(guess, [0], point, x => visit(x, edit visited), ProbeOptions { steps, seed })
  }

  visited
}

test "the same seed tries the same points, and another seed tries others" (seed: u8) {
  for operation in Operation.all {
    visited = points_visited(operation, none, seed)
    expect points_visited(operation, none, seed) == visited
    expect points_visited(operation, none, Int(seed) + 1) != visited
  }
}

expect Options {}.seed == 0 and ProbeOptions {}.seed == 0

test "each operation keeps within the steps that it's given" (seed: u8) {
  for operation in Operation.all {
    for x in points_visited(operation, [-1e-10, -1e-10, 1e-10], seed) {
      expect [1.0 - x[0], -2.0 - x[1], x[2]].all(move => 0.0 <= move <= 2e-10)
    }
  }
}

test "completing refuses a function that varies by itself, unless its noise is declared" {
  var rng = random.new(1)
  guess = Pattern.of_rows(3, [[0], []])
  point: List<F64> = [1.0, 2.0, 3.0]
  expect complete(guess, [1], point, x => [x[0], x[1] + 1e-9 * rng.float()]) fails :not_repeatable(
    1
  )

  noisy = ProbeOptions { noise: 1e-9 }
  expect complete(guess, [1], point, x => [x[0], x[1] + 1e-9 * rng.float()], noisy)
    == Pattern.of_rows(3, [[0], [1]])
}

// A change to these would change the verdicts that users get from the same seed.
test "the spot check's points don't change" {
  var visited = List<List<F64>>()
  _ = Plan.for_jacobian(Pattern.of_rows(2, [[0]]), :central)
    .estimate([0.0, 0.0], x => visit(x, edit visited), Options { steps: [1.0, -2.0] })

  expect visited[3..].map(x => (x[0].round_to(6), x[1].round_to(6))) == [
    (0.700947, -1.621661),
    (1.134156, -2.623903),
    (-0.700947, 1.621661),
    (0.327265, -1.124884),
    (0.529526, -1.8201),
    (-0.327265, 1.124884),
  ]
}
