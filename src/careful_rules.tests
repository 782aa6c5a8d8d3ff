// Tests the rules that every careful estimate keeps.
import ./pattern { Pattern }
import ./plan { Plan }
import ./sampling { Scheme }

test "a slope of 0 at a round number gets a small error, if another input moves its output" {
  plan = Plan.for_jacobian(Pattern.of_rows(2, [[0, 1]]), each(Scheme.all))
  found = plan.careful_estimate([0.0, 1.0], x => [5.0 + x[0] * x[1]])
  expect found.matrix().get(0, 1) == 0.0 and found.errors().get(0, 1) < 1e-12
}

test "but a slope that's too faint to move a coarse output is within its error" {
  plan = Plan.for_jacobian(Pattern.of_rows(2, [[0, 1]]), each(Scheme.all))
  offset = each(0.0, 5.0)
  found =
    plan.careful_estimate([0.0, 0.0], x => [((offset + x[0] + 2e-3 * x[1]) * 1e3).round() / 1e3])
  expect found.matrix().get(0, 1) == 0.0 and 2e-3 <= found.errors().get(0, 1) < 1.0
}
