// A program that uses the package, on a chain of ten thousand masses that are joined by springs.
import nudge { Pattern, Plan }

const mass_count = 10_000

// A spring that gets stiffer as it's stretched.
fn tension(stretch: F64) -> F64 { stretch + stretch.powi(3) }

// The force on each mass. The chain is a ring, so the last mass is joined to the first.
fn forces(x: [F64]) -> List<F64> {
  List.filled_by(x.size, i => {
    (before, after) = (x[(i - 1).floor_mod(x.size)], x[(i + 1) % x.size])
    tension(after - x[i]) - tension(x[i] - before)
  })
}

// The gradient of the energy when every mass is tied to the first one instead.
fn hub_gradient(x: [F64]) -> List<F64> {
  var gradient = x.map(position => tension(position - x[0]))
  gradient[0] = -gradient.sum()
  gradient
}

fn main() {
  positions = List.filled_by(mass_count, i => 0.1 * F64(i).sin())

  // This pattern forgets that the chain is a ring, and the spot check notices.
  var plan = Plan.for_jacobian(Pattern.banded(mass_count, 1, 1))
  Console.print("Guessing a straight chain: {plan.calls()} calls")
  if plan.estimate(positions, forces).check is :incomplete(outputs) {
    Console.print("  the patterns of outputs {outputs} appear incomplete")
    plan = Plan.for_jacobian(nudge.complete(plan.pattern, outputs, positions, forces))
  }

  estimate = plan.estimate(positions, forces)
  Console.print("After probing those outputs: {plan.calls()} calls, check {estimate.check}")
  Console.print("  slope of force 0 along mass 9999: {estimate.matrix().get(0, 9999).to_fixed(4)}")

  var probes = 0
  found = nudge.discover(positions, x => {
    probes += 1
    forces(x)
  })

  Console.print("Probing from scratch: {found.entries.size} entries in {probes} calls")

  // Output 0 depends on every input, so a Jacobian plan would need ten thousand groups.
  hub = Pattern.of_rows(mass_count, List.filled_by(mass_count, i => [0, i]))
  (hub_plan, curvature) = nudge.hessian(positions, hub_gradient, hub)
  Console.print("Hessian of a hub and spokes: {hub_plan.calls()} calls, check {curvature.check}")
  Console.print("  entry (0, 1): {curvature.matrix().get(0, 1).to_fixed(4)}")
}
