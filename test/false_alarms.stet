// Counts how often the spot check names an output whose pattern is complete. That's too rare to see
// in an ordinary test, so this tries a million outputs of each function.
import nudge { Pattern, Plan, Scheme }
import random

const size = 1_000_000

// README.md promises about one in a million. A margin that's a tenth as wide gives dozens.
const most_alarms = 5

// Functions of two inputs whose differences are largely curvature or rounding.
type Awkward = saddle | cube | offset | versine | coarse | canceling | noisy | square_gap | cube_gap

fn awkward(kind: Awkward, a: F64, b: F64) -> F64 {
  match kind {
    :saddle => a * a - 2.0 * b * b
    :cube => a * a * a - b * b * a
    :offset => a.sin() + b - 1e6
    :versine => 9.81 * (1.0 - a.cos())
    :coarse => (1e7 + a) - 1e7
    :canceling => (1000.0 * a + b) - 999.0 * a
    :noisy => (a + b) * (1.0 + 1e-16 * F64(Int((a.bits() *% 0x9e3779b97f4a7c15) >> 54)))
    :square_gap => (a - b).powi(2)
    :cube_gap => (a - 2.0 * b).powi(3)
  }
}

fn count_alarms(plan: Plan, kind: Awkward, point: [F64]) -> Int {
  estimate =
    plan.estimate(point, x => List.filled_by(size, i => awkward(kind, x[i], x[max(i - 1, 0)])))
  if estimate.check is :incomplete(outputs) { outputs.size } else { 0 }
}

fn main() {
  var rng = random.new(1)
  points: List<List<F64>> = [
    List.filled(size, 0.0),
    List.filled_by(size, _ => 4.0 * rng.float() - 2.0),
    // These inputs' sizes are up to a million times apart.
    List.filled_by(size, _ => (rng.float() - 0.5).sign() * F64(10).pow(6.0 * rng.float())),
  ]

  for scheme in Scheme.all {
    plan = Plan.for_jacobian(Pattern.banded(size, 1, 0), scheme)
    for kind in Awkward.all {
      alarms = points.map(point => count_alarms(plan, kind, point))
      Console.print("{scheme}, {kind}: {alarms}")
      if alarms.any(count => count > most_alarms) { panic("too many false alarms") }
    }
  }
}
