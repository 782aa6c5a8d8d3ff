// Counts how often a careful estimate's slope is outside its error, for smooth functions whose
// outputs are rounded or noisy in several ways.
import nudge { Options, Pattern, Plan, Scheme }
import random

const size = 4000

// NOTES.md promises that at least 99 slopes in 100 are within their errors.
const most_percent_outside = 1.0

// Each is the function p of an energy that's the sum of p(x[i] + 0.7 x[i + 1]) over even i.
type Shape = wave | growth | cubic | line | bump | cliff | canceling | ripple | at_root

// Returns p' and p'' at `sum`, which is `start` at the point.
fn Shape.derivatives(self, sum: F64, start: F64) -> (F64, F64) {
  match self {
    :wave => (sum.sin(), sum.cos())
    :growth => (sum.exp(), sum.exp())
    :cubic => (sum.powi(3) - sum, 3.0 * sum * sum - 1.0)
    :line => (0.7 * sum + 0.3, 0.7)
    :bump => (1.0 / (1.0 + 25.0 * sum * sum), -50.0 * sum / (1.0 + 25.0 * sum * sum).powi(2))
    :cliff => ((200.0 * (sum - start)).exp(), 200.0)
    :canceling => (sum.exp() - 1.0 + sum, sum.exp() + 1.0)
    :ripple => ((100.0 * sum).sin(), 100.0 * (100.0 * sum).cos())
    :at_root => (sum.sin() - start.sin(), sum.cos())
  }
}

type Blur = exact | single | six_places | three_places | six_digits | offset | noisy

const noise = 1e-6

fn Blur.apply(self, value: F64, edit rng: random.Rng) -> F64 {
  match self {
    :exact => value
    :single => F64(F32(value))
    :six_places => (value * 1e6).round() / 1e6
    :three_places => (value * 1e3).round() / 1e3
    :six_digits => {
      if value == 0.0 { return value }
      place = 10.0.pow(value.abs().log10().floor() - 5.0)
      (value / place).round() * place
    }
    :offset => 1e9 + value
    :noisy => value + noise * (2.0 * rng.float() - 1.0)
  }
}

fn weight(index: Int) -> F64 {
  if index % 2 == 0 { 1.0 } else { 0.7 }
}

fn sum_for(x: [F64], output: Int) -> F64 { x[output & ~1] + 0.7 * x[output | 1] }

// A false alarm withholds the slopes, so it fails here.
fn percent_outside(plan: Plan, shape: Shape, blur: Blur, point: [F64]) -> F64 {
  var rng = random.new(2)
  found = plan.careful_estimate(
    point,
    x => List.filled_by(size, i => {
      blur.apply(weight(i) * shape.derivatives(sum_for(x, i), sum_for(point, i)).0, edit rng)
    }),
    Options { noise: if blur is :noisy { noise } else { 0.0 } },
  )

  var outside = 0
  for at, entry in plan.pattern.entries {
    sum = sum_for(point, entry.output)
    truth = weight(entry.output) * weight(entry.input) * shape.derivatives(sum, sum).1
    if (found.matrix().values[at] - truth).abs() > found.errors().values[at] { outside += 1 }
  }

  100.0 * F64(outside) / F64(plan.pattern.entries.size)
}

fn main() {
  var rng = random.new(1)
  points: List<List<F64>> = [
    List.filled_by(size, _ => 4.0 * rng.float() - 2.0),
    // These inputs' sizes run from 1 down to 1e-12.
    List.filled_by(size, _ => (rng.float() - 0.5).sign() * 10.0.pow(-12.0 * rng.float())),
  ]

  pattern = Pattern.of_rows(size, List.filled_by(size, i => [i, i ^ 1]))
  for scheme in Scheme.all {
    for plan in [Plan.for_jacobian(pattern, scheme), Plan.for_hessian(pattern, scheme)] {
      for shape in Shape.all {
        percents =
          Blur.all.flat_map(blur => points.map(point => percent_outside(plan, shape, blur, point)))
        Console.print("{scheme}, {plan.kind}, {shape}: {percents}")
        if percents.any(percent => percent > most_percent_outside) {
          panic("the errors are too small")
        }
      }
    }
  }
}
