// Tests careful estimates on random curves that level off well inside the largest trial step.
import random
import ./pattern { Pattern }
import ./plan { CarefulEstimate, Options, Plan }
import ./sampling { Magnitude, Scheme }

const curve_count = 1000

type Shape = edge | slow_edge | peak | broad_peak | decay | saturation

// Returns the value and the slope of a bend that's about 1 high and 1 wide, and is near 0.
fn Shape.at(self, u: F64) -> (F64, F64) {
  match self {
    :edge => (u.tanh() / 2.0, 0.5 / u.cosh().powi(2))
    :slow_edge => (u.atan() / 3.0, 1.0 / (3.0 + 3.0 * u * u))
    :peak => ((-u * u).exp(), -2.0 * u * (-u * u).exp())
    :broad_peak => (1.0 / (1.0 + u * u), -2.0 * u / (1.0 + u * u).powi(2))
    :decay => ((-u - 1.0).exp(), -(-u - 1.0).exp())
    :saturation => ((u + 1.0) / (u + 2.0), 1.0 / (u + 2.0).powi(2))
  }
}

// A bend, and an edge that's `distance` widths beyond it. The point is on the bend.
data Curve { shape: Shape, center: F64, width: F64, distance: F64, edge_height: F64, point: F64 }

fn Curve.at(self, a: F64) -> (F64, F64) {
  u = (a - @center) / @width
  (bend, edge) = (@shape.at(u), Shape.edge.at(u - @distance))
  (bend.0 + @edge_height * (edge.0 + 0.5), (bend.1 + @edge_height * edge.1) / @width)
}

fn draw_curves(shape: Shape, moves_again: Bool) -> List<Curve> {
  var rng = random.new(1)
  List.filled_by(curve_count, _ => {
    center = 10.0.pow(-1.0 + 6.0 * rng.float())
    width = center * 10.0.pow(-5.0 + 2.0 * rng.float())
    distance = 10.0.pow(1.7 + 1.5 * rng.float())
    height = (rng.float() - 0.5).sign() * 10.0.pow(-1.0 + 2.0 * rng.float())
    point = center + width * (2.0 * rng.float() - 1.0)
    Curve {
      shape,
      center,
      width,
      distance,
      edge_height: if moves_again { height } else { 0.0 },
      point,
    }
  })
}

// Returns the errors, and expects 99 slopes in 100 to be within them, with no false alarm.
fn honest_errors(curves: [Curve], blur: fn(F64) -> F64, noise: Magnitude = 0.0) -> List<F64> {
  found = Plan.for_jacobian(Pattern.banded(curve_count, 0, 0), each(Scheme.all))
    .careful_estimate(
      curves.map(curve => curve.point),
      x => List.filled_by(curve_count, i => blur(curves[i].at(x[i]).0)),
      Options { noise },
    )

  var outside = 0
  for i, curve in curves {
    truth = curve.at(curve.point).1
    if not found.unchecked_matrix.values[i].is_near(truth, found.errors().values[i]) {
      outside += 1
    }
  }

  expect outside <= curve_count / 100
  found.errors().values
}

test "an exact curve's slope is within a small error, whatever it does after it levels off" {
  curves = draw_curves(each(Shape.all), moves_again: each(false, true))
  for i, error in honest_errors(curves, value => value) { expect error <= 1e-3 / curves[i].width }
}

test "a rounded or noisy one's is within its error, if it's at least 100 times as high as that" {
  curves = draw_curves(each(Shape.all), moves_again: each(false, true))
  (size, is_noisy): (Magnitude, Bool) = (each(1e-2, 3e-3, 1e-3, 1e-6), each(false, true))
  var rng = random.new(2)
  errors = if is_noisy {
    honest_errors(curves, value => value + size * (2.0 * rng.float() - 1.0), noise: size)
  } else {
    honest_errors(curves, value => (value / size).round() * size)
  }

  // Errors that were simply huge would be no use. The bends' own slopes are up to about 1 / width.
  for i, error in errors { expect error <= 4.0 / curves[i].width }
}
