// Tests careful estimates on curves that level off well inside the largest trial step. A few known
// curves come first, and then random ones.
import random
import ./helpers { expect_good_to, one_by_one }
import ./pattern { Pattern }
import ./plan { CarefulEstimate, Options, Plan }
import ./sampling { Magnitude, Scheme }

fn bell(a: F64) -> F64 { (-a * a).exp() }

fn two_lines(a: F64) -> F64 { 1.0 + bell(a - 500.0) + bell(a - 553.0) }

test "a pulse and two spectral lines, which level off and move again, are good to 1e-4" {
  plan = one_by_one(each(Scheme.all))
  pulse = plan.careful_estimate([100.0], x => [
    (100.0 * (x[0] - 100.0)).tanh() - (100.0 * (x[0] - 110.0)).tanh(),
  ])

  expect_good_to(pulse, [100.0], 1e-4)
  expect_good_to(plan.careful_estimate([500.5], x => [two_lines(x[0])]), [-bell(0.5)], 1e-4)
}

data Swept { slope: F64, error: F64, truth: F64 }

// Estimates f at 1,000 points from one end to the other, and expects 990 to be within their errors.
fn sweep(
  from: F64,
  to: F64,
  f: fn(F64) -> F64,
  true_slope: fn(F64) -> F64,
  noise: Magnitude = 0.0,
) -> List<Swept> {
  point = List.filled_by(1000, i => from + (to - from) * F64(i) / 999.0)
  found = Plan.for_jacobian(Pattern.banded(1000, 0, 0), each(Scheme.all), check_directions: 0)
    .careful_estimate(point, x => x.map(a => f(a)), Options { noise })
  swept = List.filled_by(1000, at => Swept {
    slope: found.matrix().values[at],
    error: found.errors().values[at],
    truth: true_slope(point[at]),
  })

  expect swept.count(one => (one.slope - one.truth).abs() <= one.error) >= 990
  swept
}

test "most slopes in a sweep of two spectral lines are good to 1e-4" {
  swept = sweep(499.0, 501.0, two_lines, a => -2.0 * (a - 500.0) * bell(a - 500.0))
  expect swept.count(one => one.error <= 1e-4) > 500
}

table KnownCurve | from: F64 | to: F64 {
  saturation     | 0.001     | 0.005
  decay          | 1e-6      | 3e-6
  edge           | 998.0     | 1002.0
  line           | 498.0     | 502.0
}

// Returns the value and the slope.
fn KnownCurve.at(self, a: F64) -> (F64, F64) {
  match self {
    :saturation => (a / (a + 0.001), 0.001 / (a + 0.001).powi(2))
    :decay => ((-a / 1e-6).exp(), -1e6 * (-a / 1e-6).exp())
    :edge => ((a - 1000.0).tanh(), 1.0 / (a - 1000.0).cosh().powi(2))
    :line => (bell(a - 500.0), -2.0 * (a - 500.0) * bell(a - 500.0))
  }
}

fn coarse_saturation(a: F64) -> F64 { (KnownCurve.saturation.at(a).0 * 100.0).round() / 100.0 }

test "a saturating curve that's rounded to two places gets a slope of the right size" {
  found = one_by_one(each(Scheme.all)).careful_estimate([0.001], x => [coarse_saturation(x[0])])
  expect 100.0 <= found.matrix().get(0, 0) <= 400.0
  expect_good_to(found, [250.0], 4.0)
}

test "the errors hold in a sweep of a saturating curve that's rounded to two places" {
  _ = sweep(0.001, 0.002, coarse_saturation, a => KnownCurve.saturation.at(a).1)
}

test "the errors hold for four curves that level off, rounded to three places or with noise" {
  (curve, noise): (KnownCurve, Magnitude) = (each(KnownCurve.all), each(0.0, 0.001))
  var rng = random.new(1)
  swept = sweep(
    curve.from,
    curve.to,
    a => {
      exact = curve.at(a).0
      if noise > 0.0 {
        exact + noise * (2.0 * rng.float() - 1.0)
      } else {
        (exact * 1e3).round() / 1e3
      }
    },
    a => curve.at(a).1,
    noise,
  )

  expect swept.count(one => one.error <= 2.0 * one.truth.abs()) >= 500
}

const curve_count = 1000

type Shape = edge | slow_edge | peak | broad_peak | decay | saturation

// Returns the value and the slope of a bend that's about 1 high and 1 wide, and is near 0.
fn Shape.at(self, u: F64) -> (F64, F64) {
  match self {
    :edge => (u.tanh() / 2.0, 0.5 / u.cosh().powi(2))
    :slow_edge => (u.atan() / 3.0, 1.0 / (3.0 + 3.0 * u * u))
    :peak => ((-u * u).exp(), -2.0 * u * (-u * u).exp())
    :broad_peak => (1.0 / (1.0 + u * u), -2.0 * u / (1.0 + u * u).powi(2))
    :decay => ((-u - 1.0).exp(), -(-u - 1.0).exp())
    :saturation => ((u + 1.0) / (u + 2.0), 1.0 / (u + 2.0).powi(2))
  }
}

// A bend, and an edge that's `distance` widths beyond it. The point is on the bend.
data Curve { shape: Shape, center: F64, width: F64, distance: F64, edge_height: F64, point: F64 }

fn Curve.at(self, a: F64) -> (F64, F64) {
  u = (a - @center) / @width
  (bend, edge) = (@shape.at(u), Shape.edge.at(u - @distance))
  (bend.0 + @edge_height * (edge.0 + 0.5), (bend.1 + @edge_height * edge.1) / @width)
}

fn draw_curves(shape: Shape, moves_again: Bool) -> List<Curve> {
  var rng = random.new(1)
  List.filled_by(curve_count, _ => {
    center = 10.0.pow(-1.0 + 6.0 * rng.float())
    width = center * 10.0.pow(-5.0 + 2.0 * rng.float())
    distance = 10.0.pow(1.7 + 1.5 * rng.float())
    height = (rng.float() - 0.5).sign() * 10.0.pow(-1.0 + 2.0 * rng.float())
    point = center + width * (2.0 * rng.float() - 1.0)
    Curve {
      shape,
      center,
      width,
      distance,
      edge_height: if moves_again { height } else { 0.0 },
      point,
    }
  })
}

// Returns the errors, and expects 99 slopes in 100 to be within them, with no false alarm.
fn honest_errors(curves: [Curve], blur: fn(F64) -> F64, noise: Magnitude = 0.0) -> List<F64> {
  found = Plan.for_jacobian(Pattern.banded(curve_count, 0, 0), each(Scheme.all))
    .careful_estimate(
      curves.map(curve => curve.point),
      x => List.filled_by(curve_count, i => blur(curves[i].at(x[i]).0)),
      Options { noise },
    )

  var outside = 0
  for i, curve in curves {
    truth = curve.at(curve.point).1
    if not found.unchecked_matrix.values[i].is_near(truth, found.errors().values[i]) {
      outside += 1
    }
  }

  expect outside <= curve_count / 100
  found.errors().values
}

test "an exact curve's slope is within a small error, whatever it does after it levels off" {
  curves = draw_curves(each(Shape.all), moves_again: each(false, true))
  for i, error in honest_errors(curves, value => value) { expect error <= 1e-3 / curves[i].width }
}

test "a curve's slope is within its error if it's at least 100 times as high as its blur" {
  curves = draw_curves(each(Shape.all), moves_again: each(false, true))
  (size, is_noisy): (Magnitude, Bool) = (each(1e-2, 3e-3, 1e-3, 1e-6), each(false, true))
  var rng = random.new(2)
  errors = if is_noisy {
    honest_errors(curves, value => value + size * (2.0 * rng.float() - 1.0), noise: size)
  } else {
    honest_errors(curves, value => (value / size).round() * size)
  }

  // Errors that were simply huge would be no use. The bends' own slopes are up to about 1 / width.
  for i, error in errors { expect error <= 4.0 / curves[i].width }
}
