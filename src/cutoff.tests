// Tests the cutoff, which clears slight slopes.
import sim
import tasks
import ./grouping { Kind }
import ./helpers { counted, one_output, plan_for }
import ./matrix { Cutoff, Matrix }
import ./pattern { Entry, Pattern }
import ./plan { Options, Plan }
import ./samples { Index }
import ./sampling { Scheme }

const exact_step = 1.0 / 1024.0

// Unlike ==, this tells 0 from -0.
fn are_same(found: [F64], expected: [F64]) -> Bool {
  found.map(value => value.bits()) == expected.map(value => value.bits())
}

fn parabola(x: [F64]) -> List<F64> { [x[0] + x[1] * x[1]] }

test "fuzz comes back as 0, and its entry stays in the pattern" {
  plan = one_output(2)
  expect plan.estimate([1.0, 0.0], parabola).matrix().get(0, 1).is_near(1.5e-8, 1e-9)

  var calls = 0
  found = plan.estimate([1.0, 0.0], x => counted(edit calls, parabola(x)), Options { cutoff: 1e-6 })

  expect are_same(found.matrix().values, [1.0, 0.0])
  expect found.matrix().pattern.has(0, 0) and found.matrix().pattern.has(0, 1)
  expect found.check == :passed and calls == 7
}

fn unequal_outputs(x: [F64]) -> List<F64> { [1000.0 * x[0] + x[1], 0.001 * x[0] + 0.002 * x[1]] }

test "a slope is only compared with its own output's" {
  plan = Plan.for_jacobian(Pattern.banded(2, 1, 1), each(Scheme.all))
  plain = plan.estimate([1.0, 1.0], unequal_outputs).matrix().values
  found = plan.estimate([1.0, 1.0], unequal_outputs, Options { cutoff: 0.01 })
  expect are_same(found.matrix().values, [plain[0], 0.0, plain[2], plain[3]])
  expect found.check == :passed
}

// The inputs are a pressure in pascals and a volume in cubic meters.
fn gas_law(x: [F64]) -> List<F64> {
  (p, v) = (x[0], x[1])
  [p * v - 2494.0, v - 0.02 - 5e-7 * p * v]
}

test "the cutoff can make a matrix singular if its inputs' units differ" {
  plan = Plan.for_jacobian(Pattern.banded(2, 1, 1))
  plain = plan.estimate([1e5, 0.02], gas_law)
  slopes = plain.matrix().values
  for at, truth in [0.02, 1e5, -1e-8, 0.95] { expect slopes[at].is_near(truth, 1e-5 * truth.abs()) }

  found = plan.estimate([1e5, 0.02], gas_law, Options { cutoff: 1e-6 })
  expect are_same(found.matrix().values, [0.0, slopes[1], 0.0, slopes[3]])
  expect plain.check == :passed and found.check == :passed
}

test "a tie is kept, and a negative slope is cleared with no minus sign" {
  options = Options { steps: List.filled(3, exact_step), cutoff: 0.25 }
  found = one_output(3).estimate([0.0, 0.0, 0.0], x => [-4.0 * x[0] + x[1] - 0.5 * x[2]], options)
  expect are_same(found.matrix().values, [-4.0, 1.0, 0.0])
}

test "a cutoff of 1 keeps just each output's largest slopes" {
  options = Options { steps: List.filled(3, exact_step), cutoff: 1.0 }
  found = Plan.for_jacobian(Pattern.of_rows(3, [[0, 1, 2], [0, 1]]))
    .estimate([0.0, 0.0, 0.0], x => [2.0 * x[0] - 2.0 * x[1] + x[2], x[0] * x[1]], options)
  expect are_same(found.matrix().values, [2.0, -2.0, 0.0, 0.0, 0.0])
  expect found.check == :inconclusive([1])
}

type Called {}

fn estimate_with(cutoff: F64) {
  _ = one_output(1).estimate([0.0], _ => fail Called {}, Options { cutoff })
}

test "a cutoff that isn't from 0 to 1 panics before the function is called" {
  sim.allow_panics(1)
  cutoff = each(1.5, -0.1, 1.0.nextafter(2.0), -5e-324, F64.infinity(), F64.nan())
  expect tasks.isolated(f: () => estimate_with(cutoff)) fails tasks.StopReport { .. }
  expect estimate_with(each(0.0, 1.0)) fails Called {}
}

test "a Hessian's slight pair is cleared" {
  found = Plan.for_hessian(Pattern.banded(2, 1, 1))
    .estimate([0.0, 0.0], x => [2.0 * x[0] + 1e-9 * x[1], 1e-9 * x[0] + 2.0 * x[1]], Options {
      cutoff: 1e-6,
    })

  expect are_same(found.matrix().values, [2.0, 0.0, 0.0, 2.0])
}

test "a careful estimate's fuzz is cleared, and the rest is as with no cutoff" {
  plan = one_output(2)
  plain = plan.careful_estimate([1.0, 0.0], parabola)
  var calls = 0
  found = plan.careful_estimate([1.0, 0.0], x => counted(edit calls, parabola(x)), Options {
    cutoff: 1e-6,
  })

  expect are_same(found.matrix().values, [plain.matrix().get(0, 0), 0.0])
  expect found.steps == plain.steps and found.check == plain.check and calls == 105
}

test "an incomplete matrix is still withheld, and the unchecked one is cleaned" {
  found = Plan.for_jacobian(Pattern.of_rows(3, [[0, 2]]))
    .estimate([1.0, 1.0, 1.0], x => [x[0] + x[1] + 0.001 * x[2]], Options { cutoff: 0.01 })
  expect found.check == :incomplete([0])
  expect found.matrix() fails :incomplete_pattern([0])
  expect are_same([found.unchecked_matrix.get(0, 2)], [0.0])
}

fn weak_band(x: [F64]) -> List<F64> {
  List.filled_by(x.size, i => x[i] + 1e-6 * ((x.get(i - 1) else 0.0) + (x.get(i + 1) else 0.0)))
}

test "a weak band of ten thousand keeps just its diagonal" {
  var calls = 0
  found = Plan.for_jacobian(Pattern.banded(10_000, 1, 1))
    .estimate(samples.rising_point(10_000), x => counted(edit calls, weak_band(x)), Options {
      cutoff: 1e-4,
    })

  slopes = found.matrix()
  expect found.check == :passed and calls == 8 and slopes.values.size == 29_998
  for at, entry in slopes.pattern.entries {
    expect (slopes.values[at] != 0.0) == (entry.output == entry.input)
  }
}

test "a Hessian keeps a pair that's slight for only one of its outputs" {
  (first, last) = each((1024.0, 2.0), (2.0, 1024.0))
  found = Plan.for_hessian(Pattern.banded(2, 1, 1), each(Scheme.all))
    .estimate([0.0, 0.0], x => [first * x[0] + x[1], x[0] + last * x[1]], Options {
      steps: [exact_step, exact_step],
      cutoff: 0.01,
    })

  expect are_same(found.matrix().values, [first, 1.0, 1.0, last])
}

test "a slope of -0 is only slight beside a larger one, and with a cutoff" {
  (first, cutoff, expected) = each((1.0, 1e-6, 0.0), (1.0, 0.0, -0.0), (0.0, 1.0, -0.0))
  options = Options { steps: [exact_step, -exact_step], cutoff }
  found = one_output(2).estimate([0.0, 0.0], x => [first * x[0]], options)
  expect are_same(found.matrix().values, [first, expected])
}

test "a tie is judged by the rounded product" {
  (largest, slope, cutoff, expected) = each((10.0, 1.0, 0.1, 1.0), (100.0, 7.0, 0.07, 0.0))
  options = Options { steps: [exact_step, exact_step], cutoff }
  found = one_output(2).estimate([0.0, 0.0], x => [largest * x[0] + slope * x[1]], options)
  expect are_same(found.matrix().values, [largest, expected])
}

test "a real slope that's cleared is still within its error" {
  found = one_output(2, each(Scheme.all))
    .careful_estimate([1.0, 1.0], x => [x[0] - 0.001 * x[1]], Options { cutoff: 0.01 })
  expect are_same([found.matrix().get(0, 1)], [0.0])
  expect 0.001 <= found.errors().get(0, 1) < 0.001001 and found.errors().get(0, 0) < 1e-9
}

test "99 in 100 of a curved function's slopes are within their errors, whatever the cutoff" {
  (pattern, at_point) = (samples.scattered(300, 1), samples.random_point(300, 2))
  options = Options { cutoff: each(0.1, 1.0) }
  found = Plan.for_jacobian(pattern, each(Scheme.all))
    .careful_estimate(at_point, x => samples.waves(pattern, x), options)
  outside = pattern.entries.count(entry => {
    (slope, error) =
      (found.matrix().get(entry.output, entry.input), found.errors().get(entry.output, entry.input))
    not slope.is_near(samples.waves_slope(entry, at_point), error)
  })

  expect found.matrix().values.count(slope => slope == 0.0) > 30
  expect outside <= pattern.entries.size / 100
}

// What it means for a slope to be slight, worked out the slow way.
fn is_slight(slopes: Matrix, entry: Entry, cutoff: F64) -> Bool {
  sizes = List.filled_by(slopes.pattern.input_count, input => slopes.get(entry.output, input).abs())
  slopes.get(entry.output, entry.input).abs() < cutoff * (sizes.max() else 0.0)
}

fn expect_cleaned(found: Matrix, plain: Matrix, kind: Kind, cutoff: F64) {
  expected = plain.pattern.entries.map(entry => {
    is_cleared = is_slight(plain, entry, cutoff)
      and (kind is :jacobian or is_slight(plain, entry.flipped(), cutoff))
    if is_cleared { 0.0 } else { plain.get(entry.output, entry.input) }
  })

  expect found.pattern.entries == plain.pattern.entries and are_same(found.values, expected)
}

// Slopes and cutoffs are near powers of two, so that many of them tie.
type Factor = Int where -2 <= it <= 2
type Halvings = Int where 0 <= it <= 6
data Term { output: Index, input: Index, factor: Factor, halvings: Halvings }

// A random linear function, and how to estimate it.
data LinearSystem {
  terms: List<Term>,
  // A term that the pattern may lack.
  missed: Term?,
  kind: Kind,
  scheme: Scheme,
  is_checked: Bool,
  // With none, the cutoff is 0.
  halvings: Halvings?,
}

fn LinearSystem.cutoff(self) -> Cutoff { @halvings.map(count => 1.0.ldexp(-count)) else 0.0 }

fn LinearSystem.plan(self) -> Plan {
  pattern = samples.square_of(@terms.map(term => (term.output, term.input)))
  plan_for(@kind, pattern, @scheme, directions: if @is_checked { 2 } else { 0 })
}

fn LinearSystem.call(self, x: [F64], edit visited: List<List<F64>>) -> List<F64> {
  visited.push(x)
  var outputs = List.filled(8, 0.0), terms = copy @terms
  if @missed is some(term) { terms.push(term) }
  for term in terms {
    slope = F64(term.factor).ldexp(-term.halvings)
    outputs[term.output] += slope * x[term.input]
    if @kind is :hessian { outputs[term.input] += slope * x[term.output] }
  }

  outputs
}

const point: List<F64> = [3.0, -1.0, 4.0, 0.0, -5.0, 9.0, 2.0, -6.0]

test "an estimate is as it would be with no cutoff, but for its slight slopes" (
  system: LinearSystem,
) {
  (plan, cutoff) = (system.plan(), system.cutoff())
  steps = point.map(value => exact_step.copysign(value))
  var plain_points = List<List<F64>>(), points = List<List<F64>>()
  plain = plan.estimate(point, x => system.call(x, edit plain_points), Options { steps })
  found = plan.estimate(point, x => system.call(x, edit points), Options { steps, cutoff })

  expect points == plain_points and found.outputs == plain.outputs and found.check == plain.check
  expect_cleaned(found.unchecked_matrix, plain.unchecked_matrix, system.kind, cutoff)
}

test "a careful estimate is as with no cutoff, but for its slight slopes and their errors" (
  system: LinearSystem,
) {
  (plan, cutoff) = (system.plan(), system.cutoff())
  var plain_points = List<List<F64>>(), points = List<List<F64>>()
  plain = plan.careful_estimate(point, x => system.call(x, edit plain_points))
  found = plan.careful_estimate(point, x => system.call(x, edit points), Options { cutoff })

  expect points == plain_points and found.outputs == plain.outputs and found.check == plain.check
  expect found.steps == plain.steps
  expect_cleaned(found.unchecked_matrix, plain.unchecked_matrix, system.kind, cutoff)
  if found.check is :incomplete(_) {
    expect found.errors() fails :incomplete_pattern(_)
    return
  }

  for at, slope in plain.matrix().values {
    growth = if found.matrix().values[at] == 0.0 { slope.abs() } else { 0.0 }
    expect are_same([found.errors().values[at]], [plain.errors().values[at] + growth])
  }
}
