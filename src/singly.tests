// Tests the probing of up to 16 inputs. A few known functions come first, and then random ones.
import ./helpers { counted }
import ./plan { Estimate, Options, Plan }
import ./samples { peak, shortfall, switched }

test "probing finds just a diagonal, in 55 calls for five inputs and 341 for 16" {
  (size, expected_calls) = each((5, 55), (16, 341))
  var calls = 0
  found = discover_pattern(List.filled(size, 1.0), x => counted(edit calls, x))
  expect found == Pattern.banded(size, 0, 0) and calls == expected_calls
}

// Expects both probing and mending to find input 0, and returns an estimate by the probed pattern.
fn probed_estimate(point: [F64], f: fn([F64]) -> List<F64>, steps: List<F64>? = none) -> Estimate {
  seed = each(0..100)
  expect complete_pattern(Pattern.of_rows(5, [[4]]), [0], point, f, ProbeOptions { seed }).has(0, 0)
  found = discover_pattern(point, f, ProbeOptions { seed })
  expect found.has(0, 0)
  Plan.for_jacobian(found).estimate(point, f, Options { steps, seed })
}

fn has_unit_slope(estimate: Estimate, input: Int) -> Bool {
  estimate.unchecked_matrix.get(0, input).is_near(1.0, 1e-6)
}

fn is_fooled(estimate: Estimate) -> Bool {
  estimate.check == :passed and not has_unit_slope(estimate, 0)
}

test "the input that a switch selects is found, at the threshold" {
  expect not is_fooled(probed_estimate([1.0, 0.0, 1.0, 1.0, 1.0], x => [
    switched(x[0], x[1], x[4]),
  ]))
}

test "just short of a switch's threshold, an estimate by the probed pattern passes" {
  estimate = probed_estimate([1.0, -1e-5, 1.0, 1.0, 1.0], x => [switched(x[0], x[1], x[4])])
  expect estimate.check == :passed and has_unit_slope(estimate, 0)
}

test "a shortfall's demand is found, though its supplies outweigh it" {
  zeros = List.filled(5, 0.0)
  expect not is_fooled(
    each(
      probed_estimate(zeros, x => [shortfall(x[0], x[1], x[2]) + x[4]]),
      probed_estimate(zeros, x => [max(x[0] - 4.0 * x[1], 0.0) + x[4]]),
    )
  )
}

test "the height of a narrow peak is found, though it's 0" {
  expect not is_fooled(probed_estimate([0.0, 1.7e9, 0.0, 0.0, 0.0], x => [peak(x[0], x[1]) + x[4]]))
}

test "with steps that suit a narrow peak, an estimate by the probed pattern passes" {
  estimate = probed_estimate(
    [0.0, 1.7e9, 0.0, 0.0, 0.0],
    x => [peak(x[0], x[1]) + x[4]],
    List.filled(5, 1e-6),
  )

  expect estimate.check == :passed and has_unit_slope(estimate, 0) and has_unit_slope(estimate, 4)
}

type InputCount = Int where 3 <= it <= 16

// Terms with a slope of 1 along a, which b and c can hide. Each input is measured from the point.
type Term = plain | switch | race | both | either | shortfall | steep | spread | peak | wavelet

fn Term.at(self, a: F64, b: F64, c: F64) -> F64 {
  match self {
    :plain => a - b
    :switch => if b > 0.0 { c } else { a }
    :race => if b > c { 0.0 } else { a }
    :both => if b > 0.0 and c > 0.0 { 0.0 } else { a }
    :either => if b > 0.0 or c > 0.0 { 0.0 } else { a }
    :shortfall => max(a - b - c, 0.0)
    :steep => max(a - 4.0 * b, 0.0)
    :spread => max(a - min(b, c), 0.0)
    :peak => a * (-(1e9 * b).powi(2)).exp()
    // Only a step as short as an estimate's shows this one.
    :wavelet => a * (-(1e6 * a).powi(4)).exp()
  }
}

// A term, and the three different inputs that are its a, b and c.
data Placed { term: Term, inputs: List<Int> }

fn place(terms: [Term], input_count: InputCount, seed: Int) -> List<Placed> {
  var rng = random.new(seed), inputs = List.filled_by(input_count, input => input)
  terms.map(term => {
    rng.shuffle(edit inputs)
    Placed { term, inputs: copy inputs[..3] }
  })
}

fn Placed.at(self, x: [F64]) -> F64 { @term.at(x[@inputs[0]], x[@inputs[1]], x[@inputs[2]]) }

type Blur = exact | rounded | noisy

// Each output is the sum of two terms. The blurs let a whole step show, but not most of one.
fn sums(placed: [Placed], blur: Blur, x: [F64]) -> List<F64> {
  List.filled_by(placed.size, i => {
    sum = placed[i].at(x) + placed[(i + 1) % placed.size].at(x)
    if blur is :rounded { (sum / 1.98e-4).round() } else { sum }
  })
}

test "probing and mending find each input whose nudge alone moves an output, and no stranger" (
  terms: List<Term>,
  input_count: InputCount,
  blur: Blur,
  seed: u8,
) {
  placed = place(terms, input_count, seed)
  zeros = List.filled(input_count, 0.0)
  noise: Magnitude = if blur is :noisy { 4.9e-5 } else { 0.0 }
  options = ProbeOptions { noise, seed }
  blank = Pattern.new(placed.size, input_count, [])
  outputs = List.filled_by(placed.size, output => output)
  found = each(
    discover_pattern(zeros, x => sums(placed, blur, x), options),
    complete_pattern(blank, outputs, zeros, x => sums(placed, blur, x), options),
  )

  for input in 0..input_count {
    for step in [1e-4, 1.49e-8] {
      var point = copy zeros
      point[input] = step
      for output, value in sums(placed, blur, point) {
        if value.abs() > 2.0 * noise { expect found.has(output, input) }
      }
    }
  }

  for entry in found.entries {
    next = (entry.output + 1) % placed.size
    expect placed[entry.output].inputs.has(entry.input) or placed[next].inputs.has(entry.input)
  }
}

test "an estimate by the probed pattern reads each slope as if its input were nudged alone" (
  terms: List<Term>,
  input_count: InputCount,
  seed: u8,
) {
  placed = place(terms, input_count, seed)
  zeros = List.filled(input_count, 0.0)
  found = discover_pattern(zeros, x => placed.map(one => one.at(x)), ProbeOptions { seed })
  estimate =
    Plan.for_jacobian(found).estimate(zeros, x => placed.map(one => one.at(x)), Options { seed })
  for output, one in placed {
    expect estimate.unchecked_matrix.get(output, one.inputs[0]).is_near(1.0, 1e-6)
  }
}
