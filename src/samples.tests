// Patterns and functions that several modules' tests share.
import random
import ./pattern { Entry, Pattern }

pub type Index = Int where 0 <= it < 8

pub fn square_of(pairs: [(Index, Index)]) -> Pattern {
  Pattern.new(8, 8, pairs.map(((output, input)) => Entry { output, input }))
}

// The five-point stencil on a square grid.
pub fn grid(side: Size) -> Pattern {
  var entries = List<Entry>()
  for y in 0..side {
    for x in 0..side {
      for (near_x, near_y) in [(x, y), (x - 1, y), (x + 1, y), (x, y - 1), (x, y + 1)] {
        if 0 <= near_x < side and 0 <= near_y < side {
          entries.push(Entry { output: y * side + x, input: near_y * side + near_x })
        }
      }
    }
  }

  Pattern.new(side * side, side * side, entries)
}

// Each output depends on its own input and the last one, and the last output on every input.
pub fn arrowhead(size: Size) -> Pattern {
  Pattern.of_rows(size, List.filled_by(size, output => [output, size - 1])).symmetric()
}

// Each output depends on three inputs that are drawn at random.
pub fn scattered(size: Size, seed: Int) -> Pattern {
  var rng = random.new(seed)
  Pattern.of_rows(size, List.filled_by(size, _ => List.filled_by(3, _ => rng.below(size))))
}

// A weight for each entry, which differs from every other but its mirror image's.
pub fn weight(entry: Entry) -> F64 {
  F64(1 + min(entry.output, entry.input) + 8 * max(entry.output, entry.input))
}

// A function whose slopes are exactly the weights of the pattern's entries.
pub fn linear(pattern: Pattern, x: [F64]) -> List<F64> {
  var outputs = List.filled(pattern.output_count, 0.0)
  for entry in pattern.entries { outputs[entry.output] += weight(entry) * x[entry.input] }
  outputs
}

// Each output is the sum of sin(input + output) over its entries.
pub fn waves(pattern: Pattern, x: [F64]) -> List<F64> {
  var outputs = List.filled(pattern.output_count, 0.0)
  for entry in pattern.entries {
    outputs[entry.output] += (x[entry.input] + F64(entry.output % 7)).sin()
  }

  outputs
}

pub fn waves_slope(entry: Entry, x: [F64]) -> F64 { (x[entry.input] + F64(entry.output % 7)).cos() }

// A point whose inputs are between -2 and 2.
pub fn random_point(size: Size, seed: Int) -> List<F64> {
  var rng = random.new(seed)
  List.filled_by(size, _ => 4.0 * rng.float() - 2.0)
}

// The gradient of the sum of sin(x[i] + x[j]) over the entries of a symmetric pattern, halved.
// Its Hessian has that pattern if the diagonal is there.
pub fn coupled_gradient(pattern: Pattern, x: [F64]) -> List<F64> {
  var gradient = List.filled(pattern.output_count, 0.0)
  for entry in pattern.entries {
    gradient[entry.output] += (x[entry.output] + x[entry.input]).cos()
  }

  gradient
}

// Robertson's kinetics, whose second input is usually far too small for the default step.
pub fn robertson(x: [F64]) -> List<F64> {
  (a, b, c) = (x[0], x[1], x[2])
  [-0.04 * a + 1e4 * b * c, 0.04 * a - 1e4 * b * c - 3e7 * b * b, 3e7 * b * b]
}

// Its slopes, in the order of `robertson_pattern`'s entries.
pub fn robertson_slopes(x: [F64]) -> List<F64> {
  (b, c) = (x[1], x[2])
  [-0.04, 1e4 * c, 1e4 * b, 0.04, -1e4 * c - 6e7 * b, -1e4 * b, 6e7 * b]
}

pub fn robertson_pattern() -> Pattern { Pattern.of_rows(3, [[0, 1, 2], [0, 1, 2], [1]]) }

pub fn second_differences(x: [F64]) -> List<F64> {
  List.filled_by(x.size, i => (x.get(i - 1) else 0.0) - 2.0 * x[i] + (x.get(i + 1) else 0.0))
}

// A smooth function whose slopes are a symmetric band of three.
pub fn exp_band(x: [F64]) -> List<F64> {
  differences = second_differences(x)
  List.filled_by(x.size, i => differences[i] + x[i].exp())
}

// A point whose inputs rise evenly from 1 toward 2.
pub fn rising_point(size: Size) -> List<F64> { List.filled_by(size, i => 1.0 + F64(i) / F64(size)) }

pub fn huge_sum(x: [F64]) -> List<F64> { [1e9 + x[0] + 2.0 * x[1]] }

// In each of these three, a's slope is hidden if the other inputs are nudged along with it.
pub fn switched(a: F64, b: F64, e: F64) -> F64 {
  if b > 0.0 { e } else { a }
}

pub fn shortfall(a: F64, b: F64, c: F64) -> F64 { max(a - b - c, 0.0) }

pub fn peak(a: F64, b: F64) -> F64 { a * (-(1.7e9 - b).powi(2)).exp() }
