// A sparse matrix of slopes.
import ./grouping { Kind }
import ./pattern { Entry, Pattern }
import ./problem { Problem }

// `values[i]` is the slope for `pattern.entries[i]`. Matrices from one plan share their pattern.
pub type Matrix { pub readonly pattern: Frozen<Pattern>, pub readonly values: List<F64> }
  claim @values.size == @pattern.entries.size
  claim every value in @values { value.is_finite() }

// A slope is slight if its size is less than this share of its output's largest.
pub type Cutoff = F64 where 0.0 <= it <= 1.0

pub fn from_slopes(take pattern: Frozen<Pattern>, take values: List<F64>) -> Matrix fails Problem {
  proved require values.size == pattern.entries.size
  claim fails == (old values).any(value => not value.is_finite())
  claim if succeeds {
    identical(result.values, old values) and identical(result.pattern, old pattern)
  }

  if values.find_where(value => not value.is_finite()) is some(at) {
    fail :slope_not_finite(pattern.entries[at].output, pattern.entries[at].input)
  }

  Matrix { pattern, values }
}

// Sets each slight slope to 0. A Hessian has to stay symmetric, so there a slope is only cleared if
// it's slight for its mirror image's output too.
pub fn without_slight(take slopes: Matrix, kind: Kind, cutoff: Cutoff) -> Matrix {
  if cutoff == 0.0 { return slopes }

  limits = slight_limits(slopes, cutoff)
  for at, entry in slopes.pattern.entries {
    size = slopes.values[at].abs()
    if size < limits[entry.output] and (kind is :jacobian or size < limits[entry.input]) {
      slopes.values[at] = 0.0
    }
  }

  slopes
}

// Returns, for each output, the size under which its slopes are slight.
fn slight_limits(slopes: Matrix, cutoff: Cutoff) -> List<F64> {
  var limits = List.filled(slopes.pattern.output_count, 0.0)
  for at, entry in slopes.pattern.entries {
    limits[entry.output] = max(limits[entry.output], cutoff * slopes.values[at].abs())
  }

  limits
}

// Returns an output's slope along an input, which is 0 if the pattern has no such entry.
pub fn Matrix.get(self, output: Int, input: Int) -> F64 {
  require 0 <= output < @pattern.output_count, 0 <= input < @pattern.input_count
  claim every at, entry in @pattern.entries {
    if entry == Entry { output, input } { identical(result, @values[at]) }
  }

  claim @pattern.entries.has(Entry { output, input }) or result == 0.0

  if @pattern.find(output, input) is some(at) { @values[at] } else { 0.0 }
}

// Multiplies by a vector that has a number for each input.
pub fn Matrix.times(self, vector: [F64]) -> List<F64> {
  require vector.size == @pattern.input_count

  var product = List.filled(@pattern.output_count, 0.0)
  for at, entry in @pattern.entries { product[entry.output] += @values[at] * vector[entry.input] }
  product
}

// Multiplies the transpose by a vector that has a number for each output.
pub fn Matrix.transpose_times(self, vector: [F64]) -> List<F64> {
  require vector.size == @pattern.output_count

  var product = List.filled(@pattern.input_count, 0.0)
  for at, entry in @pattern.entries { product[entry.input] += @values[at] * vector[entry.output] }
  product
}
