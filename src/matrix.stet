// A sparse matrix of slopes.
import ./pattern { Entry, Pattern }
import ./problem { Problem }

// `values[i]` is the slope for `pattern.entries[i]`. Matrices from one plan share their pattern.
pub type Matrix { pub readonly pattern: Frozen<Pattern>, pub readonly values: List<F64> }
  claim @values.size == @pattern.entries.size
  claim every value in @values { value.is_finite() }

pub fn from_slopes(take pattern: Frozen<Pattern>, take values: List<F64>) -> Matrix fails Problem {
  proved require values.size == pattern.entries.size
  claim fails == (old values).any(value => not value.is_finite())
  claim if succeeds {
    identical(result.values, old values) and identical(result.pattern, old pattern)
  }

  if values.find_where(value => not value.is_finite()) is some(at) {
    fail :slope_not_finite(pattern.entries[at].output, pattern.entries[at].input)
  }

  Matrix { pattern, values }
}

// Returns an output's slope along an input, which is 0 if the pattern has no such entry.
pub fn Matrix.get(self, output: Int, input: Int) -> F64 {
  require 0 <= output < @pattern.output_count, 0 <= input < @pattern.input_count
  claim every at, entry in @pattern.entries {
    if entry == Entry { output, input } { identical(result, @values[at]) }
  }

  claim @pattern.entries.has(Entry { output, input }) or result == 0.0

  if @pattern.find(output, input) is some(at) { @values[at] } else { 0.0 }
}

// Multiplies by a vector that has a number for each input.
pub fn Matrix.times(self, vector: [F64]) -> List<F64> {
  require vector.size == @pattern.input_count

  var product = List.filled(@pattern.output_count, 0.0)
  for at, entry in @pattern.entries { product[entry.output] += @values[at] * vector[entry.input] }
  product
}

// Multiplies the transpose by a vector that has a number for each output.
pub fn Matrix.transpose_times(self, vector: [F64]) -> List<F64> {
  require vector.size == @pattern.output_count

  var product = List.filled(@pattern.input_count, 0.0)
  for at, entry in @pattern.entries { product[entry.input] += @values[at] * vector[entry.output] }
  product
}
