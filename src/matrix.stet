// A sparse matrix of slopes.
import ./grouping { Kind }
import ./pattern { Entry, Pattern }
import ./problem { Problem }

// `values[i]` is the slope for `pattern.entries[i]`. Matrices from one plan share their pattern.
pub type Matrix { pub readonly pattern: Frozen<Pattern>, pub readonly values: List<F64> }
  claim @values.size == @pattern.entries.size
  claim every value in @values { value.is_finite() }

// A slope is slight if its size is less than this share of its output's largest.
pub type Cutoff = F64 where 0.0 <= it <= 1.0

pub fn from_slopes(take pattern: Frozen<Pattern>, take values: List<F64>) -> Matrix fails Problem {
  proved require values.size == pattern.entries.size
  claim fails == (old values).any(value => not value.is_finite())
  claim if succeeds {
    identical(result.values, old values) and identical(result.pattern, old pattern)
  }

  if values.find_where(value => not value.is_finite()) is some(at) {
    fail :slope_not_finite(pattern.entries[at].output, pattern.entries[at].input)
  }

  Matrix { pattern, values }
}

// Sets each slight slope to 0. A Hessian has to stay symmetric, so there a slope is only cleared if
// it's slight for its mirror image's output too.
pub fn without_slight(take slopes: Matrix, kind: Kind, cutoff: Cutoff) -> Matrix {
  proved require kind is :jacobian or slopes.pattern.output_count == slopes.pattern.input_count
  claim is_cleaned(result, old slopes, kind, cutoff)
  claim if cutoff == 0.0 { identical(result, old slopes) }

  // No output loses all its slopes.
  claim every output in 0..result.pattern.output_count {
    if has_slope(old slopes, output) { has_slope(result, output) }
  }

  if cutoff == 0.0 { return slopes }

  largest = largest_sizes(slopes)
  for at, entry in slopes.pattern.entries {
    invariant identical(slopes.pattern, (old slopes).pattern)
      and slopes.values.size == (old slopes).values.size
    invariant every other in 0..slopes.values.size {
      identical(
        slopes.values[other],
        if other < at and is_cleared(old slopes, other, kind, cutoff) {
          0.0
        } else {
          (old slopes).values[other]
        },
      )
    }

    size = slopes.values[at].abs()
    if size < cutoff * largest[entry.output]
        and (kind is :jacobian or size < cutoff * largest[entry.input]) {
      slopes.values[at] = 0.0
    }
  }

  // An output's largest slope is never slight.
  prove every output, size in largest { size == 0.0 or has_size(slopes, output, size) } by {
    share_is_no_larger(cutoff, size)
  }

  slopes
}

proof fn share_is_no_larger(share: Cutoff, size: F64) {
  claim if size >= 0.0 and size.is_finite() { share * size <= size }
}

// Returns the size of each output's largest slope, or 0 if it has no entries.
pub fn largest_sizes(slopes: Matrix) -> List<F64> {
  claim result.size == slopes.pattern.output_count
  claim every at, entry in slopes.pattern.entries {
    slopes.values[at].abs() <= result[entry.output]
  }

  claim every output, size in result { size == 0.0 or has_size(slopes, output, size) }

  var largest = List.filled(slopes.pattern.output_count, 0.0)
  for at, entry in slopes.pattern.entries {
    largest[entry.output] = max(largest[entry.output], slopes.values[at].abs())
  }

  largest
}

spec fn has_size(slopes: Matrix, output: Int, size: F64) -> Bool {
  any at, entry in slopes.pattern.entries {
    entry.output == output and slopes.values[at].abs() == size
  }
}

// `cleaned` has the same entries and slopes, bit for bit, but for a 0 in place of those cleared.
pub spec fn is_cleaned(cleaned: Matrix, slopes: Matrix, kind: Kind, cutoff: F64) -> Bool {
  identical(cleaned.pattern, slopes.pattern) and every at, slope in slopes.values {
    identical(cleaned.values[at], if is_cleared(slopes, at, kind, cutoff) { 0.0 } else { slope })
  }
}

spec fn is_cleared(slopes: Matrix, at: Int, kind: Kind, cutoff: F64) -> Bool {
  0 <= at < slopes.values.size
    and is_slight(slopes, slopes.pattern.entries[at].output, slopes.values[at], cutoff)
    and (kind is :jacobian
      or is_slight(slopes, slopes.pattern.entries[at].input, slopes.values[at], cutoff))
}

spec fn is_slight(slopes: Matrix, output: Int, slope: F64, cutoff: F64) -> Bool {
  any at, entry in slopes.pattern.entries {
    entry.output == output
      and is_largest(slopes, output, slopes.values[at])
      and slope.abs() < cutoff * slopes.values[at].abs()
  }
}

spec fn is_largest(slopes: Matrix, output: Int, slope: F64) -> Bool {
  every at, entry in slopes.pattern.entries {
    if entry.output == output { slopes.values[at].abs() <= slope.abs() }
  }
}

pub spec fn has_slope(slopes: Matrix, output: Int) -> Bool {
  any at, entry in slopes.pattern.entries { entry.output == output and slopes.values[at] != 0.0 }
}

// Returns an output's slope along an input, which is 0 if the pattern has no such entry.
pub fn Matrix.get(self, output: Int, input: Int) -> F64 {
  require 0 <= output < @pattern.output_count, 0 <= input < @pattern.input_count
  claim every at, entry in @pattern.entries {
    if entry == Entry { output, input } { identical(result, @values[at]) }
  }

  claim @pattern.entries.has(Entry { output, input }) or result == 0.0

  if @pattern.find(output, input) is some(at) { @values[at] } else { 0.0 }
}

// Multiplies by a vector that has a number for each input.
pub fn Matrix.times(self, vector: [F64]) -> List<F64> {
  require vector.size == @pattern.input_count

  var product = List.filled(@pattern.output_count, 0.0)
  for at, entry in @pattern.entries { product[entry.output] += @values[at] * vector[entry.input] }
  product
}

// Multiplies the transpose by a vector that has a number for each output.
pub fn Matrix.transpose_times(self, vector: [F64]) -> List<F64> {
  require vector.size == @pattern.output_count

  var product = List.filled(@pattern.input_count, 0.0)
  for at, entry in @pattern.entries { product[entry.input] += @values[at] * vector[entry.output] }
  product
}
