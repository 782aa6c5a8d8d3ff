import sim
import tasks

fn two_by_three(values: List<F64>) -> Matrix {
  require values.size == 3

  from_slopes(Frozen.of(Pattern.of_rows(3, [[0, 2], [1]])), values)
}

test "a matrix is 0 outside its pattern" {
  matrix = two_by_three([2.0, 3.0, 5.0])
  expect [matrix.get(0, 0), matrix.get(0, 1), matrix.get(0, 2)] == [2.0, 0.0, 3.0]
  expect [matrix.get(1, 0), matrix.get(1, 1), matrix.get(1, 2)] == [0.0, 5.0, 0.0]
}

test "a matrix and its transpose multiply vectors" {
  matrix = two_by_three([2.0, 3.0, 5.0])
  expect matrix.times([1.0, 10.0, 100.0]) == [302.0, 50.0]
  expect matrix.transpose_times([1.0, 10.0]) == [2.0, 50.0, 3.0]
}

test "a slope that isn't finite is refused by name" {
  expect two_by_three([2.0, each(F64.nan(), F64.infinity()), 5.0]) fails :slope_not_finite(0, 2)
}

test "reading outside the shape, or multiplying by a vector of the wrong size, panics" {
  sim.allow_panics(6)
  matrix = two_by_three([2.0, 3.0, 5.0])
  for (output, input) in [(-1, 0), (2, 0), (0, -1), (0, 3)] {
    expect tasks.isolated(f: () => matrix.get(output, input)) fails tasks.StopReport { .. }
  }

  too_long = List.filled(4, 1.0)
  expect tasks.isolated(f: () => matrix.times(too_long)) fails tasks.StopReport { .. }
  expect tasks.isolated(f: () => matrix.transpose_times(too_long)) fails tasks.StopReport { .. }
}
