test "a step is in proportion to its input's size, or to 1 if that's larger" {
  (value, size) = each((0.0, 1.0), (1e-9, 1.0), (0.5, 1.0), (3.0, 3.0), (1e20, 1e20))
  steps = choose_steps([value, -value], none, 1e-4)
  expect steps.all(step => (step / size).is_near(1e-4, 1e-12))
}

test "a step is rounded to what adding it really changes" {
  ulp = F64.epsilon()
  expect choose_steps([1.0, 1.5, 4.0], [1.4 * ulp, -2.6 * ulp, 7.0 * ulp], 1e-4)
    == [ulp, -3.0 * ulp, 8.0 * ulp]
}

test "a step is refused if two of them would overflow, in either direction" {
  (value, step) = (each(1e308, -1e308), each(1e307, -1e307))
  expect choose_steps([0.0, value], [1.0, 5.0 * step], 1e-4) fails :bad_step(1)
  expect choose_steps([0.0, value], [1.0, 3.0 * step], 1e-4) succeeds
}

test "random shares run from a quarter to all of their steps" {
  step = each(8.0, -8.0)
  var rng = random.new(1)
  sorted = random_shares(List.filled(1000, step), edit rng).map(share => share / step).sorted()
  expect 0.25 <= sorted[0] < 0.26 and 0.99 < sorted[999] <= 1.0
}

test "a tolerance or a noise can't be negative or infinite" {
  expect Magnitude.of(each(-1e-300, F64.infinity(), F64.nan())) is none
}
