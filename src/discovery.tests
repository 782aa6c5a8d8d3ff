import ./grouping { Kind }
import ./helpers { counted, plan_for }
import ./samples { Index, linear, random_point, waves }

test "probing finds just the true pattern" (pairs: List<(Index, Index)>, seed: u8) {
  truth = samples.square_of(pairs)
  expect discover_pattern(random_point(8, seed), x => waves(truth, x), ProbeOptions { seed })
    == truth
}

test "so it does among too many inputs to nudge singly" (pairs: List<(Index, Index)>, seed: u8) {
  truth = Pattern.new(8, 24, pairs.map(((output, input)) => Entry { output, input: 3 * input }))
  expect discover_pattern(random_point(24, seed), x => waves(truth, x), ProbeOptions { seed })
    == truth
}

test "the inputs needn't fill their last block" {
  size = each(0..70)
  truth = Pattern.of_rows(size, [
    List.filled_by(size, i => i),
    [],
    List.filled_by(min(size, 1), _ => size - 1),
  ])
  expect discover_pattern(List.filled(size, 0.0), x => linear(truth, x)) == truth
}

// Scouting makes one call at the point, and then two in each of its 128 quiet rounds.
const scouting_calls = 257

test "a sparse pattern takes few calls, and a dense output under three for each input" {
  (truth, most_calls) = each(
    (Pattern.banded(2500, 1, 1), 100),
    (samples.grid(50), 160),
    (samples.scattered(2500, 1), 800),
    (samples.arrowhead(250), 3 * 250),
  )
  var calls = 0
  found =
    discover_pattern(random_point(truth.input_count, 1), x => counted(edit calls, linear(truth, x)))

  expect found == truth
  expect calls <= most_calls + scouting_calls
}

test "a slope that happens to be 0 is found, and no other input is blamed" {
  var rng = random.new(1)
  rows = List.filled_by(300, _ => List.filled_by(3, _ => rng.below(300)))
  found = discover_pattern(
    List.filled(300, 0.0),
    x => rows.map(row => 1.0 + x[row[0]] + x[row[1]] * x[row[2]]),
  )
  expect found == Pattern.of_rows(300, rows)
}

test "effects that would cancel, and a very weak one, are found" {
  found = discover_pattern(List.filled(20, 1.0), x => [x[0] - x[1], x[2] + 1e-10 * x[19]])
  expect found == Pattern.of_rows(20, [[0, 1], [2, 19]])
}

test "effects that cancel to within the declared noise are found by searching again" {
  // Each effect is at least 25 times the noise, but a search misses about one pair in twenty.
  found = discover_pattern(
    List.filled(2001, 1.0),
    x => List.filled_by(2000, i => x[i] - x[i + 1]),
    ProbeOptions { noise: 1e-6, seed: each(0..3) },
  )
  expect found.entries.size == 4000
  expect found.entries.all(entry => 0 <= entry.input - entry.output <= 1)
}

test "so are effects that cancel to within an output's own rounding" {
  // Each effect is at least 13 times the spacing of floats at 1e10.
  found = discover_pattern(
    List.filled(5001, 1.0),
    x => List.filled_by(5000, i => 1e10 + (x[i] - x[i + 1])),
  )
  expect found.entries.size == 10_000
}

// The ways in which an output can be too coarse to show a small change.
type Blur = declared_noise | large_offset | lost_digits | rounded

fn blurred(blur: Blur, value: F64) -> F64 {
  match blur {
    :declared_noise => value
    :large_offset => 1e10 + value
    :lost_digits => (1e10 + value) - 1e10
    :rounded => (value / 2e-6).round()
  }
}

test "probing finds each plain slope of many outputs, whatever blurs them" (blur: Blur, seed: u8) {
  found = discover_pattern(
    List.filled(3001, 1.0),
    x => List.filled_by(3000, i => blurred(blur, x[i] - x[i + 1])),
    ProbeOptions { noise: if blur is :declared_noise { 1e-6 } else { 0.0 }, seed },
  )
  expect found == Pattern.of_rows(3001, List.filled_by(3000, i => [i, i + 1]))
}

test "declaring noise costs no calls if the second search finds nothing new" {
  truth = Pattern.banded(64, 1, 1)
  noises: List<Magnitude> = [0.0, 1e-9]
  counts = noises.map(noise => {
    var calls = 0
    _ = discover_pattern(
      random_point(64, 1),
      x => counted(edit calls, linear(truth, x)),
      ProbeOptions { noise },
    )

    calls
  })

  expect counts[0] == counts[1]
}

test "a branch that ends just past the point is found" {
  expect discover_pattern([-1e-6], x => [min(x[0], 0.0)]).has(0, 0)
}

test "there are six searches if the second adds an entry, and otherwise two" {
  // Only a search from -1e-6 itself sees the slope. Two calls come first, and a search makes 11 if
  // it sees the slope, and otherwise 3.
  (value, search_calls) = each((-1e-6, 3 + 5 * 11), (-1.0, 2 * 11))
  var calls = 0
  _ = discover_pattern(List.filled(17, value), x => counted(edit calls, [min(x[0], 0.0)]))

  expect calls == 2 + search_calls + scouting_calls
}

test "a branch that's taken elsewhere needs a point of its own" {
  here = discover_pattern([1.0, 0.0], x => [max(x[0], x[1])])
  there = discover_pattern([0.0, 1.0], x => [max(x[0], x[1])])
  expect here == Pattern.of_rows(2, [[0]]) and here.union(there) == Pattern.of_rows(2, [[0, 1]])
}

test "a function that varies by itself is refused, unless its noise is declared" {
  var rng = random.new(1)
  expect discover_pattern([1.0, 2.0], x => [x[0], x[1] + 1e-9 * rng.float()]) fails :not_repeatable(
    1
  )
  found = discover_pattern([1.0, 2.0], x => [x[0], x[1] + 1e-9 * rng.float()], ProbeOptions {
    noise: 1e-9,
  })

  expect found == Pattern.banded(2, 0, 0)
}

test "two calls at one point may differ by twice the noise, and no more" {
  var calls = 0
  expect discover_pattern([1.0], _ => flickering(edit calls), ProbeOptions { noise: 0.5 })
    == Pattern.of_rows(1, [[]])
  expect discover_pattern([1.0], _ => flickering(edit calls), ProbeOptions {
    noise: 0.499,
  }) fails :not_repeatable(0)
}

// Returns 1 and 0 by turns.
fn flickering(edit calls: Int) -> List<F64> {
  calls += 1
  [F64(calls % 2)]
}

test "probing nudges an input by about a ten-thousandth of its size" {
  var farthest = 0.0
  _ = discover_pattern([-100.0], x => {
    farthest = max(farthest, x[0] + 100.0)
    [x[0]]
  })

  expect 0.005 <= farthest <= 0.02
}

test "probing keeps to the side that its steps are on" {
  expect discover_pattern([1.0], x => [(1.0 - x[0]).sqrt()]) fails :output_not_finite(0)
  expect discover_pattern([1.0], x => [(1.0 - x[0]).sqrt()], ProbeOptions { steps: [-0.01] })
    .has(0, 0)
}

test "probing the outputs that a spot check names completes a pattern" (
  given: List<(Index, Index)>,
  missed: List<(Index, Index)>,
  kind: Kind,
) {
  pattern = samples.square_of(given)
  whole = samples.square_of(given + missed)
  truth = if kind is :hessian { whole.symmetric() } else { whole }
  plan = plan_for(kind, pattern, :forward)
  point = random_point(8, 1)
  named = if plan.estimate(point, x => linear(truth, x)).check is :incomplete(outputs) {
    outputs
  } else {
    []
  }

  expect complete_pattern(plan.pattern, named, point, x => linear(truth, x)) == truth
}

test "completing leaves the other outputs alone" {
  truth = Pattern.banded(3, 2, 2)
  found = complete_pattern(Pattern.banded(3, 0, 0), [1], random_point(3, 1), x => linear(truth, x))
  expect found == Pattern.of_rows(3, [[0], [0, 1, 2], [2]])
}

test "completing doesn't pay for an output that it wasn't asked about" {
  truth = samples.arrowhead(256)
  guess = Pattern.new(256, 256, truth.entries.filter(entry => entry.output != 3))
  var calls = 0
  found =
    complete_pattern(guess, [3], random_point(256, 1), x => counted(edit calls, linear(truth, x)))

  expect found == truth
  expect calls <= 64 + scouting_calls
}

test "completing refuses an output or a point that the pattern doesn't have" {
  pattern = Pattern.banded(1, 0, 0)
  expect complete_pattern(pattern, [1], [0.0], x => [x[0]]) fails :no_such_output(1)
  expect complete_pattern(pattern, [-1], [0.0], x => [x[0]]) fails :no_such_output(-1)
  expect complete_pattern(pattern, [0], [], x => [x[0]]) fails :wrong_input_count(1, 0)
}

test "probing refuses a bad point or step before any call" {
  (value, step, expected): (F64, F64, Problem) = each(
    (F64.nan(), 1.0, :input_not_finite(0)),
    (1.0, 1e-30, :bad_step(0)),
    // This moves its input, but the share of it that's drawn for input 2 doesn't.
    (1.0, 2.3e-16, :bad_step(2)),
    // Two of these fit after the point itself, but not after the one close by.
    (1e308, 3.95e307, :bad_step(0)),
  )
  (point, options) = (List.filled(8, value), ProbeOptions { steps: List.filled(8, step) })
  _ = each(
    discover_pattern(point, _ => panic("the function was called"), options),
    complete_pattern(Pattern.banded(8, 0, 0), [0], point, _ => panic("it was called"), options),
  ) catch problem {
    expect problem == expected
    return
  }

  expect false
}

test "an output that isn't finite ends the probing, whichever call returns it" {
  point = List.filled(each(2, 17), 1.0)
  var total = 0
  _ = discover_pattern(point, x => counted(edit total, [x[0], 0.0]))

  for bad_call in 1..=total {
    var calls = 0
    expect discover_pattern(point, x => {
      calls += 1
      [x[0], if calls == bad_call { F64.nan() } else { 0.0 }]
    }) fails :output_not_finite(1)
  }
}

// Returns the points that probing tries, for a function whose slopes hide one another.
fn points_tried(point: [F64], options: ProbeOptions) -> List<List<F64>> {
  var tried = List<List<F64>>()
  _ = discover_pattern(point, x => {
    tried.push(x)
    List.filled_by(
      x.size - 1,
      i => max((x[i] - point[i]).abs() - 4.0 * (x[i + 1] - point[i + 1]).abs(), 0.0),
    )
  }, options)

  tried
}

test "hidden slopes are sought within two steps, on their side, and alike for one seed" (seed: u8) {
  point = random_point(each(16, 17, 40), seed)
  steps = List.filled_by(point.size, input => if input % 3 == 0 { -0.125 } else { 0.001 })
  tried = points_tried(point, ProbeOptions { steps, seed })
  expect tried == points_tried(point, ProbeOptions { steps, seed })
  for x in tried {
    for input, value in point { expect 0.0 <= (x[input] - value) / steps[input] <= 2.0 }
  }
}

test "an input that isn't nudged keeps its value, even if that's -0" {
  tried = points_tried(List.filled(40, -0.0), ProbeOptions {})
  expect tried.all(x => x.all(value => value.bits() != 0.0.bits()))
}

test "mending an output with a long row finds a hidden slope, and what hides it" {
  seed = each(0..100)
  row = List.filled_by(50, i => 50 + i)
  found = complete_pattern(
    Pattern.of_rows(100, [row]),
    [0],
    List.filled(100, 0.0),
    x => [max(x[0] - 4.0 * x[1], 0.0) + x[50..].sum()],
    ProbeOptions { seed },
  )

  expect found.has(0, 0) and found.has(0, 1)
}

test "mending no outputs adds nothing" {
  guess = Pattern.banded(each(3, 20), 0, 0)
  expect complete_pattern(guess, [], List.filled(guess.input_count, 1.0), x => x.reversed())
    == guess
}
