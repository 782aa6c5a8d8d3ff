// Tests the search by blocks, which probes functions of more than 16 inputs.
import ./helpers { counted, scouting_calls }
import ./samples { Index, exp_band, linear, random_point, rising_point, waves }

test "probing finds just the true pattern among too many inputs to nudge singly" (
  pairs: List<(Index, Index)>,
  seed: u8,
) {
  truth = Pattern.new(8, 24, pairs.map(((output, input)) => Entry { output, input: 3 * input }))
  expect discover_pattern(random_point(24, seed), x => waves(truth, x), ProbeOptions { seed })
    == truth
}

test "the inputs needn't fill their last block" {
  size = each(0..70)
  truth = Pattern.of_rows(size, [
    List.filled_by(size, i => i),
    [],
    List.filled_by(min(size, 1), _ => size - 1),
  ])
  expect discover_pattern(List.filled(size, 0.0), x => linear(truth, x)) == truth
}

test "a sparse pattern takes few calls, and a dense output under three for each input" {
  (truth, most_calls) = each(
    (Pattern.banded(2500, 1, 1), 100),
    (samples.grid(50), 160),
    (samples.scattered(2500, 1), 800),
    (samples.arrowhead(250), 3 * 250),
  )
  var calls = 0
  found =
    discover_pattern(random_point(truth.input_count, 1), x => counted(edit calls, linear(truth, x)))

  expect found == truth
  expect calls <= most_calls + scouting_calls
}

test "a smooth band of ten thousand outputs gets just its entries, in 400 calls" {
  var calls = 0
  found = discover_pattern(rising_point(10_000), x => counted(edit calls, exp_band(x)))

  expect found == Pattern.banded(10_000, 1, 1) and found.entries.size == 29_998
  expect calls <= 400
}

test "a slope that happens to be 0 is found, and no other input is blamed" {
  var rng = random.new(1)
  rows = List.filled_by(300, _ => List.filled_by(3, _ => rng.below(300)))
  found = discover_pattern(
    List.filled(300, 0.0),
    x => rows.map(row => 1.0 + x[row[0]] + x[row[1]] * x[row[2]]),
  )
  expect found == Pattern.of_rows(300, rows)
}

test "effects that would cancel, and a very weak one, are found" {
  found = discover_pattern(List.filled(20, 1.0), x => [x[0] - x[1], x[2] + 1e-10 * x[19]])
  expect found == Pattern.of_rows(20, [[0, 1], [2, 19]])
}

test "effects that cancel to within the declared noise are found by searching again" {
  // Each effect is at least 25 times the noise, but a search misses about one pair in twenty.
  found = discover_pattern(
    List.filled(2001, 1.0),
    x => List.filled_by(2000, i => x[i] - x[i + 1]),
    ProbeOptions { noise: 1e-6, seed: each(0..3) },
  )
  expect found.entries.size == 4000
  expect found.entries.all(entry => 0 <= entry.input - entry.output <= 1)
}

test "effects that cancel to within an output's own rounding are found" {
  // Each effect is at least 13 times the spacing of floats at 1e10.
  found = discover_pattern(
    List.filled(5001, 1.0),
    x => List.filled_by(5000, i => 1e10 + (x[i] - x[i + 1])),
  )
  expect found.entries.size == 10_000
}

// The ways in which an output can be too coarse to show a small change.
type Blur = declared_noise | large_offset | lost_digits | rounded

fn blurred(blur: Blur, value: F64) -> F64 {
  match blur {
    :declared_noise => value
    :large_offset => 1e10 + value
    :lost_digits => (1e10 + value) - 1e10
    :rounded => (value / 2e-6).round()
  }
}

test "probing finds each plain slope of many outputs, whatever blurs them" (blur: Blur, seed: u8) {
  found = discover_pattern(
    List.filled(3001, 1.0),
    x => List.filled_by(3000, i => blurred(blur, x[i] - x[i + 1])),
    ProbeOptions { noise: if blur is :declared_noise { 1e-6 } else { 0.0 }, seed },
  )
  expect found == Pattern.of_rows(3001, List.filled_by(3000, i => [i, i + 1]))
}

test "declaring noise costs no calls if the second search finds nothing new" {
  truth = Pattern.banded(64, 1, 1)
  noises: List<Magnitude> = [0.0, 1e-9]
  counts = noises.map(noise => {
    var calls = 0
    _ = discover_pattern(
      random_point(64, 1),
      x => counted(edit calls, linear(truth, x)),
      ProbeOptions { noise },
    )

    calls
  })

  expect counts[0] == counts[1]
}

test "there are six searches if the second adds an entry, and otherwise two" {
  // Only a search from -1e-6 itself sees the slope. Two calls come first, and a search makes 11 if
  // it sees the slope, and otherwise 3.
  (value, search_calls) = each((-1e-6, 3 + 5 * 11), (-1.0, 2 * 11))
  var calls = 0
  _ = discover_pattern(List.filled(17, value), x => counted(edit calls, [min(x[0], 0.0)]))

  expect calls == 2 + search_calls + scouting_calls
}
