// Tests that scouting finds the slopes that a block hides, among more than 16 inputs.
import ./helpers { counted }
import ./samples { peak, shortfall, switched }

// Expects probing to find input `stride * i` for nearly each of 3,000 outputs i.
fn expect_most_found(point: [F64], stride: Int, output_at: fn([F64], Int) -> F64) {
  var calls = 0
  found = discover_pattern(
    point,
    x => counted(edit calls, List.filled_by(3000, i => output_at(x, stride * i))),
  )

  expect calls <= 2000
  expect found.entries.count(entry => entry.input == stride * entry.output) >= 2970
}

test "99 in 100 of 3,000 switches' inputs are found, in 2,000 calls" {
  point = List.filled_by(6001, i => F64(1 - i % 2))
  expect_most_found(point, 2, (x, at) => switched(x[at], x[at + 1], x[at + 2]))
}

test "99 in 100 of 3,000 shortfalls' demands are found, in 2,000 calls" {
  expect_most_found(List.filled(9000, 0.0), 3, (x, at) => shortfall(x[at], x[at + 1], x[at + 2]))
}

test "99 in 100 of 3,000 narrow peaks' heights are found, in 2,000 calls" {
  point = List.filled_by(6000, i => 1.7e9 * F64(i % 2))
  expect_most_found(point, 2, (x, at) => peak(x[at], x[at + 1]))
}

test "mending an output with a long row finds a hidden slope, and what hides it" {
  seed = each(0..100)
  row = List.filled_by(50, i => 50 + i)
  found = complete_pattern(
    Pattern.of_rows(100, [row]),
    [0],
    List.filled(100, 0.0),
    x => [max(x[0] - 4.0 * x[1], 0.0) + x[50..].sum()],
    ProbeOptions { seed },
  )

  expect found.has(0, 0) and found.has(0, 1)
}
