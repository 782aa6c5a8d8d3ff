import random
import ./samples { Index }

test "each input is in one group, and shares no output there" (pairs: List<(Index, Index)>) {
  pattern = samples.square_of(pairs)
  groups = Grouping.new(pattern, :jacobian).members()
  expect groups.flat_map(group => group).sorted() == [0, 1, 2, 3, 4, 5, 6, 7]
  for group in groups {
    expect not group.is_empty()
    for output in 0..8 { expect group.count(input => pattern.has(output, input)) <= 1 }
  }
}

test "a band needs as many groups as it is wide" {
  expect Grouping.new(Pattern.banded(10_000, 1, 1), :jacobian).count == 3
  expect Grouping.new(Pattern.banded(1000, 2, 4), :jacobian).count == 7
}

test "an output that depends on everything keeps every input apart" {
  expect Grouping.new(samples.arrowhead(50), :jacobian).count == 50
}

test "no inputs need no groups" {
  expect Grouping.new(Pattern.new(3, 0, []), :jacobian).count == 0
}

test "symmetry lets a Hessian's inputs share an output that depends on everything" {
  expect Grouping.new(samples.arrowhead(10_000), :hessian).count == 2
}

test "a hub that comes last doesn't take a pass over the inputs for each spoke" {
  expect Grouping.new(samples.arrowhead(100_000), :hessian).count == 2
}

// A pass for each input would run past stet's limit on a test's steps.
test "a Hessian with few groups is planned quickly, wherever its hubs are" {
  size = 100_000
  hubs: List<Int> = each([0], [size / 2], [0, size - 1], [size - 3, size - 2, size - 1])
  reach = each(0, 1)
  rows = List.filled_by(size, input => hubs + [input, max(input - reach, 0)])
  grouping = Grouping.new(Pattern.of_rows(size, rows).symmetric(), :hessian)
  expect grouping.count <= hubs.size + 2 * reach + 1
}

test "a mesh and a scattered pattern take fewer groups than the 7 and 6 of their own order" {
  expect Grouping.new(samples.grid(40), each(Kind.all)).count <= 6
  expect Grouping.new(samples.scattered(10_000, 1), :jacobian).count <= 5
}

test "a pattern may need more groups than a suggested order keeps track of" {
  // Each pair of inputs shares an output, though no output has more than two.
  var rows = List<List<Int>>()
  for a in 0..70 {
    for b in 0..a { rows.push([a, b]) }
  }

  expect Grouping.new(Pattern.of_rows(70, rows), :jacobian).count == 70
}

test "a Hessian keeps its inputs' own order if that takes fewer groups than the others" {
  pairs = Pattern.of_rows(5, [[1], [2, 3], [4], [4], []])
  expect Grouping.new(pairs.union(Pattern.banded(5, 0, 0)).symmetric(), :hessian).count <= 3
}

// A slow model, which counts the groups if each in turn takes every input that fits, in this order.
fn groups_in_order(pattern: Pattern, kind: Kind, order: [Int]) -> Int {
  var grouped = Set<Int>(), count = 0
  while grouped.size < order.size {
    // A Hessian needs nothing more from an output whose own input is in an earlier group.
    needed = List
      .filled_by(pattern.output_count, output => output)
      .filter(output => kind is :jacobian or not grouped.has(output))

    var group = List<Int>()
    for input in order {
      affected = needed.filter(output => pattern.has(output, input))
      clashes = group.any(other => affected.any(output => pattern.has(output, other)))
      if not grouped.has(input) and not clashes { group.push(input) }
    }

    grouped.extend(group)
    count += 1
  }

  count
}

test "no plan takes more groups than its inputs' own order, or the busiest first" {
  kind = each(Kind.all)
  var rng = random.new(1)
  for _ in 0..500 {
    given = Pattern.of_rows(8, List.filled_by(8, output => [output, rng.below(8), rng.below(8)]))
    pattern = if kind is :hessian { given.symmetric() } else { given }
    own_order = List.filled_by(8, input => input)
    busiest_first =
      own_order.sorted_by(input => -pattern.entries.count(entry => entry.input == input))
    count = Grouping.new(pattern, kind).count
    expect count <= groups_in_order(pattern, kind, own_order)
    expect count <= groups_in_order(pattern, kind, busiest_first)
  }
}
