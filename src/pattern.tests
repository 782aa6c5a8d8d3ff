type Index = Int where 0 <= it < 5

test "a pattern has just the entries that it was given" (pairs: List<(Index, Index)>) {
  pattern = Pattern.new(5, 5, pairs.map(((output, input)) => Entry { output, input }))
  starts = pattern.row_starts()
  for output in 0..5 {
    var row = List<Entry>()
    for input in 0..5 {
      is_given = pairs.any(pair => pair.0 == output and pair.1 == input)
      expect pattern.has(output, input) == is_given
      if is_given { row.push(Entry { output, input }) }
    }

    expect pattern.entries[starts[output]..starts[output + 1]] == row
  }
}

test "an entry outside the shape is refused" {
  expect Pattern.of_rows(2, [[0], [2]]) fails :entry_out_of_range(1, 2)
  expect Pattern.of_rows(2, [[-1]]) fails :entry_out_of_range(0, -1)
  expect Pattern.new(1, 2, [Entry { output: 1, input: 0 }]) fails :entry_out_of_range(1, 0)
}

test "a band is cut off at the edges" {
  expect Pattern.banded(3, 1, 0) == Pattern.of_rows(3, [[0], [0, 1], [1, 2]])
  expect Pattern.banded(2, 9, 9) == Pattern.of_rows(2, [[0, 1], [0, 1]])
  expect Pattern.banded(0, 1, 1).entries.is_empty()
}

test "patterns of one shape can be joined" {
  expect Pattern.banded(4, 1, 0).union(Pattern.banded(4, 0, 2)) == Pattern.banded(4, 1, 2)
  expect Pattern.banded(4, 1, 0).union(Pattern.banded(3, 1, 0)) fails :shapes_differ
}

test "a square pattern can be made symmetric" {
  expect Pattern.banded(4, 1, 0).symmetric() == Pattern.banded(4, 1, 1)
  expect Pattern.of_rows(2, [[0, 1]]).symmetric() fails :not_square
}
