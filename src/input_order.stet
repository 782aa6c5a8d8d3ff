// Suggests an order for grouping inputs, by Brélaz's DSATUR: always go on with an input that has
// the fewest groups left to choose from. On a mesh, this grows a tight tiling from one spot.
//
// It's only a suggestion, so a mistake here could cost calls, but couldn't make a plan wrong.
import ./pattern { Pattern }

// A set of groups is kept in the bits of a u64.
pub const max_groups = 64

// Returns a rank for each input: the group that it would get, or `max_groups` if it fits in none.
// The time that it takes grows with the square of each output's number of inputs.
pub fn suggest_ranks(pattern: Pattern, columns: [List<Int>]) -> List<Int> {
  starts = pattern.row_starts()
  var groups = List.filled(columns.size, max_groups), is_done = List.filled(columns.size, false)
  var ruled_out = List.filled(columns.size, u64(0))

  // Queue n has the inputs for which n groups are ruled out. An input that moves to a higher queue
  // is left in the lower one too, and skipped there.
  var queues = List.filled(max_groups + 1, Deque<Int>())
  for input in 0..columns.size { queues[0].push_back(input) }

  while pop_highest(edit queues) is some(input) {
    if is_done[input] { continue }
    is_done[input] = true
    groups[input] = (~ruled_out[input]).trailing_zeros()
    if groups[input] == max_groups { continue }

    bit = u64(1) << groups[input]
    for output in columns[input] {
      for rival in pattern.entries[starts[output]..starts[output + 1]] {
        if is_done[rival.input] or (ruled_out[rival.input] & bit) != 0 { continue }
        ruled_out[rival.input] |= bit
        queues[ruled_out[rival.input].count_ones()].push_back(rival.input)
      }
    }
  }

  groups
}

fn pop_highest(edit queues: [Deque<Int>]) -> Int? {
  highest = try queues.find_last_where(queue => queue.size > 0)
  queues[highest].pop_front()
}
