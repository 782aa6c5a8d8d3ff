// Sorts inputs into groups that can be nudged at once.
import ./input_order
import ./pattern { Entry, Pattern }

const ungrouped = -1

pub type Kind = jacobian | hessian

pub type Grouping { pub readonly count: Size, pub readonly group_of: List<Int> }
  claim every group in @group_of { 0 <= group < @count }

// No two inputs in a group affect the same output. A Hessian makes one exception, for an output
// whose own input is in an earlier group, since symmetry has already revealed those entries.
pub spec fn keeps_apart(pattern: Pattern, kind: Kind, group_of: [Int]) -> Bool {
  group_of.size == pattern.input_count
    and (kind is :jacobian or pattern.output_count == pattern.input_count)
    and every a in pattern.entries {
      every b in pattern.entries {
        if a.output == b.output and a.input != b.input and group_of[a.input] != ungrouped {
          group_of[a.input] != group_of[b.input]
            or (kind is :hessian and 0 <= group_of[a.output] < group_of[a.input])
        }
      }
    }
}

// Finding the fewest groups is NP-hard, so this tries a few orders and keeps the best result.
pub fn Grouping.new(pattern: Pattern, kind: Kind) -> Grouping {
  proved require kind is :jacobian or pattern.output_count == pattern.input_count
  claim keeps_apart(pattern, kind, result.group_of)

  columns = pattern.columns()
  own_order = List.filled(columns.size, 0)

  // A Jacobian needs a group for each input of its longest row, so no order could beat that.
  longest_row = pattern.longest_row()
  if kind is :jacobian
      and group_greedily(pattern, kind, columns, own_order, longest_row) is some(fewest) {
    return fewest
  }

  // This order goes first, to limit the others. Those can take a pass for each spoke of a hub.
  busiest_first = columns.map(column => -column.size)
  var best = group_greedily(pattern, kind, columns, busiest_first, columns.size)
    else panic("each group has an input")
  if group_greedily(pattern, kind, columns, own_order, best.count) is some(plain) { best = plain }

  if longest_row < min(best.count, input_order.max_groups) {
    ranks = input_order.suggest_ranks(pattern, columns)
    if group_greedily(pattern, kind, columns, ranks, best.count - 1) is some(tiled) { best = tiled }
  }

  best
}

// Returns the entry whose difference gives this entry's slope. In a Hessian, an entry and its
// mirror image are both read when the earlier of their two inputs is nudged.
pub fn Grouping.source_of(self, entry: Entry, kind: Kind) -> Entry {
  claim result == entry or (kind is :hessian and result == entry.flipped())

  match kind {
    :jacobian => entry
    :hessian => {
      is_earlier = (@group_of[entry.input], entry.input) <= (@group_of[entry.output], entry.output)
      if is_earlier { entry } else { entry.flipped() }
    }
  }
}

// Lists the inputs of each group, in increasing order.
pub fn Grouping.members(self) -> List<List<Int>> { positions_by_key(@group_of, @count) }

// Lists, for each key, the positions in `keys` that have it.
pub fn positions_by_key(keys: [Int], key_count: Size) -> List<List<Int>> {
  proved require every key in keys { 0 <= key < key_count }
  claim result.size == key_count and lists_each_once(result, keys)

  var positions = List.filled(key_count, List<Int>())
  for at, key in keys { positions[key].push(at) }

  positions
}

// Each position in `keys` is in its own key's list exactly once, and the lists have nothing else.
pub spec fn lists_each_once(lists: [List<Int>], keys: [Int]) -> Bool {
  (every at, key in keys { 0 <= key < lists.size and lists[key].has(at) })
    and every key, list in lists {
      every i, at in list {
        0 <= at < keys.size and keys[at] == key and every earlier in 0..i { list[earlier] < at }
      }
    }
}

// Fills one group at a time with every input that still fits, taking those of lower rank first.
// For a Jacobian that's the method of Curtis, Powell and Reid, and for a Hessian, Powell and
// Toint's. Returns none as soon as it needs more than `most_groups`.
fn group_greedily(
  pattern: Pattern,
  kind: Kind,
  columns: [List<Int>],
  ranks: [Int],
  most_groups: Int,
) -> Grouping? {
  proved require kind is :jacobian or pattern.output_count == pattern.input_count
  proved require columns.size == pattern.input_count
  proved require every entry in pattern.entries { columns[entry.input].has(entry.output) }
  claim if result is some(grouping) { keeps_apart(pattern, kind, grouping.group_of) }

  var waiting = List.filled_by(columns.size, input => input)
  waiting.sort_by_int(input => ranks[input])

  // An output is taken in a group once an input of that group affects it.
  var taken_in = List.filled(pattern.output_count, ungrouped)
  var group_of = List.filled(columns.size, ungrouped)
  var group: Size = 0
  while not waiting.is_empty() {
    // The groups so far keep the rule. Each pass places at least the first input that's waiting.
    invariant keeps_apart(pattern, kind, group_of)
    invariant are_waiting(waiting, group_of)

    if group == most_groups { return none }

    var left_over = List<Int>()
    for at, input in waiting {
      invariant every each in group_of { ungrouped <= each <= group }

      // What's left over is what waits in the next pass.
      invariant are_waiting(left_over, group_of)
      invariant every later in at..waiting.size {
        group_of[waiting[later]] == ungrouped and not left_over.has(waiting[later])
      }

      invariant every other, each in group_of {
        if each == ungrouped { left_over.has(other) or waiting[at..].has(other) }
      }

      invariant every entry in pattern.entries {
        if group_of[entry.input] == group { taken_in[entry.output] == group }
      }

      clashes = columns[input].any(
        output => taken_in[output] == group
          and not (kind is :hessian and 0 <= group_of[output] < group)
      )
      if clashes {
        left_over.push(input)
      } else {
        group_of[input] = group
        take_outputs(edit taken_in, columns[input], group)
      }
    }

    waiting = left_over
    group += 1
  }

  Grouping { count: group, group_of }
}

// The inputs are all different, and none has a group yet.
spec fn are_waiting(inputs: [Int], group_of: [Int]) -> Bool {
  every at, input in inputs {
    0 <= input < group_of.size
      and group_of[input] == ungrouped
      and every earlier in 0..at { inputs[earlier] != input }
  }
}

fn take_outputs(edit taken_in: [Int], outputs: [Int], group: Int) {
  claim every output in 0..taken_in.size {
    taken_in[output] == if outputs.has(output) { group } else { (old taken_in)[output] }
  }

  for output in outputs { taken_in[output] = group }
}
