// Which outputs depend on which inputs.
import ./problem { Problem }

// Says that an output may depend on an input. In a matrix, they're the row and the column.
pub data Entry { output: Int, input: Int }

Entry is Ordered

pub fn Entry.flipped(self) -> Entry {
  claim result.output == @input and result.input == @output

  Entry { output: @input, input: @output }
}

// The entries are sorted by output and then by input, and none is repeated.
pub type Pattern {
  pub readonly output_count: Size,
  pub readonly input_count: Size,
  pub readonly entries: List<Entry>,
}
  claim every entry in @entries {
    0 <= entry.output < @output_count and 0 <= entry.input < @input_count
  }
  claim every later in 0..@entries.size {
    every earlier in 0..later { @entries[earlier] < @entries[later] }
  }

// Makes a pattern from entries that are in any order, and may be repeated.
pub fn Pattern.new(output_count: Size, input_count: Size, take entries: List<Entry>) -> Pattern
    fails Problem {
  claim fails == any entry in old entries {
    not (0 <= entry.output < output_count and 0 <= entry.input < input_count)
  }

  claim if succeeds {
    result.output_count == output_count and result.input_count == input_count
  }

  claim if succeeds {
    every entry: Entry { result.entries.has(entry) == (old entries).has(entry) }
  }

  for entry in entries {
    if not (0 <= entry.output < output_count and 0 <= entry.input < input_count) {
      fail Problem.entry_out_of_range(entry.output, entry.input)
    }
  }

  entries.sort()
  entries.dedup()
  Pattern { output_count, input_count, entries }
}

// Makes a pattern from a list for each output, of the inputs that it depends on.
pub fn Pattern.of_rows(input_count: Size, rows: [List<Int>]) -> Pattern fails Problem {
  claim fails == any row in rows {
    any input in row { not (0 <= input < input_count) }
  }

  claim if succeeds {
    result.output_count == rows.size and result.input_count == input_count
  }

  claim if succeeds {
    every entry: Entry {
      result.entries.has(entry)
        == (0 <= entry.output < rows.size and rows[entry.output].has(entry.input))
    }
  }

  var entries = List<Entry>()
  for output, row in rows {
    for done, input in row {
      invariant every entry: Entry {
        entries.has(entry)
          == (0 <= entry.output < output and rows[entry.output].has(entry.input)
            or entry.output == output and row[..done].has(entry.input))
      }

      entries.push(Entry { output, input })
    }
  }

  prove every output, row in rows {
    every input in row { entries.has(Entry { output, input }) }
  }

  Pattern.new(rows.size, input_count, entries)
}

// Makes a square pattern in which output i depends on the inputs from i - below to i + above.
pub fn Pattern.banded(size: Size, below: Size, above: Size) -> Pattern {
  claim result.output_count == size and result.input_count == size
  claim every entry: Entry {
    result.entries.has(entry) == is_in_band(entry, size, below, above)
  }

  var entries = List<Entry>()
  for output in 0..size {
    for input in max(output - below, 0)..min(output + above + 1, size) {
      invariant every entry: Entry {
        entries.has(entry)
          == (entry < Entry { output, input } and is_in_band(entry, size, below, above))
      }

      entries.push(Entry { output, input })
    }
  }

  Pattern.new(size, size, entries) catch _ { panic("a band stays inside its square") }
}

spec fn is_in_band(entry: Entry, size: Int, below: Int, above: Int) -> Bool {
  0 <= entry.output < size
    and 0 <= entry.input < size
    and -below <= entry.input - entry.output <= above
}

// Returns where an entry is in `entries`, or none if the pattern doesn't have it.
pub fn Pattern.find(self, output: Int, input: Int) -> Size? {
  claim (result is not none) == @entries.has(Entry { output, input })
  claim if result is some(at) {
    at < @entries.size and @entries[at] == Entry { output, input }
  }

  wanted = Entry { output, input }
  at = @entries.partition_point(entry => entry < wanted)
  if @entries.get(at) == wanted { at } else { none }
}

pub fn Pattern.has(self, output: Int, input: Int) -> Bool {
  claim result == @entries.has(Entry { output, input })

  @find(output, input) is not none
}

// Output i's entries are `entries[starts[i]..starts[i + 1]]`, as in compressed sparse row form.
pub fn Pattern.row_starts(self) -> List<Int> {
  var starts = List.filled(@output_count + 1, 0)
  for entry in @entries { starts[entry.output + 1] += 1 }
  for output in 0..@output_count { starts[output + 1] += starts[output] }
  starts
}

// Returns the most inputs that any one output depends on.
pub fn Pattern.longest_row(self) -> Int {
  starts = @row_starts()
  var longest = 0
  for output in 0..@output_count { longest = max(longest, starts[output + 1] - starts[output]) }
  longest
}

// Lists, for each input, the outputs that depend on it.
pub fn Pattern.columns(self) -> List<List<Int>> {
  claim result.size == @input_count
  claim every entry in @entries { result[entry.input].has(entry.output) }

  var columns = List.filled(@input_count, List<Int>())
  for entry in @entries { columns[entry.input].push(entry.output) }
  columns
}

// Returns the pattern with more entries, which are in any order and may be there already.
internal fn Pattern.with_entries(take self, more: [Entry]) -> Pattern fails Problem {
  claim fails == any entry in more {
    not (0 <= entry.output < old @output_count and 0 <= entry.input < old @input_count)
  }

  claim if succeeds {
    result.output_count == old @output_count and result.input_count == old @input_count
  }

  claim if succeeds {
    every entry: Entry {
      result.entries.has(entry) == ((old @entries).has(entry) or more.has(entry))
    }
  }

  Pattern.new(@output_count, @input_count, @entries + more)
}

// Returns the entries that are in either pattern.
pub fn Pattern.union(self, other: Pattern) -> Pattern fails Problem {
  claim fails == (@output_count != other.output_count or @input_count != other.input_count)
  claim if succeeds {
    result.output_count == @output_count and result.input_count == @input_count
  }

  claim if succeeds {
    every entry: Entry {
      result.entries.has(entry) == (@entries.has(entry) or other.entries.has(entry))
    }
  }

  if @output_count != other.output_count or @input_count != other.input_count {
    fail Problem.shapes_differ
  }

  @with_entries(other.entries)
}

// Returns the pattern with each entry's mirror image added.
pub fn Pattern.symmetric(self) -> Pattern fails Problem {
  claim fails == (@output_count != @input_count)
  claim if succeeds {
    result.output_count == @output_count and result.input_count == @input_count
  }

  claim if succeeds {
    every entry: Entry {
      result.entries.has(entry) == (@entries.has(entry) or @entries.has(entry.flipped()))
    }
  }

  if @output_count != @input_count { fail Problem.not_square }
  @with_entries(@entries.map(entry => entry.flipped()))
}
