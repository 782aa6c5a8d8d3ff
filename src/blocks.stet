// Searches many inputs by blocks.
//
// It starts with the inputs in a few large blocks, and keeps splitting the blocks that an output
// responds to. Blocks that share no output are nudged at once, just as a plan's inputs are.
part of discovery

// Splitting in 4 takes as few calls as halving does on a band, and fewer on a dense output.
const parts_per_block = 4

// Adds what the outputs respond to nearby, and then at the point. If that second search adds
// anything, then searches of this function miss entries, and one that adds none may just be
// unlucky. So it goes on through all the retries.
fn Probe.run_by_blocks<E>(
  self,
  f: fn([F64]) -> List<F64> fails E,
  known: Pattern,
  outputs: [Int],
) -> Pattern fails E | Problem {
  var found = known.with_entries(@search_blocks(f, @sites.nearby, known, outputs))
  first_size = found.entries.size
  found = found.with_entries(@search_blocks(f, @sites.at_point, found, outputs))
  if found.entries.size == first_size { return found }

  for site in @sites.retries {
    found = found.with_entries(@search_blocks(f, site, found, outputs))
  }

  found
}

// Returns what the outputs respond to at one site.
fn Probe.search_blocks<E>(
  self,
  f: fn([F64]) -> List<F64> fails E,
  site: Site,
  known: Pattern,
  outputs: [Int],
) -> List<Entry> fails E | Problem {
  Site { point, steps } = site
  unmoved = evaluate(f, point, @output_count)

  var width = parts_per_block
  while width < point.size { width *= parts_per_block }

  // In these entries, an input stands for a block of `width` inputs.
  var responses = outputs.map(output => Entry { output, input: 0 })
  while width > 1 {
    width /= parts_per_block
    suspects = split_blocks(responses, known, width)
    grouping = Grouping.new(suspects, :jacobian)
    inputs = positions_by_key(
      List.filled_by(point.size, input => grouping.group_of[input / width]),
      grouping.count,
    )
    tested = suspects.entries.group_by(entry => grouping.group_of[entry.input])
    responses = []
    for group, entries in tested {
      moved = evaluate(f, nudged(point, inputs[group], steps, 1.0), unmoved.size)
      responses.append(
        entries.filter(entry => differ(moved[entry.output], unmoved[entry.output], @noise))
      )
    }
  }

  responses
}

// Returns a pattern over blocks of `width` inputs, with each part of the blocks that responded.
// It has the known entries' blocks too. Otherwise the a and b of an a * b that's 0 could be nudged
// together, and a third input would get the blame.
fn split_blocks(responses: [Entry], known: Pattern, width: Int) -> Pattern fails Problem {
  block_count = known.input_count.ceil_div(width)
  var entries = known.entries.map(entry => Entry { ..entry, input: entry.input / width })
  for entry in responses {
    first = entry.input * parts_per_block
    for input in first..min(first + parts_per_block, block_count) {
      entries.push(Entry { ..entry, input })
    }
  }

  Pattern.new(known.output_count, block_count, entries)
}
