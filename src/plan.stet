// A plan says which inputs to nudge together, and which entries each group's call reveals.
import ./grouping { Grouping, Kind, keeps_apart, lists_each_once, positions_by_key }
import ./matrix { Matrix }
import ./pattern { Entry, Pattern }
import ./problem { Problem }
import ./sampling { Scheme, choose_steps, evaluate, nudged }

pub type Plan {
  pub readonly pattern: Frozen<Pattern>,
  pub readonly kind: Kind,
  pub readonly scheme: Scheme,
  // The inputs of each group.
  pub readonly groups: List<List<Int>>,
  grouping: Grouping,
  // For each entry, the one whose difference gives its slope: itself, or else its mirror image.
  sources: List<Entry>,
  // For each group, the positions in the pattern of the entries that it reveals.
  revealed: List<List<Int>>,
}
  claim @groups.size == @grouping.count and @revealed.size == @grouping.count
  claim keeps_apart(@pattern, @kind, @grouping.group_of)
  // Each input is in exactly one group.
  claim lists_each_once(@groups, @grouping.group_of)
  // Each entry is revealed exactly once, by the group that nudges its source's input.
  claim @sources.size == @pattern.entries.size
  claim every at, entry in @pattern.entries { @sources[at] == @grouping.source_of(entry, @kind) }
  claim lists_each_once(@revealed, @sources.map(source => @grouping.group_of[source.input]))

// Settings for one estimate, none of which changes the number of calls.
pub data Options {
  // How far to nudge each input. A negative step nudges it downward.
  steps: List<F64>? = none,
}

pub fn Plan.for_jacobian(take pattern: Pattern, scheme: Scheme = :forward) -> Plan {
  claim identical(result.pattern.entries, old pattern.entries)

  // No two inputs in a group affect the same output.
  claim every group in result.groups {
    every a in old pattern.entries {
      every b in old pattern.entries {
        if a.output == b.output and group.has(a.input) and group.has(b.input) { a.input == b.input }
      }
    }
  }

  make_plan(pattern, :jacobian, scheme)
}

// Plans a Hessian, which is estimated from calls of the gradient. The pattern may have either
// triangle or both, and needs the diagonal entries that aren't 0.
pub fn Plan.for_hessian(pattern: Pattern, scheme: Scheme = :forward) -> Plan fails Problem {
  claim fails == (pattern.output_count != pattern.input_count)

  // No other input of the group affects the output that an entry is read from.
  claim if succeeds {
    every group in result.groups {
      every source in result.sources {
        every other in result.pattern.entries {
          if other.output == source.output and group.has(source.input) and group.has(other.input) {
            other.input == source.input
          }
        }
      }
    }
  }

  // An entry and its mirror image are read from the same difference.
  claim if succeeds {
    every i, a in result.pattern.entries {
      every j, b in result.pattern.entries {
        if a == b.flipped() { result.sources[i] == result.sources[j] }
      }
    }
  }

  make_plan(pattern.symmetric(), :hessian, scheme)
}

fn make_plan(take pattern: Pattern, kind: Kind, scheme: Scheme) -> Plan {
  proved require kind is :jacobian or pattern.output_count == pattern.input_count

  grouping = Grouping.new(pattern, kind)
  sources = pattern.entries.map(entry => grouping.source_of(entry, kind))
  revealing_groups = sources.map(source => grouping.group_of[source.input])
  Plan {
    pattern: Frozen.of(pattern),
    kind,
    scheme,
    groups: grouping.members(),
    revealed: positions_by_key(revealing_groups, grouping.count),
    grouping,
    sources,
  }
}

// Says how many times `estimate` will call the function.
pub fn Plan.calls(self) -> Int { 1 + @groups.size * @scheme.calls_per_group }

// Finds the slopes of f at x. For a Hessian, f is the gradient. A failure of f is passed on.
pub fn Plan.estimate<E>(
  self,
  x: [F64],
  f: fn([F64]) -> List<F64> fails E,
  options: Options = Options {},
) -> Matrix fails E | Problem {
  claim if succeeds { evaluate.calls.size == @calls() }

  if x.size != @pattern.input_count { fail Problem.wrong_input_count(@pattern.input_count, x.size) }
  steps = choose_steps(x, options.steps, @scheme.relative_step)
  outputs = evaluate(f, x, @pattern.output_count)

  // An entry that no group revealed would stay a NaN, which a matrix refuses.
  var slopes = List.filled(@pattern.entries.size, F64.nan())
  for group, inputs in @groups {
    invariant evaluate.calls.size == 1 + group * @scheme.calls_per_group
    invariant slopes.size == @pattern.entries.size

    ahead = evaluate(f, nudged(x, inputs, steps, 1.0), outputs.size)
    match @scheme {
      :forward => @read_group(group, ahead, outputs, steps, edit slopes)
      :central => {
        behind = evaluate(f, nudged(x, inputs, steps, -1.0), outputs.size)
        @read_group(group, ahead, behind, steps, edit slopes)
      }
    }
  }

  matrix.from_slopes(@pattern, slopes)
}

// Fills in the slopes that a group reveals, from the outputs at the two ends of its nudge.
fn Plan.read_group(
  self,
  group: Size,
  ahead: [F64],
  behind: [F64],
  steps: [F64],
  edit slopes: [F64],
) {
  for at in @revealed[group] {
    source = @sources[at]
    change = ahead[source.output] - behind[source.output]
    slopes[at] = change / (@scheme.span * steps[source.input])
  }
}
