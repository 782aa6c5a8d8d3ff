// A plan says which inputs to nudge together, and which entries each group's call reveals.
part careful

import ./grouping { Grouping, Kind, keeps_apart, lists_each_once, positions_by_key }
import ./ladder { Ladder }
import ./matrix { Cutoff, Matrix, has_slope, is_cleaned }
import ./pattern { Entry, Pattern }
import ./problem { Problem }
import ./sampling { Magnitude, Scheme, choose_steps, evaluate, nudged }
import ./settling { Finding, fewest_trials, settle }
import ./spot_check { SpotCheck, Subject, refuse_if_incomplete }
import ./trial { Trial }

// With one direction, a missed entry can hide behind an input that happens to be nudged alike.
pub const default_check_directions = 2

pub type Plan {
  pub readonly pattern: Frozen<Pattern>,
  pub readonly kind: Kind,
  pub readonly scheme: Scheme,
  // How many random directions the spot check tries. With none, it's skipped.
  pub readonly check_directions: Size,
  // The inputs of each group.
  pub readonly groups: List<List<Int>>,
  grouping: Grouping,
  // For each entry, the one whose difference gives its slope: itself, or else its mirror image.
  sources: List<Entry>,
  // For each group, the positions in the pattern of the entries that it reveals.
  revealed: List<List<Int>>,
}
  claim @groups.size == @grouping.count and @revealed.size == @grouping.count
  claim keeps_apart(@pattern, @kind, @grouping.group_of)
  // Each input is in exactly one group.
  claim lists_each_once(@groups, @grouping.group_of)
  // Each entry is revealed exactly once, by the group that nudges its source's input.
  claim @sources.size == @pattern.entries.size
  claim every at, entry in @pattern.entries { @sources[at] == @grouping.source_of(entry, @kind) }
  claim lists_each_once(@revealed, @sources.map(source => @grouping.group_of[source.input]))

// Settings for one estimate, none of which changes the number of calls.
pub data Options {
  // How far to nudge each input. A negative step nudges it downward.
  steps: List<F64>? = none,
  // The spot check lets an output be off by this share of the effect that its slopes would have
  // if every input took the smallest step.
  tolerance: Magnitude = 1e-4,
  // How far the function's outputs may be from the truth, beyond their own rounding.
  noise: Magnitude = 0.0,
  // Chooses the spot check's directions.
  seed: Int = 0,
  // A slope that's smaller than this share of its output's largest comes back as 0.
  cutoff: Cutoff = 0.0,
}

pub type Estimate {
  // What the function returned at the point itself.
  pub readonly outputs: List<F64>,
  pub readonly check: SpotCheck,
  // The slopes, even if the spot check failed.
  pub readonly unchecked_matrix: Matrix,
}

// Returns the slopes, unless the spot check failed. One that's inconclusive or skipped hasn't.
pub fn Estimate.matrix(self) -> read Matrix fails Problem {
  claim fails == (@check is :incomplete(_))
  claim if @check is :incomplete(named) { fails :incomplete_pattern(named) }
  claim if succeeds { identical(result, @unchecked_matrix) }

  refuse_if_incomplete(@check)
  @unchecked_matrix
}

pub fn Plan.for_jacobian(
  pattern: Pattern,
  scheme: Scheme = :forward,
  check_directions: Size = default_check_directions,
) -> Plan {
  claim identical(result.pattern.entries, pattern.entries)
  claim result.pattern.output_count == pattern.output_count
    and result.pattern.input_count == pattern.input_count
  claim result.sources == pattern.entries
  claim result.kind is :jacobian
    and result.scheme == scheme
    and result.check_directions == check_directions

  // No two inputs in a group affect the same output.
  claim every group in result.groups {
    every a in pattern.entries {
      every b in pattern.entries {
        if a.output == b.output and group.has(a.input) and group.has(b.input) { a.input == b.input }
      }
    }
  }

  make_plan(pattern, :jacobian, scheme, check_directions)
}

// Plans a Hessian, which is estimated from calls of the gradient. The pattern may have either
// triangle or both, and needs the diagonal entries that aren't 0.
pub fn Plan.for_hessian(
  pattern: Pattern,
  scheme: Scheme = :forward,
  check_directions: Size = default_check_directions,
) -> Plan fails Problem {
  claim fails == (pattern.output_count != pattern.input_count)
  claim if succeeds {
    result.kind is :hessian
      and result.scheme == scheme
      and result.check_directions == check_directions
  }

  claim if succeeds {
    result.pattern.output_count == pattern.output_count
      and result.pattern.input_count == pattern.input_count
  }

  // It has the given entries and their mirror images.
  claim if succeeds {
    every entry: Entry {
      result.pattern.entries.has(entry)
        == (pattern.entries.has(entry) or pattern.entries.has(entry.flipped()))
    }
  }

  // No other input of the group affects the output that an entry is read from.
  claim if succeeds {
    every group in result.groups {
      every source in result.sources {
        every other in result.pattern.entries {
          if other.output == source.output and group.has(source.input) and group.has(other.input) {
            other.input == source.input
          }
        }
      }
    }
  }

  // An entry and its mirror image are read from the same difference.
  claim if succeeds {
    every i, a in result.pattern.entries {
      every j, b in result.pattern.entries {
        if a == b.flipped() { result.sources[i] == result.sources[j] }
      }
    }
  }

  make_plan(pattern.symmetric(), :hessian, scheme, check_directions)
}

fn make_plan(take pattern: Pattern, kind: Kind, scheme: Scheme, check_directions: Size) -> Plan {
  proved require kind is :jacobian or pattern.output_count == pattern.input_count

  grouping = Grouping.new(pattern, kind)
  sources = pattern.entries.map(entry => grouping.source_of(entry, kind))
  revealing_groups = sources.map(source => grouping.group_of[source.input])
  Plan {
    pattern: Frozen.of(pattern),
    kind,
    scheme,
    check_directions,
    groups: grouping.members(),
    revealed: positions_by_key(revealing_groups, grouping.count),
    grouping,
    sources,
  }
}

// Says how many times `estimate` will call the function, including the spot check.
pub fn Plan.calls(self) -> Int {
  1 + @groups.size * @scheme.calls_per_group + @check_directions * @scheme.calls_per_direction
}

// Finds the slopes of f at x, and spot-checks them. For a Hessian, f is the gradient. A failure of
// f is passed on.
pub fn Plan.estimate<E>(
  self,
  x: [F64],
  f: fn([F64]) -> List<F64> fails E,
  options: Options = Options {},
) -> Estimate fails E | Problem {
  claim if succeeds { evaluate.calls.size == @calls() }
  claim evaluate.calls.size <= @calls()
  claim before choose_steps(_) { evaluate never called }
  claim before evaluate(_) { choose_steps returned _ }

  // The slopes are measured from x, and from what f returned there.
  claim before Plan.recover(_, _, from, outputs, _) {
    identical(from, x) and any evaluate(_, point) returned found {
      identical(point, x) and identical(found, outputs)
    }
  }

  // It returns those slopes and outputs, untouched but for what the cutoff clears.
  claim if succeeds {
    any Plan.recover(_, _, _, outputs, _) returned found {
      is_cleaned(result.unchecked_matrix, found, @kind, options.cutoff)
        and (options.cutoff > 0.0 or identical(result.unchecked_matrix, found))
        and identical(result.outputs, outputs)
    }
  }

  // The spot check sees the slopes before any is cleared.
  claim before Plan.run_check(slopes: checked) {
    any Plan.recover(_) returned found { identical(found, checked) }
  }

  claim if succeeds { result.unchecked_matrix.pattern.entries == @pattern.entries }
  claim if succeeds { (result.check is :skipped) == (@check_directions == 0) }
  claim if succeeds and @check_directions > 0 {
    any spot_check.Evidence.judge(_) returned verdict { result.check == verdict }
  }

  // It never passes an output that has entries, if their slopes are all 0.
  claim if succeeds and result.check is :passed {
    every entry in @pattern.entries { has_slope(result.unchecked_matrix, entry.output) }
  }

  // A Hessian is exactly symmetric.
  claim if succeeds and @kind is :hessian {
    every i, a in @pattern.entries {
      every j, b in @pattern.entries {
        if a == b.flipped() {
          identical(result.unchecked_matrix.values[i], result.unchecked_matrix.values[j])
        }
      }
    }
  }

  if x.size != @pattern.input_count { fail Problem.wrong_input_count(@pattern.input_count, x.size) }
  steps = choose_steps(x, options.steps, @scheme.relative_step)
  outputs = evaluate(f, x, @pattern.output_count)
  slopes = @recover(f, x, outputs, steps)

  // The check comes first, or it would take a slope that was cleared for one that was missed.
  check = @run_check(f, x, outputs, steps, slopes, options)
  cleaned = matrix.without_slight(slopes, @kind, options.cutoff)
  Estimate { outputs, check, unchecked_matrix: cleaned }
}

// Spot-checks the slopes that were found at x, where f returned `outputs`.
fn Plan.run_check<E>(
  self,
  f: fn([F64]) -> List<F64> fails E,
  x: [F64],
  outputs: [F64],
  steps: [F64],
  slopes: Matrix,
  options: Options,
) -> SpotCheck fails E | Problem {
  if @check_directions == 0 { return :skipped }

  Options { tolerance, noise, seed, .. } = options
  subject = Subject {
    x,
    outputs,
    steps,
    slopes,
    sources: @sources,
    scheme: @scheme,
    tolerance,
    noise,
  }

  evidence = spot_check.gather(f, subject, @check_directions, seed)
  evidence.judge(evidence.allowances(subject, :scaled_up), evidence.could_tell(subject))
}

// Nudges each group in turn from x, where f returned `outputs`.
fn Plan.recover<E>(
  self,
  f: fn([F64]) -> List<F64> fails E,
  x: [F64],
  outputs: [F64],
  steps: [F64],
) -> Matrix fails E | Problem {
  proved require steps.size == x.size
  claim if succeeds {
    evaluate.calls.size == @groups.size * @scheme.calls_per_group
  }

  claim evaluate.calls.size <= @groups.size * @scheme.calls_per_group
  claim if succeeds { result.pattern.entries == @pattern.entries }

  claim if succeeds { agrees_by_source(result.values, @sources) }

  // A reading compares f where just its group is nudged with f at x, or on the other side of x.
  claim before Plan.read_group(_, group, ahead, behind, read_steps) {
    identical(read_steps, steps)
      and was_evaluated(x, @groups[group], steps, 1.0, ahead)
      and match @scheme {
        :forward => identical(behind, outputs)
        :central => was_evaluated(x, @groups[group], steps, -1.0, behind)
      }
  }

  // The groups are read in turn, once each.
  claim before Plan.read_group(_, group) { group == Plan.read_group.calls.size }
  claim if succeeds { Plan.read_group.calls.size == @groups.size }

  // Each slope that's returned is the one that its group's reading gave.
  claim if succeeds { keeps_readings(self, result.values) }

  // An entry that no group revealed would stay a NaN, which a matrix refuses.
  var slopes = List.filled(@pattern.entries.size, F64.nan())
  for group, inputs in @groups {
    invariant evaluate.calls.size == group * @scheme.calls_per_group

    // Entries with one source are set by the same reading, so they never differ.
    invariant agrees_by_source(slopes, @sources)

    invariant every Plan.read_group(_, earlier) returned _ { earlier < group }
    invariant keeps_readings(self, slopes)

    ahead = evaluate(f, nudged(x, inputs, steps, 1.0), outputs.size)
    match @scheme {
      :forward => @read_group(group, ahead, outputs, steps, edit slopes)
      :central => {
        behind = evaluate(f, nudged(x, inputs, steps, -1.0), outputs.size)
        @read_group(group, ahead, behind, steps, edit slopes)
      }
    }
  }

  matrix.from_slopes(@pattern, slopes)
}

// Entries that are read from the same difference have the same slope.
spec fn agrees_by_source(slopes: [F64], sources: [Entry]) -> Bool {
  slopes.size == sources.size and every i, a in sources {
    every j, b in sources {
      if a == b { identical(slopes[i], slopes[j]) }
    }
  }
}

// The function has returned `outputs` at x, with just `inputs` moved by a multiple of their steps.
spec fn was_evaluated(
  x: [F64],
  inputs: [Int],
  steps: [F64],
  multiple: F64,
  outputs: [F64],
) -> Bool {
  any evaluate(_, point) returned found {
    identical(found, outputs)
      and point.size == x.size
      and steps.size == x.size
      and every input, value in x {
        identical(
          point[input],
          if inputs.has(input) { value + multiple * steps[input] } else { value },
        )
      }
  }
}

// The slopes that each reading has set are still as it left them.
spec fn keeps_readings(plan: Plan, slopes: [F64]) -> Bool {
  every Plan.read_group(_, group, _, _, _, left) returned _ {
    left.size == slopes.size and every at, source in plan.sources {
      if plan.grouping.group_of[source.input] == group { identical(slopes[at], left[at]) }
    }
  }
}

// Fills in the slopes that a group reveals, from the outputs at the two ends of its nudge.
fn Plan.read_group(
  self,
  group: Size,
  ahead: [F64],
  behind: [F64],
  steps: [F64],
  edit slopes: [F64],
) {
  proved require group < @groups.size and slopes.size == @sources.size

  // A slope is set by the one group that nudges its source's input, and left alone by all others.
  claim every at, source in @sources {
    identical(
      slopes[at],
      if @groups[group].has(source.input) {
        (ahead[source.output] - behind[source.output]) / (@scheme.span * steps[source.input])
      } else {
        (old slopes)[at]
      },
    )
  }

  for done, at in @revealed[group] {
    invariant every other, source in @sources {
      identical(
        slopes[other],
        if @revealed[group][..done].has(other) {
          (ahead[source.output] - behind[source.output]) / (@scheme.span * steps[source.input])
        } else {
          (old slopes)[other]
        },
      )
    }

    source = @sources[at]
    change = ahead[source.output] - behind[source.output]
    slopes[at] = change / (@scheme.span * steps[source.input])
  }
}
