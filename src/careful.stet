// A careful estimate nudges each group by a whole ladder of steps, and keeps the best for each
// entry.
part of plan

const careful_calls_per_group = 50

pub type CarefulEstimate {
  // What the function returned at the point itself.
  pub readonly outputs: List<F64>,
  pub readonly check: SpotCheck,
  // A step for each input, for ordinary estimates at points nearby. The spot check used these.
  pub readonly steps: List<F64>,
  // The slopes, even if the spot check failed.
  pub readonly unchecked_matrix: Matrix,
  unchecked_errors: Matrix,
}
  claim @unchecked_errors.pattern.entries == @unchecked_matrix.pattern.entries
  claim every error in @unchecked_errors.values { error >= 0.0 }

// Returns the slopes, unless the spot check failed. One that's inconclusive or skipped hasn't.
pub fn CarefulEstimate.matrix(self) -> read Matrix fails Problem {
  claim fails == (@check is :incomplete(_))
  claim if @check is :incomplete(named) { fails :incomplete_pattern(named) }
  claim if succeeds { identical(result, @unchecked_matrix) }

  refuse_if_incomplete(@check)
  @unchecked_matrix
}

// Returns how far each slope may be from the truth, unless the spot check failed.
pub fn CarefulEstimate.errors(self) -> read Matrix fails Problem {
  claim fails == (@check is :incomplete(_))
  claim if @check is :incomplete(named) { fails :incomplete_pattern(named) }
  claim if succeeds { identical(result, @unchecked_errors) }

  refuse_if_incomplete(@check)
  @unchecked_errors
}

// Says how many times `careful_estimate` will call the function, including the spot check.
pub fn Plan.careful_calls(self) -> Int {
  // Only the groups take more calls than in an ordinary estimate, and they take 50 each.
  claim result - 50 * @groups.size == @calls() - @scheme.calls_per_group * @groups.size

  1 + @groups.size * careful_calls_per_group + @check_directions * @scheme.calls_per_direction
}

fn Plan.rung_count(self) -> Size { careful_calls_per_group / @scheme.calls_per_group }

// Does what `estimate` does, but finds the steps for itself, and gives each slope an error. Any
// steps in `options` are the largest that it may use.
pub fn Plan.careful_estimate<E>(
  self,
  x: [F64],
  f: fn([F64]) -> List<F64> fails E,
  options: Options = Options {},
) -> CarefulEstimate fails E | Problem {
  claim if succeeds { evaluate.calls.size == @careful_calls() }
  claim evaluate.calls.size <= @careful_calls()
  claim before choose_steps(_) { evaluate never called }
  claim before evaluate(_) { choose_steps returned _ }

  claim if succeeds {
    any evaluate(_, point) returned found {
      identical(point, x) and identical(found, result.outputs)
    }
  }

  claim if succeeds {
    result.unchecked_matrix.pattern.entries == @pattern.entries and result.steps.size == x.size
  }

  // The verdict is the spot check's, on the steps that are returned, and on the slopes as they were
  // before the cutoff cleared any.
  claim if succeeds {
    any Plan.run_check(_, _, _, _, steps, slopes) returned verdict {
      result.check == verdict
        and identical(steps, result.steps)
        and is_cleaned(result.unchecked_matrix, slopes, @kind, options.cutoff)
        and (options.cutoff > 0.0 or identical(slopes, result.unchecked_matrix))
    }
  }

  // The error of a slope that's cleared is at least as large as that slope was.
  claim if succeeds {
    any Plan.run_check(slopes: found) returned _ {
      is_cleaned(result.unchecked_matrix, found, @kind, options.cutoff)
        and every at, slope in found.values {
          result.unchecked_matrix.values[at] == slope
            or result.unchecked_errors.values[at] >= slope.abs()
        }
    }
  }

  claim if succeeds { (result.check is :skipped) == (@check_directions == 0) }
  claim if succeeds and result.check is :passed {
    every entry in @pattern.entries { has_slope(result.unchecked_matrix, entry.output) }
  }

  // A Hessian and its errors are exactly symmetric.
  claim if succeeds and @kind is :hessian {
    every i, a in @pattern.entries {
      every j, b in @pattern.entries {
        if a == b.flipped() {
          identical(result.unchecked_matrix.values[i], result.unchecked_matrix.values[j])
            and identical(result.unchecked_errors.values[i], result.unchecked_errors.values[j])
        }
      }
    }
  }

  if x.size != @pattern.input_count { fail Problem.wrong_input_count(@pattern.input_count, x.size) }
  usual_steps = choose_steps(x, options.steps, @scheme.relative_step)
  ladders = List.filled_by(
    x.size,
    input => Ladder.new(x[input], options.steps.map(_ => usual_steps[input]), @rung_count()),
  )

  outputs = evaluate(f, x, @pattern.output_count)
  findings = @settle_entries(f, x, outputs, ladders, options.noise)
  slopes = matrix.from_slopes(@pattern, findings.map(finding => finding.slope))
  steps = @suitable_steps(usual_steps, ladders, findings)
  check = @run_check(f, x, outputs, steps, slopes, options)
  cleaned = matrix.without_slight(slopes, @kind, options.cutoff)
  errors = matrix.from_slopes(
    @pattern,
    List.filled_by(findings.size, at => F64(findings[at].error_of(cleaned.values[at]))),
  )

  CarefulEstimate { outputs, check, steps, unchecked_matrix: cleaned, unchecked_errors: errors }
}

// Returns a finding for each entry. In a Hessian, a mirror image shares its source's.
fn Plan.settle_entries<E>(
  self,
  f: fn([F64]) -> List<F64> fails E,
  x: [F64],
  outputs: [F64],
  ladders: [Ladder],
  noise: Magnitude,
) -> List<Finding> fails E | Problem {
  claim if succeeds {
    evaluate.calls.size == @groups.size * careful_calls_per_group
  }

  claim evaluate.calls.size <= @groups.size * careful_calls_per_group
  claim if succeeds {
    result.size == @sources.size and every i, a in @sources {
      every j, b in @sources {
        if a == b { identical(result[i], result[j]) }
      }
    }
  }

  var findings = List<Finding?>.filled(@sources.size, none)
  var least_moves = List.filled(outputs.size, F64.infinity())
  for group, inputs in @groups {
    invariant evaluate.calls.size == group * careful_calls_per_group

    ahead = @try_rungs(f, x, inputs, ladders, 1.0)
    behind = if @scheme is :central { @try_rungs(f, x, inputs, ladders, -1.0) } else { [] }
    note_least_moves(outputs, ahead, edit least_moves)
    note_least_moves(outputs, behind, edit least_moves)
    for at in @revealed[group] {
      entry = @pattern.entries[at]
      if entry != @sources[at] { continue }
      trials = @usable_trials(entry, ladders[entry.input], outputs, ahead, behind)
      findings[at] = settle(trials, @scheme, noise)
    }
  }

  @sources.map(source => {
    at = @pattern.find(source.output, source.input) else panic("a source is in the pattern")
    finding = findings[at] else panic("each source is settled by its group")
    finding.with_least_move(least_moves[source.output], noise)
  })
}

// Returns f's outputs for each rung, with `inputs` moved by a multiple of their steps on that rung.
fn Plan.try_rungs<E>(
  self,
  f: fn([F64]) -> List<F64> fails E,
  x: [F64],
  inputs: [Int],
  ladders: [Ladder],
  multiple: F64,
) -> List<List<F64>> fails E | Problem {
  claim if succeeds { evaluate.calls.size == @rung_count() }
  claim evaluate.calls.size <= @rung_count()

  var steps = List.filled(x.size, 0.0), results = List<List<F64>>()
  for rung in 0..@rung_count() {
    for input in inputs { steps[input] = ladders[input].step(rung) }
    point = nudged(x, inputs, steps, multiple)
    results.push(evaluate(f, point, @pattern.output_count, is_trial: true))
  }

  results
}

// Keeps the least that any trial has moved each output by, if it moved it at all.
fn note_least_moves(outputs: [F64], results: [List<F64>], edit least_moves: [F64]) {
  for moved in results {
    for output, value in moved {
      move = (value - outputs[output]).abs()
      if 0.0 < move < least_moves[output] { least_moves[output] = move }
    }
  }
}

// Returns an entry's trial for each different step that gave it a finite slope. `behind` is only
// for the central scheme.
fn Plan.usable_trials(
  self,
  entry: Entry,
  ladder: Ladder,
  outputs: [F64],
  ahead: [List<F64>],
  behind: [List<F64>],
) -> List<Trial> fails Problem {
  var trials = List<Trial>(), has_left_domain = false
  for rung in reverse 0..ahead.size {
    front = ahead[rung][entry.output]
    back = if @scheme is :central { behind[rung][entry.output] } else { outputs[entry.output] }
    if not (front.is_finite() and back.is_finite()) { has_left_domain = true }

    step = ladder.step(rung)
    slope = (front - back) / (@scheme.span * step)
    if slope.is_finite() {
      trials.push(Trial { step: step.abs(), ahead: front, behind: back, slope })
    }
  }

  if trials.size < fewest_trials {
    if has_left_domain { fail :output_not_finite(entry.output) }
    fail :slope_not_finite(entry.output, entry.input)
  }

  trials.dedup_by(trial => trial.step.bits())
  trials
}

// Returns the step nearest to each input's usual one that suits all the entries that are read along
// it. If none does, it's the largest that isn't too large for any.
fn Plan.suitable_steps(
  self,
  usual_steps: [F64],
  ladders: [Ladder],
  findings: [Finding],
) -> List<F64> {
  var least = usual_steps.map(step => step.abs())

  // The spot check goes beyond its steps, so even an input with no entries keeps off the top rung.
  var most = ladders.map(ladder => ladder.step(1).abs())
  for at, source in @sources {
    least[source.input] = max(least[source.input], findings[at].least_step)
    most[source.input] = min(most[source.input], findings[at].most_step)
  }

  List.filled_by(least.size, input => min(least[input], most[input]).copysign(usual_steps[input]))
}
