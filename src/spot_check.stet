// Looks for entries that a pattern is missing, by nudging every input at once and comparing each
// output's change with what the matrix predicts.
//
// A missed entry's effect is either lost, or credited to another input of its group. Each input is
// nudged by a different random share of its step here, so the prediction is wrong in both cases.
import random
import ./matrix { Matrix, has_slope, largest_sizes }
import ./pattern { Entry }
import ./problem { Problem, describe_incomplete, list_outputs }
import ./sampling { Magnitude, Scheme, evaluate, exact_step, random_shares }

// A bend only samples an output's error, and its terms can happen to cancel. With this margin,
// that raises a false alarm for about one in a million outputs that have no slope.
const bend_margin = 500.0

// How much farther along a direction the second point is than the first. An output such as
// 1 - cos(x) moves in coarse jumps, and with a whole ratio those would often show no bend at all.
const golden_ratio = 1.618033988749895

// How many times further a group's nudge may bend than the check's bends suggest for its size.
const scaling_margin = 8.0

// How many times its rounding and noise an output may be off by.
const noise_margin = 8.0

// How many times its output's allowance a missed slope's effect has to be, for the check to count
// on noticing it. One that's credited to another input only shows in the gap between their two
// shares, and may double the slope that it's measured by. So it hides if that gap is under 2 / 32,
// as it is in both of two directions about one time in 40.
const detection_margin = 32.0

// No mismatch under this can be seen, even if an allowance underflows to 0.
const smallest_float = F64.smallest_normal() * F64.epsilon()

// Outputs are named in increasing order.
pub type SpotCheck =
  | passed
  | incomplete(List<Int>)    // The outputs whose patterns appear so.
  | inconclusive(List<Int>)  // The outputs in which a missed slope could well have been overlooked.
  | skipped

pub SpotCheck is Shown {
  fn text(self) -> Text {
    match self {
      :passed => "passed"
      :incomplete(outputs) => describe_incomplete(outputs)
      :inconclusive(outputs) =>
        "the spot check couldn't tell for these outputs: {list_outputs(outputs)}"
      :skipped => "skipped"
    }
  }
}

// An estimate's slopes and errors are withheld by just this rule. A check that's inconclusive or
// skipped hasn't failed.
pub fn refuse_if_incomplete(check: SpotCheck) fails Problem {
  if check is :incomplete(outputs) { fail :incomplete_pattern(outputs) }
}

// The estimate that's being checked, and how much it may be let off.
pub data Subject {
  x: [F64],
  // What the function returned at x.
  outputs: [F64],
  steps: [F64],
  slopes: read Matrix,
  // The entry that each slope was read from.
  sources: [Entry],
  scheme: Scheme,
  tolerance: Magnitude,
  noise: Magnitude,
}

// How an allowance takes the bends that the check saw. They understate an output's error if it
// moved far less in the check than for its groups, as (a - b)^2 does when a and b draw similar
// shares.
pub type Bends =
  | scaled_up  // To the size of each group's change, so that no output is blamed for them.
  | as_seen

// The worst that was seen of each output, over all directions.
pub type Evidence {
  // How far its change was from the prediction.
  mismatches: List<F64>,
  // How far it strayed from the line or the parabola that the scheme assumes. That shows how much
  // of a mismatch may be down to curvature or rounding.
  bends: List<F64>,
  // How far it moved from its value at the point.
  changes: List<F64>,
}

// Calls f along some random directions from the subject's point.
pub fn gather<E>(
  f: fn([F64]) -> List<F64> fails E,
  subject: Subject,
  directions: Size,
  seed: Int,
) -> Evidence fails E | Problem {
  claim if succeeds {
    evaluate.calls.size == directions * subject.scheme.calls_per_direction
  }

  claim evaluate.calls.size <= directions * subject.scheme.calls_per_direction

  Subject { x, outputs, steps, slopes, scheme, .. } = subject
  var rng = random.new(seed)
  var mismatches = List.filled(outputs.size, 0.0), bends = List.filled(outputs.size, 0.0)
  var changes = List.filled(outputs.size, 0.0)
  for done in 0..directions {
    invariant evaluate.calls.size == done * scheme.calls_per_direction

    direction = random_direction(x, steps, edit rng)
    predicted = slopes.times(direction)
    near = changes_along(f, x, outputs, direction, 1.0)
    far = changes_along(f, x, outputs, direction, golden_ratio)
    back = match scheme {
      :forward => none
      :central => some(changes_along(f, x, outputs, direction, -1.0))
    }

    for output in 0..outputs.size {
      changes[output] = max(changes[output], max(near[output].abs(), far[output].abs()))
      (change, bend) = change_and_bend(near[output], far[output], back.map(all => all[output]))
      mismatches[output] = max(mismatches[output], (change - predicted[output]).abs())
      bends[output] = max(bends[output], bend.abs())
    }
  }

  Evidence { mismatches, bends, changes }
}

fn random_direction(x: [F64], steps: [F64], edit rng: random.Rng) -> List<F64> {
  shares = random_shares(steps, edit rng)
  List.filled_by(x.size, input => exact_step(x[input], shares[input]))
}

fn changes_along<E>(
  f: fn([F64]) -> List<F64> fails E,
  x: [F64],
  outputs: [F64],
  direction: [F64],
  multiple: F64,
) -> List<F64> fails E | Problem {
  point = List.filled_by(x.size, input => x[input] + multiple * direction[input])
  moved = evaluate(f, point, outputs.size)
  List.filled_by(outputs.size, output => moved[output] - outputs[output])
}

// Returns the forward or central difference, and how far the far point is from where it would be
// if the scheme were exact.
fn change_and_bend(near: F64, far: F64, back: F64?) -> (F64, F64) {
  behind = back else return (near, far - golden_ratio * near)
  (odd, even) = ((near - behind) / 2.0, (near + behind) / 2.0)
  (odd, far - golden_ratio * (odd + golden_ratio * even))
}

// Returns the largest mismatch that each output could have with a complete pattern.
pub fn Evidence.allowances(self, subject: Subject, bends: Bends) -> List<F64> {
  Subject { outputs, steps, slopes, sources, scheme, tolerance, noise, .. } = subject
  noises = outputs.map(value => F64.epsilon() * value.abs() + noise)
  var errors = List.filled_by(
    outputs.size,
    output => bend_margin * @bends[output] + noise_margin * noises[output],
  )

  // Only the changes that were read from an output are in doubt, and not what's mirrored to it.
  for at, source in sources {
    reading = (slopes.values[at] * steps[source.input]).abs()
    errors[source.output] += reading * @doubtful_share(source.output, reading, scheme, bends)
  }

  // The tolerance is measured at the smallest step, since the input that's missed may be that one.
  // Otherwise a large input's slope would excuse an equal slope along a small input.
  smallest_step = steps.map(step => step.abs()).min() else 0.0

  // A slope carries the error of the output that it was read from, which in a Hessian may be
  // another. These errors are mostly independent, so they add up as squares.
  var combined = copy errors, relative = List.filled(outputs.size, 0.0)

  // But the noise at the point is in every forward slope, so a long row has to allow for the worst
  // that noise can do, at both ends of each difference.
  var worst_noise = noises.map(each_end => 2.0 * each_end)
  for at, entry in slopes.pattern.entries {
    source = sources[at]
    step_ratio = (steps[entry.input] / steps[source.input]).abs()
    combined[entry.output] = combined[entry.output].hypot(errors[source.output] * step_ratio)
    worst_noise[entry.output] += 2.0 * noises[source.output] * step_ratio

    // The prediction is rounded too.
    leeway = tolerance * smallest_step + noise_margin * F64.epsilon() * steps[entry.input].abs()
    relative[entry.output] += leeway * slopes.values[at].abs()
  }

  List.filled_by(
    outputs.size,
    output => max(combined[output], worst_noise[output]) + relative[output],
  )
}

// Returns how much of `reading`, an output's change for a group, may be error that its bends
// understate.
fn Evidence.doubtful_share(self, output: Int, reading: F64, scheme: Scheme, bends: Bends) -> F64 {
  change = @changes[output]

  // An output that moves in coarse jumps may stand still, and leave no bend at all.
  if change == 0.0 { return 1.0 }

  share = scaling_margin * (@bends[output] / change)
  match bends {
    :scaled_up => min(share * (reading / change).powi(scheme.order), 1.0)
    :as_seen => min(share, 1.0)
  }
}

// Says for each output whether the check would have noticed a missed slope as large as its largest,
// along any input.
pub fn Evidence.could_tell(self, subject: Subject) -> List<Bool> {
  require subject.outputs.size == @changes.size, subject.outputs.size == @mismatches.size
  claim result.size == subject.outputs.size

  // It never vouches for an output whose slopes are all 0, unless it has no entries and stood
  // still.
  claim every entry in subject.slopes.pattern.entries {
    if result[entry.output] { has_slope(subject.slopes, entry.output) }
  }

  claim every output, is_clear in result {
    if every entry in subject.slopes.pattern.entries { entry.output != output } {
      is_clear == (@changes[output] == 0.0 and @mismatches[output] == 0.0)
    }
  }

  Subject { x, outputs, steps, slopes, .. } = subject

  // Scaling up the rounding of an output whose slopes happened to cancel would make it seem blind.
  // What it was really off by counts too, below.
  allowances = @allowances(subject, :as_seen)

  largest = largest_sizes(slopes)
  var has_entries = List.filled(outputs.size, false)
  for entry in slopes.pattern.entries {
    invariant every output, has_any in has_entries {
      if has_any {
        any other in slopes.pattern.entries { other.output == output }
      }
    }

    has_entries[entry.output] = true
  }

  // A share of a step is rounded to a float near its input, which can take all of a tiny one.
  reaches = List.filled_by(x.size, input => steps[input].abs() - F64.epsilon() * x[input].abs())
  least_reach = reaches.min() else 0.0

  List.filled_by(outputs.size, output => if has_entries[output] {
    blur = max(allowances[output], @mismatches[output]) + smallest_float
    largest[output] > 0.0 and largest[output] * least_reach > detection_margin * blur
  } else {
    // Its predicted change is 0, so a move that's only behind the point shows as a mismatch.
    @changes[output] == 0.0 and @mismatches[output] == 0.0
  })
}

pub fn Evidence.judge(self, allowances: [F64], could_tell: [Bool]) -> SpotCheck {
  // It names just the outputs that are off by too much. If there are none, it names just those for
  // which it couldn't tell, and it passes only if there are none of those either.
  spec all_fit = every output, mismatch in @mismatches { mismatch <= allowances[output] }

  claim match result {
    :passed => all_fit and every is_clear in could_tell { is_clear }
    :incomplete(named) => not named.is_empty() and named.is_sorted() and every output: Int {
      named.has(output)
        == (0 <= output < @mismatches.size and not (@mismatches[output] <= allowances[output]))
    }
    :inconclusive(named) => all_fit
      and not named.is_empty()
      and named.is_sorted()
      and every output: Int {
        named.has(output) == (0 <= output < could_tell.size and not could_tell[output])
      }
    :skipped => false
  }

  var named = List<Int>()
  for output, mismatch in @mismatches {
    // A NaN, which an overflow can cause, counts as too much.
    if not (mismatch <= allowances[output]) { named.push(output) }
  }

  if not named.is_empty() { return :incomplete(named) }

  var unclear = List<Int>()
  for output, is_clear in could_tell {
    if not is_clear { unclear.push(output) }
  }

  if unclear.is_empty() { :passed } else { :inconclusive(unclear) }
}
