// Picks an entry's slope from its trials, and says how far that may be from the truth.
//
// A large step's slope is spoiled by curvature, which shows as a gap between it and its neighbors'.
// A small step's is spoiled by its outputs' noise, divided by the step. The best is in between.
part leaps

import ./agreement { Agreement, Measurement }
import ./sampling { Magnitude, Scheme }
import ./trial { Trial, noise_levels, noise_trial_count }

// A step is judged by its neighbors on both sides.
pub const fewest_trials = 3

// How many times the curvature and the noise that were seen an error allows for.
const curvature_margin = 3.0
const noise_margin = 4.0

// A function's own arithmetic can lose its last few digits in ways that no trial shows.
const least_relative_error = 1e-12

// A step suits an entry if it's within this many times the accuracy that its scheme aims at.
const accuracy_margin = 100.0

// A slope hasn't settled if the first gap that's well clear of the noise is over this share of it,
// and the gaps at the next few larger steps aren't much wider.
const clear_margin = 8.0
const drifting_share = 1e-3
const gaps_to_compare = 6

// A first gap that's this far clear of the noise is a kink nearby, and the slope settled below it.
const kink_margin = 1e4

pub data Finding {
  slope: F64,
  error: Magnitude,
  // The sizes of the steps that suit this entry.
  least_step: F64,
  most_step: F64,
  // The output was the same in every trial.
  is_still: Bool,
}

pub fn settle(trials: [Trial], scheme: Scheme, declared_noise: Magnitude) -> Finding {
  require not trials.is_empty()

  noises = noise_levels(trials, scheme, declared_noise)
  blurs = List.filled_by(trials.size, at => noises[at] / trials[at].step)
  is_still = trials.all(trial => trial.slope == 0.0 and trial.ahead == trials[0].ahead)

  // A given step may be so tiny that there are no floats for smaller ones.
  if trials.size < fewest_trials {
    Trial { slope, step, .. } = trials[0]
    error = saturated(slope.abs() + noise_margin * blurs[0])
    return Finding { slope, error, least_step: step, most_step: step, is_still }
  }

  gaps = List.filled_by(trials.size - 1, at => (trials[at + 1].slope - trials[at].slope).abs())
  judged = trials[1..trials.size - 1]
  errors = judge(trials, gaps, blurs, scheme)
  best = errors.find_min_by(error => error) else panic("three trials have a middle one")
  (slope, error) = (judged[best].slope, errors[best])

  // No step is better than another for a slope that's all error, as one of 0 is.
  enough = if error >= slope.abs() {
    F64.max_value()
  } else {
    max(error, accuracy_margin * scheme.relative_step.powi(scheme.order) * slope.abs())
  }

  least = errors.find_where(other => other <= enough) else panic("the best step is enough")
  most = errors.find_last_where(other => other <= enough) else panic("the best step is enough")
  Finding {
    slope,
    error: if never_settles(trials, gaps, blurs) { saturated(error + slope.abs()) } else { error },
    least_step: judged[least].step,
    most_step: judged[most].step,
    is_still,
  }
}

// A still output's own digits say little of its rounding, since it may just be a round number. If
// other inputs moved it, the least that they did says more.
pub fn Finding.with_least_move(self, least_move: F64, declared_noise: Magnitude) -> Finding {
  if not @is_still or not least_move.is_finite() { return self }
  Finding { ..self, error: saturated(noise_margin * (declared_noise + least_move) / @most_step) }
}

// Returns the error of a slope that's given in place of this one, as 0 is for a slight one.
pub fn Finding.error_of(self, given: F64) -> Magnitude {
  claim if given == 0.0 and @slope.is_finite() { result >= @slope.abs() }

  saturated(@error + (@slope - given).abs())
}

// Returns the error of each trial but the first and the last. A gap is between one trial's slope
// and the next, and a blur is how far noise may have moved a slope.
fn judge(trials: [Trial], gaps: [F64], blurs: [F64], scheme: Scheme) -> List<Magnitude> {
  var errors = List<Magnitude>(), leaps = Leaps.new(trials, gaps, blurs, scheme)
  for at in 1..trials.size - 1 {
    leaps.note(at)

    // It's a sum, so that the step with the least curvature still wins under a large gap.
    curvature = curvature_at(at, trials, gaps, scheme) + leaps.widest_gap
    floor = least_relative_error * trials[at].slope.abs()
    errors.push(saturated(curvature_margin * curvature + noise_margin * blurs[at] + floor))
  }

  errors
}

// Returns how far curvature has moved a trial's slope. That grows as a power of the step, so the
// gap to each neighbor says how large it is here.
fn curvature_at(at: Int, trials: [Trial], gaps: [F64], scheme: Scheme) -> F64 {
  step = trials[at].step
  below = gaps[at - 1] / (1.0 - (trials[at - 1].step / step).powi(scheme.order))
  above = gaps[at] / ((trials[at + 1].step / step).powi(scheme.order) - 1.0)
  max(below, above)
}

// Says whether the slope still drifts at the smallest steps that noise doesn't swamp.
fn never_settles(trials: [Trial], gaps: [F64], blurs: [F64]) -> Bool {
  for at, gap in gaps {
    if gap <= clear_margin * blurs[at] { continue }
    if at > 0 and gap > kink_margin * blurs[at] { return false }

    // A gap that's curvature grows with the step, but may dip first, as it does near an inflection.
    larger = gaps[at..].first_items(gaps_to_compare)
    return gap > drifting_share * trials[at].slope.abs()
      and larger.size == gaps_to_compare
      and larger.all(other => other < 2.0 * max(gap, larger[1]))
  }

  false
}

// An error has to be finite, so one that overflowed becomes the largest float.
fn saturated(error: F64) -> Magnitude { Magnitude.of(error) else F64.max_value() }
