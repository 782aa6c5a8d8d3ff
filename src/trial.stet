// What one output did at each trial step, and how far rounding and noise may have moved it.
import ./sampling { Magnitude, Scheme }

// The smallest steps are too small to show curvature, so this many calls at them measure noise.
const calls_for_noise = 10

// `step` is a size, with no sign. With the forward scheme, `behind` is the output at the point.
// Lists of trials are in increasing order of step.
pub data Trial { step: F64, ahead: F64, behind: F64, slope: F64 }

fn Trial.size(self) -> F64 { max(@ahead.abs(), @behind.abs()) }

// Returns how far each trial's outputs may be from the truth. That's what was declared, or else
// what the trials show.
pub fn noise_levels(trials: [Trial], scheme: Scheme, declared: Magnitude) -> List<F64> {
  seen = max(smallest_jump(trials), scatter(trials, scheme))
  trials.map(trial => max(declared + F64.epsilon() * trial.size(), seen))
}

// A rounded output stands still while the step is small, and then jumps. Returns that jump, or 0.
fn smallest_jump(trials: [Trial]) -> F64 {
  var has_stood_still = false
  for at in 1..trials.size {
    (smaller, larger) = (trials[at - 1], trials[at])
    jump = max((larger.ahead - smaller.ahead).abs(), (larger.behind - smaller.behind).abs())
    if jump == 0.0 { has_stood_still = true } else if has_stood_still { return jump }
  }

  0.0
}

// Returns how far the output strays from a smooth curve.
fn scatter(trials: [Trial], scheme: Scheme) -> F64 {
  wobbles = List.filled_by(max(trials.size - 2, 0), at => wobble(trials[at..at + 3]))
  sampled = calls_for_noise / scheme.calls_per_group
  wobbles.first_items(sampled).map(size => size.abs()).max() else 0.0
}

// Returns how far the middle one of three trials is off the line through the other two. The point
// itself is left out, so that a jump there isn't taken for noise.
fn wobble(three: [Trial]) -> F64 {
  (low, middle, high) = (three[0], three[1], three[2])
  share = (middle.step - low.step) / (high.step - low.step)
  (middle.slope - low.slope) * middle.step - share * (high.slope - low.slope) * high.step
}
