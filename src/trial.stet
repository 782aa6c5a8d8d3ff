// What one output did at each trial step, and how far rounding and noise may have moved it.
import ./sampling { Magnitude }

// `step` is a size, with no sign. With the forward scheme, `behind` is the output at the point.
// Lists of trials are in increasing order of step.
pub data Trial { step: F64, ahead: F64, behind: F64, slope: F64 }

fn Trial.size(self) -> F64 { max(@ahead.abs(), @behind.abs()) }

// Returns how far each trial's outputs may be from the truth.
pub fn noise_levels(trials: [Trial], declared: Magnitude) -> List<F64> {
  trials.map(trial => declared + F64.epsilon() * trial.size())
}
