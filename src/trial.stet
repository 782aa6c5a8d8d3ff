// What one output did at each trial step, and how far rounding and noise may have moved it.
import ./sampling { Magnitude, Scheme }

// The smallest steps are too small to show curvature, so this many calls at them measure noise.
const calls_for_noise = 10

// A wobble is sudden if it's this many times what curvature would make of the one before.
const sudden_margin = 100.0

// Rounding's first few wobbles are within this ratio of its first, and the first several go both
// ways. Curvature's grow, and go one way.
const likeness_margin = 30.0
const wobbles_alike = 4
const wobbles_both_ways = 7

// Wobbles that are over this share of the output's largest move are its shape, and not rounding.
const most_rounded_share = 1e-3

// An output with more decimal digits than this wasn't rounded to them.
const most_rounded_digits = 13

// `step` is a size, with no sign. With the forward scheme, `behind` is the output at the point.
// All four are finite, and lists of trials are in increasing order of step.
pub data Trial { step: F64, ahead: F64, behind: F64, slope: F64 }

// Returns how many of the smallest trials are too small to show curvature.
pub fn noise_trial_count(scheme: Scheme) -> Size { calls_for_noise / scheme.calls_per_group }

fn Trial.size(self) -> F64 { max(@ahead.abs(), @behind.abs()) }

// Returns how far each trial's outputs may be from the truth. That's the larger of two things: the
// declared noise plus that trial's rounding, and the noise that the trials show.
pub fn noise_levels(trials: [Trial], scheme: Scheme, declared: Magnitude) -> List<F64> {
  roundings = last_places(trials)
  seen = max(smallest_jump(trials, scheme), scatter(trials, roundings, scheme))
  roundings.map(rounding => max(declared + rounding, seen))
}

// Returns the size of each trial's last digit. That grows with the output, so near a root the
// smallest steps would understate it.
fn last_places(trials: [Trial]) -> List<F64> {
  (precision, digits) = (binary_precision(trials), decimal_digit_count(trials))
  grid = binary_grid(trials)
  trials.map(trial => {
    size = trial.size()
    decimal_place = digits.map(count => 10.0.pow(size.log10().floor() + 1.0 - F64(count)))
    max(max(precision * size, grid), decimal_place else 0.0)
  })
}

// Returns the relative size of the last bit that any of the outputs uses.
fn binary_precision(trials: [Trial]) -> F64 {
  var used = u64(1) << 52
  for trial in trials { used |= trial.ahead.bits() | trial.behind.bits() }
  F64.epsilon().ldexp(used.trailing_zeros())
}

// Returns the largest power of two that all the outputs are multiples of, or 0 if they're all 0.
// A small difference of large terms keeps their last bit, and so shows their rounding.
fn binary_grid(trials: [Trial]) -> F64 {
  var grid = F64.infinity()
  for trial in trials {
    grid = min(grid, min(last_bit(trial.ahead), last_bit(trial.behind)))
  }

  if grid.is_finite() { grid } else { 0.0 }
}

// Returns what the last bit that's set is worth, which for 0 is infinite.
fn last_bit(value: F64) -> F64 {
  if value == 0.0 { return F64.infinity() }
  (size, bits) = (value.abs(), value.abs().bits())
  is_power_of_two = bits.trailing_zeros() >= 52
  if is_power_of_two { size } else { size - F64.from_bits(bits & (bits - 1)) }
}

// Returns the most significant digits that any of the outputs has, or none if that's too many.
fn decimal_digit_count(trials: [Trial]) -> Int? {
  var most = 1
  for trial in reverse trials {
    most = max(most, max(count_digits(trial.ahead), count_digits(trial.behind)))
    if most > most_rounded_digits { return none }
  }

  most
}

// Rounding that ends in a multiplication may miss the nearest float, so its neighbors count too.
fn count_digits(value: F64) -> Int {
  nearby = [value, value.nextafter(0.0), value.nextafter(F64.max_value().copysign(value))]
  counts = nearby.map(each => {
    (digits, _) = each.decimal_digits() else panic("a trial's outputs are finite")
    "{digits.abs()}".size
  })

  min(counts[0], min(counts[1], counts[2]))
}

// A rounded output stands still while the step is small, and then jumps. Returns that jump, or 0.
// One that only stands still at larger steps has leveled off, and its next move isn't rounding.
fn smallest_jump(trials: [Trial], scheme: Scheme) -> F64 {
  var has_stood_still = false
  for at in 1..trials.size {
    if at > noise_trial_count(scheme) and not has_stood_still { break }
    (smaller, larger) = (trials[at - 1], trials[at])
    jump = max((larger.ahead - smaller.ahead).abs(), (larger.behind - smaller.behind).abs())
    if jump == 0.0 { has_stood_still = true } else if has_stood_still { return jump }
  }

  0.0
}

// Returns how far the output strays from a smooth curve.
fn scatter(trials: [Trial], roundings: [F64], scheme: Scheme) -> F64 {
  wobbles = List.filled_by(max(trials.size - 2, 0), at => wobble(trials[at..at + 3]))
  var level = largest(wobbles.first_items(noise_trial_count(scheme)))

  // A term that's rounded inside the function, as exp(a) is in exp(a) - 1 + a near 0, stands still
  // at the smallest steps while the rest moves. Unlike a ripple, it starts without warning: what
  // came before is far smaller, or is only the output's own rounding.
  most_rounding = most_rounded_share * largest(trials.map(trial => trial.slope * trial.step))
  var before = 0.0
  for at in 0..wobbles.size - 2 {
    size = wobbles[at].abs()
    if size <= before { continue }
    growth = (trials[at + 1].step / trials[at].step).powi(scheme.order + 1)
    own_rounding = 2.0 * roundings[at + 1]
    if size > own_rounding and before <= max(size / (sudden_margin * growth), own_rounding) {
      rounding = rounding_from(wobbles[at..])
      if rounding < most_rounding { level = max(level, rounding) }
    }

    before = size
  }

  level
}

// Returns the size of the rounding whose first jump begins these wobbles, or 0 if it doesn't last.
fn rounding_from(wobbles: [F64]) -> F64 {
  // Two wobbles span the first jump, as they would a kink.
  jump = largest(wobbles[..2])
  level = largest(wobbles.first_items(wobbles_alike))
  later = wobbles[2..].first_items(wobbles_both_ways)
  least = jump / likeness_margin
  goes_both_ways = later.any(size => size > least) and later.any(size => size < -least)
  if goes_both_ways and level < likeness_margin * jump { level } else { 0.0 }
}

fn largest(values: [F64]) -> F64 { values.map(value => value.abs()).max() else 0.0 }

// Returns how far the middle one of three trials is off the line through the other two. The point
// itself is left out, so that a jump there isn't taken for noise.
fn wobble(three: [Trial]) -> F64 {
  (low, middle, high) = (three[0], three[1], three[2])
  share = (middle.step - low.step) / (high.step - low.step)
  (middle.slope - low.slope) * middle.step - share * (high.slope - low.slope) * high.step
}
