// Notices when the trial steps have leapt over a bend.
//
// Steps that have may agree with each other, and all be wrong. So a gap in slope that noise doesn't
// explain counts against every larger step. Three kinds of curve each show such a gap in their own
// way: a sharp bend, a curve that levels off, and a peak.
part of settling

type Leaps {
  trials: [Trial],
  gaps: [F64],
  blurs: [F64],
  scheme: Scheme,
  // The widest gap so far that noise doesn't explain.
  widest_gap: F64 = 0.0,
  slopes: Agreement,
  bows: Agreement,
}

fn Leaps.new(trials: [Trial], gaps: [F64], blurs: [F64], scheme: Scheme) -> Leaps {
  Leaps { trials, gaps, blurs, scheme, slopes: Agreement.new(), bows: Agreement.new() }
}

// Compares a trial with the smaller ones. It's called for each in turn, from the second.
fn Leaps.note(edit self, at: Int) {
  @widen(@sharp_bend_gap(at))

  // The other two are keener to see rounding that wasn't measured. So they leave out the smallest
  // steps, which can't show a bend.
  if at < noise_trial_count(@scheme) { return }

  leeway = @leeway(at)
  @widen(@leveling_gap(at, leeway))
  if @scheme is :central { @widen(@peak_gap(at, leeway)) }
}

fn Leaps.widen(edit self, gap: F64) { @widest_gap = max(@widest_gap, gap) }

// A sharp bend, such as that of a + a / (1e-12 + a) near 0, changes the slope by more than the
// noise from one step to the next.
fn Leaps.sharp_bend_gap(self, at: Int) -> F64 {
  gap = @gaps[at - 1]
  if gap > noise_margin * @blurs[at - 1] { gap } else { 0.0 }
}

// A curve that levels off, such as a / (a + 0.001), loses its slope a little at each step. If it's
// rounded or noisy, that only shows between steps that aren't neighbors.
fn Leaps.leveling_gap(edit self, at: Int, leeway: F64) -> F64 {
  @slopes.add(Measurement { value: @trials[at].slope, leeway })
}

// Near a peak, such as that of exp(-a^2), the slopes on a central step's two sides cancel. So only
// its bow, which is half the second derivative, shows that the step has leapt over it. The smallest
// trial stands in for the point, and doubles the noise.
fn Leaps.peak_gap(edit self, at: Int, slope_leeway: F64) -> F64 {
  Trial { step, ahead, behind, .. } = @trials[at]
  smallest = @trials[0]
  rise = ((ahead - smallest.ahead) + (behind - smallest.behind)) / 2.0
  @bows.add(Measurement {
    value: rise / step / step,
    leeway: 2.0 * slope_leeway / step,
    to_slope: step,
  })
}

// Returns how far a trial's slope may be off because of noise, or of the last few digits of the
// output's whole move.
fn Leaps.leeway(self, at: Int) -> F64 {
  Trial { slope, step, .. } = @trials[at]
  top_step = @trials[@trials.size - 1].step
  lost_digits = least_relative_error * slope.abs() * (top_step / step)
  noise_margin * @blurs[at] + lost_digits
}
