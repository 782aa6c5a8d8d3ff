import random
import ./ladder { Ladder }

// Settles the slope of a function of one input.
fn finding_for(f: fn(F64) -> F64, value: F64, scheme: Scheme, noise: Magnitude = 0.0) -> Finding {
  rung_count = 50 / scheme.calls_per_group
  ladder = Ladder.new(value, none, rung_count)
  unmoved = f(value)
  var trials = List<Trial>()
  for rung in reverse 0..rung_count {
    step = ladder.step(rung)
    (ahead, behind) = (f(value + step), if scheme is :central { f(value - step) } else { unmoved })
    slope = (ahead - behind) / (scheme.span * step)
    if slope.is_finite() { trials.push(Trial { step, ahead, behind, slope }) }
  }

  settle(trials, scheme, noise)
}

fn Finding.is_good_to(self, truth: F64, share: F64) -> Bool {
  (@slope - truth).abs() <= @error <= share * truth.abs()
}

test "a curved function's slope is as good as its scheme can give, whatever its scale" {
  (scheme, share) = each((Scheme.forward, 1e-6), (Scheme.central, 1e-8))
  rate = each(1.0, 1e3, 1e6)
  expect finding_for(a => (rate * a).exp(), 1.0 / rate, scheme).is_good_to(rate * 1.0.exp(), share)
}

test "steps that leap over a sharp bend don't win by agreeing with each other" {
  found = finding_for(a => a + a / (1e-12 + a), 1e-12, each(Scheme.all))
  expect found.is_good_to(1.0 + 0.25e12, 1e-5)
}

test "an error allows for declared noise, even if none shows" {
  found = finding_for(a => 3.0 * a, 1.0, each(Scheme.all), noise: 1e-3)
  expect 1e-3 / 0.2 < found.error < 0.1
}

test "an output that stands still at small steps isn't taken to be flat" {
  found = finding_for(a => (a.exp() * 1e6).round() / 1e6, each(0.3, 1.0, 1.7), each(Scheme.all))
  expect found.slope > 1.0 and 1e-5 < found.error < 0.1
}

type Digits = single | half | six_decimals

fn Digits.round(self, value: F64) -> F64 {
  match self {
    :single => F64(F32(value))
    :half => F64.from_bits(value.bits() >> 42 << 42)
    :six_decimals => {
      if value == 0.0 { return 0.0 }
      place = 10.0.pow(value.abs().log10().floor() - 5.0)
      (value / place).round() * place
    }
  }
}

test "an output that's kept to a few digits gets an honest error at its root" {
  (digits, scheme) = (each(Digits.all), each(Scheme.all))
  for i in 0..200 {
    root = F64(i) / 200.0
    found = finding_for(a => digits.round(a.sin() - root.sin()), root, scheme)
    expect found.is_good_to(root.cos(), if digits is :half { 0.02 } else { 1e-4 })
  }
}

test "an output that never moves may have been rounded to its last digit" {
  scheme = each(Scheme.all)
  expect finding_for(a => F64(F32(1e9 + a)), 0.3, scheme).error >= 1.0
  expect finding_for(a => ((0.981 + 0.01 * a) * 100.0).round() / 100.0, 0.0, scheme).error >= 0.01
  expect finding_for(_ => 2.0.sqrt(), 0.3, scheme).error < 1e-13
}

test "a term that's rounded inside the function isn't taken to be flat" {
  scheme = each(Scheme.all)
  var rng = random.new(1), good = 0
  for _ in 0..500 {
    value = 10.0.pow(-14.0 * rng.float())
    if finding_for(a => a.exp() - 1.0 + a, value, scheme).is_good_to(value.exp() + 1.0, 1e-5) {
      good += 1
    }

    if finding_for(a => (1e7 + a) - 1e7 + a.sin(), value, scheme)
        .is_good_to(1.0 + value.cos(), 1e-2) {
      good += 1
    }
  }

  expect good >= 990
}

// At these points the two terms' roundings happen to keep in step over the smallest steps.
test "a small difference of large terms has their rounding, even if it doesn't show" {
  i = each(266_894.0, 597_666.0, 698_907.0, 815_193.0)
  (before, value, after) = ((i - 1.0).sin(), i.sin(), (i + 1.0).sin())
  found = finding_for(a => (a - after).exp() - (before - a).exp(), value, :forward)
  expect found.is_good_to((value - after).exp() + (before - value).exp(), 1e-6)
}

test "where inner rounding is missed and widens the error, the slope is still the best one" {
  start = 1.2369946406381471 + 0.7 * -0.5122136961909098
  found = finding_for(
    b => 0.7 * ((1.2369946406381471 + 0.7 * b).sin() - start.sin()),
    -0.5122136961909098,
    :central,
  )

  expect found.slope.is_near(0.49 * start.cos(), min(found.error, 1e-9))
}

test "a ripple isn't taken for rounding, even on a huge output" {
  (offset, scheme) = (each(0.0, 1e9), each(Scheme.all))
  for i in 0..200 {
    value = F64(i) / 199.0
    found = finding_for(a => offset + (1e4 * a).sin(), value, scheme)
    expect (found.slope - 1e4 * (1e4 * value).cos()).abs() <= found.error < 500.0
  }
}

test "noise that wasn't declared is measured" {
  var rng = random.new(each(0..20))
  found = finding_for(a => a.exp() + 1e-8 * rng.float(), 0.0, each(Scheme.all))
  expect found.is_good_to(1.0, 0.01)
}

// Functions that have no slope at 0.
type Singular = root | slight_root | jump | logarithmic

fn Singular.at(self, a: F64) -> F64 {
  if a == 0.0 { return 0.0 }
  match self {
    :root => a.cbrt()
    :slight_root => a.abs().pow(0.9).copysign(a)
    :jump => a.sign()
    :logarithmic => a * a.abs().ln()
  }
}

test "a slope that never settles gets an error as large as itself, whatever is added to it" {
  (kind, scheme) = (each(Singular.all), each(Scheme.all))
  (value, offset, line) = (each(0.0, 1.0), each(0.0, 1.0, 1e4), each(0.0, 1.0, 100.0))
  found = finding_for(a => offset + line * (a - value) + kind.at(a - value), value, scheme)
  expect found.error >= found.slope.abs()
}

// Its gaps are as good as random, and its finest ripples can pass for rounding.
test "a slope that swings for ever gets an error as large as itself, nine times in ten" {
  var caught = 0
  for scheme in Scheme.all {
    for value in [0.0, 1.0] {
      for offset in [0.0, 1.0, 1e4] {
        for line in [0.0, 1.0, 100.0] {
          found = finding_for(a => offset + line * (a - value) + swinging(a - value), value, scheme)
          if found.error >= found.slope.abs() { caught += 1 }
        }
      }
    }
  }

  expect caught >= 33
}

fn swinging(a: F64) -> F64 {
  if a == 0.0 { 0.0 } else { a * (1.0 / a.abs()).sin_full_range() }
}

test "a slope that settles before a kink or a jump nearby isn't taken for one that never does" {
  (distance, scheme) = (each(1e-2, 1e-4, 1e-6), each(Scheme.all))
  expect finding_for(a => a.abs() + a * a, -distance, scheme)
    .is_good_to(-1.0 - 2.0 * distance, 1e-5)
  expect finding_for(a => a.sign() + a, -distance, scheme).is_good_to(1.0, 1e-5)
}

test "a slope near an inflection, where the gaps dip, isn't taken for one that never settles" {
  var rng = random.new(1)
  for i in 0..500 {
    value = F64(i - 250) / 2500.0
    found = finding_for(a => a.sin() + 1e-6 * rng.float(), value, :forward, noise: 1e-6)
    expect found.is_good_to(value.cos(), 0.02)
  }
}

test "a line suits a wide range of steps, and a huge output only the largest" {
  line = finding_for(a => 3.0 * a, 1.0, :forward)
  expect line.least_step < 1e-8 and line.most_step > 0.1
  expect finding_for(a => 1e9 + a, 1.0, :forward).least_step > 0.01
}

test "a slope of 0 suits any step, so that it doesn't drag its input's down" {
  flat = finding_for(a => a * a, 0.0, :forward)
  expect flat.slope <= flat.error < 1e-14
  expect flat.least_step < 1e-16 and flat.most_step > 0.05
}

test "a slope with no neighbors to judge it by may be all error" {
  found = settle([Trial { step: 1.0, ahead: -2.0, behind: 0.0, slope: -2.0 }], :forward, 0.0)
  expect found.slope == -2.0 and found.error >= 2.0
}

test "an error that overflows is still finite" {
  found = finding_for(a => a, 1.0, each(Scheme.all), noise: F64.max_value())
  expect found.error == F64.max_value()
}

test "a cleared slope's error stays finite" {
  most = F64.max_value()
  finding = Finding { slope: -most, error: most, least_step: 1.0, most_step: 1.0, is_still: false }
  expect finding.error_of(0.0) == most
}
