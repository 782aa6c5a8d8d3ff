// Notices when a step's measurement of a number, such as a slope, disagrees with a smaller step's.
//
// Only the two measurements that set the tightest limits are kept, since comparing every pair of
// steps would be slow.

// Noise may have moved `value` by up to `leeway`. A gap in it, times `to_slope`, is one in a slope.
pub data Measurement { value: F64, leeway: F64, to_slope: F64 = 1.0 }

const no_limit = Measurement { value: 0.0, leeway: F64.infinity() }

// The range of values that the measurements so far agree on.
pub type Agreement { lower: Measurement, upper: Measurement }

pub fn Agreement.new() -> Agreement { Agreement { lower: no_limit, upper: no_limit } }

// Adds a measurement. Returns its gap from an earlier one that rules it out, as a slope, or else 0.
pub fn Agreement.add(edit self, measurement: Measurement) -> F64 {
  Measurement { value, leeway, .. } = measurement
  gap = max(@lower.gap_beyond_noise(value), @upper.gap_beyond_noise(value))
  if value - leeway > @lower.value - @lower.leeway { @lower = measurement }
  if value + leeway < @upper.value + @upper.leeway { @upper = measurement }
  gap
}

fn Measurement.gap_beyond_noise(self, other: F64) -> F64 {
  gap = (other - @value).abs()
  if gap > @leeway { gap * @to_slope } else { 0.0 }
}
