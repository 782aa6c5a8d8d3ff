// Notices when a step's reading of a number, such as a slope, is ruled out by a smaller step's.
//
// Only the two readings that set the tightest bounds are kept, since comparing every pair of steps
// would be slow.

// Noise may have moved `value` by up to `leeway`. A gap in it, times `to_slope`, is one in a slope.
pub data Reading { value: F64, leeway: F64, to_slope: F64 = 1.0 }

const no_bound = Reading { value: 0.0, leeway: F64.infinity() }

pub type Bounds { lower: Reading, upper: Reading }

pub fn Bounds.new() -> Bounds { Bounds { lower: no_bound, upper: no_bound } }

// Adds a reading. Returns its gap from an earlier one that rules it out, as a slope, or else 0.
pub fn Bounds.add(edit self, reading: Reading) -> F64 {
  Reading { value, leeway, .. } = reading
  gap = max(@lower.gap_beyond_noise(value), @upper.gap_beyond_noise(value))
  if value - leeway > @lower.value - @lower.leeway { @lower = reading }
  if value + leeway < @upper.value + @upper.leeway { @upper = reading }
  gap
}

fn Reading.gap_beyond_noise(self, other: F64) -> F64 {
  gap = (other - @value).abs()
  if gap > @leeway { gap * @to_slope } else { 0.0 }
}
