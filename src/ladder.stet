// The steps that a careful estimate tries for one input, which shrink in equal ratios.
import ./sampling { exact_step }

// The top step's share of the input's size, or of 1. It's a fifth, less some room for rounding.
const top_share = 0.19

// The bottom step's share of the input's assumed size. That's at least some hundreds of floats.
const bottom_share = 1e-13

// Inputs from this size up all shrink by one ratio. So a missed input's effect is credited to the
// others in its group alike on every rung, and doesn't throw their steps off before the spot check.
const ordinary_size = 1e-3

// The sizes that are assumed for an input of 0, and for one that's so small that a ladder down to
// it would have its steps too far apart.
const size_of_zero = 1e-6
const least_size = 1e-20

// The spot check goes 1.62 steps out, so with this ratio it stays within the next step up.
const least_ratio = 1.75

pub type Ladder { value: F64, top: F64, ratio: F64, spacing: F64 }

// `given` is the largest step that may be used, and sets the sign.
pub fn Ladder.new(value: F64, given: F64?, rung_count: Size) -> Ladder {
  size = value.abs()

  // Two steps mustn't overflow the input, or an ordinary estimate would refuse them.
  limit = min(top_share * max(size, 1.0), (F64.max_value() - size) / 4.0)
  top = if given is some(step) { min(step.abs(), limit).copysign(step) } else { limit }
  bottom = bottom_share * assumed_size(size)
  Ladder {
    value,
    top,
    ratio: max((top.abs() / bottom).pow(1.0 / F64(rung_count - 1)), least_ratio),
    spacing: size.nextafter(F64.infinity()) - size,
  }
}

fn assumed_size(size: F64) -> F64 {
  if size == 0.0 { return size_of_zero }
  max(size, if size >= ordinary_size { 1.0 } else { least_size })
}

// Rung 0 is the top. Under a tiny given step, the lower rungs all move the input to the next float.
pub fn Ladder.step(self, rung: Size) -> F64 {
  exact_step(@value, max(@top.abs() / @ratio.powi(rung), @spacing).copysign(@top))
}
