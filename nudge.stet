// Recovers large sparse Jacobians and Hessians from a handful of function calls, by nudging
// unrelated inputs together.

pub module

import ./src/discovery
import ./src/grouping
import ./src/matrix
import ./src/pattern
import ./src/plan
import ./src/problem
import ./src/sampling
import ./src/spot_check

pub type CarefulEstimate = plan.CarefulEstimate
pub type Cutoff = matrix.Cutoff
pub type Entry = pattern.Entry
pub type Estimate = plan.Estimate
pub type Kind = grouping.Kind
pub type Magnitude = sampling.Magnitude
pub type Matrix = matrix.Matrix
pub type Options = plan.Options
pub type Pattern = pattern.Pattern
pub type Plan = plan.Plan
pub type ProbeOptions = discovery.ProbeOptions
pub type Problem = problem.Problem
pub type Scheme = sampling.Scheme
pub type SpotCheck = spot_check.SpotCheck

// Finds the Jacobian of f at x, and returns it with a plan that other points can reuse. With no
// pattern, it first probes for one. To choose settings, use Plan.for_jacobian and Plan.estimate.
pub fn jacobian<E>(
  x: [F64],
  f: fn([F64]) -> List<F64> fails E,
  pattern: Pattern? = none,
) -> (Plan, Estimate) fails E | Problem {
  claim if succeeds {
    result.0.kind is :jacobian and is_estimate_of(result.0, result.1)
  }

  // A pattern that's given is used as it is, and costs just the calls that its plan announces.
  claim if succeeds and pattern is some(given) {
    result.0.pattern.entries == given.entries and sampling.evaluate.calls.size == result.0.calls()
  }

  planned = Plan.for_jacobian(pattern else discover(x, f))
  estimate = planned.estimate(x, f)
  (planned, estimate)
}

// Does the same for the Hessian of the function whose gradient is given.
pub fn hessian<E>(
  x: [F64],
  gradient: fn([F64]) -> List<F64> fails E,
  pattern: Pattern? = none,
) -> (Plan, Estimate) fails E | Problem {
  claim if succeeds {
    result.0.kind is :hessian and is_estimate_of(result.0, result.1)
  }

  claim if succeeds and pattern is not none { sampling.evaluate.calls.size == result.0.calls() }

  planned = Plan.for_hessian(pattern else discover(x, gradient))
  estimate = planned.estimate(x, gradient)
  (planned, estimate)
}

spec fn is_estimate_of(planned: Plan, estimate: Estimate) -> Bool {
  any Plan.estimate(used) returned found { identical(used, planned) and identical(found, estimate) }
}

// Probes f for its pattern. It finds the entries that show at x or close to it, but not a branch of
// f that's only taken elsewhere. If f has those, join the patterns from several points.
pub fn discover<E>(
  x: [F64],
  f: fn([F64]) -> List<F64> fails E,
  options: ProbeOptions = ProbeOptions {},
) -> Pattern fails E | Problem {
  claim if succeeds and x.size <= 16 {
    any sampling.evaluate(_) returned first {
      every output in 0..first.size { discovery.has_each_mover(result, output, x, options) }
    }
  }

  discovery.discover_pattern(x, f, options)
}

// Probes just some outputs, such as those that a spot check named, and returns the pattern with
// what they were missing.
pub fn complete<E>(
  pattern: Pattern,
  outputs: [Int],
  x: [F64],
  f: fn([F64]) -> List<F64> fails E,
  options: ProbeOptions = ProbeOptions {},
) -> Pattern fails E | Problem {
  claim if succeeds {
    every entry in pattern.entries { result.entries.has(entry) }
  }

  claim if succeeds and x.size <= 16 {
    every output in outputs { discovery.has_each_mover(result, output, x, options) }
  }

  discovery.complete_pattern(pattern, outputs, x, f, options)
}
