// Plans and small tools that several modules' tests share.
import ./grouping { Kind }
import ./pattern { Pattern }
import ./plan { CarefulEstimate, Plan, default_check_directions }
import ./sampling { Scheme }
import ./spot_check { SpotCheck }

pub fn plan_for(
  kind: Kind,
  pattern: Pattern,
  scheme: Scheme,
  directions: Size = default_check_directions,
) -> Plan {
  match kind {
    :jacobian => Plan.for_jacobian(pattern, scheme, directions)
    :hessian => Plan.for_hessian(pattern, scheme, directions)
  }
}

// Plans for one output that depends on every input.
pub fn one_output(input_count: Size, scheme: Scheme = :forward) -> Plan {
  Plan.for_jacobian(Pattern.of_rows(input_count, [List.filled_by(input_count, i => i)]), scheme)
}

pub fn one_by_one(scheme: Scheme = :forward) -> Plan { one_output(1, scheme) }

// A failure of the user's own function.
pub data Diverged {}

// Counts a call of the user's function, and passes its outputs on.
pub fn counted(edit calls: Int, take outputs: List<F64>) -> List<F64> {
  calls += 1
  outputs
}

// Does the same, but keeps the point at which it was called.
pub fn recorded(edit visited: List<List<F64>>, x: [F64], take outputs: List<F64>) -> List<F64> {
  visited.push(x)
  outputs
}

// Each slope is within its error of the truth, and each error is at most that share of the truth.
pub fn expect_good_to(found: CarefulEstimate, truths: [F64], share: F64) {
  expect truths.size == found.matrix().values.size
  for at, truth in truths {
    expect (found.matrix().values[at] - truth).abs() <= found.errors().values[at]
    expect found.errors().values[at] <= share * truth.abs()
  }
}

// A missed slope is credited to another input of its group, or lost, or missed twice in a Hessian.
pub type Miss = credited | lost | mirrored

pub fn Miss.plan(self, scheme: Scheme) -> Plan {
  match self {
    :credited => Plan.for_jacobian(Pattern.of_rows(2, [[0], [1]]), scheme)
    :lost => Plan.for_jacobian(Pattern.of_rows(2, [[0], [0, 1]]), scheme)
    :mirrored => Plan.for_hessian(Pattern.banded(2, 0, 0), scheme)
  }
}

// Returns the verdict that names just the outputs for which a pattern lacks a true entry.
pub fn right_verdict(pattern: Pattern, truth: Pattern) -> SpotCheck {
  lacking = truth.entries.filter(entry => not pattern.has(entry.output, entry.input))
  var named = lacking.map(entry => entry.output)
  named.dedup()
  if named.is_empty() { :passed } else { :incomplete(named) }
}

// Scouting makes one call at the point, and then two in each of its 128 quiet rounds.
pub const scouting_calls = 257
