// Plans and small tools that several modules' tests share.
import ./grouping { Kind }
import ./pattern { Pattern }
import ./plan { Plan, default_check_directions }
import ./sampling { Scheme }

pub fn plan_for(
  kind: Kind,
  pattern: Pattern,
  scheme: Scheme,
  directions: Size = default_check_directions,
) -> Plan {
  match kind {
    :jacobian => Plan.for_jacobian(pattern, scheme, directions)
    :hessian => Plan.for_hessian(pattern, scheme, directions)
  }
}

// Plans for one output that depends on every input.
pub fn one_output(input_count: Size, scheme: Scheme = :forward) -> Plan {
  Plan.for_jacobian(Pattern.of_rows(input_count, [List.filled_by(input_count, i => i)]), scheme)
}

pub fn one_by_one(scheme: Scheme = :forward) -> Plan { one_output(1, scheme) }

// A failure of the user's own function.
pub data Diverged {}

// Counts a call of the user's function, and passes its outputs on.
pub fn counted(edit calls: Int, take outputs: List<F64>) -> List<F64> {
  calls += 1
  outputs
}

// Does the same, but keeps the point at which it was called.
pub fn recorded(edit visited: List<List<F64>>, x: [F64], take outputs: List<F64>) -> List<F64> {
  visited.push(x)
  outputs
}
