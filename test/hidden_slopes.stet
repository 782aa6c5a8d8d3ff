// Counts how often probing misses a slope that other inputs hide, in functions of many inputs.
// README.md gives these rates.
import nudge { Pattern, Plan, ProbeOptions }
import random

// Each has a slope of 1 along a at 0, which b and c can hide.
type Term = switch | shortfall | steep | kink | peak

fn Term.at(self, a: F64, b: F64, c: F64) -> F64 {
  match self {
    :switch => if b > 0.0 { c } else { a }
    :shortfall => max(a - b - c, 0.0)
    :steep => max(a - 4.0 * b, 0.0)
    :kink => max(a - b, 0.0)
    :peak => a * (-(1e9 * b).powi(2)).exp()
  }
}

// Each row lists a term's a, b and c, and then the inputs that are added to it.
fn outputs_of(term: Term, rows: [List<Int>], x: [F64]) -> List<F64> {
  rows.map(row => term.at(x[row[0]], x[row[1]], x[row[2]]) + row[3..].sum(input => x[input]))
}

// Deals out the inputs to rows. Unless they're shuffled, a term's are neighbors, and its row's
// others are far from them. That's the hardest for probing, whose blocks then show nothing of the
// term.
fn deal(input_count: Size, other_entries: Size, is_shuffled: Bool) -> List<List<Int>> {
  var rng = random.new(1), inputs = List.filled_by(input_count, input => input)
  if is_shuffled { rng.shuffle(edit inputs) }
  row_count = input_count / (3 + other_entries)
  List.filled_by(row_count, row => {
    others = 3 * row_count + other_entries * row
    inputs[3 * row..3 * row + 3] + inputs[others..others + other_entries]
  })
}

const lone_inputs = 200
const lone_seeds = 400

// One output has the term, and the rest are a smooth band.
fn one_among_smooth(term: Term, row: [Int], x: [F64]) -> List<F64> {
  outputs_of(term, [copy row], x) + List.filled_by(x.size - 1, i => x[i] + 2.0 * x[i + 1])
}

// Returns how many in 100 lone slopes are missed, and how many are wrong in an estimate that
// passes.
fn lone_percents(term: Term, other_entries: Size) -> (F64, F64) {
  zeros = List.filled(lone_inputs, 0.0)
  rows = deal(lone_inputs, other_entries, is_shuffled: false)
  var missed = 0, fooled = 0
  for seed in 0..lone_seeds {
    row = rows[seed % rows.size]
    found = nudge.discover(zeros, x => one_among_smooth(term, row, x), ProbeOptions { seed })
    estimate = Plan.for_jacobian(found).estimate(zeros, x => one_among_smooth(term, row, x))
    if not found.has(0, row[0]) { missed += 1 }
    if estimate.check is :passed and not estimate.matrix().get(0, row[0]).is_near(1.0, 1e-6) {
      fooled += 1
    }
  }

  (100.0 * F64(missed) / F64(lone_seeds), 100.0 * F64(fooled) / F64(lone_seeds))
}

// Returns how many in 100 of 3,000 outputs lose their slope, in probing or in mending.
fn many_percent(term: Term, other_entries: Size, is_shuffled: Bool, is_mending: Bool) -> F64 {
  zeros = List.filled(3000 * (3 + other_entries), 0.0)
  rows = deal(zeros.size, other_entries, is_shuffled)
  found = if is_mending {
    given = Pattern.of_rows(zeros.size, rows.map(row => copy row[3..]))
    nudge.complete(given, List.filled_by(3000, i => i), zeros, x => outputs_of(term, rows, x))
  } else {
    nudge.discover(zeros, x => outputs_of(term, rows, x))
  }

  estimate = Plan.for_jacobian(found).estimate(zeros, x => outputs_of(term, rows, x))
  var missed = 0, wrong = 0
  for output, row in rows {
    if not found.has(output, row[0]) { missed += 1 }
    if not estimate.unchecked_matrix.get(output, row[0]).is_near(1.0, 1e-6) { wrong += 1 }
  }

  if wrong > 0 and estimate.check is :passed { panic("{wrong} wrong slopes passed") }
  (100.0 * F64(missed) / 3000.0).round_to(2)
}

fn main() {
  for term in Term.all {
    for (others, most_missed, most_fooled) in [(1, 0.5, 1.5), (3, 0.5, 3.0), (10, 18.0, 20.0)] {
      (missed, fooled) = lone_percents(term, others)
      Console.print("a lone {term} beside {others}: {missed}% missed, {fooled}% wrong and passed")
      if missed > most_missed or fooled > most_fooled { panic("too many lone slopes were lost") }
    }

    for (others, most_missed) in [(0, 1.0), (1, 2.0), (3, 12.0), (10, 65.0)] {
      probed = many_percent(term, others, is_shuffled: false, is_mending: false)
      mended = many_percent(term, others, is_shuffled: true, is_mending: true)
      Console.print("many of {term} beside {others}: {probed}% and {mended}% missed")
      if max(probed, mended) > most_missed { panic("too many slopes were lost") }
    }
  }
}
