// Finds a function's pattern by probing it.
//
// A few inputs are nudged one at a time (singly.stet). More are searched by blocks (blocks.stet),
// in which one input can hide another's effect, so scouting then looks for those (scouting.stet).
part blocks, scouting, singly

import random
import ./grouping { Grouping, positions_by_key }
import ./pattern { Entry, Pattern }
import ./problem { Problem }
import ./sampling { Magnitude, Scheme, choose_steps, evaluate, nudged, random_shares }

// Far larger than an estimate's step, so that weak dependencies aren't lost in rounding.
const relative_step = 1e-4

// Up to this many inputs are nudged one at a time, in place of blocks.
const few_inputs = 16

// A search misses two effects that cancel to within an output's noise or rounding, which is one
// pair in twenty if that's a hundredth of each. So a function may be searched this many more times.
const retries = 4

pub data ProbeOptions {
  // How far to nudge each input. A negative step nudges it downward.
  steps: List<F64>? = none,
  // How far the function's outputs may be from the truth. A change that this explains is ignored.
  noise: Magnitude = 0.0,
  seed: Int = 0,
}

// A point to search at, and how far to nudge each input from there.
data Site { point: List<F64>, steps: List<F64> } where steps.size == point.size

// Returns the site that nudging some inputs leads to.
fn Site.after(self, inputs: [Int]) -> Site {
  Site { point: nudged(@point, inputs, @steps, 1.0), steps: @steps }
}

// Returns the entries that show at x or close to it.
pub fn discover_pattern<E>(
  x: [F64],
  f: fn([F64]) -> List<F64> fails E,
  options: ProbeOptions = ProbeOptions {},
) -> Pattern fails E | Problem {
  // Every step is chosen, or refused, before f is called.
  claim before choose_steps(_) { evaluate never called }
  claim if succeeds and x.size <= 16 {
    any evaluate(_) returned first {
      every output in 0..first.size { has_each_mover(result, output, x, options) }
    }
  }

  whole = Site { point: x, steps: choose_steps(x, options.steps, relative_step) }
  sites = choose_sites(whole, options.seed)
  first = evaluate(f, x, none)
  check_repeatable(f, x, first, options.noise)
  outputs = List.filled_by(first.size, output => output)
  probe(f, whole, sites, Pattern.new(first.size, x.size, []), outputs, options)
}

// Probes just the given outputs, and returns the pattern with what they were missing.
pub fn complete_pattern<E>(
  pattern: Pattern,
  outputs: [Int],
  x: [F64],
  f: fn([F64]) -> List<F64> fails E,
  options: ProbeOptions = ProbeOptions {},
) -> Pattern fails E | Problem {
  claim if succeeds {
    every entry in pattern.entries { result.entries.has(entry) }
  }

  claim before choose_steps(_) { evaluate never called }
  claim if succeeds and x.size <= 16 {
    every output in outputs { has_each_mover(result, output, x, options) }
  }

  if x.size != pattern.input_count { fail Problem.wrong_input_count(pattern.input_count, x.size) }
  if outputs.first_where(output => not (0 <= output < pattern.output_count)) is some(output) {
    fail Problem.no_such_output(output)
  }

  whole = Site { point: x, steps: choose_steps(x, options.steps, relative_step) }
  sites = choose_sites(whole, options.seed)
  check_repeatable(f, x, evaluate(f, x, pattern.output_count), options.noise)

  // The other outputs' entries are left out, since keeping their inputs apart would cost calls.
  wanted = Set.of(outputs)
  known = Pattern.new(
    pattern.output_count,
    x.size,
    pattern.entries.filter(entry => wanted.has(entry.output)),
  )
  pattern.union(probe(f, whole, sites, known, outputs, options))
}

// The output has an entry for each input, unless nudging that alone from x, by its whole step,
// moved it by no more than the noise explains.
pub spec fn has_each_mover(pattern: Pattern, output: Int, x: [F64], options: ProbeOptions) -> Bool {
  any choose_steps(point, given, relative) returned steps {
    identical(point, x)
      and identical(given, options.steps)
      and relative == 1e-4
      and every input in 0..x.size {
        is_found_or_still(pattern.entries, Entry { output, input }, x, steps, options.noise)
      }
  }
}

spec fn covers_site(pattern: Pattern, outputs: [Int], site: Site, noise: F64) -> Bool {
  every output in outputs {
    every input in 0..site.point.size {
      is_found_or_still(pattern.entries, Entry { output, input }, site.point, site.steps, noise)
    }
  }
}

spec fn is_found_or_still(
  found: [Entry],
  entry: Entry,
  x: [F64],
  steps: [F64],
  noise: F64,
) -> Bool {
  found.has(entry) or any evaluate(_, start) returned unmoved {
    identical(start, x) and any evaluate(_, end) returned moved {
      is_nudged_alone(end, x, entry.input, steps)
        and 0 <= entry.output < min(unmoved.size, moved.size)
        and (moved[entry.output] - unmoved[entry.output]).abs() <= 2.0 * noise
    }
  }
}

spec fn is_nudged_alone(point: [F64], x: [F64], nudged_input: Int, steps: [F64]) -> Bool {
  point.size == x.size and steps.size == x.size and every input, value in x {
    identical(point[input], if input == nudged_input { value + 1.0 * steps[input] } else { value })
  }
}

// An output that varies by itself would seem to depend on every input.
fn check_repeatable<E>(f: fn([F64]) -> List<F64> fails E, x: [F64], first: [F64], noise: Magnitude)
    fails E | Problem {
  for output, second in evaluate(f, x, first.size) {
    if differ(first[output], second, noise) { fail Problem.not_repeatable(output) }
  }
}

fn differ(a: F64, b: F64, noise: Magnitude) -> Bool { not ((a - b).abs() <= 2.0 * noise) }

// A random point nearby shows a slope that just happens to be 0 at x, as that of a * b is at 0.
// Then x itself shows a branch that the other point didn't take.
//
// A share of a step can be bad though the step isn't, so they're all chosen before f is called.
fn choose_sites(whole: Site, seed: Int) -> List<Site> fails Problem {
  Site { point: x, steps } = whole
  var rng = random.new(seed)
  offsets = random_shares(steps, edit rng)
  nearby = List.filled_by(x.size, input => x[input] + offsets[input])
  var sites: List<Site> = [site_at(nearby, steps, edit rng), site_at(x, steps, edit rng)]
  for _ in 0..retries { sites.push(site_at(x, steps, edit rng)) }
  sites
}

// The steps are random so that two inputs' effects don't cancel, as those of a - b would.
fn site_at(point: [F64], whole_steps: [F64], edit rng: random.Rng) -> Site fails Problem {
  Site { point, steps: choose_steps(point, random_shares(whole_steps, edit rng), relative_step) }
}

// Adds what the outputs respond to. `whole` has the point itself, and each input's whole step.
fn probe<E>(
  f: fn([F64]) -> List<F64> fails E,
  whole: Site,
  sites: [Site],
  known: Pattern,
  outputs: [Int],
  options: ProbeOptions,
) -> Pattern fails E | Problem {
  claim if succeeds and whole.point.size <= 16 {
    covers_site(result, outputs, whole, options.noise)
  }

  if whole.point.size <= few_inputs {
    return probe_singly(f, whole, sites[0], known, outputs, options.noise)
  }

  scout(f, whole, probe_blocks(f, sites, known, outputs, options.noise), outputs, options)
}
