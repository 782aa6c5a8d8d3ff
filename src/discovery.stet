// Finds a function's pattern by probing it.
//
// A few inputs are nudged one at a time (singly.stet). More are searched by blocks (blocks.stet),
// in which one input can hide another's effect, so scouting then looks for those (scouting.stet).
part blocks, scouting, singly

import random
import ./grouping { Grouping, positions_by_key }
import ./pattern { Entry, Pattern }
import ./problem { Problem }
import ./sampling { Magnitude, Scheme, choose_steps, evaluate, nudged, random_shares }

// Far larger than an estimate's step, so that weak dependencies aren't lost in rounding.
const relative_step = 1e-4

// Up to this many inputs are nudged one at a time, in place of blocks.
const few_inputs = 16

// A search misses two effects that cancel to within an output's noise or rounding, which is one
// pair in twenty if that's a hundredth of each. So a function may be searched this many more times.
const retry_count = 4

pub data ProbeOptions {
  // How far to nudge each input. A negative step nudges it downward.
  steps: List<F64>? = none,
  // How far the function's outputs may be from the truth. A change that this explains is ignored.
  noise: Magnitude = 0.0,
  seed: Int = 0,
}

// A point to search at, and how far to nudge each input from there.
data Site { point: List<F64>, steps: List<F64> } where steps.size == point.size

// Returns the site that nudging some inputs leads to.
fn Site.after(self, inputs: [Int]) -> Site {
  Site { point: nudged(@point, inputs, @steps, 1.0), steps: @steps }
}

// Everywhere that a search may start from. The random steps are shares of the whole ones.
data Sites {
  // The point itself, with each input's whole step.
  whole: Site,
  // A random point close by, with random steps. It shows a slope that just happens to be 0 at the
  // point, as that of a * b is at 0.
  nearby: Site,
  // The point itself, with random steps. It shows a branch that the point nearby didn't take.
  at_point: Site,
  // The same again with other random steps, in case those searches were unlucky.
  retries: List<Site>,
}

// What stays the same while one function is probed. The function itself can't be stored.
type Probe { sites: Sites, output_count: Size, noise: Magnitude, seed: Int }

// Returns the entries that show at x or close to it.
pub fn discover_pattern<E>(
  x: [F64],
  f: fn([F64]) -> List<F64> fails E,
  options: ProbeOptions = ProbeOptions {},
) -> Pattern fails E | Problem {
  // Every step is chosen, or refused, before f is called.
  claim before choose_steps(_) { evaluate never called }
  claim if succeeds and x.size <= 16 {
    any evaluate(_) returned first {
      every output in 0..first.size { has_each_mover(result, output, x, options) }
    }
  }

  probe = Probe.start(f, x, none, options)
  outputs = List.filled_by(probe.output_count, output => output)
  probe.run(f, probe.blank_pattern(), outputs)
}

// Probes just the given outputs, and returns the pattern with what they were missing.
pub fn complete_pattern<E>(
  pattern: Pattern,
  outputs: [Int],
  x: [F64],
  f: fn([F64]) -> List<F64> fails E,
  options: ProbeOptions = ProbeOptions {},
) -> Pattern fails E | Problem {
  claim if succeeds {
    every entry in pattern.entries { result.entries.has(entry) }
  }

  claim before choose_steps(_) { evaluate never called }
  claim if succeeds and x.size <= 16 {
    every output in outputs { has_each_mover(result, output, x, options) }
  }

  if x.size != pattern.input_count { fail Problem.wrong_input_count(pattern.input_count, x.size) }
  if outputs.first_where(output => not (0 <= output < pattern.output_count)) is some(output) {
    fail Problem.no_such_output(output)
  }

  probe = Probe.start(f, x, pattern.output_count, options)

  // The other outputs' entries are left out, since keeping their inputs apart would cost calls.
  wanted = Set.of(outputs)
  known =
    probe.blank_pattern().with_entries(pattern.entries.filter(entry => wanted.has(entry.output)))
  pattern.union(probe.run(f, known, outputs))
}

// The output has an entry for each input, unless nudging that alone from x, by its whole step,
// moved it by no more than the noise explains.
pub spec fn has_each_mover(pattern: Pattern, output: Int, x: [F64], options: ProbeOptions) -> Bool {
  any choose_steps(point, given, relative) returned steps {
    identical(point, x)
      and identical(given, options.steps)
      and relative == 1e-4
      and every input in 0..x.size {
        is_found_or_still(pattern.entries, Entry { output, input }, x, steps, options.noise)
      }
  }
}

spec fn covers_site(pattern: Pattern, outputs: [Int], site: Site, noise: F64) -> Bool {
  every output in outputs {
    every input in 0..site.point.size {
      is_found_or_still(pattern.entries, Entry { output, input }, site.point, site.steps, noise)
    }
  }
}

spec fn is_found_or_still(
  found: [Entry],
  entry: Entry,
  x: [F64],
  steps: [F64],
  noise: F64,
) -> Bool {
  found.has(entry) or any evaluate(_, start) returned unmoved {
    identical(start, x) and any evaluate(_, end) returned moved {
      is_nudged_alone(end, x, entry.input, steps)
        and 0 <= entry.output < min(unmoved.size, moved.size)
        and (moved[entry.output] - unmoved[entry.output]).abs() <= 2.0 * noise
    }
  }
}

spec fn is_nudged_alone(point: [F64], x: [F64], nudged_input: Int, steps: [F64]) -> Bool {
  point.size == x.size and steps.size == x.size and every input, value in x {
    identical(point[input], if input == nudged_input { value + 1.0 * steps[input] } else { value })
  }
}

// Chooses the sites, and then calls f twice at x. The number of outputs is none if it isn't known.
fn Probe.start<E>(
  f: fn([F64]) -> List<F64> fails E,
  x: [F64],
  output_count: Size?,
  options: ProbeOptions,
) -> Probe fails E | Problem {
  sites = choose_sites(x, options)
  first = evaluate(f, x, output_count)

  // An output that varies by itself would seem to depend on every input.
  for output, second in evaluate(f, x, first.size) {
    if differ(first[output], second, options.noise) { fail Problem.not_repeatable(output) }
  }

  Probe { sites, output_count: first.size, noise: options.noise, seed: options.seed }
}

// A share of a step can be bad though the step isn't, so they're all chosen before f is called.
fn choose_sites(x: [F64], options: ProbeOptions) -> Sites fails Problem {
  steps = choose_steps(x, options.steps, relative_step)
  var rng = random.new(options.seed)
  offsets = random_shares(steps, edit rng)
  nearby = site_at(List.filled_by(x.size, input => x[input] + offsets[input]), steps, edit rng)
  at_point = site_at(x, steps, edit rng)
  var retries = List<Site>()
  for _ in 0..retry_count { retries.push(site_at(x, steps, edit rng)) }
  Sites { whole: Site { point: x, steps }, nearby, at_point, retries }
}

// The steps are random so that two inputs' effects don't cancel, as those of a - b would.
fn site_at(point: [F64], whole_steps: [F64], edit rng: random.Rng) -> Site fails Problem {
  Site { point, steps: choose_steps(point, random_shares(whole_steps, edit rng), relative_step) }
}

// Returns the known entries, and what the outputs respond to.
fn Probe.run<E>(self, f: fn([F64]) -> List<F64> fails E, known: Pattern, outputs: [Int]) -> Pattern
    fails E | Problem {
  claim if succeeds and @sites.whole.point.size <= 16 {
    covers_site(result, outputs, @sites.whole, @noise)
  }

  if @input_count() <= few_inputs { return @run_singly(f, known, outputs) }
  @run_scouting(f, @run_by_blocks(f, known, outputs), outputs)
}

fn Probe.input_count(self) -> Size { @sites.whole.point.size }

fn Probe.blank_pattern(self) -> Pattern fails Problem {
  Pattern.new(@output_count, @input_count(), [])
}

// Returns those of the outputs that moved between two calls, by more than the noise explains.
fn Probe.movers(self, outputs: [Int], unmoved: [F64], moved: [F64]) -> List<Int> {
  outputs.filter(output => differ(moved[output], unmoved[output], @noise))
}

fn differ(a: F64, b: F64, noise: Magnitude) -> Bool { not ((a - b).abs() <= 2.0 * noise) }
