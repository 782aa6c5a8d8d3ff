// Looks for the slopes that a search loses when one input of a block hides another's effect.
//
// It nudges a random quarter of the inputs, which often has the one without the other. An output
// that moves though it has no entry among them lacks one, so just those inputs are searched for it.
part of discovery

// Scouting stops after this many rounds in a row in which the entries explain every move.
const quiet_rounds = 128

// A function with thousands of hidden slopes would take far longer to go quiet.
const most_scouting_calls = 1600

// Adds what the outputs respond to.
fn Probe.scout<E>(
  self,
  f: fn([F64]) -> List<F64> fails E,
  take known: Pattern,
  outputs: [Int],
) -> Pattern fails E | Problem {
  if outputs.is_empty() { return known }

  whole = @sites.whole
  at_point = evaluate(f, whole.point, @output_count)
  var rng = random.new(@seed), calls = 1, quiet = 0, last_lacking = copy outputs
  while quiet < quiet_rounds and calls < most_scouting_calls {
    quiet += 1

    // An output that lacked one entry is the likeliest to lack another, so it gets half the turns.
    candidates = if quiet % 2 == 0 { last_lacking[..] } else { outputs }
    favored = candidates[rng.below(candidates.size)]
    var site = whole, unmoved = at_point
    for inputs in choose_quarters(known, favored, edit rng) {
      next = site.after(inputs)
      moved = evaluate(f, next.point, @output_count)
      calls += 1
      lacking = without_entries(@movers(outputs, unmoved, moved), known, inputs)
      if not lacking.is_empty() {
        responses = @search_blocks(
          point => {
            calls += 1
            f(point)
          },
          site.only(inputs),
          @blank_pattern(),
          lacking,
        )

        known = known.with_entries(responses)
        last_lacking = lacking
        quiet = 0
      }

      site = next
      unmoved = moved
    }
  }

  known
}

// Returns two random quarters of the inputs. The second is nudged on top of the first, to show the
// inputs that hide a slope, which an estimate has to keep apart from it. It leaves out one output's
// known inputs, since a long row would otherwise explain every move.
fn choose_quarters(known: Pattern, output: Int, edit rng: random.Rng) -> List<List<Int>> {
  var first = List<Int>(), second = List<Int>()
  for input in 0..known.input_count {
    match rng.below(4) {
      0 => first.push(input)
      1 if not known.has(output, input) => second.push(input)
      else => {}
    }
  }

  [first, second]
}

// Returns the outputs that have no entry for any of the inputs.
fn without_entries(outputs: [Int], known: Pattern, inputs: [Int]) -> List<Int> {
  var is_nudged = List.filled(known.input_count, false)
  for input in inputs { is_nudged[input] = true }
  var has_entry = List.filled(known.output_count, false)
  for entry in known.entries {
    if is_nudged[entry.input] { has_entry[entry.output] = true }
  }

  outputs.filter(output => not has_entry[output])
}

// Returns a site at which just these inputs move. Adding -0 changes nothing, not even a 0's sign.
fn Site.only(self, inputs: [Int]) -> Site {
  var steps = List.filled(@steps.size, -0.0)
  for input in inputs { steps[input] = @steps[input] }
  Site { ..self, steps }
}
