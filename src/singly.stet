// Probes a function of a few inputs by nudging one at a time, so that none can hide another.
part of discovery

// Adds what the outputs respond to. `whole` has the point itself, and each input's whole step.
fn probe_singly<E>(
  f: fn([F64]) -> List<F64> fails E,
  whole: Site,
  nearby: Site,
  known: Pattern,
  outputs: [Int],
  noise: Magnitude,
) -> Pattern fails E | Problem {
  claim if succeeds { covers_site(result, outputs, whole, noise) }

  count = known.output_count
  inputs = List.filled_by(whole.point.size, input => input)

  // A whole step may leap over a narrow wave, where an estimate's wouldn't.
  share = Scheme.forward.relative_step / relative_step
  short = Site { ..whole, steps: whole.steps.map(step => share * step) }
  alone = search_singly(f, whole, inputs, count, outputs, noise)
    + search_singly(f, short, inputs, count, outputs, noise)
  found = known.with_entries(alone + search_singly(f, nearby, inputs, count, outputs, noise))

  // An estimate nudges an input along with those that its outputs lack. So they need any that would
  // hide its slope, as b does a's in max(a - b, 0), and as b and c do together in a switch on both.
  var hiders = List<Entry>()
  for input in inputs {
    moved = alone.filter(entry => entry.input == input).map(entry => entry.output)
    lacking = inputs.filter(other => moved.any(output => not found.has(output, other)))
    others = inputs.filter(other => other != input)
    hiders.append(search_singly(f, whole.after([input]), lacking, count, moved, noise))
    hiders.append(search_singly(f, whole.after(others), [input], count, outputs, noise))
  }

  found.with_entries(hiders)
}

// Returns which of the inputs each output responds to, when they're nudged one at a time.
fn search_singly<E>(
  f: fn([F64]) -> List<F64> fails E,
  site: Site,
  inputs: [Int],
  output_count: Size,
  outputs: [Int],
  noise: Magnitude,
) -> List<Entry> fails E | Problem {
  claim if succeeds {
    every output in outputs {
      every input in inputs {
        is_found_or_still(result, Entry { output, input }, site.point, site.steps, noise)
      }
    }
  }

  var responses = List<Entry>()
  if inputs.is_empty() { return responses }

  unmoved = evaluate(f, site.point, output_count)
  for done, input in inputs {
    invariant every output in outputs {
      every earlier in inputs[..done] {
        is_found_or_still(
          responses,
          Entry { output, input: earlier },
          site.point,
          site.steps,
          noise,
        )
      }
    }

    moved = evaluate(f, nudged(site.point, [input], site.steps, 1.0), output_count)
    movers = outputs.filter(output => differ(moved[output], unmoved[output], noise))
    responses.append(movers.map(output => Entry { output, input }))
  }

  responses
}
