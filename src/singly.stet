// Probes a function of a few inputs by nudging one at a time, so that none can hide another.
part of discovery

// Adds what the outputs respond to.
fn Probe.run_singly<E>(
  self,
  f: fn([F64]) -> List<F64> fails E,
  known: Pattern,
  outputs: [Int],
) -> Pattern fails E | Problem {
  claim if succeeds { covers_site(result, outputs, @sites.whole, @noise) }

  whole = @sites.whole
  inputs = List.filled_by(@input_count(), input => input)

  // A whole step may leap over a narrow wave, where an estimate's wouldn't.
  share = Scheme.forward.relative_step / relative_step
  short = Site { ..whole, steps: whole.steps.map(step => share * step) }
  alone = @search_singly(f, whole, inputs, outputs) + @search_singly(f, short, inputs, outputs)
  found = known.with_entries(alone + @search_singly(f, @sites.nearby, inputs, outputs))

  // An estimate nudges an input along with those that its outputs lack. So they need any that would
  // hide its slope, as b does a's in max(a - b, 0), and as b and c do together in a switch on both.
  var hiders = List<Entry>()
  for input in inputs {
    moved = alone.filter(entry => entry.input == input).map(entry => entry.output)
    lacking = inputs.filter(other => moved.any(output => not found.has(output, other)))
    others = inputs.filter(other => other != input)
    hiders.append(@search_singly(f, whole.after([input]), lacking, moved))
    hiders.append(@search_singly(f, whole.after(others), [input], outputs))
  }

  found.with_entries(hiders)
}

// Returns which of the inputs each output responds to, when they're nudged one at a time.
fn Probe.search_singly<E>(
  self,
  f: fn([F64]) -> List<F64> fails E,
  site: Site,
  inputs: [Int],
  outputs: [Int],
) -> List<Entry> fails E | Problem {
  claim if succeeds {
    every output in outputs {
      every input in inputs {
        is_found_or_still(result, Entry { output, input }, site.point, site.steps, @noise)
      }
    }
  }

  var responses = List<Entry>()
  if inputs.is_empty() { return responses }

  unmoved = evaluate(f, site.point, @output_count)
  for done, input in inputs {
    invariant every output in outputs {
      every earlier in inputs[..done] {
        is_found_or_still(
          responses,
          Entry { output, input: earlier },
          site.point,
          site.steps,
          @noise,
        )
      }
    }

    moved = evaluate(f, nudged(site.point, [input], site.steps, 1.0), @output_count)
    responses.append(@movers(outputs, unmoved, moved).map(output => Entry { output, input }))
  }

  responses
}
