// Looks for the slopes that a search loses when one input of a block hides another's effect.
//
// It nudges a random quarter of the inputs, which often has the one without the other. An output
// that moves though it has no entry among them lacks one, so just those inputs are searched for it.
part of discovery

// Scouting stops after this many rounds in a row in which the entries explain every move.
const most_quiet_rounds = 128

// A function with thousands of hidden slopes would take far longer to go quiet.
const most_scouting_calls = 1600

// Which outputs a round draws its favored one from. An output that lacked one entry is the
// likeliest to lack another, so those get every other turn.
type Turn = any_output | last_lacking

type Scout {
  probe: read Probe,
  outputs: [Int],
  // What the function returned at the point itself.
  at_point: List<F64>,
  known: Pattern,
  // The outputs that were last seen to lack an entry. At first, any might.
  last_lacking: List<Int>,
  rng: random.Rng,
  calls: Int,
}

// Adds what the outputs respond to.
fn Probe.run_scouting<E>(
  self,
  f: fn([F64]) -> List<F64> fails E,
  take known: Pattern,
  outputs: [Int],
) -> Pattern fails E | Problem {
  if outputs.is_empty() { return known }

  var scout = Scout {
    probe: self,
    outputs,
    at_point: evaluate(f, @sites.whole.point, @output_count),
    known,
    last_lacking: outputs,
    rng: random.new(@seed),
    calls: 1,
  }

  var quiet_rounds = 0, turn = Turn.any_output
  while quiet_rounds < most_quiet_rounds and scout.calls < most_scouting_calls {
    was_quiet = scout.run_round(f, turn)
    quiet_rounds = if was_quiet { quiet_rounds + 1 } else { 0 }
    turn = if was_quiet and turn is :any_output { :last_lacking } else { :any_output }
  }

  scout.known
}

// Nudges two quarters of the inputs. Returns true if the known entries explained every move.
fn Scout.run_round<E>(edit self, f: fn([F64]) -> List<F64> fails E, turn: Turn) -> Bool
    fails E | Problem {
  favored = @choose_favored(turn)
  var site = @probe.sites.whole, unmoved = @at_point, is_quiet = true
  for inputs in choose_quarters(@known, favored, edit @rng) {
    next = site.after(inputs)
    moved = evaluate(f, next.point, @probe.output_count)
    @calls += 1
    lacking = without_entries(@probe.movers(@outputs, unmoved, moved), @known, inputs)
    if not lacking.is_empty() {
      @find_entries(f, site.only(inputs), lacking)
      is_quiet = false
    }

    site = next
    unmoved = moved
  }

  is_quiet
}

// Draws the output whose known inputs a round's second quarter leaves out.
fn Scout.choose_favored(edit self, turn: Turn) -> Int {
  match turn {
    :any_output => @outputs[@rng.below(@outputs.size)]
    :last_lacking => @last_lacking[@rng.below(@last_lacking.size)]
  }
}

// Searches the inputs that a site moves, for the entries that some outputs lack.
fn Scout.find_entries<E>(edit self, f: fn([F64]) -> List<F64> fails E, site: Site, lacking: [Int])
    fails E | Problem {
  responses = @probe.search_blocks(point => {
    @calls += 1
    f(point)
  }, site, @probe.blank_pattern(), lacking)

  // This copy costs little beside the search.
  @known = (copy @known).with_entries(responses)
  @last_lacking = lacking
}

// Returns two random quarters of the inputs. The second is nudged on top of the first, to show the
// inputs that hide a slope, which an estimate has to keep apart from it. It leaves out one output's
// known inputs, since a long row would otherwise explain every move.
fn choose_quarters(known: Pattern, output: Int, edit rng: random.Rng) -> List<List<Int>> {
  var first = List<Int>(), second = List<Int>()
  for input in 0..known.input_count {
    match rng.below(4) {
      0 => first.push(input)
      1 if not known.has(output, input) => second.push(input)
      else => {}
    }
  }

  [first, second]
}

// Returns the outputs that have no entry for any of the inputs.
fn without_entries(outputs: [Int], known: Pattern, inputs: [Int]) -> List<Int> {
  var is_nudged = List.filled(known.input_count, false)
  for input in inputs { is_nudged[input] = true }
  var has_entry = List.filled(known.output_count, false)
  for entry in known.entries {
    if is_nudged[entry.input] { has_entry[entry.output] = true }
  }

  outputs.filter(output => not has_entry[output])
}

// Returns a site at which just these inputs move. Adding -0 changes nothing, not even a 0's sign.
fn Site.only(self, inputs: [Int]) -> Site {
  var steps = List.filled(@steps.size, -0.0)
  for input in inputs { steps[input] = @steps[input] }
  Site { ..self, steps }
}
