// Which layers lie on which, and the rule that none lies above itself.

// A layer goes by the number that it was given on site, which never changes.
pub type LayerNumber = Int where 1 <= it <= 999_999, "Enter a layer number from 1 to 999,999."

// Layers from the top down, each lying directly on the next.
pub type Chain = List<LayerNumber>

// For each layer that has any, the layers that lie directly on it.
pub data Sequence { covers: Map<LayerNumber, Set<LayerNumber>> = Map() }

pub fn Sequence.lies_on(self, upper: LayerNumber, lower: LayerNumber) -> Bool {
  @covers.get(lower) is some(uppers) and uppers.has(upper)
}

pub fn Sequence.directly_above(self, lower: LayerNumber) -> List<LayerNumber> {
  claim every upper: LayerNumber { result.has(upper) == @lies_on(upper, lower) }

  @covers.get(lower)?.keys() else []
}

pub fn Sequence.directly_below(self, upper: LayerNumber) -> List<LayerNumber> {
  @covers.keys().filter(lower => @lies_on(upper, lower))
}

// Each is an upper layer and then a lower one.
pub fn Sequence.relations(self) -> List<(LayerNumber, LayerNumber)> {
  claim every upper: LayerNumber {
    every lower: LayerNumber { result.has((upper, lower)) == @lies_on(upper, lower) }
  }

  @covers.keys().flat_map(lower => @directly_above(lower).map(upper => (upper, lower)))
}

pub spec fn Sequence.leads_down(self, chain: [LayerNumber], top: Int, bottom: Int) -> Bool {
  chain.size > 0
    and chain[0] == top
    and chain[chain.size - 1] == bottom
    and every i in 1..chain.size { @lies_on(chain[i - 1], chain[i]) }
}

pub spec fn Sequence.is_at_or_above(self, top: Int, bottom: Int) -> Bool {
  any chain: Chain { @leads_down(chain, top, bottom) }
}

pub spec fn Sequence.is_loop(self, chain: [LayerNumber]) -> Bool {
  chain.size >= 2 and @leads_down(chain, chain[0], chain[0])
}

// No layer lies above itself through other layers.
pub spec fn Sequence.has_no_loop(self) -> Bool {
  every chain: Chain { not @is_loop(chain) }
}

// For each layer that a climb reached, the one that it was reached from. The layer that the climb
// began at has itself. This takes far less room than a chain for each would.
pub type Ways = Map<LayerNumber, LayerNumber>

pub spec fn Sequence.are_ways_down(self, ways: Ways, bottom: LayerNumber) -> Bool {
  every upper, lower in ways { upper == bottom or @lies_on(upper, lower) }
}

pub spec fn Sequence.is_climbed<T>(
  self,
  lower: LayerNumber,
  reached: Map<LayerNumber, T>,
  avoided: Set<LayerNumber>,
) -> Bool {
  every upper: LayerNumber {
    if @lies_on(upper, lower) { reached.has(upper) or avoided.has(upper) }
  }
}

// Finds a shortest way down to `bottom` from each layer that's reached. It doesn't climb into the
// layers in `avoided`.
pub fn Sequence.climb(self, bottom: LayerNumber, avoided: Set<LayerNumber> = Set()) -> Ways {
  claim result.has(bottom) and @are_ways_down(result, bottom)
  claim every top, _ in result { top == bottom or not avoided.has(top) }
  claim every lower, _ in result { @is_climbed(lower, result, avoided) }
  claim every top: LayerNumber {
    if result.has(top) { @is_at_or_above(top, bottom) }
  }

  var ways = Ways(), done = 0
  ways[bottom] = bottom
  prove @is_within(bottom, bottom, 1) by { prove @leads_down([bottom], bottom, bottom) }
  while done < ways.size {
    // The map is also the queue, and the first `done` have been climbed from.
    invariant every i in 0..ways.size { @is_within(ways.key_at(i), bottom, i + 1) }
    invariant every i in 0..done { @is_climbed(ways.key_at(i), ways, avoided) }

    lower = ways.key_at(done)
    uppers = @directly_above(lower)
    spec before = ways
    for at, upper in uppers {
      invariant every i in 0..ways.size { @is_within(ways.key_at(i), bottom, i + 1) }
      invariant every i in 0..before.size { ways.key_at(i) == before.key_at(i) }
      invariant every layer, _ in before { ways.has(layer) }
      invariant every i in 0..at { ways.has(uppers[i]) or avoided.has(uppers[i]) }

      if not ways.has(upper) and not avoided.has(upper) {
        ways[upper] = lower
        proof one_step_up(self, upper, lower, bottom, done + 1, ways.size)
      }
    }

    done += 1
  }

  ways
}

// A list can only be so long, so the proof that a climb finds chains has to count their layers.
spec fn Sequence.is_within(self, top: Int, bottom: Int, size: Int) -> Bool {
  any chain: Chain { @leads_down(chain, top, bottom) and chain.size <= size }
}

proof fn one_step_up(
  sequence: Sequence,
  upper: LayerNumber,
  lower: LayerNumber,
  bottom: LayerNumber,
  size: Int,
  longer: Int,
) {
  require sequence.lies_on(upper, lower) and sequence.is_within(lower, bottom, size)
  require size < longer <= Size.max_items()
  claim sequence.is_within(upper, bottom, longer)

  prove every chain: Chain {
    if sequence.leads_down(chain, lower, bottom) and chain.size <= size {
      sequence.is_within(upper, bottom, longer)
    }
  } by {
    prove sequence.leads_down([upper] + chain, upper, bottom)
  }
}

// Returns the chain from a layer that a climb from `bottom` reached.
pub fn Sequence.follow(self, ways: Ways, top: LayerNumber, bottom: LayerNumber) -> Chain {
  proved require @are_ways_down(ways, bottom)
  claim @leads_down(result, top, bottom)

  var chain: Chain = [top], layer = top
  while layer != bottom {
    invariant @leads_down(chain, top, layer)

    layer = ways[layer]
    chain.push(layer)
  }

  chain
}

// Returns the chain from each layer that a climb from `bottom` reaches.
pub fn Sequence.chains_down_to(
  self,
  bottom: LayerNumber,
  avoided: Set<LayerNumber>,
) -> Map<LayerNumber, Chain> {
  claim result.has(bottom)
  claim every top, chain in result { @leads_down(chain, top, bottom) }
  claim every top, _ in result { top == bottom or not avoided.has(top) }
  claim every lower, _ in result { @is_climbed(lower, result, avoided) }

  ways = @climb(bottom, avoided: avoided)
  var chains = Map<LayerNumber, Chain>()
  for upper, lower in ways {
    invariant every top, chain in chains { @leads_down(chain, top, bottom) }
    invariant every top: LayerNumber { chains.has(top) == (ways.has(top) and not _rest.has(top)) }

    chains[upper] = if upper == bottom { [bottom] } else { [upper] + chains[lower] }
  }

  chains
}

// Returns how `top` comes to lie above `bottom`, or none if it doesn't. A layer has a chain of one
// to itself.
pub fn Sequence.chain_between(self, top: LayerNumber, bottom: LayerNumber) -> Chain? {
  claim if result is some(chain) { @leads_down(chain, top, bottom) }
  claim (result is not none) == @is_at_or_above(top, bottom)

  ways = @climb(bottom)
  if ways.has(top) { @follow(ways, top, bottom) } else { none }
}

pub fn Sequence.at_or_above(self, bottom: LayerNumber) -> Set<LayerNumber> {
  claim every top: LayerNumber { result.has(top) == @is_at_or_above(top, bottom) }

  Set.of(@climb(bottom).keys())
}

// No relation that `earlier` lacks has a chain from its lower layer back to its upper one.
pub spec fn Sequence.closes_no_loop(self, earlier: Sequence) -> Bool {
  every upper: LayerNumber {
    every lower: LayerNumber {
      if @lies_on(upper, lower) and not earlier.lies_on(upper, lower) {
        not @is_at_or_above(lower, upper)
      }
    }
  }
}

// Returns a loop through one of the relations that `earlier` doesn't have, if there is one.
pub fn Sequence.new_loop(self, earlier: Sequence) -> Chain? {
  claim if result is some(chain) { @is_loop(chain) }
  claim (result is none) == @closes_no_loop(earlier)
  claim if result is none and earlier.has_no_loop() { @has_no_loop() }

  relations = @relations()
  for at, (upper, lower) in relations {
    invariant every i in 0..at {
      earlier.lies_on(relations[i].0, relations[i].1)
        or not @is_at_or_above(relations[i].1, relations[i].0)
    }

    if earlier.lies_on(upper, lower) { continue }
    if @chain_between(lower, upper) is some(chain) { return [upper] + chain }
  }

  prove every chain: Chain {
    if @is_loop(chain) { earlier.is_loop(chain) }
  } by {
    loop_leads_back(self, chain)
  }

  none
}

// A loop can be followed from the lower layer of any of its relations round to the upper one.
proof fn loop_leads_back(sequence: Sequence, chain: Chain) {
  claim if sequence.is_loop(chain) {
    every i in 1..chain.size { sequence.is_at_or_above(chain[i], chain[i - 1]) }
  }

  if sequence.is_loop(chain) {
    prove every i in 1..chain.size { sequence.is_at_or_above(chain[i], chain[i - 1]) } by {
      prove sequence.leads_down(chain[i..] + chain[1..i], chain[i], chain[i - 1])
    }
  }
}

pub fn Sequence.add(edit self, upper: LayerNumber, lower: LayerNumber) {
  @covers.get_or_insert(lower, Set()).add(upper)
}

// An emptied set is dropped, so that two sequences with the same relations are equal.
pub fn Sequence.remove(edit self, upper: LayerNumber, lower: LayerNumber) {
  if edit @covers.get(lower) is some(uppers) {
    uppers.swap_remove(upper)
    if uppers.is_empty() { @covers.swap_remove(lower) }
  }
}
