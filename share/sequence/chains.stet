// Which layers are above which, and the chain of steps that shows it.
part of sequence

// Layers from the top down, each lying directly on the next or correlated with it.
pub type Chain = List<LayerNumber>

pub spec fn Sequence.leads_down(self, chain: [LayerNumber], top: Int, bottom: Int) -> Bool {
  chain.size > 0
    and chain[0] == top
    and chain[chain.size - 1] == bottom
    and every i in 1..chain.size { @is_step(chain[i - 1], chain[i]) }
}

// The first layer is in the second one's deposit, or lies above that.
pub spec fn Sequence.is_at_or_above(self, top: Int, bottom: Int) -> Bool {
  any chain: Chain { @leads_down(chain, top, bottom) }
}

// Returns how `top` comes to lie above `bottom`, or none if it doesn't. A layer has a chain of one
// to itself.
pub fn Sequence.chain_between(self, top: LayerNumber, bottom: LayerNumber) -> Chain? {
  claim if result is some(chain) { @leads_down(chain, top, bottom) }
  claim (result is not none) == @is_at_or_above(top, bottom)

  ways = @climb(bottom)
  if ways.has(top) { @follow(ways, top, bottom) } else { none }
}

pub fn Sequence.at_or_above(self, bottom: LayerNumber) -> Set<LayerNumber> {
  claim every top: LayerNumber { result.has(top) == @is_at_or_above(top, bottom) }

  Set.of(@climb(bottom).keys())
}

// Returns the chain from each layer that a climb from `bottom` reaches.
pub fn Sequence.chains_down_to(
  self,
  bottom: LayerNumber,
  avoided: Set<LayerNumber>,
) -> Map<LayerNumber, Chain> {
  claim result.has(bottom)
  claim every top, chain in result { @leads_down(chain, top, bottom) }
  claim every top, _ in result { top == bottom or not avoided.has(top) }
  claim every lower, _ in result { @is_climbed(lower, result, avoided) }

  ways = @climb(bottom, avoided: avoided)
  var chains = Map<LayerNumber, Chain>()
  for upper, lower in ways {
    invariant every top, chain in chains { @leads_down(chain, top, bottom) }
    invariant every top: LayerNumber { chains.has(top) == (ways.has(top) and not _rest.has(top)) }

    chains[upper] = if upper == bottom { [bottom] } else { [upper] + chains[lower] }
  }

  chains
}

// For each layer that a climb reached, the one that it was reached from. The layer that the climb
// began at has itself. This takes far less room than a chain for each would.
pub type Ways = Map<LayerNumber, LayerNumber>

pub spec fn Sequence.are_ways_down(self, ways: Ways, bottom: LayerNumber) -> Bool {
  every upper, lower in ways { upper == bottom or @is_step(upper, lower) }
}

pub spec fn Sequence.is_climbed<T>(
  self,
  lower: LayerNumber,
  reached: Map<LayerNumber, T>,
  avoided: Set<LayerNumber>,
) -> Bool {
  every upper: LayerNumber {
    if @is_step(upper, lower) { reached.has(upper) or avoided.has(upper) }
  }
}

// Finds a way down to `bottom` from each layer that's reached. A correlation is a judgment, so each
// way has as few as it can, and one that has none is a shortest. It doesn't climb into the layers
// in `avoided`.
pub fn Sequence.climb(self, bottom: LayerNumber, avoided: Set<LayerNumber> = Set()) -> Ways {
  claim result.has(bottom) and @are_ways_down(result, bottom)
  claim every top, _ in result { top == bottom or not avoided.has(top) }
  claim every lower, _ in result { @is_climbed(lower, result, avoided) }
  claim every top: LayerNumber {
    if result.has(top) { @is_at_or_above(top, bottom) }
  }

  var ways = Ways(), climbed = 0, crossed = 0
  ways[bottom] = bottom
  prove @is_within(bottom, bottom, 1) by { prove @leads_down([bottom], bottom, bottom) }
  while crossed < ways.size {
    // The map is also the queue. The first `climbed` have had their relations followed, and the
    // first `crossed` their correlations too, which wait until there's no relation left to follow.
    invariant 0 <= crossed <= climbed <= ways.size
    invariant every i in 0..ways.size { @is_within(ways.key_at(i), bottom, i + 1) }
    invariant every i in 0..crossed { @is_climbed(ways.key_at(i), ways, avoided) }
    invariant every i in 0..climbed {
      every upper: LayerNumber {
        if @lies_on(upper, ways.key_at(i)) { ways.has(upper) or avoided.has(upper) }
      }
    }

    is_crossing = climbed == ways.size
    next = if is_crossing { crossed } else { climbed }
    lower = ways.key_at(next)
    uppers = if is_crossing { @correlated_with(lower) } else { @directly_above(lower) }
    spec before = ways
    for at, upper in uppers {
      invariant every i in 0..ways.size { @is_within(ways.key_at(i), bottom, i + 1) }
      invariant every i in 0..before.size { ways.key_at(i) == before.key_at(i) }
      invariant every layer, _ in before { ways.has(layer) }
      invariant every i in 0..at { ways.has(uppers[i]) or avoided.has(uppers[i]) }

      if not ways.has(upper) and not avoided.has(upper) {
        ways[upper] = lower
        proof one_step_up(self, upper, lower, bottom, next + 1, ways.size)
      }
    }

    if is_crossing { crossed += 1 } else { climbed += 1 }
  }

  ways
}

// Returns the chain from a layer that a climb from `bottom` reached.
pub fn Sequence.follow(self, ways: Ways, top: LayerNumber, bottom: LayerNumber) -> Chain {
  proved require @are_ways_down(ways, bottom)
  claim @leads_down(result, top, bottom)

  var chain: Chain = [top], layer = top
  while layer != bottom {
    invariant @leads_down(chain, top, layer)

    layer = ways[layer]
    chain.push(layer)
  }

  chain
}
