// Which layers lie on which, which are one deposit, and the rule that none lies above itself.
part sequence_proof

// A layer goes by the number that it was given on site, and editions are compared by that.
pub type LayerNumber = Int where 1 <= it <= 999_999, "Enter a layer number from 1 to 999,999."

// Layers from the top down, each lying directly on the next or correlated with it.
pub type Chain = List<LayerNumber>

// For each layer that has any, the layers that lie directly on it, and those that it's recorded as
// the same as. A correlation is listed under both of its layers.
pub data Sequence { covers: Links = Map(), same_as: Links = Map() }

pub type Links = Map<LayerNumber, Set<LayerNumber>>

pub fn has_link(links: Links, from: LayerNumber, to: LayerNumber) -> Bool {
  links.get(from) is some(linked) and linked.has(to)
}

pub fn Sequence.lies_on(self, upper: LayerNumber, lower: LayerNumber) -> Bool {
  has_link(@covers, lower, upper)
}

// Whether this very correlation is recorded. Asking both ways means that it can have no direction.
pub fn Sequence.is_correlated(self, layer: LayerNumber, other: LayerNumber) -> Bool {
  has_link(@same_as, layer, other) and has_link(@same_as, other, layer)
}

// Whether a chain can go from the first layer straight to the second.
pub fn Sequence.is_step(self, upper: LayerNumber, lower: LayerNumber) -> Bool {
  @lies_on(upper, lower) or @is_correlated(upper, lower)
}

pub fn Sequence.directly_above(self, lower: LayerNumber) -> List<LayerNumber> {
  claim every upper: LayerNumber { result.has(upper) == @lies_on(upper, lower) }

  @covers.get(lower)?.keys() else []
}

pub fn Sequence.directly_below(self, upper: LayerNumber) -> List<LayerNumber> {
  @covers.keys().filter(lower => @lies_on(upper, lower))
}

// Each is an upper layer and then a lower one.
pub fn Sequence.relations(self) -> List<(LayerNumber, LayerNumber)> {
  claim every upper: LayerNumber {
    every lower: LayerNumber { result.has((upper, lower)) == @lies_on(upper, lower) }
  }

  @covers.keys().flat_map(lower => @directly_above(lower).map(upper => (upper, lower)))
}

pub fn Sequence.correlated_with(self, layer: LayerNumber) -> List<LayerNumber> {
  claim every other: LayerNumber { result.has(other) == @is_correlated(layer, other) }

  others = @same_as.get(layer) else return []
  others.keys().filter(other => has_link(@same_as, other, layer))
}

// The layers that have a correlation.
pub fn Sequence.correlated(self) -> List<LayerNumber> {
  claim every layer: LayerNumber {
    result.has(layer) == any other: LayerNumber { @is_correlated(layer, other) }
  }

  @same_as.keys().filter(layer => not @correlated_with(layer).is_empty())
}

// The layers that have a relation or a correlation. Some may come twice.
pub fn Sequence.layers(self) -> List<LayerNumber> {
  claim every layer: LayerNumber {
    result.has(layer) == any other: LayerNumber { @is_step(layer, other) or @is_step(other, layer) }
  }

  relations = @relations()
  (uppers, lowers) = (relations.map(pair => pair.0), relations.map(pair => pair.1))
  prove every upper: LayerNumber {
    every lower: LayerNumber {
      if @lies_on(upper, lower) { uppers.has(upper) and lowers.has(lower) }
    }
  }

  prove every layer in uppers {
    any other: LayerNumber { @lies_on(layer, other) }
  }

  prove every layer in lowers {
    any other: LayerNumber { @lies_on(other, layer) }
  }

  uppers + lowers + @correlated()
}

// Each comes once, with its lower number first.
pub fn Sequence.correlations(self) -> List<(LayerNumber, LayerNumber)> {
  both_ways = @correlated().flat_map(layer => @correlated_with(layer).map(other => (layer, other)))
  both_ways.filter(pair => pair.0 < pair.1)
}

pub spec fn Sequence.leads_down(self, chain: [LayerNumber], top: Int, bottom: Int) -> Bool {
  chain.size > 0
    and chain[0] == top
    and chain[chain.size - 1] == bottom
    and every i in 1..chain.size { @is_step(chain[i - 1], chain[i]) }
}

// The first layer is in the second one's deposit, or lies above that.
pub spec fn Sequence.is_at_or_above(self, top: Int, bottom: Int) -> Bool {
  any chain: Chain { @leads_down(chain, top, bottom) }
}

// The two are joined by correlations alone, or are the same layer.
pub spec fn Sequence.is_one_deposit(self, layer: Int, other: Int) -> Bool {
  Sequence { same_as: @same_as }.is_at_or_above(layer, other)
}

// A ring of correlations is only a deposit, so a loop is read from one of its relations. A layer
// that's correlated with itself counts as a loop too.
pub spec fn Sequence.is_loop(self, chain: [LayerNumber]) -> Bool {
  chain.size >= 2
    and @leads_down(chain, chain[0], chain[0])
    and (@lies_on(chain[0], chain[1]) or chain[0] == chain[1])
}

// No layer lies above itself or another of its deposit, and none is correlated with itself.
pub spec fn Sequence.has_no_loop(self) -> Bool {
  every chain: Chain { not @is_loop(chain) }
}

// For each layer that a climb reached, the one that it was reached from. The layer that the climb
// began at has itself. This takes far less room than a chain for each would.
pub type Ways = Map<LayerNumber, LayerNumber>

pub spec fn Sequence.are_ways_down(self, ways: Ways, bottom: LayerNumber) -> Bool {
  every upper, lower in ways { upper == bottom or @is_step(upper, lower) }
}

pub spec fn Sequence.is_climbed<T>(
  self,
  lower: LayerNumber,
  reached: Map<LayerNumber, T>,
  avoided: Set<LayerNumber>,
) -> Bool {
  every upper: LayerNumber {
    if @is_step(upper, lower) { reached.has(upper) or avoided.has(upper) }
  }
}

// Finds a way down to `bottom` from each layer that's reached. A correlation is a judgment, so each
// way has as few as it can, and one that has none is a shortest. It doesn't climb into the layers
// in `avoided`.
pub fn Sequence.climb(self, bottom: LayerNumber, avoided: Set<LayerNumber> = Set()) -> Ways {
  claim result.has(bottom) and @are_ways_down(result, bottom)
  claim every top, _ in result { top == bottom or not avoided.has(top) }
  claim every lower, _ in result { @is_climbed(lower, result, avoided) }
  claim every top: LayerNumber {
    if result.has(top) { @is_at_or_above(top, bottom) }
  }

  var ways = Ways(), climbed = 0, crossed = 0
  ways[bottom] = bottom
  prove @is_within(bottom, bottom, 1) by { prove @leads_down([bottom], bottom, bottom) }
  while crossed < ways.size {
    // The map is also the queue. The first `climbed` have had their relations followed, and the
    // first `crossed` their correlations too, which wait until there's no relation left to follow.
    invariant 0 <= crossed <= climbed <= ways.size
    invariant every i in 0..ways.size { @is_within(ways.key_at(i), bottom, i + 1) }
    invariant every i in 0..crossed { @is_climbed(ways.key_at(i), ways, avoided) }
    invariant every i in 0..climbed {
      every upper: LayerNumber {
        if @lies_on(upper, ways.key_at(i)) { ways.has(upper) or avoided.has(upper) }
      }
    }

    is_crossing = climbed == ways.size
    next = if is_crossing { crossed } else { climbed }
    lower = ways.key_at(next)
    uppers = if is_crossing { @correlated_with(lower) } else { @directly_above(lower) }
    spec before = ways
    for at, upper in uppers {
      invariant every i in 0..ways.size { @is_within(ways.key_at(i), bottom, i + 1) }
      invariant every i in 0..before.size { ways.key_at(i) == before.key_at(i) }
      invariant every layer, _ in before { ways.has(layer) }
      invariant every i in 0..at { ways.has(uppers[i]) or avoided.has(uppers[i]) }

      if not ways.has(upper) and not avoided.has(upper) {
        ways[upper] = lower
        proof one_step_up(self, upper, lower, bottom, next + 1, ways.size)
      }
    }

    if is_crossing { crossed += 1 } else { climbed += 1 }
  }

  ways
}

// A list can only be so long, so the proof that a climb finds chains has to count their layers.
spec fn Sequence.is_within(self, top: Int, bottom: Int, size: Int) -> Bool {
  any chain: Chain { @leads_down(chain, top, bottom) and chain.size <= size }
}

proof fn one_step_up(
  sequence: Sequence,
  upper: LayerNumber,
  lower: LayerNumber,
  bottom: LayerNumber,
  size: Int,
  longer: Int,
) {
  require sequence.is_step(upper, lower) and sequence.is_within(lower, bottom, size)
  require size < longer <= Size.max_items()
  claim sequence.is_within(upper, bottom, longer)

  prove every chain: Chain {
    if sequence.leads_down(chain, lower, bottom) and chain.size <= size {
      sequence.is_within(upper, bottom, longer)
    }
  } by {
    prove sequence.leads_down([upper] + chain, upper, bottom)
  }
}

// Returns the chain from a layer that a climb from `bottom` reached.
pub fn Sequence.follow(self, ways: Ways, top: LayerNumber, bottom: LayerNumber) -> Chain {
  proved require @are_ways_down(ways, bottom)
  claim @leads_down(result, top, bottom)

  var chain: Chain = [top], layer = top
  while layer != bottom {
    invariant @leads_down(chain, top, layer)

    layer = ways[layer]
    chain.push(layer)
  }

  chain
}

// Returns the chain from each layer that a climb from `bottom` reaches.
pub fn Sequence.chains_down_to(
  self,
  bottom: LayerNumber,
  avoided: Set<LayerNumber>,
) -> Map<LayerNumber, Chain> {
  claim result.has(bottom)
  claim every top, chain in result { @leads_down(chain, top, bottom) }
  claim every top, _ in result { top == bottom or not avoided.has(top) }
  claim every lower, _ in result { @is_climbed(lower, result, avoided) }

  ways = @climb(bottom, avoided: avoided)
  var chains = Map<LayerNumber, Chain>()
  for upper, lower in ways {
    invariant every top, chain in chains { @leads_down(chain, top, bottom) }
    invariant every top: LayerNumber { chains.has(top) == (ways.has(top) and not _rest.has(top)) }

    chains[upper] = if upper == bottom { [bottom] } else { [upper] + chains[lower] }
  }

  chains
}

// Returns how `top` comes to lie above `bottom`, or none if it doesn't. A layer has a chain of one
// to itself.
pub fn Sequence.chain_between(self, top: LayerNumber, bottom: LayerNumber) -> Chain? {
  claim if result is some(chain) { @leads_down(chain, top, bottom) }
  claim (result is not none) == @is_at_or_above(top, bottom)

  ways = @climb(bottom)
  if ways.has(top) { @follow(ways, top, bottom) } else { none }
}

pub fn Sequence.at_or_above(self, bottom: LayerNumber) -> Set<LayerNumber> {
  claim every top: LayerNumber { result.has(top) == @is_at_or_above(top, bottom) }

  Set.of(@climb(bottom).keys())
}

// The layer, and all that are joined to it by correlations.
pub fn Sequence.deposit_of(self, layer: LayerNumber) -> Set<LayerNumber> {
  claim every other: LayerNumber { result.has(other) == @is_one_deposit(other, layer) }

  Sequence { same_as: @same_as }.at_or_above(layer)
}

// Each deposit of more than one layer, with its numbers in rising order.
pub fn Sequence.deposits(self) -> List<List<LayerNumber>> {
  correlations = Sequence { same_as: @same_as }
  var found = List<List<LayerNumber>>(), seen = Set<LayerNumber>()
  for layer in @correlated() {
    if seen.has(layer) { continue }
    deposit = correlations.at_or_above(layer).keys().sorted()
    seen.extend(deposit)
    found.push(deposit)
  }

  found
}

pub spec fn Sequence.is_in_loop(self, layer: LayerNumber) -> Bool {
  @is_correlated(layer, layer) or any upper: LayerNumber {
    any lower: LayerNumber {
      @is_at_or_above(layer, upper) and @lies_on(upper, lower) and @is_at_or_above(lower, layer)
    }
  }
}

// A loop through a layer has to leave its deposit by a relation, for a layer at or above it.
fn Sequence.loop_through(self, layer: LayerNumber) -> Chain? {
  claim if result is some(chain) { @is_loop(chain) }
  claim (result is not none) == @is_in_loop(layer)

  if @is_correlated(layer, layer) { return [layer, layer] }
  (deposit, above) = (@deposit_of(layer), @at_or_above(layer))
  for lower in above {
    invariant every done: LayerNumber {
      if @is_at_or_above(done, layer) and not _rest.has(done) { is_clear_of(self, done, layer) }
    }

    upper = @directly_above(lower).first_where(it => deposit.has(it)) else continue
    proof reaches_its_deposit(self, layer, upper)
    proof stays_above(self, lower, layer, upper)
    return [upper] + (@chain_between(lower, upper) else never)
  }

  proof never_comes_back(self, layer)
  none
}

// No relation that `earlier` lacks has a chain from its lower layer back to its upper one, and no
// correlation that it lacks has a layer in a loop.
pub spec fn Sequence.closes_no_loop(self, earlier: Sequence) -> Bool {
  by_relation = every upper: LayerNumber {
    every lower: LayerNumber {
      if @lies_on(upper, lower) and not earlier.lies_on(upper, lower) {
        not @is_at_or_above(lower, upper)
      }
    }
  }

  by_correlation = every layer: LayerNumber {
    every other: LayerNumber {
      if @is_correlated(layer, other) and not earlier.is_correlated(layer, other) {
        not @is_in_loop(layer)
      }
    }
  }

  by_relation and by_correlation
}

// Returns a loop through a relation or a correlation that `earlier` lacks, if there is one.
pub fn Sequence.new_loop(self, earlier: Sequence) -> Chain? {
  claim if result is some(chain) { @is_loop(chain) }
  claim (result is none) == @closes_no_loop(earlier)
  claim if result is none and earlier.has_no_loop() { @has_no_loop() }

  relations = @relations()
  for at, (upper, lower) in relations {
    invariant every i in 0..at {
      earlier.lies_on(relations[i].0, relations[i].1)
        or not @is_at_or_above(relations[i].1, relations[i].0)
    }

    if earlier.lies_on(upper, lower) { continue }
    if @chain_between(lower, upper) is some(chain) { return [upper] + chain }
  }

  correlated = @correlated()
  for at, layer in correlated {
    invariant every i in 0..at {
      every other: LayerNumber {
        if @is_correlated(correlated[i], other)
            and not earlier.is_correlated(correlated[i], other) {
          not @is_in_loop(correlated[i])
        }
      }
    }

    if @correlated_with(layer).all(other => earlier.is_correlated(layer, other)) { continue }
    if @loop_through(layer) is some(chain) { return chain }
  }

  proof if earlier.has_no_loop() { every_loop_is_old(self, earlier) }
  none
}

pub fn Sequence.add(edit self, upper: LayerNumber, lower: LayerNumber) {
  @covers.get_or_insert(lower, Set()).add(upper)
}

pub fn Sequence.remove(edit self, upper: LayerNumber, lower: LayerNumber) {
  unlink(edit @covers, lower, upper)
}

spec fn is_pair(a: Int, b: Int, layer: Int, other: Int) -> Bool {
  (a == layer and b == other) or (a == other and b == layer)
}

pub fn Sequence.correlate(edit self, layer: LayerNumber, other: LayerNumber) {
  claim identical(@covers, old @covers)
  claim every a: LayerNumber {
    every b: LayerNumber {
      @is_correlated(a, b) == ((old self).is_correlated(a, b) or is_pair(a, b, layer, other))
    }
  }

  @same_as.get_or_insert(layer, Set()).add(other)
  @same_as.get_or_insert(other, Set()).add(layer)
}

pub fn Sequence.uncorrelate(edit self, layer: LayerNumber, other: LayerNumber) {
  claim identical(@covers, old @covers)
  claim every a: LayerNumber {
    every b: LayerNumber {
      @is_correlated(a, b) == ((old self).is_correlated(a, b) and not is_pair(a, b, layer, other))
    }
  }

  unlink(edit @same_as, layer, other)
  unlink(edit @same_as, other, layer)
}

// An emptied set is dropped, so that two sequences which say the same are equal.
fn unlink(edit links: Links, from: LayerNumber, to: LayerNumber) {
  if edit links.get(from) is some(linked) {
    linked.swap_remove(to)
    if linked.is_empty() { links.swap_remove(from) }
  }
}
