// The rule that no layer lies above itself, and the search for a loop that would break it.
part of sequence

// No layer lies above itself or another of its deposit, and none is correlated with itself.
pub spec fn Sequence.has_no_loop(self) -> Bool {
  every chain: Chain { not @is_loop(chain) }
}

// A ring of correlations is only a deposit, so a loop is read from one of its relations. A layer
// that's correlated with itself counts as a loop too.
pub spec fn Sequence.is_loop(self, chain: [LayerNumber]) -> Bool {
  chain.size >= 2
    and @leads_down(chain, chain[0], chain[0])
    and (@lies_on(chain[0], chain[1]) or chain[0] == chain[1])
}

// Returns a loop through a relation or a correlation that `earlier` lacks, if there is one.
pub fn Sequence.new_loop(self, earlier: Sequence) -> Chain? {
  claim if result is some(chain) { @is_loop(chain) }
  claim (result is none) == @closes_no_loop(earlier)
  claim if result is none and earlier.has_no_loop() { @has_no_loop() }

  relations = @relations()
  for at, (upper, lower) in relations {
    invariant every i in 0..at {
      earlier.lies_on(relations[i].0, relations[i].1)
        or not @is_at_or_above(relations[i].1, relations[i].0)
    }

    if earlier.lies_on(upper, lower) { continue }
    if @chain_between(lower, upper) is some(chain) { return [upper] + chain }
  }

  correlated = @correlated()
  for at, layer in correlated {
    invariant every i in 0..at {
      every other: LayerNumber {
        if @is_correlated(correlated[i], other)
            and not earlier.is_correlated(correlated[i], other) {
          not @is_in_loop(correlated[i])
        }
      }
    }

    if @correlated_with(layer).all(other => earlier.is_correlated(layer, other)) { continue }
    if @loop_through(layer) is some(chain) { return chain }
  }

  proof if earlier.has_no_loop() { every_loop_is_old(self, earlier) }
  none
}

// No relation that `earlier` lacks has a chain from its lower layer back to its upper one, and no
// correlation that it lacks has a layer in a loop.
pub spec fn Sequence.closes_no_loop(self, earlier: Sequence) -> Bool {
  by_relation = every upper: LayerNumber {
    every lower: LayerNumber {
      if @lies_on(upper, lower) and not earlier.lies_on(upper, lower) {
        not @is_at_or_above(lower, upper)
      }
    }
  }

  by_correlation = every layer: LayerNumber {
    every other: LayerNumber {
      if @is_correlated(layer, other) and not earlier.is_correlated(layer, other) {
        not @is_in_loop(layer)
      }
    }
  }

  by_relation and by_correlation
}

// A loop through a layer has to leave its deposit by a relation, for a layer at or above it.
fn Sequence.loop_through(self, layer: LayerNumber) -> Chain? {
  claim if result is some(chain) { @is_loop(chain) }
  claim (result is not none) == @is_in_loop(layer)

  if @is_correlated(layer, layer) { return [layer, layer] }
  (deposit, above) = (@deposit_of(layer), @at_or_above(layer))
  for lower in above {
    invariant every done: LayerNumber {
      if @is_at_or_above(done, layer) and not _rest.has(done) { is_clear_of(self, done, layer) }
    }

    upper = @directly_above(lower).first_where(it => deposit.has(it)) else continue
    proof reaches_its_deposit(self, layer, upper)
    proof stays_above(self, lower, layer, upper)
    return [upper] + (@chain_between(lower, upper) else never)
  }

  proof never_comes_back(self, layer)
  none
}

pub spec fn Sequence.is_in_loop(self, layer: LayerNumber) -> Bool {
  @is_correlated(layer, layer) or any upper: LayerNumber {
    any lower: LayerNumber {
      @is_at_or_above(layer, upper) and @lies_on(upper, lower) and @is_at_or_above(lower, layer)
    }
  }
}
