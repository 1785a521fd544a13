// Proves that the search for a new loop finds every one, and only real ones.
part of sequence

// Correlations can be followed either way, so a layer is at or above all of its deposit.
proof fn reaches_its_deposit(sequence: Sequence, layer: LayerNumber, other: LayerNumber) {
  require sequence.is_one_deposit(other, layer)
  claim sequence.is_at_or_above(layer, other)

  steps_up(sequence, layer)
  prove every far: LayerNumber {
    every near: LayerNumber {
      if sequence.is_correlated(far, near) and sequence.is_at_or_above(layer, near) {
        sequence.is_at_or_above(layer, far)
      }
    }
  } by {
    steps_up(sequence, far)
    stays_above(sequence, layer, near, far)
  }

  passes_up(Sequence { same_as: sequence.same_as }, layer, it => sequence.is_at_or_above(layer, it))
}

// No layer of the deposit lies on this one.
spec fn is_clear_of(sequence: Sequence, lower: LayerNumber, layer: LayerNumber) -> Bool {
  every upper: LayerNumber {
    if sequence.lies_on(upper, lower) { not sequence.is_one_deposit(upper, layer) }
  }
}

// A chain that has left the deposit by a relation can then never come back to it.
proof fn never_comes_back(sequence: Sequence, layer: LayerNumber) {
  require every lower: LayerNumber {
    if sequence.is_at_or_above(lower, layer) { is_clear_of(sequence, lower, layer) }
  }

  claim every upper: LayerNumber {
    every lower: LayerNumber {
      if sequence.lies_on(upper, lower) and sequence.is_at_or_above(lower, layer) {
        not sequence.is_at_or_above(layer, upper)
      }
    }
  }

  steps_up(sequence, layer)
  steps_up(Sequence { same_as: sequence.same_as }, layer)
  prove every upper: LayerNumber {
    if sequence.is_at_or_above(upper, layer) and not sequence.is_one_deposit(upper, layer) {
      not sequence.is_at_or_above(layer, upper)
    }
  } by {
    passes_up(sequence, upper, it => {
      sequence.is_at_or_above(it, layer) and not sequence.is_one_deposit(it, layer)
    })
  }
}

// A loop can be followed from the lower layer of any of its steps round to the upper one, and each
// of its layers is in a loop.
proof fn loop_leads_back(sequence: Sequence, chain: Chain, i: Int) {
  require sequence.is_loop(chain) and 1 <= i < chain.size
  claim sequence.is_at_or_above(chain[i], chain[i - 1])
  claim if sequence.lies_on(chain[0], chain[1]) { sequence.is_in_loop(chain[i]) }

  prove sequence.leads_down(chain[i..], chain[i], chain[0])
  prove sequence.leads_down(chain[..i], chain[0], chain[i - 1])
  prove sequence.leads_down(chain[1..i + 1], chain[1], chain[i])

  stays_above(sequence, chain[i], chain[0], chain[i - 1])
}

proof fn every_loop_is_old(sequence: Sequence, earlier: Sequence) {
  require sequence.closes_no_loop(earlier) and earlier.has_no_loop()
  claim sequence.has_no_loop()

  prove every chain: Chain { not sequence.is_loop(chain) } by {
    if sequence.is_loop(chain) {
      loop_leads_back(sequence, chain, 1)
      if sequence.lies_on(chain[0], chain[1]) {
        prove every i in 1..chain.size { earlier.is_step(chain[i - 1], chain[i]) } by {
          loop_leads_back(sequence, chain, i)
        }

        prove earlier.is_loop(chain)
      } else {
        prove earlier.is_loop(chain[..2])
      }
    }
  }
}
