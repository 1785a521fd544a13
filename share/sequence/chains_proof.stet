// Lemmas about chains, on which the proofs of the climb, loops, dates and reasons all rest.
part of sequence

// What's true of a layer, and passes up each step, is true of all that's at or above it.
pub proof fn passes_up(sequence: Sequence, bottom: LayerNumber, holds: fn(LayerNumber) -> Bool) {
  require holds(bottom) and is_passed_up(sequence, holds)
  claim every top: LayerNumber {
    if sequence.is_at_or_above(top, bottom) { holds(top) }
  }

  prove every chain: Chain {
    if chain.size > 0 and sequence.leads_down(chain, chain[0], bottom) { holds(chain[0]) }
  } by {
    passes_along(sequence, chain, bottom, holds)
  }
}

pub spec fn is_passed_up(sequence: Sequence, holds: fn(LayerNumber) -> Bool) -> Bool {
  every upper: LayerNumber {
    every lower: LayerNumber {
      if sequence.is_step(upper, lower) and holds(lower) { holds(upper) }
    }
  }
}

proof fn passes_along(
  sequence: Sequence,
  chain: [LayerNumber],
  bottom: LayerNumber,
  holds: fn(LayerNumber) -> Bool,
) {
  require holds(bottom) and is_passed_up(sequence, holds)
  claim if chain.size > 0 and sequence.leads_down(chain, chain[0], bottom) { holds(chain[0]) }

  if chain.size > 1 { passes_along(sequence, chain[1..], bottom, holds) }
}

// Being at or above `bottom` is one such thing.
pub proof fn steps_up(sequence: Sequence, bottom: LayerNumber) {
  claim sequence.is_at_or_above(bottom, bottom)
  claim every upper: LayerNumber {
    every lower: LayerNumber {
      if sequence.is_step(upper, lower) and sequence.is_at_or_above(lower, bottom) {
        sequence.is_at_or_above(upper, bottom)
      }
    }
  }

  prove sequence.leads_down([bottom], bottom, bottom)
  prove every upper: LayerNumber {
    every chain: Chain {
      if chain.size > 0
          and sequence.leads_down(chain, chain[0], bottom)
          and sequence.is_step(upper, chain[0]) {
        sequence.is_at_or_above(upper, bottom)
      }
    }
  } by {
    any_length(sequence, [upper] + chain, upper, bottom)
  }
}

// A Chain can only be so long, but a longer one repeats a layer, and so can be cut short.
proof fn any_length(sequence: Sequence, chain: [LayerNumber], top: Int, bottom: Int) {
  require sequence.leads_down(chain, top, bottom)
  claim sequence.is_at_or_above(top, bottom)

  if chain.size > 999_999 {
    if chain.all_distinct(layer => Int(layer)) {
      pigeonhole_in_range(chain, layer => Int(layer), 1, 1_000_000)
    }

    prove every j in 0..chain.size {
      every i in 0..j {
        if chain[i] == chain[j] { sequence.is_at_or_above(top, bottom) }
      }
    } by {
      any_length(sequence, chain[..i] + chain[j..], top, bottom)
    }
  }
}

proof fn stays_above(
  sequence: Sequence,
  top: LayerNumber,
  middle: LayerNumber,
  bottom: LayerNumber,
) {
  require sequence.is_at_or_above(top, middle) and sequence.is_at_or_above(middle, bottom)
  claim sequence.is_at_or_above(top, bottom)

  steps_up(sequence, bottom)
  passes_up(sequence, middle, layer => sequence.is_at_or_above(layer, bottom))
}

// A list can only be so long, so the proof that a climb finds chains has to count their layers.
spec fn Sequence.is_within(self, top: Int, bottom: Int, size: Int) -> Bool {
  any chain: Chain { @leads_down(chain, top, bottom) and chain.size <= size }
}

proof fn one_step_up(
  sequence: Sequence,
  upper: LayerNumber,
  lower: LayerNumber,
  bottom: LayerNumber,
  size: Int,
  longer: Int,
) {
  require sequence.is_step(upper, lower) and sequence.is_within(lower, bottom, size)
  require size < longer <= Size.max_items()
  claim sequence.is_within(upper, bottom, longer)

  prove every chain: Chain {
    if sequence.leads_down(chain, lower, bottom) and chain.size <= size {
      sequence.is_within(upper, bottom, longer)
    }
  } by {
    prove sequence.leads_down([upper] + chain, upper, bottom)
  }
}
