// Proves that the missing steps which are found in a chain are enough, and that each is needed.
part of reasons

// What's true of a layer, and passes up each step, is true of all that would be above it.
proof fn passes_up(
  sequence: Sequence,
  undone: [Gap],
  bottom: LayerNumber,
  holds: fn(LayerNumber) -> Bool,
) {
  require holds(bottom)
  require every upper: LayerNumber {
    every lower: LayerNumber {
      if would_be_step(sequence, undone, upper, lower) and holds(lower) { holds(upper) }
    }
  }

  claim every top: LayerNumber {
    if would_be_above(sequence, undone, top, bottom) { holds(top) }
  }

  prove every chain: Chain {
    if chain.size > 0 and would_lead_down(sequence, undone, chain, chain[0], bottom) {
      holds(chain[0])
    }
  } by {
    passes_along(sequence, undone, chain, bottom, holds)
  }
}

proof fn passes_along(
  sequence: Sequence,
  undone: [Gap],
  chain: [LayerNumber],
  bottom: LayerNumber,
  holds: fn(LayerNumber) -> Bool,
) {
  require holds(bottom)
  require every upper: LayerNumber {
    every lower: LayerNumber {
      if would_be_step(sequence, undone, upper, lower) and holds(lower) { holds(upper) }
    }
  }

  claim if chain.size > 0 and would_lead_down(sequence, undone, chain, chain[0], bottom) {
    holds(chain[0])
  }

  if chain.size > 1 { passes_along(sequence, undone, chain[1..], bottom, holds) }
}

// Being above `bottom` is one such thing.
proof fn being_above_passes_up(sequence: Sequence, undone: [Gap], bottom: LayerNumber) {
  claim would_be_above(sequence, undone, bottom, bottom)
  claim every upper: LayerNumber {
    every lower: LayerNumber {
      if would_be_step(sequence, undone, upper, lower)
          and would_be_above(sequence, undone, lower, bottom) {
        would_be_above(sequence, undone, upper, bottom)
      }
    }
  }

  prove would_lead_down(sequence, undone, [bottom], bottom, bottom)
  prove every upper: LayerNumber {
    every chain: Chain {
      if chain.size > 0
          and would_lead_down(sequence, undone, chain, chain[0], bottom)
          and would_be_step(sequence, undone, upper, chain[0]) {
        would_be_above(sequence, undone, upper, bottom)
      }
    }
  } by {
    any_length(sequence, undone, [upper] + chain, upper, bottom)
  }
}

// A Chain can only be so long, but a longer one repeats a layer, and so can be cut short.
proof fn any_length(
  sequence: Sequence,
  undone: [Gap],
  chain: [LayerNumber],
  top: Int,
  bottom: Int,
) {
  require would_lead_down(sequence, undone, chain, top, bottom)
  claim would_be_above(sequence, undone, top, bottom)

  if chain.size > 999_999 {
    if chain.all_distinct(layer => Int(layer)) {
      pigeonhole_in_range(chain, layer => Int(layer), 1, 1_000_000)
    }

    prove every j in 0..chain.size {
      every i in 0..j {
        if chain[i] == chain[j] { would_be_above(sequence, undone, top, bottom) }
      }
    } by {
      any_length(sequence, undone, chain[..i] + chain[j..], top, bottom)
    }
  }
}

// With nothing put back, what would be above a layer is what is.
proof fn nothing_undone(sequence: Sequence, undone: [Gap], bottom: LayerNumber) {
  require undone.is_empty()
  claim would_be_above(sequence, undone, bottom, bottom)
  claim every top: LayerNumber {
    would_be_above(sequence, undone, top, bottom) == sequence.is_at_or_above(top, bottom)
  }

  being_above_passes_up(sequence, undone, bottom)
}

// What's above a layer that would be above `bottom` would be too.
proof fn stays_above(sequence: Sequence, undone: [Gap], middle: LayerNumber, bottom: LayerNumber) {
  require would_be_above(sequence, undone, middle, bottom)
  claim every top: LayerNumber {
    if sequence.is_at_or_above(top, middle) { would_be_above(sequence, undone, top, bottom) }
  }

  being_above_passes_up(sequence, undone, bottom)
  nothing_undone(sequence, [], middle)
  passes_up(sequence, [], middle, layer => would_be_above(sequence, undone, layer, bottom))
}

// Putting back more steps never takes a layer from above another.
proof fn more_undone(sequence: Sequence, fewer: [Gap], more: [Gap], bottom: LayerNumber) {
  require every gap in fewer {
    if gap.missing_step() is not none { more.has(gap) }
  }

  claim every top: LayerNumber {
    if would_be_above(sequence, fewer, top, bottom) { would_be_above(sequence, more, top, bottom) }
  }
}

// Both ends of this missing step would be above `bottom`, so it's no matter which way it's crossed.
spec fn is_mended(gap: Gap, bottom: LayerNumber, sequence: Sequence, found: [Gap]) -> Bool {
  if gap.missing_step() is some((upper, lower)) {
    would_be_above(sequence, found, upper, bottom)
      and would_be_above(sequence, found, lower, bottom)
  }
}

// What `missing_steps` knows of the steps that it has named, and of the layers still to climb.
spec fn is_needed_up_to(
  rest: [LayerNumber],
  base: LayerNumber,
  bottom: LayerNumber,
  sequence: Sequence,
  found: [Gap],
) -> Bool {
  would_be_above(sequence, found, base, bottom)
    and (every gap in found { is_mended(gap, bottom, sequence, found) })
    and (every layer in rest {
      if would_be_above(sequence, found, layer, bottom) { sequence.is_at_or_above(layer, base) }
    })
    and (every gap in found {
      every layer in rest {
        not would_be_above(sequence, without(found, gap), layer, bottom)
      }
    })
}

// One turn of the loop in `missing_steps`, which makes `more` from `found`.
proof fn one_more_missing_step(
  rest: [LayerNumber],
  at: Int,
  new: Gap,
  base: LayerNumber,
  bottom: LayerNumber,
  sequence: Sequence,
  found: [Gap],
  more: [Gap],
) {
  require 0 < at < rest.size and sequence.is_at_or_above(rest[at], base)
  require every i in 0..at { not sequence.is_at_or_above(rest[i], base) }
  require is_needed_up_to(rest, base, bottom, sequence, found)
  require new.missing_step() == (rest[at - 1], rest[at])
  require every gap: Gap { more.has(gap) == (found.has(gap) or gap == new) }

  claim not would_be_step(sequence, found, rest[at - 1], rest[at])
  claim is_needed_up_to(rest[..at], rest[at - 1], bottom, sequence, more)

  (upper, lower) = (rest[at - 1], rest[at])
  stays_above(sequence, found, base, bottom)
  being_above_passes_up(sequence, found, bottom)
  more_undone(sequence, found, more, bottom)
  being_above_passes_up(sequence, more, bottom)
  only_adds_above(sequence, found, more, upper, lower, bottom)
  prove every gap in more {
    every i in 0..at {
      not would_be_above(sequence, without(more, gap), rest[i], bottom)
    }
  } by {
    if gap == new {
      more_undone(sequence, without(more, gap), found, bottom)
    } else {
      adds_nothing(sequence, without(found, gap), without(more, gap), upper, lower, bottom)
    }
  }
}

// A step between two layers that aren't above `bottom` puts nothing above it.
proof fn adds_nothing(
  sequence: Sequence,
  found: [Gap],
  more: [Gap],
  upper: LayerNumber,
  lower: LayerNumber,
  bottom: LayerNumber,
) {
  require every gap in more { found.has(gap) or gap.missing_step() == (upper, lower) }
  require not would_be_above(sequence, found, upper, bottom)
  require not would_be_above(sequence, found, lower, bottom)
  claim every top: LayerNumber {
    if would_be_above(sequence, more, top, bottom) { would_be_above(sequence, found, top, bottom) }
  }

  being_above_passes_up(sequence, found, bottom)
  passes_up(sequence, more, bottom, layer => would_be_above(sequence, found, layer, bottom))
}

// A step down to a layer that is above it adds just its upper layer, and what's above that.
proof fn only_adds_above(
  sequence: Sequence,
  found: [Gap],
  more: [Gap],
  upper: LayerNumber,
  lower: LayerNumber,
  bottom: LayerNumber,
) {
  require every gap in more { found.has(gap) or gap.missing_step() == (upper, lower) }
  require would_be_above(sequence, found, lower, bottom)
  require every gap in found { is_mended(gap, bottom, sequence, found) }

  claim every top: LayerNumber {
    if would_be_above(sequence, more, top, bottom) {
      would_be_above(sequence, found, top, bottom) or sequence.is_at_or_above(top, upper)
    }
  }

  being_above_passes_up(sequence, found, bottom)
  being_above_passes_up(sequence, [], upper)
  nothing_undone(sequence, [], upper)
  passes_up(sequence, more, bottom, layer => {
    would_be_above(sequence, found, layer, bottom) or would_be_above(sequence, [], layer, upper)
  })
}

// If no layer of a chain is above `place`, putting back the chain's own steps doesn't help.
proof fn out_of_reach(chain: [LayerNumber], place: LayerNumber, sequence: Sequence, undone: [Gap]) {
  require chain.size > 0
  require every i in 0..chain.size { not sequence.is_at_or_above(chain[i], place) }
  require every gap in undone { names_a_missing_step(gap, chain, sequence) }
  claim not would_be_above(sequence, undone, chain[0], place)

  being_above_passes_up(sequence, [], place)
  nothing_undone(sequence, [], place)
  passes_up(sequence, undone, place, layer => would_be_above(sequence, [], layer, place))
}

// A chain with no step missing down to a layer is above all that the layer is.
proof fn carries_on(sequence: Sequence, chain: [LayerNumber], bottom: LayerNumber) {
  require chain.size > 0 and sequence.is_at_or_above(chain[chain.size - 1], bottom)
  claim if sequence.leads_down(chain, chain[0], chain[chain.size - 1]) {
    sequence.is_at_or_above(chain[0], bottom)
  }

  nothing_undone(sequence, [], bottom)
  if sequence.leads_down(chain, chain[0], chain[chain.size - 1]) {
    nothing_undone(sequence, [], chain[chain.size - 1])
    any_length(sequence, [], chain, chain[0], chain[chain.size - 1])
    stays_above(sequence, [], chain[chain.size - 1], bottom)
  }
}

// Two lists of gaps that name the same steps put the same layers above others.
proof fn same_steps(sequence: Sequence, found: [Gap], in_chain: [Gap], bottom: LayerNumber) {
  require every gap: Gap {
    if gap.missing_step() is not none { found.has(gap) == in_chain.has(gap) }
  }

  claim every top: LayerNumber {
    would_be_above(sequence, found, top, bottom) == would_be_above(sequence, in_chain, top, bottom)
  }

  more_undone(sequence, found, in_chain, bottom)
  more_undone(sequence, in_chain, found, bottom)
}

// If a layer of a chain is above `bottom`, so is the one that begins its piece.
proof fn starts_are_enough(
  chain: [LayerNumber],
  starts: Starts,
  bottom: LayerNumber,
  order: Sequence,
  end: Int,
) {
  require 0 <= end <= chain.size and are_starts(starts, chain, order)
  require every layer, at in starts {
    if at < end { not order.is_at_or_above(layer, bottom) }
  }

  claim every i in 0..end { not order.is_at_or_above(chain[i], bottom) }

  sequence.steps_up(order, bottom)
  if end > 0 { starts_are_enough(chain, starts, bottom, order, end - 1) }
}
