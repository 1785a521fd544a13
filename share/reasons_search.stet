// Finds which of a chain's missing steps are reasons. A piece of a chain is a run of its layers
// with no step missing between them.
part of reasons

// Returns the chain's steps that it would take to put its top above `bottom`, from the top down.
// One that's missing is no reason if others go round it, so this climbs as high as it can before it
// names one, and then carries on from above that.
fn missing_steps(
  chain: [LayerNumber],
  own: Sequence,
  bottom: LayerNumber,
  sequence: Sequence,
  edit climbs: Climbs,
) -> List<Gap> {
  proved require chain.size > 0 and sequence.is_at_or_above(chain[chain.size - 1], bottom)
  proved require are_true_of(climbs, sequence)
  claim are_true_of(climbs, sequence)
  claim would_be_above(sequence, result, chain[0], bottom)
  claim every gap in result {
    not would_be_above(sequence, without(result, gap), chain[0], bottom)
  }

  claim every gap in result {
    gap.missing_step() is not none
      and names_a_missing_step(gap, chain, sequence)
      and is_well_named(gap, own)
  }

  claim result.all_distinct(gap => gap)

  var found = List<Gap>(), end = chain.size, base = bottom
  proof nothing_undone(sequence, found, bottom)
  (top_piece, starts) = pieces(chain, sequence)
  while end > top_piece {
    invariant 0 < end <= chain.size and sequence.is_at_or_above(chain[end - 1], base)
    invariant is_needed_up_to(chain[..end], base, bottom, sequence, found)

    at = highest_above(chain, base, sequence, edit climbs, starts: starts)
      else panic("the chain leads to its base")
    if at == 0 { break }
    spec earlier = found
    (upper, lower) = (chain[at - 1], chain[at])
    gap: Gap = if own.lies_on(upper, lower) {
      :no_relation(upper, lower)
    } else {
      :no_correlation(upper, lower)
    }

    found.insert(0, gap)
    proof one_more_missing_step(chain[..end], at, gap, base, bottom, sequence, earlier, found)
    end = at
    base = upper
  }

  proof carries_on(sequence, chain[..end], base)
  proof stays_above(sequence, found, base, bottom)
  found
}

// The position of each layer of a chain that begins a piece of it.
type Starts = Map<LayerNumber, Int>

spec fn are_starts(starts: Starts, chain: [LayerNumber], sequence: Sequence) -> Bool {
  (every layer, at in starts { 0 <= at < chain.size and chain[at] == layer })
    and every i in 0..chain.size {
      (i > 0 and sequence.is_step(chain[i - 1], chain[i]))
        or (starts.get(chain[i]) is some(at) and at <= i)
    }
}

// Returns the size of the chain's top piece too. That's most often all of it, which saves a search.
fn pieces(chain: [LayerNumber], sequence: Sequence) -> (Int, Starts) {
  require chain.size > 0
  claim 0 < result.0 <= chain.size and are_starts(result.1, chain, sequence)
  claim every i in 1..result.0 { sequence.is_step(chain[i - 1], chain[i]) }

  var top_piece = chain.size, starts = Starts()
  starts[chain[0]] = 0
  for at in 1..chain.size {
    invariant 0 < top_piece <= chain.size and are_starts(starts, chain[..at], sequence)
    invariant every i in 1..min(at, top_piece) { sequence.is_step(chain[i - 1], chain[i]) }

    if sequence.is_step(chain[at - 1], chain[at]) { continue }
    top_piece = min(top_piece, at)
    if not starts.has(chain[at]) { starts[chain[at]] = at }
  }

  (top_piece, starts)
}

// Returns the position of the chain's first layer that's at or above `bottom`, by any way. The
// answer has to begin a piece, so a caller that asks once for each of hundreds of missing steps
// passes `starts`, and only those layers are tried.
fn highest_above(
  chain: [LayerNumber],
  bottom: LayerNumber,
  sequence: Sequence,
  edit climbs: Climbs,
  starts: Starts = Map(),
) -> Int? {
  proved require are_true_of(climbs, sequence)
  proved require starts.is_empty() or are_starts(starts, chain, sequence)
  claim are_true_of(climbs, sequence)
  claim if result is some(at) {
    0 <= at < chain.size and sequence.is_at_or_above(chain[at], bottom)
  }

  claim every i in 0..(result else chain.size) { not sequence.is_at_or_above(chain[i], bottom) }

  if not climbs.has(bottom) { climbs[bottom] = sequence.at_or_above(bottom) }

  above = climbs[bottom]
  if starts.is_empty() { return chain.find_where(layer => above.has(layer)) }
  highest = first_start_in(above, starts, chain.size)
  proof starts_are_enough(chain, starts, bottom, sequence, highest)
  if highest < chain.size { highest } else { none }
}

// Returns `end` if none of these layers starts a piece before that. It goes through whichever of
// the two is smaller.
fn first_start_in(layers: Set<LayerNumber>, starts: Starts, end: Int) -> Int {
  claim result <= end
  claim result == end or any start, at in starts { layers.has(start) and at == result }
  claim every start, at in starts {
    if layers.has(start) { result <= at }
  }

  var first = end
  if layers.size < starts.size {
    for layer in layers {
      invariant first == end or any start, at in starts { layers.has(start) and at == first }
      invariant every start, at in starts {
        if layers.has(start) and not _rest.has(start) { first <= at }
      }

      if starts.get(layer) is some(at) { first = min(first, at) }
    }
  } else {
    for layer, at in starts {
      invariant first == end or any start, place in starts { layers.has(start) and place == first }
      invariant every start, place in starts {
        if layers.has(start) and not _rest.has(start) { first <= place }
      }

      if at < first and layers.has(layer) { first = at }
    }
  }

  first
}
