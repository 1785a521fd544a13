// Proves that the search for lost finds misses none, though it doesn't climb settled layers again.
part of causes

spec fn holds_all_above(layers: Set<LayerNumber>, sequence: Sequence) -> Bool {
  every lower in layers {
    every upper: LayerNumber {
      if sequence.is_step(upper, lower) { layers.has(upper) }
    }
  }
}

proof fn climb_reaches_all(
  sequence: Sequence,
  ways: Ways,
  bottom: LayerNumber,
  settled: Set<LayerNumber>,
) {
  require holds_all_above(settled, sequence) and ways.has(bottom)
  require every lower, _ in ways { sequence.is_climbed(lower, ways, settled) }
  claim every top: LayerNumber {
    if sequence.is_at_or_above(top, bottom) { ways.has(top) or settled.has(top) }
  }

  prove every chain: Chain {
    if chain.size > 0 and sequence.leads_down(chain, chain[0], bottom) {
      ways.has(chain[0]) or settled.has(chain[0])
    }
  } by {
    reaches_along(sequence, ways, chain, settled)
  }
}

proof fn reaches_along(
  sequence: Sequence,
  ways: Ways,
  chain: [LayerNumber],
  settled: Set<LayerNumber>,
) {
  require holds_all_above(settled, sequence)
  require every lower, _ in ways { sequence.is_climbed(lower, ways, settled) }
  claim if chain.last() is some(bottom)
      and ways.has(bottom)
      and sequence.leads_down(chain, chain[0], bottom) {
    ways.has(chain[0]) or settled.has(chain[0])
  }

  if chain.size > 1 { reaches_along(sequence, ways, chain[1..], settled) }
}

// `are_first_lost`, for just the finds that have been tried.
spec fn are_first_among(
  tried: [Int],
  found: [Evidence],
  layer: LayerNumber,
  before: DatedRecord,
  after: DatedRecord,
  most: Int,
) -> Bool {
  finds = before.record.finds
  found.size <= most
    and (every it in found {
      dating.is_sound(it, layer, before.record)
        and is_lost(it.find_number, layer, before, after)
        and tried.has(it.find_number)
    })
    and (every j in 0..found.size {
      every i in 0..j {
        dating.comes_first(finds, found[i].find_number, found[j].find_number)
      }
    })
    and every number in tried {
      if is_lost(number, layer, before, after) {
        (any it in found { it.find_number == number })
          or (found.size == most and dating.comes_first(finds, found[most - 1].find_number, number))
      }
    }
}

// `found` is what becomes of a layer's list once one more find has been tried.
spec fn is_next(
  earlier: [Evidence],
  found: [Evidence],
  number: Int,
  layer: LayerNumber,
  before: DatedRecord,
  after: DatedRecord,
  most: Int,
) -> Bool {
  if earlier.size < most and is_lost(number, layer, before, after) {
    found.size == earlier.size + 1
      and (every i in 0..earlier.size { identical(found[i], earlier[i]) })
      and found[earlier.size].find_number == number
      and dating.is_sound(found[earlier.size], layer, before.record)
  } else {
    identical(found, earlier)
  }
}

proof fn one_more_find(
  numbers: [Int],
  at: Int,
  earlier: [Evidence],
  found: [Evidence],
  layer: LayerNumber,
  before: DatedRecord,
  after: DatedRecord,
  most: Int,
) {
  require 0 <= at < numbers.size and most > 0
  require every i in 0..at {
    dating.comes_first(before.record.finds, numbers[i], numbers[at])
  }

  require are_first_among(numbers[..at], earlier, layer, before, after, most)
  require is_next(earlier, found, numbers[at], layer, before, after, most)
  claim are_first_among(numbers[..at + 1], found, layer, before, after, most)
}
