// Why a find that dates a layer in one version of a record doesn't in another.
part reasons_proof

import ./dating { Evidence }
import ./record { Record }
import ./sequence { Chain, LayerNumber, Sequence }
import ./year { Year }

// Something that's different in the other version. A case holds what that version has, apart from
// the last two, which name a step of the evidence's chain that it lacks.
pub type Gap =
  | no_find
  | intrusive
  | earlier_year(Year)
  | other_layer(LayerNumber)
  | no_relation(upper: LayerNumber, lower: LayerNumber)
  | no_correlation(upper: LayerNumber, lower: LayerNumber)

// The step that's missing, if that's what this gap is.
pub fn Gap.cut(self) -> (LayerNumber, LayerNumber)? {
  match self {
    :no_relation(upper, lower) | :no_correlation(upper, lower) => (upper, lower)
    else => none
  }
}

// These three say what would be so if the relations and correlations among `undone` were put back.
pub spec fn would_be_step(
  sequence: Sequence,
  undone: [Gap],
  upper: LayerNumber,
  lower: LayerNumber,
) -> Bool {
  sequence.is_step(upper, lower)
    or undone.has(:no_relation(upper, lower))
    or undone.has(:no_correlation(upper, lower))
    or undone.has(:no_correlation(lower, upper))
}

pub spec fn would_lead_down(
  sequence: Sequence,
  undone: [Gap],
  chain: [LayerNumber],
  top: Int,
  bottom: Int,
) -> Bool {
  chain.size > 0
    and chain[0] == top
    and chain[chain.size - 1] == bottom
    and every i in 1..chain.size { would_be_step(sequence, undone, chain[i - 1], chain[i]) }
}

pub spec fn would_be_above(sequence: Sequence, undone: [Gap], top: Int, bottom: Int) -> Bool {
  any chain: Chain { would_lead_down(sequence, undone, chain, top, bottom) }
}

pub spec fn without(gaps: [Gap], left: Gap) -> [Gap] { gaps.filter(gap => gap != left) }

// The find would give `layer` this date in the other version too, if these gaps were undone there.
pub spec fn would_count(evidence: Evidence, layer: Int, other: Record, undone: [Gap]) -> Bool {
  find = other.finds.get(evidence.find_number) else return undone.has(:no_find)
  place = if undone.has(:other_layer(find.layer)) { evidence.find.layer } else { find.layer }
  (not find.is_intrusive or undone.has(:intrusive))
    and (find.year.number >= evidence.find.year.number or undone.has(:earlier_year(find.year)))
    and would_be_above(other.sequence, undone, layer, place)
}

// The reasons are the true ones: undoing them all brings the date back, and if any one is left, the
// find still doesn't count. So a difference that had no effect is never blamed.
pub spec fn are_the_cause(gaps: [Gap], evidence: Evidence, layer: Int, other: Record) -> Bool {
  would_count(evidence, layer, other, gaps)
    and (every gap in gaps { not would_count(evidence, layer, other, without(gaps, gap)) })
    and (every gap in gaps { is_missing_link(gap, evidence.chain, other.sequence) })
}

// Only a step that the evidence used, and that the other version lacks, can be named.
pub spec fn is_missing_link(gap: Gap, chain: [LayerNumber], sequence: Sequence) -> Bool {
  if gap.cut() is some((upper, lower)) {
    not sequence.is_step(upper, lower)
      and any i in 1..chain.size { chain[i - 1] == upper and chain[i] == lower }
  }
}

// A step is called a correlation just if the evidence's own version has no such relation.
pub spec fn is_well_named(gap: Gap, own: Sequence) -> Bool {
  if gap.cut() is some((upper, lower)) { (gap is :no_relation(_, _)) == own.lies_on(upper, lower) }
}

// For each layer that's been climbed from, the layers at or above it. One amendment can move
// thousands of dates, and the reason for each would otherwise take the same search again.
pub type Climbs = Map<LayerNumber, Set<LayerNumber>>

pub spec fn are_true_of(climbs: Climbs, sequence: Sequence) -> Bool {
  every bottom, tops in climbs {
    every top: LayerNumber { tops.has(top) == sequence.is_at_or_above(top, bottom) }
  }
}

// Returns each thing that keeps this evidence from holding in the other version. `own` is the
// sequence of the version that it's from.
pub fn gaps(evidence: Evidence, own: Sequence, other: Record, edit climbs: Climbs) -> List<Gap> {
  require evidence.chain.last() == evidence.find.layer
  proved require are_true_of(climbs, other.sequence)
  claim are_true_of(climbs, other.sequence)
  claim are_the_cause(result, evidence, evidence.chain[0], other)
  claim every gap in result { is_well_named(gap, own) }
  claim result.all_distinct(gap => gap)
  claim result.is_empty()
    == (other.finds.get(evidence.find_number) is some(same)
      and not same.is_intrusive
      and same.year.number >= evidence.find.year.number
      and other.sequence.is_at_or_above(evidence.chain[0], same.layer))

  find = other.finds.get(evidence.find_number) else return [:no_find]
  var found = List<Gap>()
  if find.is_intrusive { found.push(:intrusive) }
  if find.year.number < evidence.find.year.number { found.push(:earlier_year(find.year)) }
  apart = separations(evidence.chain, own, find.layer, other.sequence, edit climbs)
  found.extend(apart)
  prove every gap in apart {
    not would_count(evidence, evidence.chain[0], other, without(found, gap))
  } by {
    same_steps(other.sequence, without(found, gap), without(apart, gap), find.layer)
    same_steps(other.sequence, without(found, gap), without(apart, gap), evidence.find.layer)
  }

  found
}

// The part of `would_count` that's about where the find lies.
spec fn would_join(
  chain: [LayerNumber],
  place: LayerNumber,
  sequence: Sequence,
  undone: [Gap],
) -> Bool {
  bottom = if undone.has(:other_layer(place)) { chain[chain.size - 1] } else { place }
  would_be_above(sequence, undone, chain[0], bottom)
}

// Returns what keeps the top of a chain from lying above `place`, to which the find at its bottom
// may have been moved. A move is no reason if the find is still beneath some layer of the chain.
fn separations(
  chain: [LayerNumber],
  own: Sequence,
  place: LayerNumber,
  sequence: Sequence,
  edit climbs: Climbs,
) -> List<Gap> {
  require chain.size > 0
  proved require are_true_of(climbs, sequence)
  claim are_true_of(climbs, sequence)
  claim would_join(chain, place, sequence, result)
  claim every gap in result { not would_join(chain, place, sequence, without(result, gap)) }
  claim every gap in result {
    is_missing_link(gap, chain, sequence) and is_well_named(gap, own)
  }

  claim every gap in result { gap.cut() is not none or gap == :other_layer(place) }
  claim result.all_distinct(gap => gap)

  bottom = chain[chain.size - 1]
  prove sequence.leads_down([bottom], bottom, bottom)
  if place == bottom { return breaks(chain, own, place, sequence, edit climbs) }
  if highest_above(chain, place, sequence, edit climbs) is some(at) {
    return breaks(chain[..at + 1], own, place, sequence, edit climbs)
  }

  var found = breaks(chain, own, bottom, sequence, edit climbs)
  spec steps = found
  found.insert(0, :other_layer(place))
  proof out_of_reach(chain, place, sequence, without(found, :other_layer(place)))
  prove every gap in steps {
    not would_be_above(sequence, without(found, gap), chain[0], bottom)
  } by {
    more_undone(sequence, without(found, gap), without(steps, gap), bottom)
  }

  found
}

// Returns the chain's steps that it would take to put its top above `bottom`, from the top down.
// One that's missing is no reason if others go round it, so this climbs as high as it can before it
// names one, and then carries on from above that.
fn breaks(
  chain: [LayerNumber],
  own: Sequence,
  bottom: LayerNumber,
  sequence: Sequence,
  edit climbs: Climbs,
) -> List<Gap> {
  proved require chain.size > 0 and sequence.is_at_or_above(chain[chain.size - 1], bottom)
  proved require are_true_of(climbs, sequence)
  claim are_true_of(climbs, sequence)
  claim would_be_above(sequence, result, chain[0], bottom)
  claim every gap in result {
    not would_be_above(sequence, without(result, gap), chain[0], bottom)
  }

  claim every gap in result {
    gap.cut() is not none and is_missing_link(gap, chain, sequence) and is_well_named(gap, own)
  }

  claim result.all_distinct(gap => gap)

  var found = List<Gap>(), end = chain.size, base = bottom
  proof nothing_undone(sequence, found, bottom)
  (unbroken, starts) = pieces(chain, sequence)
  while end > unbroken {
    invariant 0 < end <= chain.size and sequence.is_at_or_above(chain[end - 1], base)
    invariant is_needed_up_to(chain[..end], base, bottom, sequence, found)

    at = highest_start(chain, starts, base, sequence, edit climbs)
      else panic("the chain leads to its base")
    if at == 0 { break }
    spec earlier = found
    (upper, lower) = (chain[at - 1], chain[at])
    gap: Gap = if own.lies_on(upper, lower) {
      :no_relation(upper, lower)
    } else {
      :no_correlation(upper, lower)
    }

    found.insert(0, gap)
    proof one_more_break(chain[..end], at, gap, base, bottom, sequence, earlier, found)
    end = at
    base = upper
  }

  proof carries_on(sequence, chain[..end], base)
  proof stays_above(sequence, found, base, bottom)
  found
}

// The position of each layer of a chain that begins an unbroken piece of it.
type Starts = Map<LayerNumber, Int>

spec fn are_starts(starts: Starts, chain: [LayerNumber], sequence: Sequence) -> Bool {
  (every layer, at in starts { 0 <= at < chain.size and chain[at] == layer })
    and every i in 0..chain.size {
      (i > 0 and sequence.is_step(chain[i - 1], chain[i]))
        or (starts.get(chain[i]) is some(at) and at <= i)
    }
}

// Returns the size of the chain's top piece too. That's most often all of it, which saves a search.
fn pieces(chain: [LayerNumber], sequence: Sequence) -> (Int, Starts) {
  require chain.size > 0
  claim 0 < result.0 <= chain.size and are_starts(result.1, chain, sequence)
  claim every i in 1..result.0 { sequence.is_step(chain[i - 1], chain[i]) }

  var unbroken = chain.size, starts = Starts()
  starts[chain[0]] = 0
  for at in 1..chain.size {
    invariant 0 < unbroken <= chain.size and are_starts(starts, chain[..at], sequence)
    invariant every i in 1..min(at, unbroken) { sequence.is_step(chain[i - 1], chain[i]) }

    if sequence.is_step(chain[at - 1], chain[at]) { continue }
    unbroken = min(unbroken, at)
    if not starts.has(chain[at]) { starts[chain[at]] = at }
  }

  (unbroken, starts)
}

// Returns the position of the chain's first layer that's at or above `bottom`, by any way.
fn highest_above(
  chain: [LayerNumber],
  bottom: LayerNumber,
  sequence: Sequence,
  edit climbs: Climbs,
) -> Int? {
  proved require are_true_of(climbs, sequence)
  claim are_true_of(climbs, sequence)
  claim if result is some(at) {
    0 <= at < chain.size and sequence.is_at_or_above(chain[at], bottom)
  }

  claim every i in 0..(result else chain.size) { not sequence.is_at_or_above(chain[i], bottom) }

  if not climbs.has(bottom) { climbs[bottom] = sequence.at_or_above(bottom) }

  above = climbs[bottom]
  chain.find_where(layer => above.has(layer))
}

// The same for a chain that may be cut in hundreds of places, and is asked about once for each. The
// answer has to begin a piece, so this tries just those layers, or those above if they're fewer.
fn highest_start(
  chain: [LayerNumber],
  starts: Starts,
  bottom: LayerNumber,
  sequence: Sequence,
  edit climbs: Climbs,
) -> Int? {
  proved require are_true_of(climbs, sequence) and are_starts(starts, chain, sequence)
  claim are_true_of(climbs, sequence)
  claim if result is some(at) {
    0 <= at < chain.size and sequence.is_at_or_above(chain[at], bottom)
  }

  claim every i in 0..(result else chain.size) { not sequence.is_at_or_above(chain[i], bottom) }

  if not climbs.has(bottom) { climbs[bottom] = sequence.at_or_above(bottom) }

  above = climbs[bottom]
  var highest = chain.size
  if above.size < starts.size {
    for layer in above {
      invariant highest == chain.size or (0 <= highest < chain.size and above.has(chain[highest]))
      invariant every start, at in starts {
        if above.has(start) and not _rest.has(start) { highest <= at }
      }

      if starts.get(layer) is some(at) { highest = min(highest, at) }
    }
  } else {
    for layer, at in starts {
      invariant highest == chain.size or (0 <= highest < chain.size and above.has(chain[highest]))
      invariant every start, place in starts {
        if above.has(start) and not _rest.has(start) { highest <= place }
      }

      if at < highest and above.has(layer) { highest = at }
    }
  }

  proof starts_are_enough(chain, starts, bottom, sequence, highest)
  if highest < chain.size { highest } else { none }
}
