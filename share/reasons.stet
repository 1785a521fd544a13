// Why a find that dates a layer in one version of a record doesn't in another. Each reason is a
// gap: the find has changed, or a step of its chain is missing. Start at `gaps`.
part reasons_search, reasons_spec, reasons_proof

import ./dating { Evidence }
import ./record { Record }
import ./sequence { Chain, LayerNumber, Sequence }
import ./year { Year }

// Something that's different in the other version. A case holds what that version has, apart from
// the last two, which name a step of the evidence's chain that it lacks.
pub type Gap =
  | no_find
  | intrusive
  | earlier_year(Year)
  | other_layer(LayerNumber)
  | no_relation(upper: LayerNumber, lower: LayerNumber)
  | no_correlation(upper: LayerNumber, lower: LayerNumber)

// The two layers of the missing step, if that's what this gap is.
pub fn Gap.missing_step(self) -> (LayerNumber, LayerNumber)? {
  match self {
    :no_relation(upper, lower) | :no_correlation(upper, lower) => (upper, lower)
    else => none
  }
}

// For each layer that's been climbed from, the layers at or above it. One amendment can move
// thousands of dates, and the reason for each would otherwise take the same search again.
pub type Climbs = Map<LayerNumber, Set<LayerNumber>>

pub spec fn are_true_of(climbs: Climbs, sequence: Sequence) -> Bool {
  every bottom, tops in climbs {
    every top: LayerNumber { tops.has(top) == sequence.is_at_or_above(top, bottom) }
  }
}

// Returns each thing that keeps this evidence from holding in the other version. `own` is the
// sequence of the version that it's from.
pub fn gaps(evidence: Evidence, own: Sequence, other: Record, edit climbs: Climbs) -> List<Gap> {
  require evidence.chain.last() == evidence.find.layer
  proved require are_true_of(climbs, other.sequence)
  claim are_true_of(climbs, other.sequence)
  claim are_the_cause(result, evidence, evidence.chain[0], other)
  claim every gap in result { is_well_named(gap, own) }
  claim result.all_distinct(gap => gap)
  claim result.is_empty()
    == (other.finds.get(evidence.find_number) is some(same)
      and not same.is_intrusive
      and same.year.number >= evidence.find.year.number
      and other.sequence.is_at_or_above(evidence.chain[0], same.layer))

  find = other.finds.get(evidence.find_number) else return [:no_find]
  var found = List<Gap>()
  if find.is_intrusive { found.push(:intrusive) }
  if find.year.number < evidence.find.year.number { found.push(:earlier_year(find.year)) }
  in_chain = gaps_in_chain(evidence.chain, own, find.layer, other.sequence, edit climbs)
  found.extend(in_chain)
  prove every gap in in_chain {
    not would_count(evidence, evidence.chain[0], other, without(found, gap))
  } by {
    same_steps(other.sequence, without(found, gap), without(in_chain, gap), find.layer)
    same_steps(other.sequence, without(found, gap), without(in_chain, gap), evidence.find.layer)
  }

  found
}

// Returns what keeps the top of a chain from lying above `place`, to which the find at its bottom
// may have been moved. A move is no reason if the find is still beneath some layer of the chain.
fn gaps_in_chain(
  chain: [LayerNumber],
  own: Sequence,
  place: LayerNumber,
  sequence: Sequence,
  edit climbs: Climbs,
) -> List<Gap> {
  require chain.size > 0
  proved require are_true_of(climbs, sequence)
  claim are_true_of(climbs, sequence)
  claim would_join(chain, place, sequence, result)
  claim every gap in result { not would_join(chain, place, sequence, without(result, gap)) }
  claim every gap in result {
    names_a_missing_step(gap, chain, sequence) and is_well_named(gap, own)
  }

  claim every gap in result { gap.missing_step() is not none or gap == :other_layer(place) }
  claim result.all_distinct(gap => gap)

  bottom = chain[chain.size - 1]
  prove sequence.leads_down([bottom], bottom, bottom)
  if place == bottom {
    return missing_steps(chain, own, place, sequence, edit climbs)
  }

  if highest_above(chain, place, sequence, edit climbs) is some(at) {
    return missing_steps(chain[..at + 1], own, place, sequence, edit climbs)
  }

  var found = missing_steps(chain, own, bottom, sequence, edit climbs)
  spec steps = found
  found.insert(0, :other_layer(place))
  proof out_of_reach(chain, place, sequence, without(found, :other_layer(place)))
  prove every gap in steps {
    not would_be_above(sequence, without(found, gap), chain[0], bottom)
  } by {
    more_undone(sequence, without(found, gap), without(steps, gap), bottom)
  }

  found
}
