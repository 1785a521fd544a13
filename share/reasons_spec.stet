// What it means for a reason to be true. The claims of `gaps` and its search are in these terms.
part of reasons

// The reasons are the true ones: undoing them all brings the date back, and if any one is left, the
// find still doesn't count. So a difference that had no effect is never blamed.
pub spec fn are_the_cause(gaps: [Gap], evidence: Evidence, layer: Int, other: Record) -> Bool {
  would_count(evidence, layer, other, gaps)
    and (every gap in gaps { not would_count(evidence, layer, other, without(gaps, gap)) })
    and (every gap in gaps { names_a_missing_step(gap, evidence.chain, other.sequence) })
}

// The find would give `layer` this date in the other version too, if these gaps were undone there.
pub spec fn would_count(evidence: Evidence, layer: Int, other: Record, undone: [Gap]) -> Bool {
  find = other.finds.get(evidence.find_number) else return undone.has(:no_find)
  place = if undone.has(:other_layer(find.layer)) { evidence.find.layer } else { find.layer }
  (not find.is_intrusive or undone.has(:intrusive))
    and (find.year.number >= evidence.find.year.number or undone.has(:earlier_year(find.year)))
    and would_be_above(other.sequence, undone, layer, place)
}

// The part of `would_count` that's about where the find lies.
spec fn would_join(
  chain: [LayerNumber],
  place: LayerNumber,
  sequence: Sequence,
  undone: [Gap],
) -> Bool {
  bottom = if undone.has(:other_layer(place)) { chain[chain.size - 1] } else { place }
  would_be_above(sequence, undone, chain[0], bottom)
}

// Only a step that the evidence used, and that the other version lacks, can be named.
pub spec fn names_a_missing_step(gap: Gap, chain: [LayerNumber], sequence: Sequence) -> Bool {
  if gap.missing_step() is some((upper, lower)) {
    not sequence.is_step(upper, lower)
      and any i in 1..chain.size { chain[i - 1] == upper and chain[i] == lower }
  }
}

// A step is called a correlation just if the evidence's own version has no such relation.
pub spec fn is_well_named(gap: Gap, own: Sequence) -> Bool {
  if gap.missing_step() is some((upper, lower)) {
    (gap is :no_relation(_, _)) == own.lies_on(upper, lower)
  }
}

pub spec fn without(gaps: [Gap], left: Gap) -> [Gap] { gaps.filter(gap => gap != left) }

// These three say what would be so if the missing steps among `undone` were put back.
pub spec fn would_be_step(
  sequence: Sequence,
  undone: [Gap],
  upper: LayerNumber,
  lower: LayerNumber,
) -> Bool {
  sequence.is_step(upper, lower)
    or undone.has(:no_relation(upper, lower))
    or undone.has(:no_correlation(upper, lower))
    or undone.has(:no_correlation(lower, upper))
}

pub spec fn would_lead_down(
  sequence: Sequence,
  undone: [Gap],
  chain: [LayerNumber],
  top: Int,
  bottom: Int,
) -> Bool {
  chain.size > 0
    and chain[0] == top
    and chain[chain.size - 1] == bottom
    and every i in 1..chain.size { would_be_step(sequence, undone, chain[i - 1], chain[i]) }
}

pub spec fn would_be_above(sequence: Sequence, undone: [Gap], top: Int, bottom: Int) -> Bool {
  any chain: Chain { would_lead_down(sequence, undone, chain, top, bottom) }
}
