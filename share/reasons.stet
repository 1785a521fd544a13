// Why a find that dates a layer in one version of a record doesn't in another.
import ./dating { Evidence }
import ./record { Record }
import ./sequence { LayerNumber, Sequence }
import ./year { Year }

// Something that's different in the other version. A case holds what that version has, apart from
// `no_relation`, which names a relation that it lacks.
pub type Gap =
  | no_find
  | intrusive
  | earlier_year(Year)
  | other_layer(LayerNumber)
  | no_relation(upper: LayerNumber, lower: LayerNumber)

// Returns each thing that keeps this evidence from holding in the other version.
pub fn gaps(evidence: Evidence, other: Record) -> List<Gap> {
  require evidence.chain.last() == evidence.find.layer
  claim result.is_empty()
    == (other.finds.get(evidence.find_number) is some(same)
      and not same.is_intrusive
      and same.year.number >= evidence.find.year.number
      and other.sequence.is_at_or_above(evidence.chain[0], same.layer))

  find = other.finds.get(evidence.find_number) else return [:no_find]
  var found = List<Gap>()
  if find.is_intrusive { found.push(:intrusive) }
  if find.year.number < evidence.find.year.number { found.push(:earlier_year(find.year)) }
  found + separations(evidence.chain, find.layer, other.sequence)
}

// Returns what keeps the top of a chain from lying above `place`, to which the find at its bottom
// may have been moved. A move is no reason if the find is still beneath some layer of the chain.
fn separations(chain: [LayerNumber], place: LayerNumber, sequence: Sequence) -> List<Gap> {
  bottom = chain[chain.size - 1]
  if place == bottom { return breaks(chain, place, sequence) }
  if highest_above(chain, place, sequence) is some(at) {
    return breaks(chain[..at + 1], place, sequence)
  }

  [Gap.other_layer(place)] + breaks(chain, bottom, sequence)
}

// Returns the chain's relations that it would take to put its top above `bottom`, from the top
// down. One that's missing is no reason if other relations go round it, so this climbs as high as
// it can before it names one, and then carries on from above that.
fn breaks(chain: [LayerNumber], bottom: LayerNumber, sequence: Sequence) -> List<Gap> {
  var found = List<Gap>(), end = chain.size, base = bottom
  while not is_unbroken(chain[..end], sequence) {
    at = highest_above(chain[..end], base, sequence) else panic("the chain leads to its base")
    if at == 0 { break }
    found.insert(0, :no_relation(chain[at - 1], chain[at]))
    end = at
    base = chain[at - 1]
  }

  found
}

// Most chains are unbroken, and this is far quicker than a search.
fn is_unbroken(chain: [LayerNumber], sequence: Sequence) -> Bool {
  for i in 1..chain.size {
    if not sequence.lies_on(chain[i - 1], chain[i]) { return false }
  }

  true
}

// Returns the position of the chain's first layer that's at or above `bottom`, by any way.
fn highest_above(chain: [LayerNumber], bottom: LayerNumber, sequence: Sequence) -> Int? {
  above = sequence.chains_down_to(bottom)
  chain.find_where(layer => above.has(layer))
}
