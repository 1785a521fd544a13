// A deposit is a layer together with all that are correlated with it, directly or through others.
part of sequence

// The two are joined by correlations alone, or are the same layer.
pub spec fn Sequence.is_one_deposit(self, layer: Int, other: Int) -> Bool {
  Sequence { same_as: @same_as }.is_at_or_above(layer, other)
}

// The layer, and all that are joined to it by correlations.
pub fn Sequence.deposit_of(self, layer: LayerNumber) -> Set<LayerNumber> {
  claim every other: LayerNumber { result.has(other) == @is_one_deposit(other, layer) }

  Sequence { same_as: @same_as }.at_or_above(layer)
}

// Each deposit of more than one layer, with its numbers in rising order.
pub fn Sequence.deposits(self) -> List<List<LayerNumber>> {
  correlations = Sequence { same_as: @same_as }
  var found = List<List<LayerNumber>>(), seen = Set<LayerNumber>()
  for layer in @correlated() {
    if seen.has(layer) { continue }
    deposit = correlations.at_or_above(layer).keys().sorted()
    seen.extend(deposit)
    found.push(deposit)
  }

  found
}
