// Which layers lie on which (relations), and which are recorded as the same (correlations). This
// file keeps and edits those steps. Its parts work out what follows from them.
part sequence/chains, sequence/deposits, sequence/loops
part sequence/chains_proof, sequence/loops_proof

// A layer goes by the number that it was given on site, and editions are compared by that.
pub type LayerNumber = Int where 1 <= it <= 999_999, "Enter a layer number from 1 to 999,999."

// For each layer that has any, the layers that lie directly on it, and those that it's recorded as
// the same as. A correlation is listed under both of its layers.
pub data Sequence { covers: Links = Map(), same_as: Links = Map() }

pub type Links = Map<LayerNumber, Set<LayerNumber>>

pub fn has_link(links: Links, from: LayerNumber, to: LayerNumber) -> Bool {
  links.get(from) is some(linked) and linked.has(to)
}

pub fn Sequence.lies_on(self, upper: LayerNumber, lower: LayerNumber) -> Bool {
  has_link(@covers, lower, upper)
}

// Whether this very correlation is recorded. Asking both ways means that it can have no direction.
pub fn Sequence.is_correlated(self, layer: LayerNumber, other: LayerNumber) -> Bool {
  has_link(@same_as, layer, other) and has_link(@same_as, other, layer)
}

// Whether a chain can go from the first layer straight to the second.
pub fn Sequence.is_step(self, upper: LayerNumber, lower: LayerNumber) -> Bool {
  @lies_on(upper, lower) or @is_correlated(upper, lower)
}

pub fn Sequence.directly_above(self, lower: LayerNumber) -> List<LayerNumber> {
  claim every upper: LayerNumber { result.has(upper) == @lies_on(upper, lower) }

  @covers.get(lower)?.keys() else []
}

pub fn Sequence.directly_below(self, upper: LayerNumber) -> List<LayerNumber> {
  @covers.keys().filter(lower => @lies_on(upper, lower))
}

// Each is an upper layer and then a lower one.
pub fn Sequence.relations(self) -> List<(LayerNumber, LayerNumber)> {
  claim every upper: LayerNumber {
    every lower: LayerNumber { result.has((upper, lower)) == @lies_on(upper, lower) }
  }

  @covers.keys().flat_map(lower => @directly_above(lower).map(upper => (upper, lower)))
}

pub fn Sequence.correlated_with(self, layer: LayerNumber) -> List<LayerNumber> {
  claim every other: LayerNumber { result.has(other) == @is_correlated(layer, other) }

  others = @same_as.get(layer) else return []
  others.keys().filter(other => has_link(@same_as, other, layer))
}

// The layers that have a correlation.
pub fn Sequence.correlated(self) -> List<LayerNumber> {
  claim every layer: LayerNumber {
    result.has(layer) == any other: LayerNumber { @is_correlated(layer, other) }
  }

  @same_as.keys().filter(layer => not @correlated_with(layer).is_empty())
}

// The layers that have a relation or a correlation. Some may come twice.
pub fn Sequence.layers(self) -> List<LayerNumber> {
  claim every layer: LayerNumber {
    result.has(layer) == any other: LayerNumber { @is_step(layer, other) or @is_step(other, layer) }
  }

  relations = @relations()
  (uppers, lowers) = (relations.map(pair => pair.0), relations.map(pair => pair.1))
  prove every upper: LayerNumber {
    every lower: LayerNumber {
      if @lies_on(upper, lower) { uppers.has(upper) and lowers.has(lower) }
    }
  }

  prove every layer in uppers {
    any other: LayerNumber { @lies_on(layer, other) }
  }

  prove every layer in lowers {
    any other: LayerNumber { @lies_on(other, layer) }
  }

  uppers + lowers + @correlated()
}

// Each comes once, with its lower number first.
pub fn Sequence.correlations(self) -> List<(LayerNumber, LayerNumber)> {
  both_ways = @correlated().flat_map(layer => @correlated_with(layer).map(other => (layer, other)))
  both_ways.filter(pair => pair.0 < pair.1)
}

pub fn Sequence.add(edit self, upper: LayerNumber, lower: LayerNumber) {
  @covers.get_or_insert(lower, Set()).add(upper)
}

pub fn Sequence.remove(edit self, upper: LayerNumber, lower: LayerNumber) {
  unlink(edit @covers, lower, upper)
}

spec fn is_pair(a: Int, b: Int, layer: Int, other: Int) -> Bool {
  (a == layer and b == other) or (a == other and b == layer)
}

pub fn Sequence.correlate(edit self, layer: LayerNumber, other: LayerNumber) {
  claim identical(@covers, old @covers)
  claim every a: LayerNumber {
    every b: LayerNumber {
      @is_correlated(a, b) == ((old self).is_correlated(a, b) or is_pair(a, b, layer, other))
    }
  }

  @same_as.get_or_insert(layer, Set()).add(other)
  @same_as.get_or_insert(other, Set()).add(layer)
}

pub fn Sequence.uncorrelate(edit self, layer: LayerNumber, other: LayerNumber) {
  claim identical(@covers, old @covers)
  claim every a: LayerNumber {
    every b: LayerNumber {
      @is_correlated(a, b) == ((old self).is_correlated(a, b) and not is_pair(a, b, layer, other))
    }
  }

  unlink(edit @same_as, layer, other)
  unlink(edit @same_as, other, layer)
}

// An emptied set is dropped, so that two sequences which say the same are equal.
fn unlink(edit links: Links, from: LayerNumber, to: LayerNumber) {
  if edit links.get(from) is some(linked) {
    linked.swap_remove(to)
    if linked.is_empty() { links.swap_remove(from) }
  }
}
