// Gives a layer another number, and changes nothing else.
import ./record { Conclusion, Find, Record }
import ./sequence { LayerNumber, Links, Sequence }

// The two numbers change places, so that no two layers can ever be merged. For a correction, no
// layer has the second. Everything keeps its order, which decides between equally short chains.
pub fn renumbered(record: Record, from: LayerNumber, to: LayerNumber) -> Record {
  // A new field won't compile until it's listed here.
  Record { layers, sequence: Sequence { covers, same_as }, finds, conclusions } = record
  Record {
    layers: Map.of(layers.keys(), number => (swapped(number, from, to), layers[number])),
    sequence: Sequence { covers: relinked(covers, from, to), same_as: relinked(same_as, from, to) },
    finds: Map.of(finds.keys(), number => {
      (number, Find { ..finds[number], layer: swapped(finds[number].layer, from, to) })
    }),
    conclusions: Map.of(conclusions.keys(), number => {
      (
        number,
        Conclusion { ..conclusions[number], layer: swapped(conclusions[number].layer, from, to) },
      )
    }),
  }
}

fn relinked(links: Links, from: LayerNumber, to: LayerNumber) -> Links {
  Map.of(links.keys(), layer => {
    (swapped(layer, from, to), Set.of(links[layer].keys().map(other => swapped(other, from, to))))
  })
}

fn swapped(layer: LayerNumber, from: LayerNumber, to: LayerNumber) -> LayerNumber {
  if layer == from { to } else if layer == to { from } else { layer }
}
