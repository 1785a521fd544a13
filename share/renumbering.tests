import ./dating { DatedRecord }
import ./record { Sketch, coin, laid_by, record_of }
import ./sequence { FewLayers, sequence_of }

test "a layer takes all that's attached to it to its new number, and no words are rewritten" {
  finds = [coin(3, 50), coin(21, 90), coin(21, 300, is_intrusive: true)]
  before = record_of([(1, 21), (21, 3)], finds, conclusions: [laid_by(21, 96)], same: [(21, 12)])
  after = renumbered(before, 21, 2)
  expect after.layers.keys() == [1, 2, 3, 12] and after.layers[2].title == "Layer 21"
  expect after.sequence == sequence_of([(1, 2), (2, 3)], same: [(2, 12)])
  expect after.finds.into_list()
    == [(1, coin(3, 50)), (2, coin(2, 90)), (3, coin(2, 300, is_intrusive: true))]
  expect after.conclusions[1] == Conclusion { ..laid_by(21, 96), layer: 2 }
}

test "every date keeps its find and its chain, and correcting it back restores the record" (
  sketch: Sketch,
  from: FewLayers,
) {
  before = DatedRecord(sketch.record())
  after = DatedRecord(renumbered(before.record, from, 99))
  expect not after.record.layers.has(from) and not after.record.layers_in_use().has(from)
  expect after.dates.size == before.dates.size
  for _, evidence in before.dates {
    chain = evidence.chain.map(layer => if layer == from { LayerNumber(99) } else { layer })
    expect after.dates[chain[0]].chain == chain
    expect after.dates[chain[0]].find_number == evidence.find_number
  }

  expect renumbered(after.record, 99, from) == before.record
}
