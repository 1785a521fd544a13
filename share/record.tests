// Builds records for tests.
import ./sequence { FewLayers, either_way, is_in_order, sequence_of, widened }

pub fn coin(layer: Int, year: Int, is_intrusive: Bool = false) -> Find {
  Find { title: "Coin", layer, year: Year { number: year }, is_intrusive }
}

pub fn laid_by(layer: Int, year: Int) -> Conclusion {
  Conclusion { statement: "Layer {layer} is early", layer, by_year: Year { number: year } }
}

// Each pair is an upper layer and then a lower one. Finds and conclusions are numbered from 1.
pub fn record_of(
  pairs: [(Int, Int)],
  finds: [Find],
  conclusions: [Conclusion] = [],
  same: [(Int, Int)] = [],
) -> Record {
  var record = Record { sequence: sequence_of(pairs, same: same) }
  numbers = (pairs + same).flat_map(pair => [pair.0, pair.1]) + finds.map(find => Int(find.layer))
  for number in numbers { record.layers[number] = Layer { title: "Layer {number}" } }
  for index, find in finds { record.finds[index + 1] = find }
  for index, conclusion in conclusions { record.conclusions[index + 1] = conclusion }
  record
}

// So few years that ties are common, on both sides of AD 1.
type FewYears = Int where -3 <= it <= 3

// What a generated test makes a record from.
pub data Sketch {
  pairs: List<(FewLayers, FewLayers)>,
  coins: List<(FewLayers, FewYears, Bool)>,
  same: List<(FewLayers, FewLayers)>,
}

// The lower number of each pair goes on top, so there's no loop.
pub fn Sketch.relations(self) -> List<(Int, Int)> {
  @pairs.filter(pair => pair.0 != pair.1).map(((a, b)) => (Int(min(a, b)), Int(max(a, b))))
}

// Leaves out each that the server would refuse.
pub fn Sketch.correlations(self) -> List<(Int, Int)> {
  relations = Set.of(@relations()).into_list()
  var kept = List<(Int, Int)>()
  for pair in Set.of(widened(@same)) {
    if is_in_order(relations, kept + [pair]) { kept.push(pair) }
  }

  kept
}

// Every step that the slow model can take.
pub fn Sketch.steps(self) -> List<(Int, Int)> { @relations() + either_way(@correlations()) }

pub fn Sketch.finds(self) -> List<Find> {
  @coins.map(((layer, year, is_intrusive)) => {
    coin(layer, if year == 0 { 4 } else { year }, is_intrusive: is_intrusive)
  })
}

pub fn Sketch.record(self) -> Record { record_of(@relations(), @finds(), same: @correlations()) }
