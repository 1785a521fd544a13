import ./record { Sketch, coin, laid_by, record_of }
import ./sequence { in_or_beneath }

fn resting_years(record: Record) -> List<(Int, Int?)> {
  resting = resting_dates(DatedRecord(record))
  resting.keys().sorted().map(layer => (Int(layer), resting[layer]?.number))
}

test "a date rests on correlations if it would be earlier without them, or there'd be none" {
  record = record_of([(1, 2), (2, 3)], [coin(3, 50), coin(4, 120)], same: [(2, 4), (4, 5)])
  expect resting_years(record) == [(1, 50), (2, 50), (5, none)]
}

test "a date whose chain has a correlation doesn't rest on it if another find gives the same year" {
  record = record_of([], [coin(2, 100), coin(1, 100)], same: [(1, 2)])
  expect DatedRecord(record).dates[1].chain == [1, 2] and resting_years(record).is_empty()
}

test "a conclusion that's overturned either way doesn't rest on correlations, though its date does" {
  dated = DatedRecord(record_of([], [coin(1, 80), coin(2, 120)], same: [(1, 2)]))
  expect [79, 80, 119, 120].map(year => would_stand(laid_by(1, year), dated, resting_dates(dated)))
    == [false, true, true, false]
}

// A slow model: the layer's date, if these are all the steps that there are.
fn year_by(steps: [(Int, Int)], layer: Int, sketch: Sketch) -> Int? {
  beneath = in_or_beneath(steps, layer)
  counted = sketch.finds().filter(find => beneath.has(find.layer) and not find.is_intrusive)
  counted.map(find => find.year.number).max()
}

test "just what the slow model says rests on correlations does" (sketch: Sketch) {
  (dated, steps) = (DatedRecord(sketch.record()), sketch.steps())
  resting = resting_dates(dated)
  for layer in 1..=7 {
    (year, without) = (year_by(steps, layer, sketch), year_by(sketch.relations(), layer, sketch))
    expect resting.has(layer) == (year != without)
    if resting.has(layer) { expect resting[layer]?.number == without }
    for needed in [-4, -2, -1, 1, 3, 4] {
      expect would_stand(laid_by(layer, needed), dated, resting)
        == ((without else Int.min_value()) <= needed < (year else Int.min_value()))
    }
  }
}
