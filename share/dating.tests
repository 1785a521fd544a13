import ./record { Sketch, coin, laid_by, record_of }
import ./sequence { in_or_beneath }

fn years(record: Record) -> List<Int?> {
  dates = earliest_dates(record)
  record.layers.keys().sorted().map(layer => dates.get(layer)?.find.year.number)
}

test "a floor is no older than the coin beneath it, and what's under the coin isn't dated" {
  record = record_of([(1, 2), (2, 3), (3, 4)], [coin(3, 120)])
  expect years(record) == [120, 120, 120, none]
  expect earliest_dates(record).get(1)?.chain == [1, 2, 3]
}

test "an old coin in a late layer doesn't make it any earlier" {
  expect years(record_of([(1, 2)], [coin(1, -50), coin(2, 300)])) == [300, 300]
}

test "years BC run backward" {
  expect years(record_of([(1, 2)], [coin(1, -200), coin(2, -55), coin(2, -100)])) == [-55, -55]
}

test "a find that slipped in later dates neither its layer nor those above" {
  finds = [coin(2, 1900, is_intrusive: true), coin(2, 70)]
  expect years(record_of([(1, 2)], finds)) == [70, 70]
}

test "a date doesn't cross to a layer alongside" {
  record = record_of([(1, 2), (1, 3), (2, 4), (3, 4)], [coin(2, 300), coin(4, 50)])
  expect years(record) == [300, 300, 50, 50]
}

test "a find dates its whole deposit and all above that, but nothing beneath" {
  columns = [(1, 2), (2, 3), (11, 12), (12, 13)]
  record = record_of(columns, [coin(3, 50), coin(13, 120)], same: [(2, 12)])
  expect years(record) == [120, 120, 50, 120, 120, 120]
  expect earliest_dates(record).get(1)?.chain == [1, 2, 12, 13]
}

test "a tie goes to the first find recorded, even if that one counts through a correlation" {
  record = record_of([], [coin(2, 100), coin(1, 100)], same: [(1, 2)])
  expect earliest_dates(record).get(1)?.find_number == 1
}

test "of two finds from one year, the first that was recorded is cited" {
  record = record_of([(1, 2), (1, 3)], [coin(3, 100), coin(2, 100)])
  expect earliest_dates(record).get(1)?.find_number == 1
}

test "a conclusion stands up to the very year that it needs, and while its layer has no date" {
  dates = earliest_dates(record_of([(1, 2), (2, 3)], [coin(2, 61)]))
  expect against(laid_by(1, 61), dates) is none and against(laid_by(3, -900), dates) is none
  expect against(laid_by(1, 60), dates)?.chain == [1, 2]
}

test "every date is the slow model's" (sketch: Sketch) {
  dates = earliest_dates(sketch.record())
  steps = sketch.steps()
  for layer in 1..=7 {
    beneath = in_or_beneath(steps, layer)
    sealed = sketch.finds().filter(find => beneath.has(find.layer) and not find.is_intrusive)
    expect dates.get(layer)?.find.year.number == sealed.map(find => find.year.number).max()
  }
}
