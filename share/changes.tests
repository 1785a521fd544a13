import ./record { Sketch, coin, laid_by, record_of }

const column = [(1, 2), (2, 3)]

fn gaps_by_layer(before: Record, after: Record) -> List<(Int, List<Gap>)> {
  date_changes(DatedRecord(before), DatedRecord(after))
    .map(change => (Int(change.layer), change.gaps))
}

test "a new find moves the dates above it, but not one that was already later" {
  before = record_of(column, [coin(1, 300), coin(3, 50)])
  after = record_of(column, [coin(1, 300), coin(3, 50), coin(2, 200)])
  [change] = date_changes(DatedRecord(before), DatedRecord(after)) else panic("one date moves")
  expect (change.layer, change.was?.number, change.now?.number) == (2, 50, 200)
  expect change.has_risen and change.evidence.find_number == 3 and change.gaps == [:no_find]
}

test "a date that falls is explained by what became of its evidence" {
  before = record_of(column, [coin(2, 200)])
  marked = record_of(column, [coin(2, 200, is_intrusive: true)])
  expect gaps_by_layer(before, marked) == [(1, [:intrusive]), (2, [:intrusive])]
  expect gaps_by_layer(before, record_of(column, [coin(1, 200)])) == [(2, [:other_layer(1)])]
  expect gaps_by_layer(before, record_of([(1, 3), (2, 3)], [coin(2, 200)]))
    == [(1, [:no_relation(1, 2)])]
}

test "an edit that made no difference to a layer isn't given as a reason" {
  (before, after) = (record_of(column, [coin(2, 100)]), record_of(column, [coin(3, 200)]))
  redated = Gap.earlier_year(Year { number: 100 })
  expect gaps_by_layer(before, after)
    == [(1, [redated]), (2, [redated]), (3, [redated, :other_layer(2)])]
}

test "new evidence for the same year isn't a change of date" {
  expect gaps_by_layer(
    record_of([(1, 2)], [coin(2, 100)]),
    record_of([(1, 2)], [coin(2, 90), coin(2, 100)]),
  ).is_empty()
}

test "an overturned conclusion is reported even if it's quietly revised or withdrawn" {
  before =
    DatedRecord(record_of(column, [coin(3, 50)], [laid_by(1, 60), laid_by(3, 60), laid_by(2, 10)]))
  var now = record_of(
    column,
    [coin(3, 50), coin(2, 70)],
    [laid_by(1, each(60, 65, 90)), laid_by(3, 60), laid_by(2, 10)],
  )
  if each(true, false) { now.conclusions.swap_remove(1) }
  expect overturned(before, DatedRecord(now)) == [laid_by(1, 60)]
}

test "a conclusion stands again when the find against it turns out to be intrusive" {
  before = DatedRecord(record_of(column, [coin(2, 70)], [laid_by(1, 60), laid_by(1, 80)]))
  after = DatedRecord(
    record_of(column, [coin(2, 70, is_intrusive: true)], [laid_by(1, 60), laid_by(1, 80)])
  )
  expect restored(before, after) == [laid_by(1, 60)] and overturned(before, after).is_empty()
}

test "a conclusion that was never overturned doesn't stand again, however it's revised" {
  before = DatedRecord(record_of(column, [coin(2, 70)], [laid_by(1, 80)]))
  expect restored(before, DatedRecord(record_of(column, [coin(2, 40)], [laid_by(1, 60)])))
    .is_empty()
}

test "comparing the other way round gives the same layers and reasons" (a: Sketch, b: Sketch) {
  expect gaps_by_layer(a.record(), b.record()) == gaps_by_layer(b.record(), a.record())
}
