// What the claims in changes.stet mean. None of this calls the code there, so that a slip in one
// can't change the other.
part of changes

spec fn as_overturned(number: Int, before: DatedRecord, after: DatedRecord) -> Conclusion? {
  // It's new or stood as it was written then, and is overturned as it's written now.
  if stands_in(before, number) != false and stands_in(after, number) == false {
    return after.record.conclusions.get(number)
  }

  // It's been withdrawn, or revised so that it stands, but a reader may have relied on it.
  if before.record.conclusions.get(number) is some(older)
      and allows(before, older)
      and not allows(after, older) {
    return older
  }

  // It was overturned, but has been revised so that the old dates would have allowed it. A new
  // layer had no old date, so that doesn't count.
  newer = after.record.conclusions.get(number) else return none
  is_overturned =
    before.record.layers.has(newer.layer) and allows(before, newer) and not allows(after, newer)
  if is_overturned { newer } else { none }
}

spec fn as_restored(number: Int, before: DatedRecord, after: DatedRecord) -> Conclusion? {
  older = before.record.conclusions.get(number) else return none
  newer = after.record.conclusions.get(number) else return none
  stands_again = not allows(before, older) and not allows(before, newer) and allows(after, newer)
  if stands_again { newer } else { none }
}

spec fn allows(dated: DatedRecord, conclusion: Conclusion) -> Bool {
  if dated.year_of(conclusion.layer) is some(year) { year.number <= conclusion.by_year.number }
}

// The verdict that a version gives on its own conclusion, or none if it has no such conclusion.
spec fn stands_in(dated: DatedRecord, number: Int) -> Bool? {
  allows(dated, try dated.record.conclusions.get(number))
}

spec fn is_dated_later(layer: LayerNumber, dated: DatedRecord, other: DatedRecord) -> Bool {
  dated.year_of(layer) is some(year)
    and not dating.is_no_older_than(other.dates, layer, year.number)
}
