// Which dates and conclusions differ between two versions of a record. The same comparison serves
// two editions, the unpublished work, and a find that's still being typed.
import ./dating { DatedRecord }
import ./record { Conclusion }
import ./sequence { LayerNumber }
import ./year { Year }

pub data DateChange { key layer: LayerNumber, was: Year?, now: Year?, has_risen: Bool }

// Covers the layers that are in both versions, in order of number.
pub fn date_changes(before: DatedRecord, after: DatedRecord) -> List<DateChange> {
  claim every layer, _ in after.record.layers {
    if before.record.layers.has(layer) and before.year_of(layer) != after.year_of(layer) {
      any change in result { change.layer == layer }
    }
  }

  claim every change in result {
    change.was != change.now
      and change.was == before.year_of(change.layer)
      and change.now == after.year_of(change.layer)
      and change.has_risen == is_dated_later(change.layer, after, before)
  }

  // No layer comes twice, and none that only one version has, so the list's size can be shown.
  claim every j in 0..result.size {
    every i in 0..j { result[i].layer < result[j].layer }
  }

  claim every change in result {
    before.record.layers.has(change.layer) and after.record.layers.has(change.layer)
  }

  in_both = after.record.layers.keys().filter(layer => before.record.layers.has(layer))
  layers = in_both.sorted()
  prove every j in 0..layers.size {
    every i in 0..j { layers[i] < layers[j] }
  }

  var found = List<DateChange>()
  for at, layer in layers {
    invariant every i in 0..at {
      before.year_of(layers[i]) == after.year_of(layers[i])
        or any change in found { change.layer == layers[i] }
    }

    invariant every change in found { at > 0 and change.layer <= layers[at - 1] }

    (was, now) = (before.year_of(layer), after.year_of(layer))
    if was == now { continue }
    has_risen = now is some(year) and before.predates(layer, year)
    found.push(DateChange { layer, was, now, has_risen })
  }

  found
}

// The conclusions that readers are told are overturned, by number, so none can come twice.
pub fn overturned(before: DatedRecord, after: DatedRecord) -> Map<Int, Conclusion> {
  claim every number: Int { result.get(number) == as_overturned(number, before, after) }

  // Whoever would now find a conclusion overturned is told, unless they'd already have found it so.
  claim every number: Int {
    if stands_in(before, number) != false and stands_in(after, number) == false {
      result.get(number) == after.record.conclusions.get(number)
    }
  }

  // Nothing is called overturned unless a find is against it, and either it's new, its layer's date
  // has risen or it stood before it was revised.
  claim every number, conclusion in result {
    not allows(after, conclusion)
      and (stands_in(before, number) is none
        or is_dated_later(conclusion.layer, after, before)
        or (stands_in(before, number) == true
          and before.record.conclusions.get(number) != conclusion))
  }

  var fallen = before.record.conclusions.filter((_, conclusion) => falls(conclusion, before, after))
  newer = after.record.conclusions.filter((number, conclusion) => {
    if before.record.conclusions.get(number) is some(earlier)
        and dating.against(earlier, before.dates) is not none {
      before.record.layers.has(conclusion.layer) and falls(conclusion, before, after)
    } else {
      dating.against(conclusion, after.dates) is not none
    }
  })

  spec older = fallen
  for number, conclusion in newer {
    invariant every other: Int {
      fallen.get(other)
        == if newer.has(other) and not _rest.has(other) {
          newer.get(other)
        } else {
          older.get(other)
        }
    }

    fallen[number] = conclusion
  }

  fallen
}

spec fn as_overturned(number: Int, before: DatedRecord, after: DatedRecord) -> Conclusion? {
  // It's new or stood as it was written then, and is overturned as it's written now.
  if stands_in(before, number) != false and stands_in(after, number) == false {
    return after.record.conclusions.get(number)
  }

  // It's been withdrawn, or revised so that it stands, but a reader may have relied on it.
  if before.record.conclusions.get(number) is some(older)
      and allows(before, older)
      and not allows(after, older) {
    return older
  }

  // It was overturned, but has been revised so that the old dates would have allowed it. A new
  // layer had no old date, so that doesn't count.
  newer = after.record.conclusions.get(number) else return none
  is_overturned =
    before.record.layers.has(newer.layer) and allows(before, newer) and not allows(after, newer)
  if is_overturned { newer } else { none }
}

// The conclusions that were overturned, and that the new dates allow again, by number. One that
// only stands because it was revised doesn't count.
pub fn restored(before: DatedRecord, after: DatedRecord) -> Map<Int, Conclusion> {
  claim every number: Int { result.get(number) == as_restored(number, before, after) }

  // Nothing is said to stand again unless its layer's date has fallen, or if it's called
  // overturned.
  claim every number, conclusion in result {
    is_dated_later(conclusion.layer, before, after) and as_overturned(number, before, after) is none
  }

  after.record.conclusions.filter((number, conclusion) => {
    before.record.conclusions.get(number) is some(earlier)
      and dating.against(earlier, before.dates) is not none
      and falls(conclusion, after, before)
  })
}

spec fn as_restored(number: Int, before: DatedRecord, after: DatedRecord) -> Conclusion? {
  older = before.record.conclusions.get(number) else return none
  newer = after.record.conclusions.get(number) else return none
  stands_again = not allows(before, older) and not allows(before, newer) and allows(after, newer)
  if stands_again { newer } else { none }
}

spec fn allows(dated: DatedRecord, conclusion: Conclusion) -> Bool {
  if dated.year_of(conclusion.layer) is some(year) { year.number <= conclusion.by_year.number }
}

// The verdict that a version gives on its own conclusion, or none if it has no such conclusion.
spec fn stands_in(dated: DatedRecord, number: Int) -> Bool? {
  allows(dated, try dated.record.conclusions.get(number))
}

spec fn is_dated_later(layer: LayerNumber, dated: DatedRecord, other: DatedRecord) -> Bool {
  dated.year_of(layer) is some(year)
    and not dating.is_no_older_than(other.dates, layer, year.number)
}

fn falls(conclusion: Conclusion, from: DatedRecord, to: DatedRecord) -> Bool {
  dating.against(conclusion, from.dates) is none
    and dating.against(conclusion, to.dates) is not none
}
