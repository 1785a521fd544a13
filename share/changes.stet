// Which dates and conclusions differ between two versions of a record. The same comparison serves
// two editions, the unpublished work, and a find that's still being typed.
part changes_spec

import ./dating { DatedRecord }
import ./record { Conclusion }
import ./sequence { LayerNumber }
import ./year { Year }

pub data DateChange { key layer: LayerNumber, was: Year?, now: Year?, has_risen: Bool }

// Covers the layers that are in both versions, in order of number.
pub fn date_changes(before: DatedRecord, after: DatedRecord) -> List<DateChange> {
  claim every layer, _ in after.record.layers {
    if before.record.layers.has(layer) and before.year_of(layer) != after.year_of(layer) {
      any change in result { change.layer == layer }
    }
  }

  claim every change in result {
    change.was != change.now
      and change.was == before.year_of(change.layer)
      and change.now == after.year_of(change.layer)
      and change.has_risen == is_dated_later(change.layer, after, before)
  }

  // No layer comes twice, and none that only one version has, so the list's size can be shown.
  claim every j in 0..result.size {
    every i in 0..j { result[i].layer < result[j].layer }
  }

  claim every change in result {
    before.record.layers.has(change.layer) and after.record.layers.has(change.layer)
  }

  in_both = after.record.layers.keys().filter(layer => before.record.layers.has(layer))
  layers = in_both.sorted()
  prove every j in 0..layers.size {
    every i in 0..j { layers[i] < layers[j] }
  }

  var found = List<DateChange>()
  for at, layer in layers {
    invariant every i in 0..at {
      before.year_of(layers[i]) == after.year_of(layers[i])
        or any change in found { change.layer == layers[i] }
    }

    invariant every change in found { at > 0 and change.layer <= layers[at - 1] }

    (was, now) = (before.year_of(layer), after.year_of(layer))
    if was == now { continue }
    found.push(DateChange { layer, was, now, has_risen: has_risen(layer, before, after) })
  }

  found
}

// What readers are told has overturned a conclusion. If its layer's date hasn't risen, or the layer
// is new, it's the conclusion's own wording that has changed, or that is new.
pub type Ground = risen_date | new_wording

// `conclusion` is the wording that's overturned, which is the later one if both are.
pub data Overturning { conclusion: Conclusion, ground: Ground }

// The conclusions that readers are told are overturned, by number, so none can come twice. Those
// whose old wording has just been overturned come first.
pub fn overturned(before: DatedRecord, after: DatedRecord) -> Map<Int, Overturning> {
  claim every number: Int {
    result.get(number)?.conclusion == as_overturned(number, before, after)
  }

  // Whoever would now find a conclusion overturned is told, unless they'd already have found it so.
  claim every number: Int {
    if stands_in(before, number) != false and stands_in(after, number) == false {
      result.get(number)?.conclusion == after.record.conclusions.get(number)
    }
  }

  // Nothing is called overturned unless a find is against it, and either it's new, its layer's date
  // has risen or it stood before it was revised.
  claim every number, it in result {
    not allows(after, it.conclusion)
      and (stands_in(before, number) is none
        or is_dated_later(it.conclusion.layer, after, before)
        or (stands_in(before, number) == true
          and before.record.conclusions.get(number) != it.conclusion))
  }

  claim every _, it in result {
    (it.ground is :risen_date)
      == (before.record.layers.has(it.conclusion.layer)
        and is_dated_later(it.conclusion.layer, after, before))
  }

  first = before.record.conclusions.filter((_, earlier) => falls(earlier, before, after))
  numbers = Set.of(first.keys() + after.record.conclusions.keys())
  var found = Map<Int, Overturning>()
  for number in numbers {
    invariant every other: Int {
      found.get(other)?.conclusion
        == if numbers.has(other) and not _rest.has(other) {
          as_overturned(other, before, after)
        } else {
          none
        }
    }

    conclusion = newly_overturned(number, before, after)
      else overturned_but_dropped(number, before, after)
      else overturned_again(number, before, after)
      else continue
    found[number] = Overturning { conclusion, ground: ground_of(conclusion, before, after) }
  }

  found
}

// The first way: it's new or it stood, and it's overturned as it's now written.
fn newly_overturned(number: Int, before: DatedRecord, after: DatedRecord) -> Conclusion? {
  later = try after.record.conclusions.get(number)
  is_overturned = dating.against(later, after.dates) is not none
  if is_overturned and not was_overturned(number, before) { later } else { none }
}

// The second: the new dates overturn its old wording, which has been withdrawn or revised.
fn overturned_but_dropped(number: Int, before: DatedRecord, after: DatedRecord) -> Conclusion? {
  earlier = try before.record.conclusions.get(number)
  if falls(earlier, before, after) { earlier } else { none }
}

// The third: it was overturned, and has been revised to fit an old date that has risen again.
fn overturned_again(number: Int, before: DatedRecord, after: DatedRecord) -> Conclusion? {
  later = try after.record.conclusions.get(number)
  is_again = was_overturned(number, before)
    and before.record.layers.has(later.layer)
    and falls(later, before, after)
  if is_again { later } else { none }
}

fn ground_of(conclusion: Conclusion, before: DatedRecord, after: DatedRecord) -> Ground {
  layer = conclusion.layer
  if before.record.layers.has(layer) and has_risen(layer, before, after) {
    :risen_date
  } else {
    :new_wording
  }
}

// The conclusions that were overturned, and that the new dates allow again, by number. One that
// only stands because it was revised doesn't count.
pub fn restored(before: DatedRecord, after: DatedRecord) -> Map<Int, Conclusion> {
  claim every number: Int { result.get(number) == as_restored(number, before, after) }

  // Nothing is said to stand again unless its layer's date has fallen, or if it's called
  // overturned.
  claim every number, conclusion in result {
    is_dated_later(conclusion.layer, before, after) and as_overturned(number, before, after) is none
  }

  after.record.conclusions.filter((number, conclusion) => {
    was_overturned(number, before) and falls(conclusion, after, before)
  })
}

fn has_risen(layer: LayerNumber, before: DatedRecord, after: DatedRecord) -> Bool {
  after.year_of(layer) is some(year) and before.predates(layer, year)
}

fn was_overturned(number: Int, before: DatedRecord) -> Bool {
  before.record.conclusions.get(number) is some(earlier)
    and dating.against(earlier, before.dates) is not none
}

// The dates of `from` allow this wording, and those of `to` don't.
fn falls(conclusion: Conclusion, from: DatedRecord, to: DatedRecord) -> Bool {
  dating.against(conclusion, from.dates) is none
    and dating.against(conclusion, to.dates) is not none
}
