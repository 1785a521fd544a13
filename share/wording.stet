// Words for how two versions of a record differ, and for why a change to one is refused.
import ./changes { DateChange }
import ./dating { DatedRecord }
import ./reasons { Gap }
import ./record { Record }
import ./sequence { Chain }

// Says why a date has moved. Layers that moved for the same reason get the same sentence.
pub fn reason(change: DateChange) -> Text {
  var sentence = "Find {change.evidence.find_number}, {change.evidence.find.title}, "
  for i, gap in change.gaps {
    if i > 0 and change.gaps[i - 1] is :no_relation(_, _) and gap is :no_relation(upper, lower) {
      sentence.add(", {if change.has_risen { "and" } else { "nor" }} {upper} on {lower}")
      continue
    }

    if i > 0 { sentence.add(" and ") }
    sentence.add(if change.has_risen { gained(gap, change) } else { lost(gap, change) })
  }

  "{sentence}."
}

// The gap was in the old version, and the evidence is from the new.
fn gained(gap: Gap, change: DateChange) -> Text {
  find = change.evidence.find
  match gap {
    :no_find => "made in {find.year} or later, was recorded in layer {find.layer}"
    :intrusive => "is no longer marked as intrusive"
    :earlier_year(year) => "was redated from {year} to {find.year}"
    :other_layer(layer) => "was moved from layer {layer} to {find.layer}"
    :no_relation(upper, lower) =>
      "now counts because layer {upper} was recorded as lying on {lower}"
  }
}

// The evidence was in the old version, and the gap is in the new.
fn lost(gap: Gap, change: DateChange) -> Text {
  find = change.evidence.find
  match gap {
    :no_find => "was removed from the record"
    :intrusive => "was marked as intrusive"
    :earlier_year(year) => "was redated from {find.year} to {year}"
    :other_layer(layer) => "was moved from layer {find.layer} to {layer}"
    :no_relation(upper, lower) =>
      "stopped counting because layer {upper} is no longer recorded as lying on {lower}"
  }
}

// Lists every difference in what was recorded, whether or not it moved a date.
pub fn amendments(before: Record, after: DatedRecord) -> List<Text> {
  layer_amendments(before, after)
    + relation_amendments(before, after.record)
    + find_amendments(before, after.record)
    + conclusion_amendments(before, after.record)
}

fn layer_amendments(before: Record, after: DatedRecord) -> List<Text> {
  differences(before.layers, after.record.layers, (number, was, now) => match (was, now) {
    (none, some(layer)) => {
      date = if after.year_of(number) is some(year) {
        "is no earlier than {year}"
      } else {
        "has no date"
      }

      "Added layer {number}, {layer.title}, which {date}"
    }
    (some(layer), none) => "Removed layer {number}, {layer.title}"
    (some(earlier), some(layer)) =>
      "Edited layer {number}, {layer.title}: {layer.edits_since(earlier)}"
    (none, none) => never
  })
}

fn relation_amendments(before: Record, after: Record) -> List<Text> {
  added =
    after.sequence.relations().filter(((upper, lower)) => not before.sequence.lies_on(upper, lower))
  removed =
    before.sequence.relations().filter(((upper, lower)) => not after.sequence.lies_on(upper, lower))
  added.sorted().map(((upper, lower)) => "Recorded that layer {upper} lies on {lower}")
    + removed.sorted().map(((upper, lower)) => "Withdrew that layer {upper} lies on {lower}")
}

fn find_amendments(before: Record, after: Record) -> List<Text> {
  differences(before.finds, after.finds, (number, was, now) => match (was, now) {
    (none, some(find)) => "Added find {number}, {find.in_full()}"
    (some(find), none) => "Removed find {number}, {find.in_full()}"
    (some(earlier), some(find)) => "Edited find {number}, {find.title}: {find.edits_since(earlier)}"
    (none, none) => never
  })
}

fn conclusion_amendments(before: Record, after: Record) -> List<Text> {
  differences(before.conclusions, after.conclusions, (_, was, now) => match (was, now) {
    (none, some(conclusion)) => "Concluded {conclusion.in_full()}"
    (some(conclusion), none) => "Withdrew {conclusion.in_full()}"
    (some(earlier), some(conclusion)) => "Revised {earlier.in_full()} to {conclusion.in_full()}"
    (none, none) => never
  })
}

// Describes each entry that was added, removed or edited, in order of number.
fn differences<K: Key + Copy + Ordered, V: Equal + Copy>(
  before: Map<K, V>,
  after: Map<K, V>,
  describe: fn(K, V?, V?) -> Text,
) -> List<Text> {
  numbers = Set.of(before.keys() + after.keys()).into_list().sorted()
  numbers
    .filter(number => before.get(number) != after.get(number))
    .map(number => describe(number, before.get(number), after.get(number)))
}

pub fn loop_refusal(chain: Chain) -> Text {
  if chain.size <= 2 { return "A layer can't lie on itself." }
  steps = chain.map(number => "{number}").join(" above ")
  "That would put layer {chain[0]} above itself: {steps}."
}
