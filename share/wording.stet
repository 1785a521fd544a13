// Words for how two versions of a record differ, and for why a change to one is refused.
import ./causes { Cause }
import ./changes { DateChange }
import ./dating { DatedRecord }
import ./departures { Fate }
import ./excavation { Site }
import ./phrases { Step }
import ./reasons { Gap }
import ./record { Find, Layer, Record }
import ./sequence { Chain, LayerNumber, Sequence }

// How many finds a reason names, anywhere but in the layer's panel.
const most_named = 3

// Why a date has moved, and the numbers of the finds that it names.
pub data Brief { text: Text, finds: List<Int> }

// Layers that moved for the same reasons get the same words.
pub fn in_brief(
  moved: [DateChange],
  before: DatedRecord,
  after: DatedRecord,
) -> Map<LayerNumber, Brief> {
  all = causes.causes(moved.map(change => change.layer), before, after, most_named + 1)
  Map.of(moved, change => {
    found = all[change.layer]
    named = found[..min(found.size, most_named)]
    var sentences = named.map(cause => reason(cause, change.has_risen))
    if found.size > named.size {
      sentences.push("There are more, which the layer's panel names.")
    }

    finds = named.map(cause => cause.evidence.find_number)
    (change.layer, Brief { text: sentences.join(" "), finds })
  })
}

pub fn reason(cause: Cause, has_risen: Bool) -> Text {
  find = cause.evidence.find
  var sentence = "Find {cause.evidence.find_number}, {find.title}, "
  for i, gap in cause.gaps {
    if i > 0
        and cause.gaps[i - 1].missing_step() is not none
        and gap.missing_step() is some((upper, lower)) {
      link = match (cause.gaps[i - 1], gap) {
        (:no_relation(_, _), :no_relation(_, _)) => "on"
        (_, :no_relation(_, _)) => "as lying on"
        else => "as the same as"
      }

      sentence.add(", {if has_risen { "and" } else { "nor" }} {upper} {link} {lower}")
      continue
    }

    if i > 0 { sentence.add(" and ") }
    sentence.add(if has_risen { gained(gap, find) } else { lost(gap, find) })
  }

  "{sentence}."
}

// The gap was in the old version, and the find is from the new.
fn gained(gap: Gap, find: Find) -> Text {
  match gap {
    :no_find => "made in {find.year} or later, was recorded in layer {find.layer}"
    :intrusive => "is no longer marked as intrusive"
    :earlier_year(year) => "was redated from {year} to {find.year}"
    :other_layer(layer) => "was moved from layer {layer} to {find.layer}"
    :no_relation(upper, lower) =>
      "now counts because layer {upper} was recorded as lying on {lower}"
    :no_correlation(upper, lower) =>
      "now counts because layer {upper} was recorded as the same as {lower}"
  }
}

// The find is from the old version, and the gap is in the new.
fn lost(gap: Gap, find: Find) -> Text {
  match gap {
    :no_find => "was removed from the record"
    :intrusive => "was marked as intrusive"
    :earlier_year(year) => "was redated from {find.year} to {year}"
    :other_layer(layer) => "was moved from layer {find.layer} to {layer}"
    :no_relation(upper, lower) =>
      "stopped counting because layer {upper} is no longer recorded as lying on {lower}"
    :no_correlation(upper, lower) =>
      "stopped counting because layer {upper} is no longer recorded as the same as {lower}"
  }
}

// Lists every difference in what was recorded, whether or not it moved a date.
pub fn amendments(before: Record, after: DatedRecord) -> List<Text> {
  layer_amendments(before, after)
    + step_amendments(:relation, before.sequence, after.record.sequence)
    + step_amendments(:correlation, before.sequence, after.record.sequence)
    + find_amendments(before, after.record)
    + conclusion_amendments(before, after.record)
}

fn layer_amendments(before: Record, after: DatedRecord) -> List<Text> {
  differences(before.layers, after.record.layers, (number, was, now) => match (was, now) {
    (none, some(layer)) => {
      date = if after.year_of(number) is some(year) {
        "is no earlier than {year}"
      } else {
        "has no date"
      }

      "Added layer {number}, {layer.title}, which {date}"
    }
    (some(layer), none) => phrases.removed_layer(number, layer)
    (some(earlier), some(layer)) => phrases.edited_layer(number, earlier, layer)
    (none, none) => never
  })
}

fn step_amendments(kind: Step, before: Sequence, after: Sequence) -> List<Text> {
  only_in(after, kind, before).map(((from, to)) => phrases.recorded_step(kind, from, to))
    + only_in(before, kind, after).map(((from, to)) => phrases.withdrew_step(kind, from, to))
}

// The steps of one kind that `sequence` has and `other` lacks, in order of number.
fn only_in(sequence: Sequence, kind: Step, other: Sequence) -> List<(LayerNumber, LayerNumber)> {
  pairs = match kind {
    :relation => sequence.relations().filter(((from, to)) => not other.lies_on(from, to))
    :correlation =>
      sequence.correlations().filter(((from, to)) => not other.is_correlated(from, to))
  }

  pairs.sorted()
}

fn find_amendments(before: Record, after: Record) -> List<Text> {
  differences(before.finds, after.finds, (number, was, now) => match (was, now) {
    (none, some(find)) => "Added find {number}, {find.in_full()}"
    (some(find), none) => phrases.removed_find(number, find)
    (some(earlier), some(find)) => phrases.edited_find(number, earlier, find)
    (none, none) => never
  })
}

fn conclusion_amendments(before: Record, after: Record) -> List<Text> {
  differences(before.conclusions, after.conclusions, (_, was, now) => match (was, now) {
    (none, some(conclusion)) => phrases.concluded(conclusion)
    (some(conclusion), none) => phrases.withdrew_conclusion(conclusion)
    (some(earlier), some(conclusion)) => phrases.revised(earlier, conclusion)
    (none, none) => never
  })
}

// Describes each entry that was added, removed or edited, in order of number.
fn differences<K: Key + Copy + Ordered, V: Equal + Copy>(
  before: Map<K, V>,
  after: Map<K, V>,
  describe: fn(K, V?, V?) -> Text,
) -> List<Text> {
  numbers = Set.of(before.keys() + after.keys()).into_list().sorted()
  numbers
    .filter(number => before.get(number) != after.get(number))
    .map(number => describe(number, before.get(number), after.get(number)))
}

// Free text that's shown in full. It has `was` if the words that it replaces are shown too.
pub data Passage { key heading: Text, was: Text? = none, now: Text }

// The name and the summary, if they've changed. `before` is none for a first edition.
pub fn site_passages(before: Site?, after: Site) -> List<Passage> {
  Site { name, summary } = after  // A new field won't compile until it's listed here.
  both = [
    Passage { heading: "Name", was: before?.name, now: name },
    Passage { heading: "Summary", was: before?.summary, now: summary },
  ]
  both.filter(passage => passage.was != passage.now)
}

// Each layer's description and find's note that's new or edited, in order of number.
pub fn record_passages(before: Record, after: Record) -> List<Passage> {
  described = after.layers.filter((number, layer) => {
    layer.description != (before.layers.get(number)?.description else "")
  })

  noted =
    after.finds.filter((number, find) => find.note != (before.finds.get(number)?.note else ""))
  descriptions = described.keys().sorted().map(number => Passage {
    heading: "Description of layer {number}, {described[number].title}",
    now: described[number].description,
  })

  notes = noted.keys().sorted().map(number => Passage {
    heading: "Note on find {number}, {noted[number].title}",
    now: noted[number].note,
  })

  descriptions + notes
}

// Says which kind of step leads from one layer of a chain to the next.
pub fn step(sequence: Sequence, upper: LayerNumber, lower: LayerNumber) -> Str {
  if sequence.lies_on(upper, lower) { Step.relation.words } else { Step.correlation.words }
}

// `proposed` is the sequence that would have the loop.
pub fn loop_refusal(chain: Chain, proposed: Sequence) -> Text {
  pairs = List.filled_by(chain.size - 1, i => (chain[i], chain[i + 1]))
  has_correlation = pairs.any(((upper, lower)) => not proposed.lies_on(upper, lower))
  if chain.size <= 2 {
    return "A layer can't {if has_correlation { "be correlated with" } else { "lie on" }} itself."
  }

  steps = if has_correlation {
    clauses = pairs.map(((upper, lower)) => "{step(proposed, upper, lower)} {lower}")
    "{chain[0]} {clauses.join(", which ")}"
  } else {
    chain.map(number => "{number}").join(" above ")
  }

  "That would put layer {chain[0]} above itself: {steps}."
}

// Says that `holder` has the number now, and what became of the layer that a form meant by it.
// Returns none if the number hasn't passed.
pub fn number_refusal(number: LayerNumber, holder: Layer, meant: Fate) -> Text? {
  another = "Layer {number} is now another layer, “{holder.title}”. The one that had that number"
  match meant {
    :kept => none
    :returned => "Layer {number} is now “{holder.title}” again, but another has had that number."
    :corrected(to) => "{another} has been corrected to {to}."
    :removed => "{another} has been removed."
  }
}
