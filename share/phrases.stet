// The words for one change to a record, wherever the journal and the amendments tell it alike. They
// differ on a new layer or find, so each has its own words for those.
import ./record { Conclusion, Find, Layer }
import ./sequence { LayerNumber }

// The two kinds of step from one layer to another.
pub table Step | words: Str {
  relation     | "lies on"
  correlation  | "is the same as"
}

pub fn recorded_step(step: Step, from: LayerNumber, to: LayerNumber) -> Text {
  "Recorded that layer {from} {step.words} {to}"
}

pub fn withdrew_step(step: Step, from: LayerNumber, to: LayerNumber) -> Text {
  "Withdrew that layer {from} {step.words} {to}"
}

pub fn edited_layer(number: LayerNumber, was: Layer, now: Layer) -> Text {
  "Edited layer {number}, {now.title}: {now.edits_since(was)}"
}

pub fn removed_layer(number: LayerNumber, layer: Layer) -> Text {
  "Removed layer {number}, {layer.title}"
}

pub fn edited_find(number: Int, was: Find, now: Find) -> Text {
  "Edited find {number}, {now.title}: {now.edits_since(was)}"
}

pub fn removed_find(number: Int, find: Find) -> Text { "Removed find {number}, {find.in_full()}" }

pub fn concluded(conclusion: Conclusion) -> Text { "Concluded {conclusion.in_full()}" }

pub fn revised(was: Conclusion, now: Conclusion) -> Text {
  "Revised {was.in_full()} to {now.in_full()}"
}

pub fn withdrew_conclusion(conclusion: Conclusion) -> Text { "Withdrew {conclusion.in_full()}" }
