// What a change would do, worked out on the page before anything is saved.
import ../../share/changes
import ../../share/dating { DatedRecord }
import ../../share/record { Conclusion, Find, Record }
import ../../share/sequence { LayerNumber }
import ../../share/wording
import ../../share/year { Year }
import ./changes_section { MovedDates }

// `proposed` is the record as it would be, or none until enough has been typed.
pub view Impact(dated: DatedRecord, proposed: Record?) {
  live after = proposed.map(record => DatedRecord(record))

  if @after is some(after) { <Effects before={dated} after={after}/> }
}

// The warning of a loop is only as fresh as the screen, so the server still decides.
pub view ImpactOrLoop(dated: DatedRecord, proposed: Record?) {
  if proposed?.sequence is some(sequence)
      and sequence.new_loop(dated.record.sequence) is some(chain) {
    <p class="alert danger loop" role="status">{wording.loop_refusal(chain, sequence)}</p>
  } else {
    <Impact dated={dated} proposed={proposed}/>
  }
}

view Effects(before: DatedRecord, after: DatedRecord) {
  live moved = changes.date_changes(before, after)
  live overturned = changes.overturned(before, after)
  live restored = changes.restored(before, after)

  <div class="impact" class.overturns={not @overturned.is_empty()}>
    <p class="impact-headline" role="status">{headline(before, after)}</p>
    for _, it in @overturned {
      <Statement conclusion={it.conclusion} label="Overturns" tone="danger"/>
    }
    for _, it in @restored {
      <Statement conclusion={it} label="Restores" tone="success"/>
    }
    // A link would leave the form behind.
    if not @moved.is_empty() {
      <MovedDates moved={@moved} after={after} has_links={false}/>
    }
  </div>
}

view Statement(conclusion: Conclusion, label: Str, tone: Literal) {
  <p class="impact-conclusion">
    <span class="badge {tone}">{label}</span>" {conclusion.statement}"
  </p>
}

pub fn headline(before: DatedRecord, after: DatedRecord) -> Text {
  moved = changes.date_changes(before, after).size
  if moved == 0 { return "This would move no dates." }
  overturned = changes.overturned(before, after).size
  falls = if overturned == 0 {
    "no conclusions"
  } else {
    overturned.with_noun("conclusion", "conclusions")
  }

  "This would move {moved.with_noun("date", "dates")} and overturn {falls}."
}

// The record with a find put in the place of find `number`, or added if that's none. Only what
// bears on dates is asked for, so that a preview needn't wait for the rest of a form.
pub fn with_find(
  take record: Record,
  number: Int?,
  layer: LayerNumber,
  year: Year,
  is_intrusive: Bool,
) -> Record {
  unused = (record.finds.keys().max() else 0) + 1
  record.finds[number else unused] = Find { title: "this one", layer, year, is_intrusive }
  record
}

// Lets anyone try a find in a layer.
pub view WhatIf(dated: DatedRecord, layer: LayerNumber) {
  var typed = ""
  live year = Year.read(@typed)

  <section>
    <h3>"What if?"</h3>
    <label>
      "Suppose it held a find made in"
      <input value={edit @typed} placeholder="AD 270" autocomplete="off" data-never-store=""/>
    </label>
    if @year is none and not @typed.is_blank() {
      <p class="muted">"Enter a year, such as AD 120 or 55 BC."</p>
    }
    <Impact
      dated={dated}
      proposed={@year.map(it => with_find(dated.record, none, layer, it, is_intrusive: false))}
    />
  </section>
}
