// Drawing a conclusion, revising it and withdrawing it.
import calls { Edit }
import editing { Draft }
import widgets/dialog
import ../../share/dating { DatedRecord }
import ../../share/record { Conclusion }
import ../../share/sequence { LayerNumber }
import ../../src/conclusions { NumberedConclusion }
import ./forms { LayerField }
import ./layout { Field, FormButtons }

pub view NewConclusionForm(
  code: Text,
  numbering: forms.numbering,
  dated: DatedRecord,
  layer: LayerNumber?,
  on.close,
) {
  var draft = Draft<Conclusion>.blank()
    .preset((edit new) => if layer is some(number) { new.layer.set(number) })

  fn save(conclusion: Conclusion) {
    await numbering.save(known => await Server.conclusions.add(code, conclusion, known: known))
    on.close()
  }

  <form edits={edit @draft} key={1} on.submit={await save(form)}>
    <ConclusionFields dated={dated} conclusion={edit @draft}/>
    <FormButtons submit="Save conclusion" on.cancel={on.close()}/>
  </form>
}

pub view ConclusionEditor(
  code: Text,
  numbering: forms.numbering,
  dated: DatedRecord,
  number: Int,
  conclusion: Conclusion,
  on.close,
) {
  var draft = Draft.of(conclusion)
  live decision = calls.deciding_on(NumberedConclusion { number, conclusion })

  fn withdraw() {
    detail = "Editions that have it will keep it, and the next will say that it was withdrawn."
    if await dialog.confirm(
      "Withdraw this conclusion?",
      detail: detail,
      accept: "Withdraw",
      is_destructive: true,
    ) {
      await numbering.save(
        known => await Server.conclusions.withdraw(code, @decision.seen, known: known)
      )
      await on.close()
    }
  }

  fn save(change: Edit<Conclusion>) {
    await numbering.save(
      known => await Server.conclusions.update(code, number, change, known: known)
    )
    on.close()
  }

  <form edits={edit @draft} key={number} on.submit={await save(form)}>
    <ConclusionFields dated={dated} conclusion={edit @draft}/>
    <FormButtons submit="Save conclusion" on.cancel={on.close()}>
      <button type="button" class="ghost removal" on.click={await withdraw()}>
        "Withdraw conclusion"
      </button>
    </FormButtons>
  </form>
}

view ConclusionFields(dated: DatedRecord, edit conclusion: Draft<Conclusion>) {
  <label>
    "What you conclude"
    <textarea
      value={edit @conclusion.statement}
      placeholder="The shop burned down in Boudica's revolt."
      required
      autofocus
    ></textarea>
  </label>
  <div class="pair">
    <LayerField label="That needs layer" record={dated.record} value={edit @conclusion.layer}/>
    <Field
      label="To have been laid down by"
      value={edit @conclusion.by_year}
      placeholder="AD 61"
      autocomplete="off"
      required
    />
  </div>
  if @conclusion.value() is some(typed) and dating.against(typed, dated.dates) is some(evidence) {
    <p class="alert warning" role="status">
      "Find {evidence.find_number}, {evidence.find.in_full()}, already overturns this."
    </p>
  }
}
