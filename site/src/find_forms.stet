// Recording a find and editing it. Both show what it would overturn, as it's typed.
import calls { Edit }
import editing { Draft }
import widgets/dialog
import widgets/toasts
import ../../share/dating { DatedRecord }
import ../../share/record { Find, FindKind, Record }
import ../../share/sequence { LayerNumber }
import ../../src/finds { NumberedFind }
import ./forms { LayerField }
import ./impact { Impact }
import ./layout { Field, FormButtons }

pub view NewFindForm(
  code: Text,
  numbering: forms.numbering,
  dated: DatedRecord,
  layer: LayerNumber?,
  on.close,
) {
  var draft =
    Draft<Find>.blank().preset((edit new) => if layer is some(number) { new.layer.set(number) })

  fn save(find: Find) {
    await numbering.save(known => await Server.finds.add(code, find, known: known))
    toasts.show("The find is recorded.", kind: :success)
    on.close()
  }

  <form edits={edit @draft} key={1} on.submit={await save(form)}>
    <FindFields dated={dated} number={none} find={edit @draft}/>
    <FormButtons submit="Save find" on.cancel={on.close()}/>
  </form>
}

pub view FindEditor(
  code: Text,
  numbering: forms.numbering,
  dated: DatedRecord,
  number: Int,
  find: Find,
  on.close,
) {
  var draft = Draft.of(find)
  live decision = calls.deciding_on(NumberedFind { number, find })

  fn remove() {
    effect = impact.headline(dated, DatedRecord(without_find(dated.record, number)))
    detail = "{effect} If it slipped in later, mark it as intrusive instead."
    if await dialog.confirm(
      "Remove find {number}?",
      detail: detail,
      accept: "Remove",
      is_destructive: true,
    ) {
      await numbering.save(known => await Server.finds.remove(code, @decision.seen, known: known))
      await on.close()
    }
  }

  fn save(change: Edit<Find>) {
    await numbering.save(known => await Server.finds.update(code, number, change, known: known))
    on.close()
  }

  <form edits={edit @draft} key={number} on.submit={await save(form)}>
    <FindFields dated={dated} number={number} find={edit @draft}/>
    <FormButtons submit="Save find" on.cancel={on.close()}>
      <button type="button" class="ghost removal" on.click={await remove()}>"Remove find"</button>
    </FormButtons>
  </form>
}

// `number` is none for a new find.
view FindFields(dated: DatedRecord, number: Int?, edit find: Draft<Find>) {
  live proposed = match (@find.layer.value(), @find.year.value()) {
    (some(layer), some(year)) if dated.record.layers.has(layer) => {
      some(
        impact.with_find(
          dated.record,
          number,
          layer,
          year,
          is_intrusive: @find.is_intrusive.value() == true,
        )
      )
    }
    else => none
  }

  <div class="pair">
    <Field
      label="What it is"
      value={edit @find.title}
      placeholder="As of Nero"
      autocomplete="off"
      required
      autofocus
    />
    <label>
      "Kind"
      <select value={edit @find.kind}>
        for kind in FindKind.all { <option value={kind.name}>{kind.title}</option> }
      </select>
    </label>
    <LayerField label="Found in layer" record={dated.record} value={edit @find.layer}/>
    <Field
      label="Made no earlier than"
      value={edit @find.year}
      placeholder="AD 64, or 55 BC"
      autocomplete="off"
      required
    />
  </div>
  <label>
    <input type="checkbox" checked={edit @find.is_intrusive}/>"Intrusive: it slipped in later"
  </label>
  <label>"Note for readers" <textarea value={edit @find.note}></textarea></label>
  <Impact dated={dated} proposed={@proposed}/>
}

fn without_find(take record: Record, number: Int) -> Record {
  record.finds.swap_remove(number)
  record
}
