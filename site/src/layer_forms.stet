// Recording a layer, editing it, correcting its number and removing it.
import calls { Edit }
import editing { Draft }
import widgets/dialog
import ../../share/record { Layer, LayerKind, Record }
import ../../share/sequence { LayerNumber }
import ../../src/layers { NumberedLayer }
import ./forms { LayersField }
import ./layout { Field, FormButtons }

// `under` is the layer that it was found beneath, if that's known.
pub view NewLayerForm(
  code: Text,
  numbering: forms.numbering,
  record: Record,
  next_layer: Int,
  under: LayerNumber?,
  on.add: LayerNumber,
  on.close,
) {
  // This doesn't follow the record, or a colleague's save would change it unnoticed.
  var suggested = next_layer

  action add(
    number: LayerNumber,
    layer: Layer,
    above: List<LayerNumber>,
    below: List<LayerNumber>,
  ) {
    skip if running

    await numbering.save(
      known => await Server.layers.add(code, number, layer, above, below, known: known)
    )
    await on.add(number)
  }

  <form on.submit={add(form)}>
    <Field
      label="Title"
      name="title"
      placeholder="Clay floor"
      autocomplete="off"
      required
      autofocus
    />
    <div class="pair">
      <Field label="Layer number" name="number" value="{@suggested}" inputmode="numeric" required/>
      <label>"Kind" <select name="kind" value="deposit"><KindOptions/></select></label>
    </div>
    <LayersField label="Lies under" name="above" record={record} first={under}/>
    <LayersField label="Lies on" name="below" record={record}/>
    <label>"Description" <textarea name="description"></textarea></label>
    <FormButtons submit="Save layer" on.cancel={on.close()}/>
  </form>
}

pub view LayerEditor(
  code: Text,
  numbering: forms.numbering,
  number: LayerNumber,
  layer: Layer,
  on.close,
) {
  var draft = Draft.of(layer)
  live decision = calls.deciding_on(NumberedLayer { number, layer })

  fn remove() {
    if await dialog.confirm("Remove layer {number}?", accept: "Remove", is_destructive: true) {
      await numbering.save(known => await Server.layers.remove(code, @decision.seen, known: known))
      await on.close()
    }
  }

  fn save(change: Edit<Layer>) {
    await numbering.save(known => await Server.layers.update(code, number, change, known: known))
    on.close()
  }

  <form edits={edit @draft} key={number} on.submit={await save(form)}>
    <Field label="Title" value={edit @draft.title} required autofocus/>
    <label>"Kind" <select value={edit @draft.kind}><KindOptions/></select></label>
    <label>"Description" <textarea value={edit @draft.description}></textarea></label>
    <FormButtons submit="Save layer" on.cancel={on.close()}>
      <button type="button" class="ghost removal" on.click={await remove()}>"Remove layer"</button>
    </FormButtons>
  </form>
}

pub view CorrectionForm(
  code: Text,
  numbering: forms.numbering,
  mistyped: LayerNumber,
  layer: Layer,
  on.correct: LayerNumber,
  on.close,
) {
  live decision = calls.deciding_on(NumberedLayer { number: mistyped, layer })

  action correct(number: LayerNumber) {
    skip if running

    await numbering.save(
      known => await Server.layers.correct_number(code, @decision.seen, number, known: known)
    )
    await on.correct(number)
  }

  <form on.submit={correct(form)}>
    <p>
      "Layer {mistyped}, {layer.title}, will keep its relations, correlations, finds and conclusions. Words that mention its old number won't be rewritten."
    </p>
    <p class="muted">"A number can be corrected until its layer is published."</p>
    <Field
      label="New number"
      name="number"
      inputmode="numeric"
      autocomplete="off"
      required
      autofocus
    />
    <FormButtons submit="Save number" on.cancel={on.close()}/>
  </form>
}

view KindOptions() {
  for kind in LayerKind.all { <option value={kind.name}>{kind.title}</option> }
}
