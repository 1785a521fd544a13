// Recording that two layers are one deposit, and taking that back.
import editing { Draft }
import ../../share/dating { DatedRecord }
import ../../share/record { Record }
import ../../share/sequence { LayerNumber }
import ../../src/layers
import ./forms { LayerField }
import ./impact { Impact, ImpactOrLoop }
import ./layout { FormButtons }
import ./parts { layer_name }

pub view NewCorrelationForm(
  code: Text,
  numbering: forms.numbering,
  dated: DatedRecord,
  layer: LayerNumber,
  on.close,
) {
  var other = Draft<LayerNumber>.blank()
  live proposed = with_correlation(dated.record, layer, @other.value())

  fn save(chosen: LayerNumber) {
    await numbering.save(known => await Server.layers.correlate(code, layer, chosen, known: known))
    on.close()
  }

  <form edits={edit @other} key={layer} on.submit={await save(form)}>
    <p>
      "The record will say that {layer_name(dated.record, layer)} is the same as another layer, so that both have the same date."
    </p>
    <LayerField label="Other layer" record={dated.record} value={edit @other} has_focus={true}/>
    <ImpactOrLoop dated={dated} proposed={@proposed}/>
    <FormButtons submit="Save correlation" on.cancel={on.close()}/>
  </form>
}

// Returns none until both layers are ones that the record has.
fn with_correlation(take record: Record, layer: LayerNumber, typed: LayerNumber?) -> Record? {
  record.sequence.correlate(layer, try typed)
  if record.missing_layer() is none { record } else { none }
}

pub view WithdrawCorrelationForm(
  code: Text,
  numbering: forms.numbering,
  dated: DatedRecord,
  layer: LayerNumber,
  other: LayerNumber,
  on.close,
) {
  live proposed = without_correlation(dated.record, layer, other)

  <form
    on.submit={
      await numbering.save(
        known => await Server.layers.uncorrelate(code, layer, other, known: known)
      )
      on.close()
    }
  >
    <p>
      "The record will no longer say that {layer_name(dated.record, layer)} is the same as {layer_name(dated.record, other)}."
      if @proposed.sequence.deposit_of(layer).has(other) {
        " Other correlations will still make them one deposit."
      }
    </p>
    <Impact dated={dated} proposed={@proposed}/>
    <FormButtons submit="Withdraw" on.cancel={on.close()}/>
  </form>
}

fn without_correlation(take record: Record, layer: LayerNumber, other: LayerNumber) -> Record {
  record.sequence.uncorrelate(layer, other)
  record
}
