// Recording that one layer lies on another, and taking that back.
import editing { Draft }
import ../../share/dating { DatedRecord }
import ../../share/record { Record }
import ../../share/sequence { LayerNumber }
import ../../src/layers
import ./forms { LayerField }
import ./impact { Impact, ImpactOrLoop }
import ./layout { FormButtons }
import ./parts { layer_name }

data Relation { upper: LayerNumber, lower: LayerNumber }

pub view NewRelationForm(
  code: Text,
  numbering: forms.numbering,
  dated: DatedRecord,
  upper: LayerNumber?,
  lower: LayerNumber?,
  on.close,
) {
  var draft = Draft<Relation>.blank().preset((edit new) => {
    if upper is some(number) { new.upper.set(number) }
    if lower is some(number) { new.lower.set(number) }
  })

  live proposed = with_relation(dated.record, @draft.value())

  action relate(relation: Relation) {
    skip if running

    await numbering.save(
      known => await Server.layers.relate(code, relation.upper, relation.lower, known: known)
    )
    await on.close()
  }

  <form edits={edit @draft} key={1} on.submit={relate(form)}>
    <div class="pair">
      <LayerField
        label="Upper layer"
        record={dated.record}
        value={edit @draft.upper}
        has_focus={upper is none}
      />
      <LayerField
        label="Lower layer"
        record={dated.record}
        value={edit @draft.lower}
        has_focus={lower is none}
      />
    </div>
    <ImpactOrLoop dated={dated} proposed={@proposed}/>
    <FormButtons submit="Save relation" on.cancel={on.close()}/>
  </form>
}

// Returns none until both layers are ones that the record has.
fn with_relation(take record: Record, typed: Relation?) -> Record? {
  relation = try typed
  record.sequence.add(relation.upper, relation.lower)
  if record.missing_layer() is none { record } else { none }
}

pub view WithdrawRelationForm(
  code: Text,
  numbering: forms.numbering,
  dated: DatedRecord,
  upper: LayerNumber,
  lower: LayerNumber,
  on.close,
) {
  <form
    on.submit={
      await numbering.save(known => await Server.layers.unrelate(code, upper, lower, known: known))
      on.close()
    }
  >
    <p>
      "The record will no longer say that {layer_name(dated.record, upper)} lies on {layer_name(dated.record, lower)}."
    </p>
    <Impact dated={dated} proposed={without_relation(dated.record, upper, lower)}/>
    <FormButtons submit="Withdraw" on.cancel={on.close()}/>
  </form>
}

fn without_relation(take record: Record, upper: LayerNumber, lower: LayerNumber) -> Record {
  record.sequence.remove(upper, lower)
  record
}
