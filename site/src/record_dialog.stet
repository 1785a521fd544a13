// Draws whichever of the team's forms is open.
import ../../share/dating { DatedRecord }
import ../../share/departures { Departure }
import ../../share/excavation { Site }
import ../../share/sequence { LayerNumber }
import ./conclusion_forms { ConclusionEditor, NewConclusionForm }
import ./correlation_forms { NewCorrelationForm, WithdrawCorrelationForm }
import ./find_forms { FindEditor, NewFindForm }
import ./forms { Form, FormDialog, Gone }
import ./layer_forms { CorrectionForm, LayerEditor, NewLayerForm }
import ./publishing { SiteEditor }
import ./relation_forms { NewRelationForm, WithdrawRelationForm }

pub view RecordDialog(
  code: Text,
  site: Site,
  dated: DatedRecord,
  departures: List<Departure>,
  next_layer: Int,
  open: Form,
  on.show_layer: LayerNumber,
  on.close,
) {
  live numbering = forms.numbering(dated.record, departures, may_follow: open.has_layer_field())

  <FormDialog title={title_of(open)} on.close={on.close()}>
    match open {
      :new_layer(under) => <NewLayerForm
        code={code}
        numbering={@numbering}
        record={dated.record}
        next_layer={next_layer}
        under={under}
        on.add={on.show_layer(value)}
        on.close={on.close()}
      />
      // This form outlasts its layer, so that what was typed can still be read.
      :layer(number, opened) => {
        if @numbering.same_layer(number) is none {
          <p class="alert warning" role="status">
            "This layer has been removed, or its number has been corrected."
          </p>
        }
        <LayerEditor
          code={code}
          numbering={@numbering}
          number={number}
          layer={@numbering.same_layer(number) else opened}
          on.close={on.close()}
        />
      }
      // This form outlasts the old number, since the new record can arrive before its save's reply.
      :correction(number, opened) => <CorrectionForm
        code={code}
        numbering={@numbering}
        mistyped={number}
        layer={@numbering.same_layer(number) else opened}
        on.correct={on.show_layer(value)}
        on.close={on.close()}
      />
      :new_relation(upper, lower) => <NewRelationForm
        code={code}
        numbering={@numbering}
        dated={dated}
        upper={upper}
        lower={lower}
        on.close={on.close()}
      />
      :relation(upper, lower) => <WithdrawRelationForm
        code={code}
        numbering={@numbering}
        dated={dated}
        upper={upper}
        lower={lower}
        on.close={on.close()}
      />
      :new_correlation(layer) => <NewCorrelationForm
        code={code}
        numbering={@numbering}
        dated={dated}
        layer={layer}
        on.close={on.close()}
      />
      :correlation(layer, other) => <WithdrawCorrelationForm
        code={code}
        numbering={@numbering}
        dated={dated}
        layer={layer}
        other={other}
        on.close={on.close()}
      />
      :new_find(layer) => <NewFindForm
        code={code}
        numbering={@numbering}
        dated={dated}
        layer={layer}
        on.close={on.close()}
      />
      :find(number) => if dated.record.finds.get(number) is some(find) {
        <FindEditor
          code={code}
          numbering={@numbering}
          dated={dated}
          number={number}
          find={find}
          on.close={on.close()}
        />
      } else {
        <Gone what="This find" on.close={on.close()}/>
      }
      :new_conclusion(layer) => <NewConclusionForm
        code={code}
        numbering={@numbering}
        dated={dated}
        layer={layer}
        on.close={on.close()}
      />
      :conclusion(number) => if dated.record.conclusions.get(number) is some(conclusion) {
        <ConclusionEditor
          code={code}
          numbering={@numbering}
          dated={dated}
          number={number}
          conclusion={conclusion}
          on.close={on.close()}
        />
      } else {
        <Gone what="This conclusion" on.close={on.close()}/>
      }
      :site => <SiteEditor code={code} site={site} on.close={on.close()}/>
    }
  </FormDialog>
}

fn title_of(open: Form) -> Text {
  match open {
    :new_layer(_) => "New layer"
    :layer(number, _) => "Layer {number}"
    :correction(number, _) => "Correct the number of layer {number}"
    :new_relation(_, _) => "One layer lies on another"
    :relation(_, _) => "Withdraw this relation?"
    :new_correlation(_) => "Two layers are one deposit"
    :correlation(_, _) => "Withdraw this correlation?"
    :new_find(_) => "New find"
    :find(number) => "Find {number}"
    :new_conclusion(_) => "New conclusion"
    :conclusion(_) => "Conclusion"
    :site => "Name and summary"
  }
}
