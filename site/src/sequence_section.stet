// The matrix, and beside it the chosen layer, or else an overview.
import ../../share/changes { DateChange }
import ../../share/dating { DatedRecord }
import ../../share/sequence { LayerNumber }
import ./forms { Form }
import ./layer_panel { LayerPanel }
import ./matrix { Matrix, MatrixKey }
import ./parts { LayerLink }

// `changes` are since `before`, which is edition `compared_with`. `summary` describes the
// excavation.
pub view SequenceSection(
  dated: DatedRecord,
  before: DatedRecord,
  changes: List<DateChange>,
  compared_with: Int,
  summary: Str,
  edit layer: LayerNumber?,
  may_edit: Bool = false,
  on.open: Form,
) {
  live selected = if @layer is some(number) and dated.record.layers.has(number) {
    some(number)
  } else {
    none
  }

  if dated.record.layers.is_empty() {
    <p class="empty">"No layers yet. Begin with the one at the top, and work down as you dig."</p>
    return
  }
  <div class="sequence">
    <div class="drawing">
      <MatrixKey/>
      <Matrix dated={dated} changes={changes} selected={@selected} on.select={@layer = value}/>
    </div>
    if @selected is some(number) {
      <aside class="panel chosen" aria-label="Chosen layer" key={number}>
        <LayerPanel
          dated={dated}
          number={number}
          before={before}
          changes={changes}
          compared_with={compared_with}
          may_edit={may_edit}
          on.open={on.open(value)}
          on.close={@layer = none}
        />
      </aside>
    } else {
      <aside class="panel" aria-label="Overview"><Overview dated={dated} summary={summary}/></aside>
    }
  </div>
}

view Overview(dated: DatedRecord, summary: Str) {
  live fallen =
    dated.record.conclusions.filter((_, it) => dating.against(it, dated.dates) is not none)

  if not summary.is_blank() { <p class="prose lead">{summary}</p> }
  <p class="muted">
    "Each layer is drawn above those that it lies on, with the earliest year in which it could have been laid down. Choose one to follow its evidence."
  </p>
  <dl class="tally">
    <div><dt>"Layers"</dt><dd>"{dated.record.layers.size}"</dd></div>
    <div><dt>"Dated"</dt><dd>"{dated.dates.size}"</dd></div>
    <div><dt>"Finds"</dt><dd>"{dated.record.finds.size}"</dd></div>
  </dl>
  if not @fallen.is_empty() {
    <section>
      <h3>"Overturned by the finds"</h3>
      <ul class="list fallen">
        for _, conclusion in @fallen {
          <li>
            <div>
              {conclusion.statement} <small>
                <LayerLink record={dated.record} number={conclusion.layer}/>
              </small>
            </div>
          </li>
        }
      </ul>
    </section>
  }
}
