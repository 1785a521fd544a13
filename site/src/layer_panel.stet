// All that's known of one layer: its date, the evidence for it, and what it holds and touches.
import icons { Icon }
import ../../share/causes
import ../../share/changes { DateChange }
import ../../share/dating { DatedRecord, Evidence }
import ../../share/record { Record }
import ../../share/reliance { RestingDates }
import ../../share/sequence { LayerNumber }
import ../../share/wording
import ./forms { Form }
import ./impact { WhatIf }
import ./parts { BearingBadge, IconButton, LayerLink, Verdict, WouldStand, bearing_of, date_text }

// `changes` are since `before`, which is edition `compared_with`.
pub view LayerPanel(
  dated: DatedRecord,
  number: LayerNumber,
  before: DatedRecord,
  changes: List<DateChange>,
  compared_with: Int,
  may_edit: Bool,
  on.open: Form,
  on.close,
) {
  live resting = reliance.resting_dates(dated)

  layer = dated.record.layers.get(number) else return

  <header>
    <hgroup>
      <p class="eyebrow">"Layer {number} · {layer.kind.title}"</p>
      <h2>{layer.title}</h2>
    </hgroup>
    if may_edit {
      <IconButton
        icon={icons.hash}
        label="Correct the number of layer {number}"
        on.click={on.open(:correction(number, layer))}
      />
      <IconButton
        icon={icons.pencil}
        label="Edit layer {number}"
        on.click={on.open(:layer(number, layer))}
      />
    }
    <IconButton icon={icons.x} label="Close layer {number}" on.click={on.close()}/>
  </header>
  if not layer.description.is_blank() { <p class="prose">{layer.description}</p> }

  <div class="earliest">
    if dated.year_of(number) is some(year) {
      <p>"No earlier than " <strong>"{year}"</strong></p>
    } else {
      <p><strong>"No date"</strong></p>
      <small>"No find in or beneath it counts toward one."</small>
    }
    if @resting.get(number) is some(without) {
      <small class="rests">
        "This date rests on correlations. Without them, "
        if without is some(year) { "it would be {year}." } else { "the layer would have no date." }
      </small>
    }
    if changes.first_where(change => change.layer == number) is some(moved) {
      <small class="was">"In edition {compared_with}: {date_text(moved.was)}"</small>
    }
  </div>
  if changes.any(change => change.layer == number and not change.has_risen) {
    <LostFinds before={before} after={dated} number={number}/>
  }
  if dated.dates.get(number) is some(evidence) {
    <section>
      <h3>"Chain of evidence"</h3>
      <EvidenceChain record={dated.record} evidence={evidence}/>
    </section>
  }
  <WhatIf dated={dated} layer={number}/>
  <LayerConclusions
    dated={dated}
    resting={@resting}
    number={number}
    may_edit={may_edit}
    on.open={on.open(value)}
  />
  <LayerFinds dated={dated} number={number} may_edit={may_edit} on.open={on.open(value)}/>
  <Deposit record={dated.record} number={number} may_edit={may_edit} on.open={on.open(value)}/>
  <Neighbors record={dated.record} number={number} may_edit={may_edit} on.open={on.open(value)}/>
}

view LostFinds(before: DatedRecord, after: DatedRecord, number: LayerNumber) {
  live lost = causes.causes([number], before, after, Int.max_value())[number]

  <section>
    <h3>"Why its date fell"</h3>
    <ul class="list lost-finds">
      for cause in @lost key cause.evidence.find_number {
        <li class="prose">{wording.reason(cause, has_risen: false)}</li>
      }
    </ul>
  </section>
}

pub view EvidenceChain(record: Record, evidence: Evidence) {
  <ol class="chain">
    for index, layer in evidence.chain key layer {
      <li>
        if index > 0 {
          <span class="muted">
            "{wording.step(record.sequence, evidence.chain[index - 1], layer)} "
          </span>
        }
        <LayerLink record={record} number={layer}/>
      </li>
    }
    <li class="chain-find">
      <span class="muted">"holds "</span>
      "find {evidence.find_number}, {evidence.find.title}, made in {evidence.find.year} or later"
    </li>
  </ol>
}

view LayerConclusions(
  dated: DatedRecord,
  resting: RestingDates,
  number: LayerNumber,
  may_edit: Bool,
  on.open: Form,
) {
  live conclusions = dated.record.conclusions.filter((_, conclusion) => conclusion.layer == number)

  if @conclusions.is_empty() and not may_edit { return }
  <section>
    <Heading
      title="Conclusions"
      adding="Add a conclusion about {number}"
      may_edit={may_edit}
      on.add={on.open(:new_conclusion(number))}
    />
    if @conclusions.is_empty() { <p class="muted">"None drawn."</p> }
    <ul class="list layer-conclusions">
      for _, conclusion in @conclusions {
        <li>
          <div>
            {conclusion.statement} <small>"Needs this layer by {conclusion.by_year}"</small>
            <WouldStand conclusion={conclusion} dated={dated} resting={resting}/>
          </div>
          <Verdict conclusion={conclusion} dated={dated}/>
        </li>
      }
    </ul>
  </section>
}

view LayerFinds(dated: DatedRecord, number: LayerNumber, may_edit: Bool, on.open: Form) {
  live finds = dated.record.finds.filter((_, find) => find.layer == number)

  <section>
    <Heading
      title="Finds in this layer"
      adding="Add a find to {number}"
      may_edit={may_edit}
      on.add={on.open(:new_find(number))}
    />
    if @finds.is_empty() { <p class="muted">"None recorded."</p> }
    <ul class="list layer-finds">
      for find_number in @finds.keys().sorted() {
        find = @finds[find_number]
        <li>
          <div>
            {find.title}
            <small>"Find {find_number} · {find.year}"</small>
            if not find.note.is_blank() { <small class="prose">{find.note}</small> }
          </div>
          <BearingBadge bearing={bearing_of(find, dated)}/>
          if may_edit {
            <IconButton
              icon={icons.pencil}
              label="Edit find {find_number}"
              on.click={on.open(:find(find_number))}
            />
          }
        </li>
      }
    </ul>
  </section>
}

view Deposit(record: Record, number: LayerNumber, may_edit: Bool, on.open: Form) {
  live own = record.sequence.correlated_with(number)
  live others = record.sequence.deposit_of(number)
    .keys()
    .filter(layer => layer != number and not record.sequence.is_correlated(number, layer))

  if @own.is_empty() and not may_edit { return }
  <section class="same">
    <Heading
      title="Same as"
      adding="Add a layer that {number} is the same as"
      may_edit={may_edit}
      on.add={on.open(:new_correlation(number))}
    />
    <NeighborList
      record={record}
      layers={@own}
      link="correlation"
      may_edit={may_edit}
      on.withdraw={on.open(:correlation(number, value))}
    />
  </section>
  if not @others.is_empty() {
    <section class="same-through-others">
      <h3>"Also in its deposit"</h3>
      <NeighborList record={record} layers={@others} may_edit={false}/>
    </section>
  }
}

view Neighbors(record: Record, number: LayerNumber, may_edit: Bool, on.open: Form) {
  <section class="above">
    <Heading
      title="Lies under"
      adding="Add a layer that {number} lies under"
      may_edit={may_edit}
      on.add={on.open(:new_relation(none, number))}
    />
    <NeighborList
      record={record}
      layers={record.sequence.directly_above(number)}
      may_edit={may_edit}
      on.withdraw={on.open(:relation(value, number))}
    />
  </section>
  <section class="below">
    <Heading
      title="Lies on"
      adding="Add a layer that {number} lies on"
      may_edit={may_edit}
      on.add={on.open(:new_relation(number, none))}
    />
    <NeighborList
      record={record}
      layers={record.sequence.directly_below(number)}
      may_edit={may_edit}
      on.withdraw={on.open(:relation(number, value))}
    />
    if may_edit {
      <button class="small" on.click={on.open(:new_layer(number))}>
        <Icon name={icons.shovel}/>"New layer beneath"
      </button>
    }
  </section>
}

// `link` is the word for what joins each of them to the panel's layer.
view NeighborList(
  record: Record,
  layers: List<LayerNumber>,
  may_edit: Bool,
  link: Str = "relation",
  on.withdraw: LayerNumber,
) {
  if layers.is_empty() { <p class="muted">"Nothing recorded."</p> }
  <ul class="neighbors">
    for layer in layers.sorted() {
      <li>
        <LayerLink record={record} number={layer}/>
        if may_edit {
          <IconButton
            icon={icons.x}
            label="Withdraw the {link} with {layer}"
            on.click={on.withdraw(layer)}
          />
        }
      </li>
    }
  </ul>
}

// `adding` names the button that the team gets beside the heading.
view Heading(title: Str, adding: Str, may_edit: Bool, on.add) {
  <div class="heading">
    <h3>{title}</h3>
    if may_edit {
      <IconButton icon={icons.plus} label={adding} on.click={on.add()}/>
    }
  </div>
}
