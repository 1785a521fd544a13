// What the team's forms share. The working record's screen shows one of them at a time.
import calls { CallError }
import editing { Draft }
import text_search
import widgets/combobox { Combobox, MultiSelect, Option }
import widgets/dialog
import ../../share/departures { Departure, Known, passed_code }
import ../../share/record { Layer, Record }
import ../../share/sequence { LayerNumber }
import ./parts { layer_name }
import ./warnings { warning }

pub type Form =
  | new_layer(under: LayerNumber?)
  | layer(number: LayerNumber, layer: Layer)
  | correction(number: LayerNumber, layer: Layer)
  | new_relation(upper: LayerNumber?, lower: LayerNumber?)
  | relation(upper: LayerNumber, lower: LayerNumber)
  | new_correlation(layer: LayerNumber)
  | correlation(layer: LayerNumber, other: LayerNumber)
  | new_find(layer: LayerNumber?)
  | find(Int)
  | new_conclusion(layer: LayerNumber?)
  | conclusion(Int)
  | site

// Only such a form shows which layer a number now means, and lets its author choose another. So
// only it may save to a layer that has taken a number since it was opened.
pub table Form.has_layer_field(self) -> Bool {
  :new_layer(_) or :new_relation(_, _) or :new_correlation(_)                         => true
  :new_find(_) or :find(_) or :new_conclusion(_) or :conclusion(_)                    => true
  :layer(_, _) or :correction(_, _) or :relation(_, _) or :correlation(_, _) or :site => false
}

// A click outside doesn't close it, since that would lose what's been typed.
pub view FormDialog(title: Str, on.close, children: view()) {
  <dialog.AlertDialog class="form-dialog" aria-label={title} on.close={on.close()}>
    <h2>{title}</h2>
    children()
  </dialog.AlertDialog>
}

// Which layer each number means to the form that's open. The server refuses a save if a number that
// it names has since passed to another layer. With `may_follow`, the form then takes the number to
// mean that layer, so another press saves to it. Without, the form has to be opened again.
pub helper numbering(record: Record, departures: List<Departure>, may_follow: Bool) {
  var known = Known { opened: departures.size }

  live passed =
    warning(passed_code, on.catch_up: if may_follow { @known.catch_up(record, departures) })

  // Every save that names a layer is made through this.
  pub fn save<T: Owned>(call: fn(Known) -> T fails CallError) -> T {
    await call(@known) catch refusal { fail @passed.noticed(refusal) }
  }

  // The layer that the form knows by this number, as it is now, or none if it has left the number.
  pub fn same_layer(number: LayerNumber) -> Layer? {
    if @known.fate_of(number, departures) is :kept { record.layers.get(number) } else { none }
  }
}

// Takes a form's place if someone else removes what it was editing.
pub view Gone(what: Str, on.close) {
  <p>"{what} has been removed."</p>
  <button on.click={on.close()}>"Close"</button>
}

// Takes a layer's number, and offers the layers whose number or title has what's typed.
pub view LayerField(
  label: Str,
  record: Record,
  edit value: Draft<LayerNumber>,
  has_focus: Bool = false,
) {
  live chosen = if @value.value() is some(number) { record.layers.get(number)?.title } else { none }

  <div>
    <label>
      {label}
      <Combobox
        aria-label={label}
        text={@value.text()}
        options={matching(record, @value.text())}
        placeholder="Number or title"
        autofocus={has_focus}
        form-part={edit @value}
        on.input={editing.enter(edit @value, value)}
        on.pick={@value.set(value)}
      >
        view row(number) { "{layer_name(record, number)}" }
      </Combobox>
      <small class="chosen-layer">{@chosen else ""}</small>
    </label>
  </div>
}

// The same for several layers, which the form reads as `name`. What's typed and left there counts
// too, or it would be dropped without a word.
pub view LayersField(label: Str, name: HtmlName, record: Record, first: LayerNumber? = none) {
  var typed = ""
  var chosen: List<Option> = if first is some(number) { [option_for(record, number)] } else { [] }

  <div class="layers-field">
    <label for="layers-{name}">{label}</label>
    <MultiSelect
      id="layers-{name}"
      name={name}
      allows_custom={true}
      chosen={@chosen.map(option => numbered(record, option.value) else option)}
      options={options_for(record, @typed)}
      on.search={@typed = value}
      on.change={@chosen = value.map(option => numbered(record, option.value) else option)}
    />
  </div>
}

fn option_for(record: Record, number: LayerNumber) -> Option {
  Option { value: "{number}", label: layer_name(record, number) }
}

// Enter picks the first of these, so a number gets no layer but its own. Otherwise 103 could pick
// layer 102, "Fill of pit 103".
fn options_for(record: Record, typed: Str) -> List<Option> {
  if numbered(record, typed) is some(exact) { return [exact] }
  if typed.trim().to_int() is not none { return [] }
  matching(record, typed).map(number => option_for(record, number))
}

fn numbered(record: Record, typed: Str) -> Option? {
  number = try LayerNumber.of(try typed.trim().to_int())
  if record.layers.has(number) { option_for(record, number) } else { none }
}

// Every option is drawn, so a large record offers only the first few until more is typed.
fn matching(record: Record, typed: Str) -> List<LayerNumber> {
  var found = record.layers.keys()
    .filter(number => text_search.contains(layer_name(record, number), typed.trim()))
  found.sort()
  found.truncate(50)
  found
}
