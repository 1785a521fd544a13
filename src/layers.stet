// Recording layers, correcting their numbers, and saying which lie on which and which are the same.
import calls { Edit, Seen }
import server/backend { Tx, User }
import ../share/departures { Departure, Known }
import ../share/phrases
import ../share/record { Layer, Record }
import ../share/renumbering
import ../share/sequence { LayerNumber }
import ./access
import ./layer_numbers
import ./saving
import ./state { State }

pub data NumberedLayer { number: LayerNumber, layer: Layer }

// `above` and `below` are the layers that touch the new one.
export mutation add(
  user: User,
  edit db: State,
  edit tx: Tx,
  code: Text,
  number: LayerNumber,
  layer: Layer,
  above: List<LayerNumber> = [],
  below: List<LayerNumber> = [],
  known: Known = Known {},
) {
  var working = access.working_record(db, user, code)
  layer_numbers.check_same_layers(working, above + below, known)
  edit record = working.record
  check_unused(record, number)
  record.layers[number] = layer
  for upper in above { record.sequence.add(upper, number) }
  for lower in below { record.sequence.add(number, lower) }
  text = "Recorded layer {number}, {layer.title}{listed("under", above)}{listed("on", below)}"
  saving.save(edit db, edit tx, user, code, working, text)
}

export mutation update(
  user: User,
  edit db: State,
  edit tx: Tx,
  code: Text,
  number: LayerNumber,
  change: Edit<Layer>,
  known: Known = Known {},
) -> Layer {
  var working = access.working_record(db, user, code)
  layer_numbers.check_same_layers(working, [number], known)
  saved = saved_layer(working.record, number)
  layer = change.over(saved)
  working.record.layers[number] = layer
  text = phrases.edited_layer(number, saved, layer)
  saving.save(edit db, edit tx, user, code, working, text)
  layer
}

// `seen` is the layer as it was shown, since a colleague may have edited it.
export mutation correct_number(
  user: User,
  edit db: State,
  edit tx: Tx,
  code: Text,
  seen: Seen<NumberedLayer>,
  number: LayerNumber,
  known: Known = Known {},
) {
  spec was = (old db).record_of(code)
  claim if succeeds {
    renumbering.is_renumbering(db.record_of(code), was, seen.value.number, number)
  } else {
    identical(db, old db)
  }

  // Nothing is left with the old number,
  claim if succeeds and number != seen.value.number {
    not db.record_of(code).layers.has(seen.value.number) and db.record_of(code).is_whole()
  }

  // and readers can still follow each layer of the latest edition by its number.
  claim every latest: Int {
    if latest == db.editions.count_in(:under(code))
        and db.editions.row((code, latest)) is some(edition) {
      every published, _ in edition.record.layers {
        if was.layers.has(published) {
          db.record_of(code).layers.get(published) == was.layers.get(published)
        }
      }
    }
  }

  // The proof of State's rule on finds' and conclusions' numbers needs this.
  claim db.working_of(code).follows((old db).working_of(code))

  mistyped = seen.value.number
  var working = access.working_record(db, user, code)
  layer_numbers.check_same_layers(working, [mistyped], known)
  layer = saved_layer(working.record, mistyped)
  seen.check_unchanged(NumberedLayer { number: mistyped, layer })
  if number == mistyped { return }
  check_unused(working.record, number)
  check_unpublished(db, code, mistyped)
  working.record = renumbering.renumbered(working.record, mistyped, number)
  working.departures.push(Departure { from: mistyped, to: number })
  text = "Corrected the number of layer {mistyped}, {layer.title}, to {number}"
  saving.save(edit db, edit tx, user, code, working, text)
}

// Editions are compared by number. If a published layer got another, readers wouldn't be told when
// its date moved, and would be given false reasons for the dates above it. A layer that the latest
// edition lacks has been recorded since, so no edition has it.
fn check_unpublished(db: State, code: Str, number: LayerNumber) {
  latest = db.latest_edition(code)
  if db.editions.get((code, latest)) is some(edition) and edition.record.layers.has(number) {
    fail calls.invalid(
      "Layer {number} is published in edition {latest}, so its number can't be corrected. Readers follow a layer from one edition to the next by its number."
    )
  }
}

// Only a layer that nothing depends on can go, so removing one never changes another's date.
export mutation remove(
  user: User,
  edit db: State,
  edit tx: Tx,
  code: Text,
  seen: Seen<NumberedLayer>,
  known: Known = Known {},
) {
  number = seen.value.number
  var working = access.working_record(db, user, code)
  layer_numbers.check_same_layers(working, [number], known)
  layer = saved_layer(working.record, number)
  seen.check_unchanged(NumberedLayer { number, layer })
  if not working.record.sequence.correlated_with(number).is_empty() {
    fail calls.invalid("Layer {number} is still correlated with another. Withdraw that first.")
  }

  if working.record.layers_in_use().has(number) {
    fail calls.invalid(
      "Layer {number} still has relations, finds or conclusions. Remove those first."
    )
  }

  working.record.layers.swap_remove(number)
  working.departures.push(Departure { from: number, to: none })
  text = phrases.removed_layer(number, layer)
  saving.save(edit db, edit tx, user, code, working, text)
}

export mutation relate(
  user: User,
  edit db: State,
  edit tx: Tx,
  code: Text,
  upper: LayerNumber,
  lower: LayerNumber,
  known: Known = Known {},
) {
  var working = access.working_record(db, user, code)
  layer_numbers.check_same_layers(working, [upper, lower], known)
  working.record.sequence.add(upper, lower)
  text = phrases.recorded_step(:relation, upper, lower)
  saving.save(edit db, edit tx, user, code, working, text)
}

export mutation unrelate(
  user: User,
  edit db: State,
  edit tx: Tx,
  code: Text,
  upper: LayerNumber,
  lower: LayerNumber,
  known: Known = Known {},
) {
  var working = access.working_record(db, user, code)
  layer_numbers.check_same_layers(working, [upper, lower], known)
  check_recorded(working.record, [upper, lower])
  working.record.sequence.remove(upper, lower)
  text = phrases.withdrew_step(:relation, upper, lower)
  saving.save(edit db, edit tx, user, code, working, text)
}

export mutation correlate(
  user: User,
  edit db: State,
  edit tx: Tx,
  code: Text,
  layer: LayerNumber,
  other: LayerNumber,
  known: Known = Known {},
) {
  var working = access.working_record(db, user, code)
  layer_numbers.check_same_layers(working, [layer, other], known)
  working.record.sequence.correlate(layer, other)
  text = phrases.recorded_step(:correlation, layer, other)
  saving.save(edit db, edit tx, user, code, working, text)
}

export mutation uncorrelate(
  user: User,
  edit db: State,
  edit tx: Tx,
  code: Text,
  layer: LayerNumber,
  other: LayerNumber,
  known: Known = Known {},
) {
  var working = access.working_record(db, user, code)
  layer_numbers.check_same_layers(working, [layer, other], known)
  check_recorded(working.record, [layer, other])
  working.record.sequence.uncorrelate(layer, other)
  text = phrases.withdrew_step(:correlation, layer, other)
  saving.save(edit db, edit tx, user, code, working, text)
}

fn saved_layer(record: Record, number: LayerNumber) -> Layer {
  record.layers.get(number)
    else fail calls.not_found("Layer {number} has been removed, or its number has been corrected.")
}

fn check_unused(record: Record, number: LayerNumber) {
  if record.layers.get(number) is some(other) {
    fail calls.invalid("Layer {number} is already recorded, as “{other.title}”.", field: "number")
  }
}

// A withdrawal that names a layer's old number would otherwise seem to work, and withdraw nothing.
fn check_recorded(record: Record, numbers: [LayerNumber]) {
  if numbers.first_where(number => not record.layers.has(number)) is some(missing) {
    fail saving.no_such_layer(missing)
  }
}

fn listed(place: Str, numbers: [LayerNumber]) -> Text {
  if numbers.is_empty() {
    ""
  } else {
    ", {place} {numbers.map(number => "{number}").join(" and ")}"
  }
}
